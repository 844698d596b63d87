// Canceling all the bookings of someone who has been disabled.
import ../share/clock { HallTime }
import ./state { State }

// How many of a leader's bookings haven't ended. This doesn't visit them, so it's always quick.
pub fn count_left(db: State, leader_id: Text, now: HallTime) -> Int {
  theirs = db.bookings.all_by(it => it.leader_and_end).under(leader_id)
  theirs.after((leader_id, now.date, now.minute)).count()
}
