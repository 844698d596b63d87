// Who may see and do what with a booking. Queries and mutations ask these functions, and don't test
// the user themselves.
import calls
import server/backend { User }
import server/private_rows { Private }
import ../share/clock { HallTime }
import ./roles { Role }
import ./state { Booking, State }

pub fn is_keeper(user: User) -> Bool { user.role >= Role.keeper.rank() }

// The only way to look inside a private row.
pub fn opened<T>(user: User, stored: Private<T>) -> read T? {
  from stored

  claim (result is not none) == (stored.owner == user.id or user.role >= Role.keeper.rank())

  if stored.owner != user.id and not is_keeper(user) { return none }
  stored.read(private_rows.read_as(stored.owner))
}

// Whether a booking belongs in this user's list.
pub fn is_listed_for(user: User, saved: Booking) -> Bool { relation(user, saved) != :bystander }

pub type Action = see | describe | move | stay | cancel
type Relation = its_leader | keeper | bystander

// A booking is under way in both of the middle stages, but can be moved only in the first of them.
type Stage = upcoming | first_quarter | past_first_quarter | over

// Returns why `user` may not do this, or none if they may. The page asks too, so that it offers
// only what the server would allow.
pub fn refusal(user: User, saved: Booking, action: Action, now: HallTime) -> Str? {
  booking_rules(action, relation(user, saved), stage(saved, now))
}

// The first row that matches wins.
table booking_rules(action: Action, who: Relation, progress: Stage) -> Str? {
  :see    | _           | _                   => none
  _       | _           | :over               => "That booking has already ended."
  :move   | _           | :past_first_quarter => "That booking has already begun."
  :stay   | :its_leader | :upcoming           => "That booking hasn't begun yet."
  _       | :its_leader | _                   => none
  :cancel | :keeper     | _                   => none
  :cancel | _           | _                   => "Only its leader or a keeper can cancel that booking."
  _       | _           | _                   => "Only its leader can change that booking."
}

fn relation(user: User, saved: Booking) -> Relation {
  if saved.leader_id == user.id {
    :its_leader
  } else if is_keeper(user) {
    :keeper
  } else {
    :bystander
  }
}

fn stage(saved: Booking, now: HallTime) -> Stage {
  slot = saved.reservation.slot
  if slot.has_ended(now) { return :over }
  if slot.began_before(now) { return :past_first_quarter }
  if slot.covers(now) { :first_quarter } else { :upcoming }
}

// Returns the booking if `user` may do this to it, and otherwise fails with the reason.
pub fn booking(db: State, user: User, id: Str, action: Action, now: HallTime) -> Booking {
  saved = db.bookings.get(id)
    else fail calls.not_found("There's no such booking. It may have been canceled.")
  if refusal(user, saved, action, now) is some(reason) { fail calls.forbidden(reason) }
  saved
}
