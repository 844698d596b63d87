// Making a booking.
import server/backend { Tx, User }
import ../share/reservation { Reservation }
import ./refusals
import ./state { Booking, State }

pub type Title = state.Title

// Returns the booking's id. Changes are saved one at a time, so of two requests that clash, the
// second finds the first in its way.
export mutation book(
  _user: User,
  edit db: State,
  edit tx: Tx,
  wanted: Reservation,
  title: Title,
) -> Text {
  id = tx.new_id()
  refusals.check_reservation(db, id, wanted, db.hall_time(tx.now))
  db.bookings.insert(id, Booking { leader_id: tx.user_id, title, reservation: wanted })
  id
}
