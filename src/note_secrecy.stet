// Proves that the queries which can show a note tell another leader nothing of it. Nothing calls
// these functions.
import time { Date }
import server/backend { Now, User }
import server/private_rows { Private }
import ./bookings
import ./calendar
import ./roles { Role }
import ./state { Note, State }

// Adding, rewriting or removing someone else's note makes no difference to a booking's screen.
pub fn show_hides_notes(
  edit db: State,
  user: User,
  now: Now,
  asked_id: Text,
  id: Text,
  note: Private<Note>?,
) -> ProofOnly<Bool> fails nothing {
  claim result

  before = answer_to(() => bookings.show(user, db, now, asked_id))
  swap_hidden_note(edit db, user, id, note)
  prove every week_id: Text {
    bookings.note_for(db, user, week_id) == bookings.note_for(old db, user, week_id)
  }

  prove if db.bookings.row(asked_id) is some(first) {
    identical(
      calendar.weeks_from(db, user, asked_id, first),
      calendar.weeks_from(old db, user, asked_id, first),
    )
  }

  prove if db.bookings.row(asked_id) is some(first) {
    identical(
      bookings.noted_weeks(db, user, asked_id, first),
      bookings.noted_weeks(old db, user, asked_id, first),
    )
  }

  after = answer_to(() => bookings.show(user, db, now, asked_id))
  proof_only(identical(before, after))
}

// Nor does it to the list of bookings.
pub fn upcoming_hides_notes(
  edit db: State,
  user: User,
  now: Now,
  first_day: Date?,
  id: Text,
  note: Private<Note>?,
) -> ProofOnly<Bool> fails nothing {
  claim result

  before = answer_to(() => bookings.upcoming(user, db, now, first_day))
  swap_hidden_note(edit db, user, id, note)
  after = answer_to(() => bookings.upcoming(user, db, now, first_day))
  proof_only(identical(before, after))
}

// This does nothing if the user may read either the old note or the new one.
fn swap_hidden_note(edit db: State, user: User, id: Str, note: Private<Note>?) {
  if user.role >= Role.keeper.rank() { return }
  if db.notes.get(id)?.owner == user.id or note?.owner == user.id { return }
  if note is some(written) { db.notes.put(id, written) } else { db.notes.remove(id) }
}

// A refusal could give a note away too.
type Answer<T, E> = given(T) | refused(E)

fn answer_to<T, E>(ask: fn() -> T fails E) -> Answer<T, E> {
  reply = ask() catch reason { return :refused(reason) }
  :given(reply)
}
