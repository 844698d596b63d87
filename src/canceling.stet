// Canceling a booking, and telling its leader if a keeper did.
import calls { Seen }
import server/backend { Now, User }
import server/private_rows { Private }
import ../share/rooms
import ./access
import ./account
import ./calendar { Entry }
import ./state { Booking, NoteText, Notice, State }

pub data Request { with_later_weeks: Bool = false, reason: NoteText = "" }

// `seen` is the booking and its later weeks, as they were shown.
export mutation cancel(
  user: User,
  edit db: State,
  now: Now,
  id: Text,
  seen: Seen<List<Entry>>,
  request: Request,
) {
  hall_time = db.hall_time(now)
  first = access.booking(db, user, id, :cancel, hall_time)
  var weeks = calendar.weeks_from(db, user, id, first)
  seen.check_unchanged(weeks)
  if not request.with_later_weeks { weeks.truncate(1) }
  for week in weeks {
    saved = access.booking(db, user, week.id, :cancel, hall_time)
    if saved.leader_id != user.id { leave_notice(edit db, user, week.id, saved, request.reason) }
    db.bookings.remove(week.id)
    db.notes.remove(week.id)
  }
}

fn leave_notice(edit db: State, keeper: User, id: Text, canceled: Booking, reason: NoteText) {
  if reason.is_blank() { fail calls.invalid("Tell its leader why.", field: "reason") }
  place = "{rooms.name(db.plan, canceled.reservation.room)} on {canceled.reservation.slot.text()}"
  text: Text = "{account.name_of(db, keeper.id)} canceled “{canceled.title}” in {place}: {reason}"
  db.notices.put((canceled.leader_id, id), Private(canceled.leader_id, Notice { text }))
}

pub data ShownNotice { key booking_id: Text, text: Text }

export query my_notices(user: User, db: State) -> List<ShownNotice> {
  var shown = List<ShownNotice>()
  for row in db.notices.all().under(user.id) {
    stored = row.value()
    notice = access.opened(user, stored) else continue
    shown.push(ShownNotice { booking_id: row.key().1, text: notice.text })
  }

  shown
}

// This takes the ids that were shown, so that a notice which has just come isn't lost unread.
export mutation dismiss_notices(user: User, edit db: State, booking_ids: List<Text>) {
  for id in booking_ids { db.notices.remove((user.id, id)) }
}
