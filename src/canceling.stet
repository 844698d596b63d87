// Canceling a booking, and telling its leader if a keeper did.
import calls { Seen }
import server/backend { Tx, User }
import server/private_rows { Private }
import ../share/clock { dates_text }
import ../share/plan { Plan }
import ../share/rooms
import ./access
import ./account
import ./calendar { Entry }
import ./guarantees
import ./notice_mail
import ./state { NoteText, Notice, State }

pub data Request { with_later_weeks: Bool = false, reason: NoteText = "" }

// `seen` is the booking and its later weeks, as they were shown.
export mutation cancel(
  user: User,
  edit db: State,
  edit tx: Tx,
  id: Text,
  seen: Seen<List<Entry>>,
  request: Request,
) {
  claim if succeeds { db.bookings.row(id) is none }

  // If its later weeks were asked for, none is missed.
  claim if succeeds and request.with_later_weeks {
    every later_id: Text {
      if calendar.is_later_week(old db, later_id, id) { db.bookings.row(later_id) is none }
    }
  }

  // No other booking goes with it, except for its own later weeks if those were asked for.
  claim if succeeds {
    every other_id: Text {
      other_id == id
        or db.bookings.row(other_id) == (old db).bookings.row(other_id)
        or (request.with_later_weeks and calendar.is_later_week(old db, other_id, id))
    }
  }

  // The booking's one notice covers each of another leader's weeks that goes.
  claim if succeeds {
    every other_id: Text {
      if (old db).bookings.row(other_id) is some(was)
          and db.bookings.row(other_id) != was
          and was.leader_id != user.id {
        access.is_keeper(user)
          and db.bookings.row(other_id) is none
          and guarantees.is_covered_by(old db, db, was, id)
      }
    }
  }

  hall_time = db.hall_time(tx.now)
  first = access.booking(db, user, id, :cancel, hall_time)
  var weeks = calendar.weeks_from(db, user, id, first)
  seen.check_unchanged(weeks)
  if not request.with_later_weeks { weeks.truncate(1) }

  // Leaders who cancel their own bookings need no reason, and are told nothing.
  if first.leader_id != user.id {
    if request.reason.is_blank() { fail calls.invalid("Tell its leader why.", field: "reason") }
    tell_leader(edit db, edit tx, user, first.leader_id, weeks, request.reason)
  }

  remove_weeks(edit db, first.leader_id, weeks)
  prove db.settings == (old db).settings and db.hall_time(tx.now) == hall_time  // for the rules
  prove guarantees.keeps_the_past(old db, hall_time, db, hall_time)
}

fn remove_weeks(edit db: State, leader_id: Str, weeks: [Entry]) {
  for week in weeks {
    if db.bookings.get(week.id)?.leader_id != leader_id { panic("a series has one leader") }
    db.bookings.remove(week.id)
    db.notes.remove(week.id)
  }
}

// The leader gets one notice for all of the weeks, and one email with a line for each.
fn tell_leader(
  edit db: State,
  edit tx: Tx,
  keeper: User,
  leader_id: Text,
  weeks: [Entry],
  reason: Str,
) {
  keeper_name = account.name_of(db, keeper.id)
  notice = Notice { text: notice_text(db.plan, keeper_name, weeks, reason) }
  db.notices.put((leader_id, weeks[0].id), Private(leader_id, notice))

  lines = weeks.map(week => "{week_text(db.plan, keeper_name, week, reason)}\n")
  notice_mail.queue(edit tx, leader_id, lines.join(""))
}

fn notice_text(plan: Plan, keeper_name: Str, weeks: [Entry], reason: Str) -> Text {
  (first, later) = (weeks[0], weeks[1..])
  if later.is_empty() { return week_text(plan, keeper_name, first, reason) }

  // The reason would be lost behind a term's dates.
  count = later.size.with_noun("later week", "later weeks")
  dates = dates_text(later.map(it => it.reservation.slot.date))
  news = "{keeper_name} canceled “{first.title}” and its {count}: {reason}"
  "{news}\nIt was booked in {place_text(plan, first)}, and again on {dates}."
}

fn week_text(plan: Plan, keeper_name: Str, week: Entry, reason: Str) -> Text {
  "{keeper_name} canceled “{week.title}” in {place_text(plan, week)}: {reason}"
}

fn place_text(plan: Plan, week: Entry) -> Text {
  "{rooms.name(plan, week.reservation.room)} on {week.reservation.slot.text()}"
}

// `id` is that of the canceled booking, or of the clearing.
pub data ShownNotice { key id: Text, text: Text }

export query my_notices(user: User, db: State) -> List<ShownNotice> {
  var shown = List<ShownNotice>()
  for row in db.notices.all().under(user.id) {
    stored = row.value()
    notice = access.opened(user, stored) else continue
    shown.push(ShownNotice { id: row.key().1, text: notice.text })
  }

  shown
}

// This takes the ids that were shown, so that a notice which has just come isn't lost unread.
export mutation dismiss_notices(user: User, edit db: State, ids: List<Text>) {
  for id in ids { db.notices.remove((user.id, id)) }
}
