// Canceling a booking, and telling its leader if a keeper did.
import calls { Seen }
import server/backend { Tx, User }
import server/private_rows { Private }
import ../share/clock { dates_text }
import ../share/rooms
import ./access
import ./account
import ./calendar { Entry }
import ./guarantees
import ./notice_mail
import ./state { Booking, NoteText, Notice, State }

pub data Request { with_later_weeks: Bool = false, reason: NoteText = "" }

// `seen` is the booking and its later weeks, as they were shown.
export mutation cancel(
  user: User,
  edit db: State,
  edit tx: Tx,
  id: Text,
  seen: Seen<List<Entry>>,
  request: Request,
) {
  claim if succeeds { db.bookings.row(id) is none }

  // If its later weeks were asked for, none is missed.
  claim if succeeds and request.with_later_weeks {
    every later_id: Text {
      if calendar.is_later_week(old db, later_id, id) { db.bookings.row(later_id) is none }
    }
  }

  // No other booking goes with it, except for its own later weeks if those were asked for.
  claim if succeeds {
    every other_id: Text {
      other_id == id
        or db.bookings.row(other_id) == (old db).bookings.row(other_id)
        or (request.with_later_weeks and calendar.is_later_week(old db, other_id, id))
    }
  }

  // The booking's one notice covers each of another leader's weeks that goes.
  claim if succeeds {
    every other_id: Text {
      if (old db).bookings.row(other_id) is some(was)
          and db.bookings.row(other_id) != was
          and was.leader_id != user.id {
        access.is_keeper(user)
          and db.bookings.row(other_id) is none
          and guarantees.is_covered_by(old db, db, was, id)
      }
    }
  }

  hall_time = db.hall_time(tx.now)
  first = access.booking(db, user, id, :cancel, hall_time)
  var weeks = calendar.weeks_from(db, user, id, first)
  seen.check_unchanged(weeks)
  if not request.with_later_weeks { weeks.truncate(1) }
  notice = Notice { text: news_of(db, user, first, weeks[1..], request.reason) }
  var letter = ""
  for at, week in weeks {
    invariant guarantees.keeps_the_past(old db, hall_time, db, hall_time)
    invariant at == 0 or db.bookings.row(id) is none
    invariant every other_id: Text {
      if (old db).bookings.row(other_id) is some(was) and db.bookings.row(other_id) != was {
        db.bookings.row(other_id) is none
          and db.bookings.row(id) is none
          and calendar.is_among_weeks(old db, other_id, id)
          and (was.leader_id == user.id
            or (access.is_keeper(user) and db.notices.row((was.leader_id, id)) is not none))
      }
    }

    saved = access.booking(db, user, week.id, :cancel, hall_time)
    if saved.leader_id != user.id {
      if request.reason.is_blank() { fail calls.invalid("Tell its leader why.", field: "reason") }

      // The letter has a line for each week, but they all share one notice.
      letter += "{news_of(db, user, saved, [], request.reason)}\n"
      db.notices.put((saved.leader_id, id), Private(saved.leader_id, notice))
    }

    db.bookings.remove(week.id)
    db.notes.remove(week.id)
  }

  if not letter.is_empty() { notice_mail.queue(edit tx, first.leader_id, letter) }
  prove db.settings == (old db).settings and db.hall_time(tx.now) == hall_time  // for the rules
  prove guarantees.keeps_the_past(old db, hall_time, db, hall_time)
}

fn news_of(db: State, keeper: User, canceled: Booking, later: [Entry], reason: Str) -> Text {
  news = "{account.name_of(db, keeper.id)} canceled “{canceled.title}”"
  place = "{rooms.name(db.plan, canceled.reservation.room)} on {canceled.reservation.slot.text()}"
  if later.is_empty() { return "{news} in {place}: {reason}" }

  // The reason would be lost behind a term's dates.
  weeks = later.size.with_noun("later week", "later weeks")
  dates = dates_text(later.map(it => it.reservation.slot.date))
  "{news} and its {weeks}: {reason}\nIt was booked in {place}, and again on {dates}."
}

// `id` is that of the canceled booking, or of the clearing.
pub data ShownNotice { key id: Text, text: Text }

export query my_notices(user: User, db: State) -> List<ShownNotice> {
  var shown = List<ShownNotice>()
  for row in db.notices.all().under(user.id) {
    stored = row.value()
    notice = access.opened(user, stored) else continue
    shown.push(ShownNotice { id: row.key().1, text: notice.text })
  }

  shown
}

// This takes the ids that were shown, so that a notice which has just come isn't lost unread.
export mutation dismiss_notices(user: User, edit db: State, ids: List<Text>) {
  for id in ids { db.notices.remove((user.id, id)) }
}
