// What's on at the hall. Everyone who is signed in sees the same calendar.
import time { Date }
import server/backend { Now, User }
import ../share/clock { HallTime, days_after }
import ../share/plan { Plan }
import ../share/reservation { Reservation }
import ./access
import ./account
import ./state { Booking, State }

pub data Entry { key id: Text, title: Text, leader: Text, is_mine: Bool, reservation: Reservation }

pub fn entry(db: State, user: User, id: Str, booking: Booking) -> Entry {
  Entry {
    id,
    title: booking.title,
    leader: account.name_of(db, booking.leader_id),
    is_mine: booking.leader_id == user.id,
    reservation: booking.reservation,
  }
}

// The bookings from the Monday to the Sunday around `date`, earliest first.
pub data Program { now: HallTime, date: Date, plan: Plan, entries: List<Entry> }

// With no date, it's the hall's today.
export query week(user: User, db: State, now: Now, date: Date?) -> Program {
  hall_time = db.hall_time(now)
  chosen = date else hall_time.date
  rows =
    db.bookings.all_by(it => it.date).from(chosen.monday()).through(days_after(chosen.monday(), 6))
  entries = rows.map(row => entry(db, user, row.key(), row.value()))
  Program { now: hall_time, date: chosen, plan: db.plan, entries: earliest_first(entries) }
}

// A booking, and then those of its series that are on later days.
pub fn weeks_from(db: State, user: User, id: Str, first: Booking) -> List<Entry> {
  claim result.size > 0 and result[0].id == id
  claim if db.bookings.row(id) == first {
    every week in result { week.id == id or is_later_week(db, week.id, id) }
  }

  claim if db.bookings.row(id) == first { result.all_distinct(week => week.id) }
  claim result[0].title == first.title
  claim if db.bookings.row(id) == first {
    every week in result { db.bookings.row(week.id)?.reservation == week.reservation }
  }

  claim if db.bookings.row(id) == first {
    every later_id: Text {
      if is_later_week(db, later_id, id) {
        any week in result { week.id == later_id }
      }
    }
  }

  series = db.bookings.all_with_key(it => it.series, first.series_id).to_list()
  rows = series.filter(row => row.1.reservation.slot.date > first.reservation.slot.date)
  later = rows.map(row => entry(db, user, row.0, row.1))
  prove if db.bookings.row(id) == first {
    every later_id: Text {
      if is_later_week(db, later_id, id) {
        any row in rows { row.0 == later_id }
      }
    }
  }

  prove if db.bookings.row(id) == first {
    every row in rows { is_later_week(db, row.0, id) }
  }

  prove if db.bookings.row(id) == first {
    every week in later { is_later_week(db, week.id, id) }
  }

  prove later.all_distinct(week => week.id)
  in_order = earliest_first(later)
  prove in_order.all_distinct(week => week.id)
  prove if db.bookings.row(id) == first {
    every week in in_order { week.id != id }
  }

  [entry(db, user, id, first)] + in_order
}

pub spec fn is_later_week(db: State, id: Str, first_id: Str) -> Bool {
  db.bookings.row(id) is some(later)
    and db.bookings.row(first_id) is some(first)
    and later.series_id == first.series_id
    and later.reservation.slot.date > first.reservation.slot.date
}

pub spec fn is_among_weeks(db: State, id: Str, first_id: Str) -> Bool {
  id == first_id or is_later_week(db, id, first_id)
}

// A list ends with the day on which it reaches this many bookings.
const list_size = 3_000

// Lists a leader's own bookings, or everyone's for a keeper, from `first_day` on. If there are too
// many, it also returns the day of the first that's left out.
pub fn still_to_end(db: State, user: User, now: HallTime, first_day: Date) -> (List<Entry>, Date?) {
  var entries = List<Entry>()
  for row in db.bookings.all_by(it => it.date).from(first_day) {
    booking = row.value()
    slot = booking.reservation.slot
    if slot.has_ended(now) or not access.is_listed_for(user, booking) { continue }
    if entries.size >= list_size and entries.last()?.reservation.slot.date != slot.date {
      return (earliest_first(entries), slot.date)
    }

    entries.push(entry(db, user, row.key(), booking))
  }

  (earliest_first(entries), none)
}

fn earliest_first(entries: [Entry]) -> List<Entry> {
  entries.sorted_by(it => (it.reservation.slot.date, it.reservation.slot.start))
}
