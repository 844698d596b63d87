// Making a booking, looking at it and changing it.
import calls { Edit, Seen }
import time { Date }
import server/backend { Now, Tx, User }
import server/private_rows { Private }
import ../share/clock { Minute, time_text }
import ../share/reservation { Need, Reservation }
import ../share/term { Week, WeeklyRooms }
import ./access { Action }
import ./calendar { Entry }
import ./guarantees { may_be_booked, would_break_a_rule }
import ./placing_proofs
import ./refusals
import ./state { Booking, Note, NoteText, State, Title }

pub data Details { title: Title, note: NoteText = "" }

// Books every week that has a room, or none of them, and returns the bookings' ids. Changes are
// saved one at a time, so of two requests that clash, the second finds the first in its way.
export mutation book(
  user: User,
  edit db: State,
  edit tx: Tx,
  need: Need,
  rooms: WeeklyRooms,
  details: Details,
) -> List<Text> {
  spec asked = term.placings(need, term.weekly(need.slot.date, rooms.size), rooms)

  // What's saved is what was asked for, in every week that has a room, as one series and nothing
  // more.
  claim if succeeds {
    result.size == asked.size and placing_proofs.has_booked(db, result, asked)
  }

  claim if succeeds { placing_proofs.only_adds(result, old db, db) }
  claim if succeeds {
    every id in result {
      db.bookings.row(id)?.series_id == db.bookings.row(result[0])?.series_id
    }
  }

  // It makes no room for itself, even at the cost of the same leader's bookings.
  claim if succeeds { placing_proofs.keeps_all(old db, db) }

  // It's refused only if there are no weeks, one of them would break a rule, or the calendar is
  // about to run out.
  claim if fails and asked.size > 0 and need.slot.date.year < 9999 {
    any week in asked {
      would_break_a_rule(old db, week.reservation, (old db).hall_time(tx.now))
    }
  }

  (series_id, now) = (tx.new_id(), db.hall_time(tx.now))
  weeks = term.placings(need, term.weekly(need.slot.date, rooms.size), rooms)
  if weeks.is_empty() { fail calls.invalid("Give at least one date a room.") }
  var ids = List<Text>()
  for at, week in weeks {
    invariant ids.size == at and placing_proofs.has_booked(db, ids, weeks)
    invariant placing_proofs.keeps_all(old db, db) and placing_proofs.only_adds(ids, old db, db)
    invariant every it in ids { db.bookings.row(it)?.series_id == series_id }
    invariant placing_proofs.places_only_what_fits(old db, db)
    invariant placing_proofs.places_only_good_neighbors(old db, db)

    (id, wanted) = (tx.new_id(), week.reservation)

    // The earlier weeks aren't in this one's way, since they're on other days.
    prove if need.slot.date.year < 9999 and not may_be_booked(db, id, wanted, now) {
      not may_be_booked(old db, id, wanted, now)
    }

    prove now == (old db).hall_time(tx.now)
    refusals.check_time_fit_and_clash(db, id, wanted, now, names_date: rooms.size > 1)
    proof placing_proofs.no_obstacle_means_good_neighbor(db, id, wanted)
    db.bookings.insert(id, Booking {
      leader_id: user.id,
      series_id,
      title: details.title,
      reservation: wanted,
    })

    save_note(edit db, user, id, details.note)
    ids.push(id)
  }

  proof placing_proofs.what_is_placed_can_stand(old db, db)
  ids
}

// The note is empty for someone who may not read it.
pub data Noted { entry: Entry, note: Text }

// `weeks` is this one and those that follow it. `series` has the date of every week, so that a page
// can tell one that has moved to an earlier day from one that was canceled.
pub data Shown {
  entry: Entry,
  details: Details,
  allowed: List<Action>,
  weeks: List<Noted>,
  series: List<Week>,
}

export query show(user: User, db: State, now: Now, id: Text) -> Shown {
  hall_time = db.hall_time(now)
  saved = access.booking(db, user, id, :see, hall_time)
  Shown {
    entry: calendar.entry(db, user, id, saved),
    details: Details { title: saved.title, note: note_for(db, user, id) },
    weeks: noted_weeks(db, user, id, saved),
    series: series_dates(db, saved.series_id),
    allowed: Action.all.filter(action => access.refusal(user, saved, action, hall_time) is none),
  }
}

fn series_dates(db: State, series_id: Text) -> List<Week> {
  rows = db.bookings.all_with_key(it => it.series, series_id).to_list()
  rows.map(row => Week { id: row.0, date: row.1.reservation.slot.date }).sorted_by(it => it.date)
}

pub fn noted_weeks(db: State, user: User, id: Str, first: Booking) -> List<Noted> {
  proved require db.bookings.row(id) == first
  claim result.size > 0 and result[0].entry.id == id and result[0].entry.title == first.title
  claim result[0].note == note_for(db, user, id)
  claim result.all_distinct(week => week.entry.id)
  claim every week in result {
    calendar.is_among_weeks(db, week.entry.id, id)
      and db.bookings.row(week.entry.id)?.reservation == week.entry.reservation
  }

  claim every week_id: Text {
    if calendar.is_among_weeks(db, week_id, id) {
      any week in result { week.entry.id == week_id }
    }
  }

  weeks = calendar.weeks_from(db, user, id, first)
  weeks.map(entry => Noted { entry, note: note_for(db, user, entry.id) })
}

// A long list comes in parts, and `more_from` is the day on which the next begins.
pub data Listing { rows: List<Noted>, more_from: Date? }

// A leader gets their own, and a keeper gets everyone's.
export query upcoming(user: User, db: State, now: Now, first_day: Date?) -> Listing {
  hall_time = db.hall_time(now)
  (entries, more_from) = calendar.still_to_end(db, user, hall_time, first_day else hall_time.date)
  rows = entries.map(entry => Noted { entry, note: note_for(db, user, entry.id) })
  Listing { rows, more_from }
}

export mutation describe(
  user: User,
  edit db: State,
  now: Now,
  id: Text,
  change: Edit<Details>,
) -> Details {
  saved = access.booking(db, user, id, :describe, db.hall_time(now))
  details = change.over(Details { title: saved.title, note: note_for(db, user, id) })
  db.bookings.put(id, Booking { ..saved, title: details.title })
  save_note(edit db, user, id, details.note)
  details
}

export mutation move(
  user: User,
  edit db: State,
  now: Now,
  id: Text,
  seen: Seen<Reservation>,
  wanted: Reservation,
) {
  claim if succeeds { db.bookings.row(id)?.reservation == wanted }
  claim db.bookings.differs_only_at(old db.bookings, id)

  // Its leader can move it until its first quarter hour is over, to anywhere that breaks no rule.
  claim succeeds
    == ((old db).bookings.row(id) is some(was)
      and was.leader_id == user.id
      and not was.reservation.slot.began_before((old db).hall_time(now))
      and was.reservation == seen.value
      and may_be_booked(old db, id, wanted, (old db).hall_time(now)))

  hall_time = db.hall_time(now)
  saved = access.booking(db, user, id, :move, hall_time)
  seen.check_unchanged(saved.reservation)
  refusals.check_time_fit_and_clash(db, id, wanted, hall_time)
  db.bookings.put(id, Booking { ..saved, reservation: wanted })
  prove db.hall_time(now) == hall_time  // The rules read the clock again.
}

// Makes a booking end a quarter hour later than it was `seen` to, and returns the new end.
export mutation stay_longer(
  user: User,
  edit db: State,
  now: Now,
  id: Text,
  seen: Seen<Reservation>,
) -> Minute {
  // That booking gains exactly a quarter hour, and nothing else changes.
  claim if succeeds {
    (old db).bookings.row(id) is some(was)
      and db.bookings.row(id)?.reservation is some(made)
      and guarantees.is_15_minutes_longer(made, was.reservation)
      and db.bookings.row(id) == Booking { ..was, reservation: made }
      and result == made.slot.end
  }

  claim db.bookings.differs_only_at(old db.bookings, id)
  claim identical(db, State { ..old db, bookings: db.bookings })
  claim if fails { identical(db, old db) }

  // However often a press is sent, the end is never more than a quarter hour past the one it saw.
  claim if succeeds { result == seen.value.slot.end + 15 }

  // Nobody finds this group in their room or across their wall, or has to keep the hall open for
  // it.
  claim if succeeds and db.bookings.row(id)?.reservation is some(made) {
    guarantees.bothers_nobody(db, id, made) and made.slot.end <= db.settings.closes
  }

  // Its leader can stay while it's under way, if that breaks no rule.
  claim succeeds
    == ((old db).bookings.row(id) is some(was)
      and was.leader_id == user.id
      and guarantees.is_under_way(was.reservation, (old db).hall_time(now))
      and was.reservation == seen.value
      and was.reservation.extended() is some(wanted)
      and guarantees.is_housed(wanted, (old db).plan, (old db).settings)
      and guarantees.bothers_nobody(old db, id, wanted))

  hall_time = db.hall_time(now)
  saved = access.booking(db, user, id, :stay, hall_time)
  seen.check_unchanged(saved.reservation)
  if saved.reservation.slot.end >= db.settings.closes {
    fail calls.invalid("The hall closes at {time_text(db.settings.closes)}.")
  }

  // Its time isn't checked, since a booking that began before this quarter hour would be refused as
  // having passed. The quarter hour that it gains is still to come, as it hasn't ended.
  longer = saved.reservation.extended() else panic("the hall closes by midnight")
  problem = refusals.fit_problem(db, longer) else refusals.clash_problem(db, id, longer)
  if problem is some(why) { fail calls.invalid(why) }
  db.bookings.put(id, Booking { ..saved, reservation: longer })
  prove db.hall_time(now) == hall_time  // The rules read the clock again.
  longer.slot.end
}

pub fn note_for(db: State, user: User, id: Str) -> NoteText {
  stored = db.notes.get(id) else return ""
  access.opened(user, stored)?.text else ""
}

pub fn save_note(edit db: State, leader: User, id: Str, text: NoteText) {
  if text.is_empty() {
    db.notes.remove(id)
  } else {
    db.notes.put(id, Private(leader.id, Note { text }))
  }
}
