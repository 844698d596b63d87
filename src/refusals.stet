// Refuses what the rules wouldn't allow, in words that say what's in the way. A reservation can
// have a problem with its time, with its fit or with a clash, and each name says which it checks.
import calls
import time { Date }
import ../share/clock { HallTime, date_text, time_text }
import ../share/reservation { Reservation }
import ../share/rooms
import ../share/slot { Slot }
import ./availability
import ./guarantees
import ./hall_clock
import ./state { State }

const max_days_ahead = 366

// The time has passed, is too far ahead or is outside the opening hours.
pub fn time_problem(db: State, wanted: Slot, now: HallTime) -> Text? {
  claim (result is none)
    == (guarantees.is_in_the_year_ahead(wanted, now)
      and db.settings.opens <= wanted.start
      and wanted.end <= db.settings.closes)

  if wanted.began_before(now) { return "That time has already passed." }
  if time.days_between(now.date, wanted.date) > max_days_ahead {
    return "The hall can be booked up to a year ahead."
  }

  if db.settings.is_open_for(wanted) { none } else { opening_hours(db) }
}

// The hall has no such room, or it's too small, or the hall is closed then.
pub fn fit_problem(db: State, wanted: Reservation) -> Text? {
  match try availability.misfit(db.plan, db.settings, wanted) {
    :no_such_room => "The floor plan doesn't have that room."
    :too_small => {
      capacity = rooms.capacity(db.plan, wanted.room)
      "{rooms.name(db.plan, wanted.room)} holds only {capacity}, and {wanted.people} are coming."
    }
    :outside_hours => opening_hours(db)
  }
}

// Another booking is in the way. `id` is the one that this booking has, or is about to get.
pub fn clash_problem(db: State, id: Str, wanted: Reservation) -> Text? {
  obstacle = try availability.obstacle(db, wanted, id)
  (title, taken) = (obstacle.booking.title, obstacle.booking.reservation)
  place = "{rooms.name(db.plan, taken.room)} on {taken.slot.text()}"
  match obstacle.clash {
    :same_section => "“{title}” already has {place}."
    :noise =>
      "“{title}” is {taken.noise.name}, and already has {place}, with only a folding wall between."
  }
}

// Why this couldn't be booked even in an empty hall.
pub fn time_or_fit_problem(db: State, wanted: Reservation, now: HallTime) -> Text? {
  claim (result is none)
    == (guarantees.is_in_the_year_ahead(wanted.slot, now)
      and guarantees.is_housed(wanted, db.plan, db.settings))

  time_problem(db, wanted.slot, now) else fit_problem(db, wanted)
}

// Only a clash's words say which date they're about, so `names_date` adds that to the others.
pub fn check_time_fit_and_clash(
  db: State,
  id: Str,
  wanted: Reservation,
  now: HallTime,
  names_date: Bool = false,
) {
  claim succeeds == guarantees.may_be_booked(db, id, wanted, now)

  if time_or_fit_problem(db, wanted, now) is some(problem) {
    fail calls.invalid(if names_date { dated(wanted.slot.date, problem) } else { problem })
  }

  if clash_problem(db, id, wanted) is some(problem) { fail calls.invalid(problem) }
}

pub fn dated(date: Date, problem: Str) -> Text { "{date_text(date)} can't be booked. {problem}" }

fn opening_hours(db: State) -> Text {
  "The hall is open from {time_text(db.settings.opens)} to {time_text(db.settings.closes)}."
}

// ## Changes to the hall

// Call this after changing the plan or the settings. If it fails, that change isn't saved.
pub fn check_nobody_is_displaced(db: State, now: Moment) {
  (id, booking) = availability.first_displaced(db, db.hall_time(now)) else return
  booked = booking.reservation
  why = fit_problem(db, booked) else clash_problem(db, id, booked) else ""
  fail calls.invalid(
    "With that change, “{booking.title}” couldn't go ahead on {booked.slot.text()}. {why}"
  )
}

// Call this before changing the time zone.
pub fn check_nobody_is_retimed(db: State, new_zone: Str, now: Moment) {
  new_clock = hall_clock.time_in(new_zone, now)
  booking = availability.first_retimed(db, db.hall_time(now), new_clock) else return
  slot = booking.reservation.slot
  outcome = if slot.has_ended(new_clock) { "would already be over" } else { "wouldn't be over yet" }
  fail calls.invalid(
    "In that time zone, “{booking.title}” on {slot.text()} {outcome}. Try again once it's over in both."
  )
}
