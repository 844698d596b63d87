// Refuses what the rules wouldn't allow, in words that say what's in the way.
import calls
import time { Date }
import ../share/clock { HallTime, date_text, time_text }
import ../share/reservation { Reservation }
import ../share/rooms
import ../share/slot { Slot }
import ./availability { Misfit, Obstacle }
import ./guarantees
import ./hall_clock
import ./state { State }

const max_days_ahead = 366

pub fn time_problem(db: State, wanted: Slot, now: HallTime) -> Text? {
  claim (result is none)
    == (guarantees.is_in_the_year_ahead(wanted, now)
      and db.settings.opens <= wanted.start
      and wanted.end <= db.settings.closes)

  if wanted.began_before(now) { return "That time has already passed." }
  if time.days_between(now.date, wanted.date) > max_days_ahead {
    return "The hall can be booked up to a year ahead."
  }

  if db.settings.is_open_for(wanted) { none } else { opening_hours(db) }
}

// `id` is the one that the booking has, or is about to get. If it `is_weekly`, the refusal always
// says which date it's about.
pub fn check_reservation(
  db: State,
  id: Str,
  wanted: Reservation,
  now: HallTime,
  is_weekly: Bool = false,
) {
  claim succeeds == guarantees.may_be_booked(db, id, wanted, now)

  check_alone(db, wanted, now, is_weekly)
  check_neighbors(db, id, wanted)
}

pub fn check_alone(db: State, wanted: Reservation, now: HallTime, is_weekly: Bool) {
  problem = own_problem(db, wanted, now) else return
  fail calls.invalid(if is_weekly { dated(wanted.slot.date, problem) } else { problem })
}

pub fn check_neighbors(db: State, id: Str, wanted: Reservation) {
  found = availability.obstacle(db, wanted, id) else return
  fail calls.invalid(obstacle_text(db, found))
}

// Returns a booking's reservation with a quarter hour more, or fails with what's in the way.
pub fn checked_extension(db: State, id: Str, booked: Reservation) -> Reservation {
  closes = db.settings.closes
  if booked.slot.end >= closes {
    fail calls.invalid("The hall closes at {time_text(closes)}.")
  }

  longer = booked.extended() else panic("the hall closes by midnight")
  if reason(db, id, longer) is some(why) { fail calls.invalid(why) }
  longer
}

// Why this couldn't be booked even in an empty hall.
pub fn own_problem(db: State, wanted: Reservation, now: HallTime) -> Text? {
  claim (result is none)
    == (guarantees.is_in_the_year_ahead(wanted.slot, now)
      and guarantees.is_housed(wanted, db.plan, db.settings))

  if time_problem(db, wanted.slot, now) is some(text) { return text }
  misfit_text(db, wanted, try availability.misfit(db.plan, db.settings, wanted))
}

pub fn dated(date: Date, problem: Str) -> Text { "{date_text(date)} can't be booked. {problem}" }

// Call this after changing the plan or the settings. If it fails, that change isn't saved.
pub fn check_nobody_is_displaced(db: State, now: Moment) {
  (id, booking) = availability.first_displaced(db, db.hall_time(now)) else return
  why = reason(db, id, booking.reservation) else ""
  fail calls.invalid(
    "With that change, “{booking.title}” couldn't go ahead on {booking.reservation.slot.text()}. {why}"
  )
}

// Call this before changing the time zone.
pub fn check_nobody_is_retimed(db: State, new_zone: Str, now: Moment) {
  new_clock = hall_clock.time_in(new_zone, now)
  booking = availability.first_retimed(db, db.hall_time(now), new_clock) else return
  slot = booking.reservation.slot
  outcome = if slot.has_ended(new_clock) { "would already be over" } else { "wouldn't be over yet" }
  fail calls.invalid(
    "In that time zone, “{booking.title}” on {slot.text()} {outcome}. Try again once it's over in both."
  )
}

fn reason(db: State, id: Str, wanted: Reservation) -> Text? {
  if availability.misfit(db.plan, db.settings, wanted) is some(misfit) {
    return misfit_text(db, wanted, misfit)
  }

  obstacle_text(db, try availability.obstacle(db, wanted, id))
}

fn misfit_text(db: State, wanted: Reservation, misfit: Misfit) -> Text {
  match misfit {
    :no_such_room => "The floor plan doesn't have that room."
    :too_small => {
      capacity = rooms.capacity(db.plan, wanted.room)
      "{rooms.name(db.plan, wanted.room)} holds only {capacity}, and {wanted.people} are coming."
    }
    :outside_hours => opening_hours(db)
  }
}

fn obstacle_text(db: State, obstacle: Obstacle) -> Text {
  (title, taken) = (obstacle.booking.title, obstacle.booking.reservation)
  place = "{rooms.name(db.plan, taken.room)} on {taken.slot.text()}"
  match obstacle.clash {
    :same_section => "“{title}” already has {place}."
    :noise =>
      "“{title}” is {taken.noise.name}, and already has {place}, with only a folding wall between."
  }
}

fn opening_hours(db: State) -> Text {
  "The hall is open from {time_text(db.settings.opens)} to {time_text(db.settings.closes)}."
}
