// Whether a reservation can stand in the hall as it is. `State.rules` asks this of every change,
// and refusals.stet puts the answers into words.
import time { Date }
import ../share/clock { HallTime }
import ../share/hall_settings { Settings }
import ../share/plan { Plan }
import ../share/reservation { Clash, Reservation }
import ../share/rooms
import ./day_check
import ./guarantees
import ./state { Booking, State }

pub type Misfit = no_such_room | too_small | outside_hours

// Why the hall couldn't take this reservation even if it were empty.
pub fn misfit(plan: Plan, settings: Settings, wanted: Reservation) -> Misfit? {
  // No group is split up, crowded into too little space or shut out, and no other is turned away.
  claim (result is none) == guarantees.is_housed(wanted, plan, settings)

  if not rooms.is_one_piece(plan, wanted.room) { return :no_such_room }
  if rooms.capacity(plan, wanted.room) < wanted.people { return :too_small }
  if not settings.is_open_for(wanted.slot) { return :outside_hours }
  none
}

pub data Obstacle { booking: Booking, clash: Clash }

// Finds a saved booking that's in the way. One isn't in its own way, so `own_id` is passed over.
pub fn obstacle(db: State, wanted: Reservation, own_id: Str) -> Obstacle? {
  claim (result is none) == every id: Text {
    if id != own_id and db.bookings.row(id) is some(saved) {
      wanted.clash_with(saved.reservation, db.plan) is none
    }
  }

  claim (result is none) == guarantees.bothers_nobody(db, own_id, wanted)

  for row in db.bookings.all_with_key(it => it.date, wanted.slot.date) {
    if row.key() == own_id { continue }
    booking = row.value()
    if wanted.clash_with(booking.reservation, db.plan) is some(clash) {
      return Obstacle { booking, clash }
    }
  }

  none
}

pub fn can_stand(db: State, id: Str, wanted: Reservation) -> Bool {
  misfit(db.plan, db.settings, wanted) is none and obstacle(db, wanted, id) is none
}

// Finds a booking that hasn't ended and can't stand, as a change to the hall might leave one.
pub fn first_displaced(db: State, now: HallTime) -> (Text, Booking)? {
  claim (result is none) == every id: Text { may_stay(db, id, now) }
  claim if result is none {
    guarantees.is_peaceful(db, now) and guarantees.houses_everyone(db, now)
  }

  var checked_days = Set<Date>()
  for row in db.bookings.all() {
    invariant every date in checked_days { day_check.is_peaceful_on(db, date, now) }
    invariant every id: Text { _rest.rows_left().has(id) or may_stay(db, id, now) }

    (id, booking) = (row.key(), row.value())
    slot = booking.reservation.slot
    if slot.has_ended(now) { continue }
    if misfit(db.plan, db.settings, booking.reservation) is not none { return (id, booking) }
    if not checked_days.has(slot.date) {
      if day_check.first_clashing_on(db, slot.date, now) is some(found) { return found }
      checked_days.add(slot.date)
    }
  }

  none
}

spec fn may_stay(db: State, id: Str, now: HallTime) -> Bool {
  if db.bookings.row(id)?.reservation is some(saved) and not saved.slot.has_ended(now) {
    guarantees.is_housed(saved, db.plan, db.settings) and guarantees.bothers_nobody(db, id, saved)
  } else {
    true
  }
}

// Finds a booking that has ended by one clock and not by the other, as after a change of time zone.
pub fn first_retimed(db: State, old_clock: HallTime, new_clock: HallTime) -> Booking? {
  claim (result is none) == every id: Text {
    if db.bookings.row(id) is some(saved) {
      saved.reservation.slot.has_ended(old_clock) == saved.reservation.slot.has_ended(new_clock)
    }
  }

  for row in db.bookings.all() {
    booking = row.value()
    slot = booking.reservation.slot
    if slot.has_ended(old_clock) != slot.has_ended(new_clock) { return booking }
  }

  none
}
