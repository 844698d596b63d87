// What the hall's users are promised, in terms of who is where at each moment. Only proofs use
// this. The promises call none of the code that checks a booking, so a slip there can't hide in
// both.
import ../share/clock { HallTime }
import ../share/hall_settings { Settings }
import ../share/plan { Plan }
import ../share/reservation { Reservation }
import ../share/room_shape { is_room, seats }
import ../share/slot { Slot }
import ../share/term { Placing }
import ../share/wall_guarantees { never_meet }
import ./state { Booking, State }

// No two bookings that have yet to end get in each other's way.
pub spec fn is_peaceful(db: State, now: HallTime) -> Bool {
  every one_id: Text {
    every other_id: Text {
      if one_id != other_id
          and db.bookings.row(one_id) is some(one)
          and db.bookings.row(other_id) is some(other)
          and is_still_to_end(one.reservation, now)
          and is_still_to_end(other.reservation, now) {
        get_along(one.reservation, other.reservation, db.plan)
      }
    }
  }
}

// No section has two bookings at once, even among those that have ended. The list of walls to move
// relies on this, since it's made from a whole day's bookings.
pub spec fn is_never_double_booked(db: State) -> Bool {
  every one_id: Text {
    every other_id: Text {
      if one_id != other_id
          and db.bookings.row(one_id)?.reservation is some(one)
          and db.bookings.row(other_id)?.reservation is some(other)
          and one.slot.date == other.slot.date {
        never_meet(one, other)
      }
    }
  }
}

// Every booking that has yet to end has a real room, which is large enough and open.
pub spec fn houses_everyone(db: State, now: HallTime) -> Bool {
  every id: Text {
    if db.bookings.row(id) is some(saved) and is_still_to_end(saved.reservation, now) {
      is_housed(saved.reservation, db.plan, db.settings)
    }
  }
}

pub spec fn is_housed(group: Reservation, plan: Plan, settings: Settings) -> Bool {
  is_room(plan, group.room)
    and seats(plan, group.room) >= group.people
    and settings.opens <= group.slot.start < group.slot.end <= settings.closes
}

// Nothing stands in the way of saving this reservation under this id.
pub spec fn may_be_booked(db: State, id: Str, wanted: Reservation, now: HallTime) -> Bool {
  is_in_the_year_ahead(wanted.slot, now)
    and is_housed(wanted, db.plan, db.settings)
    and bothers_nobody(db, id, wanted)
}

// As a new booking, it couldn't pass over any that's saved, whatever its id.
pub spec fn would_break_a_rule(db: State, wanted: Reservation, now: HallTime) -> Bool {
  any id: Text { not may_be_booked(db, id, wanted, now) }
}

pub spec fn is_in_the_year_ahead(slot: Slot, now: HallTime) -> Bool {
  (now.date < slot.date or (now.date == slot.date and now.minute <= slot.start))
    and slot.date.day_number() - now.date.day_number() <= 366
}

pub spec fn bothers_nobody(db: State, id: Str, wanted: Reservation) -> Bool {
  every other_id: Text {
    if other_id != id and db.bookings.row(other_id) is some(other) {
      get_along(wanted, other.reservation, db.plan)
    }
  }
}

// These could all be saved in one change.
pub spec fn may_all_be_placed(db: State, moves: [Placing], now: HallTime) -> Bool {
  every move in moves { may_be_placed(db, moves, move, now) }
}

// Nothing would stand in this one's way, once the others among `moves` had been made.
pub spec fn may_be_placed(db: State, moves: [Placing], placing: Placing, now: HallTime) -> Bool {
  is_in_the_year_ahead(placing.reservation.slot, now)
    and is_housed(placing.reservation, db.plan, db.settings)
    and bothers_nobody_after(db, moves, placing)
}

// A booking that moves is at its new place and not at its old one. Every other stays where it is.
pub spec fn bothers_nobody_after(db: State, moves: [Placing], placing: Placing) -> Bool {
  (every move in moves {
    move.id == placing.id or get_along(placing.reservation, move.reservation, db.plan)
  })
    and every id: Text {
      if id != placing.id and not is_moved(moves, id) and db.bookings.row(id) is some(stays) {
        get_along(placing.reservation, stays.reservation, db.plan)
      }
    }
}

pub spec fn is_moved(moves: [Placing], id: Str) -> Bool {
  any move in moves { move.id == id }
}

// A change leaves alone each booking that had ended, and its note. Nor does it end a booking or
// bring one back, though it may set the clock from `was` to `now`.
pub spec fn keeps_the_past(before: State, was: HallTime, after: State, now: HallTime) -> Bool {
  every id: Text {
    if before.bookings.row(id) is some(saved) {
      is_still_to_end(saved.reservation, was) == is_still_to_end(saved.reservation, now)
        and (is_still_to_end(saved.reservation, was) or is_untouched(before, after, id))
    }
  }
}

pub spec fn is_untouched(before: State, after: State, id: Str) -> Bool {
  after.bookings.row(id) == before.bookings.row(id)
    and identical(after.notes.row(id), before.notes.row(id))
}

// Whatever a change books or moves begins now or later, unless a group is only staying longer.
pub spec fn books_only_ahead(before: State, after: State, now: HallTime) -> Bool {
  every id: Text {
    if after.bookings.row(id)?.reservation is some(made)
        and before.bookings.row(id)?.reservation != made {
      now.date < made.slot.date
        or (now.date == made.slot.date and now.minute <= made.slot.start)
        or (before.bookings.row(id)?.reservation is some(was)
          and is_under_way(was, now)
          and is_15_minutes_longer(made, was))
    }
  }
}

pub spec fn is_under_way(group: Reservation, now: HallTime) -> Bool {
  now.date == group.slot.date and group.slot.start <= now.minute < group.slot.end
}

pub spec fn is_15_minutes_longer(longer: Reservation, was: Reservation) -> Bool {
  longer.slot.end == was.slot.end + 15
    and longer.slot.date == was.slot.date
    and longer.slot.start == was.slot.start
    and Reservation { ..longer, slot: was.slot } == was
}

// Its leader has a notice for this booking, or for an earlier week that went with it.
pub spec fn is_told_of(before: State, after: State, canceled: Booking) -> Bool {
  any id: Text { is_covered_by(before, after, canceled, id) }
}

pub spec fn is_covered_by(before: State, after: State, canceled: Booking, id: Text) -> Bool {
  before.bookings.row(id) is some(week)
    and week.series_id == canceled.series_id
    and week.reservation.slot.date <= canceled.reservation.slot.date
    and after.bookings.row(id) is none
    and after.notices.row((canceled.leader_id, id)) is not none
}

// Each booking and its note are as they were, or else both are gone, and it was one of this
// leader's that had yet to end.
pub spec fn clears_only(before: State, after: State, leader_id: Str, now: HallTime) -> Bool {
  every id: Text {
    is_untouched(before, after, id)
      or (is_to_clear(before, id, leader_id, now)
        and after.bookings.row(id) is none
        and after.notes.row(id) is none)
  }
}

pub spec fn is_cleared(db: State, leader_id: Str, now: HallTime) -> Bool {
  every id: Text { not is_to_clear(db, id, leader_id, now) }
}

pub spec fn is_to_clear(db: State, id: Str, leader_id: Str, now: HallTime) -> Bool {
  db.bookings.row(id) is some(saved)
    and saved.leader_id == leader_id
    and is_still_to_end(saved.reservation, now)
}

spec fn is_still_to_end(reservation: Reservation, now: HallTime) -> Bool {
  now.date < reservation.slot.date
    or (now.date == reservation.slot.date and now.minute < reservation.slot.end)
}

pub spec fn get_along(one: Reservation, other: Reservation, plan: Plan) -> Bool {
  if one.slot.date == other.slot.date
      and max(one.slot.start, other.slot.start) < min(one.slot.end, other.slot.end) {
    (every id in one.room { not other.room.has(id) })
      and not disturbs(one, other, plan)
      and not disturbs(other, one, plan)
  } else {
    true
  }
}

spec fn disturbs(noisy: Reservation, hushed: Reservation, plan: Plan) -> Bool {
  noisy.noise == :loud and hushed.noise == :quiet and any wall in plan.folding_walls {
    (noisy.room.has(wall.one) and hushed.room.has(wall.other))
      or (noisy.room.has(wall.other) and hushed.room.has(wall.one))
  }
}

// The code finds every pair that wouldn't get along, and turns away no other.
pub proof fn clashes_are_exact(one: Reservation, other: Reservation, plan: Plan) {
  claim (one.clash_with(other, plan) is none) == get_along(one, other, plan)
}

pub proof fn a_new_hall_keeps_them(now: HallTime) {
  claim is_peaceful(State {}, now) and houses_everyone(State {}, now)
  claim is_never_double_booked(State {})
}
