// Steps for proving that a change keeps the hall's promises when it places bookings, by making,
// moving or lengthening them. Booking, moving later weeks and `State.rules` all rely on these.
import ../share/clock { HallTime }
import ../share/reservation { Reservation }
import ../share/term { Placing }
import ./availability
import ./guarantees { get_along }
import ./state { State }

// ## Making new bookings

// Each id has the booking for its own week.
pub spec fn has_booked(db: State, ids: [Text], weeks: [Placing]) -> Bool {
  ids.size <= weeks.size
    and every i, id in ids { db.bookings.row(id)?.reservation == weeks[i].reservation }
}

// Every booking that there was `before` is still there, unchanged.
pub spec fn keeps_all(before: State, after: State) -> Bool {
  every id: Text {
    if before.bookings.row(id) is some(saved) { after.bookings.row(id) == saved }
  }
}

// Every booking either was there `before`, or has one of these ids.
pub spec fn only_adds(ids: [Text], before: State, after: State) -> Bool {
  every id: Text {
    after.bookings.row(id) is none or before.bookings.row(id) is not none or ids.has(id)
  }
}

// ## Placing any booking

// Every booking either has the reservation that it had `before`, or suits the hall.
pub spec fn places_only_what_fits(before: State, after: State) -> Bool {
  every id: Text {
    if after.bookings.row(id) is some(placed)
        and before.bookings.row(id)?.reservation != placed.reservation {
      availability.misfit(after.plan, after.settings, placed.reservation) is none
    }
  }
}

// Every booking either has the reservation that it had `before`, or gets along with all the others.
pub spec fn places_only_good_neighbors(before: State, after: State) -> Bool {
  every one_id: Text {
    every other_id: Text {
      if one_id != other_id
          and after.bookings.row(one_id) is some(one)
          and after.bookings.row(other_id) is some(other)
          and before.bookings.row(one_id)?.reservation != one.reservation {
        get_along(one.reservation, other.reservation, after.plan)
      }
    }
  }
}

// A clash goes both ways, so each new week need only be checked against what's saved before it.
pub proof fn no_obstacle_means_good_neighbor(db: State, id: Str, wanted: Reservation) {
  require guarantees.bothers_nobody(db, id, wanted)
  claim every other_id: Text {
    if other_id != id and db.bookings.row(other_id) is some(other) {
      get_along(wanted, other.reservation, db.plan)
        and get_along(other.reservation, wanted, db.plan)
    }
  }
}

pub proof fn what_is_placed_can_stand(before: State, after: State) {
  require places_only_what_fits(before, after) and places_only_good_neighbors(before, after)
  claim every id: Text {
    if after.bookings.row(id) is some(placed)
        and before.bookings.row(id)?.reservation != placed.reservation {
      availability.can_stand(after, id, placed.reservation)
    }
  }
}

pub proof fn good_neighbors_keep_the_peace(before: State, after: State, now: HallTime) {
  claim if places_only_good_neighbors(before, after) and guarantees.is_never_double_booked(before) {
    guarantees.is_never_double_booked(after)
  }

  claim if places_only_good_neighbors(before, after)
      and after.plan == before.plan
      and guarantees.is_peaceful(before, now) {
    guarantees.is_peaceful(after, now)
  }
}
