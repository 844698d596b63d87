// Steps for proving that offers and bookings agree. The search looks at each section by itself, and
// at the search's own weeks apart from the rest. A booking is checked as a whole room, against all.
import ../share/clock { HallTime }
import ../share/plan { Plan }
import ../share/reservation { Need, Reservation }
import ../share/room_shape { is_room, is_within, seats }
import ../share/rooms { Room }
import ../share/term { Placing, Search, Week }
import ./guarantees { bothers_nobody, get_along, is_in_the_year_ahead, may_all_be_placed }
import ./openings { Neighbor, OldPlace, Openings, stays }
import ./state { State }

// It gets along with all that there would be once `moves` had been made, apart from the `own`
// weeks.
pub spec fn is_clear_of_the_rest(
  db: State,
  moves: [Placing],
  own: [Week],
  wanted: Reservation,
) -> Bool {
  (every move in moves {
    own.any(it => it.id == move.id) or get_along(wanted, move.reservation, db.plan)
  })
    and every id: Text {
      if stays(moves, own, id) and db.bookings.row(id) is some(other) {
        get_along(wanted, other.reservation, db.plan)
      }
    }
}

pub spec fn is_left_by(
  db: State,
  search: Search,
  moves: [Placing],
  week: Week,
  usable: [Text],
) -> Bool {
  every room: Room {
    if is_room(db.plan, room) {
      is_within(room, usable) == is_clear_of_the_rest(
        db,
        moves,
        search.weeks,
        week.placed_in(room, search.need).reservation,
      )
    }
  }
}

pub spec fn is_old_place(db: State, need: Need, place: OldPlace) -> Bool {
  db.bookings.row(place.week.id) is some(saved)
    and saved.reservation.slot.date == place.week.date
    and every room: Room {
      if is_room(db.plan, room) {
        is_within(room, place.usable)
          == get_along(place.week.placed_in(room, need).reservation, saved.reservation, db.plan)
      }
    }
}

pub spec fn describes(left: Openings, db: State, search: Search, moves: [Placing]) -> Bool {
  (every day in left.days {
    search.weeks.has(day.week) and is_left_by(db, search, moves, day.week, day.usable)
  })
    and (every week in search.weeks {
      any day in left.days { day.week == week }
    })
    and (every place in left.old_places { is_old_place(db, search.need, place) })
    and every week in search.weeks {
      db.bookings.row(week.id) is none or any place in left.old_places { place.week.id == week.id }
    }
}

// Each of the `free` weeks finds the room usable, and its old places left. If there are none,
// that's because no week could be the first to come.
pub spec fn are_all_that_can_come(left: Openings, room: [Text], free: [Week]) -> Bool {
  free.all_distinct(week => week.date)
    and (every week in free {
      (any day in left.days { day.week == week and is_within(room, day.usable) })
        and has_way_made(left, room, week, free)
    })
    and (free.size > 0 or every day in left.days {
      not is_within(room, day.usable) or not has_way_made(left, room, day.week, free)
    })
}

pub spec fn has_way_made(left: Openings, room: [Text], week: Week, free: [Week]) -> Bool {
  every place in left.old_places {
    is_within(room, place.usable)
      or place.week.date != week.date
      or place.week.id == week.id
      or any moved in free { moved.id == place.week.id }
  }
}

// These weeks, each on its own date, get along in this room with every booking that isn't theirs.
pub spec fn can_share(db: State, search: Search, room: Room, free: [Week]) -> Bool {
  free.all_distinct(week => week.date) and every week in free {
    search.weeks.has(week) and every id: Text {
      if db.bookings.row(id) is some(other) and not free.any(it => it.id == id) {
        get_along(week.placed_in(room, search.need).reservation, other.reservation, db.plan)
      }
    }
  }
}

// Some week could have this room, even if it were the only one.
pub spec fn has_a_week(db: State, search: Search, room: Room) -> Bool {
  any week in search.weeks {
    bothers_nobody(db, week.id, week.placed_in(room, search.need).reservation)
  }
}

pub proof fn a_room_is_as_clear_as_its_sections(
  plan: Plan,
  others: [Neighbor],
  need: Need,
  room: Room,
) {
  claim (every other in others { get_along(need.in_room(room), other.reservation, plan) })
    == every id in room {
      every other in others { get_along(need.in_room([id]), other.reservation, plan) }
    }
}

pub proof fn turns_are_fair(left: Openings, db: State, search: Search, room: Room, free: [Week]) {
  require describes(left, db, search, []) and is_room(db.plan, room)
  require are_all_that_can_come(left, room, free)
  claim can_share(db, search, room, free)
  claim if has_a_week(db, search, room) { free.size > 0 }

  // A booking is either outside the search, or one of its weeks which stays at its old place.
  prove every week in free {
    search.weeks.has(week)
      and is_clear_of_the_rest(db, [], search.weeks, week.placed_in(room, search.need).reservation)
  }

  // The search for this one is slow without the lemma.
  prove every week in free {
    every id: Text {
      if db.bookings.row(id) is some(other)
          and search.weeks.any(it => it.id == id)
          and not free.any(it => it.id == id) {
        get_along(week.placed_in(room, search.need).reservation, other.reservation, db.plan)
      }
    }
  } by {
    a_week_that_stays_is_no_bother(left, db, search, room, free, week, id)
  }
}

proof fn a_week_that_stays_is_no_bother(
  left: Openings,
  db: State,
  search: Search,
  room: Room,
  free: [Week],
  week: Week,
  id: Text,
) {
  require is_room(db.plan, room) and has_way_made(left, room, week, free) and free.has(week)
  require not free.any(it => it.id == id)
  require any place in left.old_places {
    place.week.id == id and is_old_place(db, search.need, place)
  }

  claim db.bookings.row(id) is some(other)
    and get_along(week.placed_in(room, search.need).reservation, other.reservation, db.plan)
}

pub proof fn a_room_with_a_week_is_usable(left: Openings, db: State, search: Search, room: Room) {
  require describes(left, db, search, [])
    and is_room(db.plan, room)
    and has_a_week(db, search, room)
  claim any day in left.days { is_within(room, day.usable) }
}

pub proof fn a_part_has_the_weeks_of_the_whole(db: State, search: Search, part: Room, room: Room) {
  require is_within(part, room) and has_a_week(db, search, room)
  claim has_a_week(db, search, part)
}

pub proof fn shared_weeks_may_be_placed(
  db: State,
  search: Search,
  room: Room,
  free: [Week],
  now: HallTime,
) {
  require can_share(db, search, room, free)
  require is_room(db.plan, room) and seats(db.plan, room) >= search.need.people
  require db.settings.is_open_for(search.need.slot)
  require every week in search.weeks { is_in_the_year_ahead(search.need.on(week.date).slot, now) }
  claim may_all_be_placed(db, free.map(week => week.placed_in(room, search.need)), now)
}
