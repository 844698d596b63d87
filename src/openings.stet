// What's left of the hall on each date of a search. A day's bookings are read once, since thousands
// of rooms may be tried against them.
import time { Date }
import ../share/plan { Plan }
import ../share/reservation { Clash, Need, Reservation }
import ../share/room_shape { is_room, is_within }
import ../share/rooms { Room }
import ../share/term { Placing, Search, Week }
import ./guarantees { get_along }
import ./offer_proofs { describes, is_clear_of_the_rest, is_left_by, is_old_place }
import ./state { State }
import ./turn_taking

pub data Neighbor { title: Text, reservation: Reservation }

// `others` are what's on that day, apart from the search's own weeks. They leave the sections that
// are `usable`.
pub data Opening { week: Week, others: List<Neighbor>, usable: List<Text> }

// A week on its old date. If it stays, it leaves just these sections for another week to come to.
pub data OldPlace { week: Week, usable: List<Text> }

pub data Openings { days: List<Opening>, old_places: List<OldPlace> }

// `moves` are other weeks, which are taken to have moved already.
pub fn for_search(db: State, search: Search, moves: [Placing]) -> Openings {
  claim describes(result, db, search, moves)

  Openings {
    days: search.weeks.map(week => opening(db, search, moves, week)),
    old_places: search.weeks.filter_map(week => old_place(db, search.need, week)),
  }
}

fn opening(db: State, search: Search, moves: [Placing], week: Week) -> Opening {
  claim result.week == week and is_left_by(db, search, moves, week, result.usable)

  others = neighbors_on(db, week.date, moves, search.weeks)
  Opening { week, usable: usable_sections(db.plan, others, search.need.on(week.date)), others }
}

fn old_place(db: State, need: Need, week: Week) -> OldPlace? {
  claim (result is none) == (db.bookings.row(week.id) is none)
  claim if result is some(place) { place.week.id == week.id and is_old_place(db, need, place) }

  saved = try db.bookings.get(week.id)
  (date, stayer) =
    (saved.reservation.slot.date, Neighbor { title: saved.title, reservation: saved.reservation })
  OldPlace {
    week: Week { ..week, date },
    usable: usable_sections(db.plan, [stayer], need.on(date)),
  }
}

// What would be on that day once `moves` had been made, apart from the `own` weeks.
pub fn neighbors_on(db: State, date: Date, moves: [Placing], own: [Week]) -> List<Neighbor> {
  claim every wanted: Reservation {
    if wanted.slot.date == date {
      is_clear(db.plan, result, wanted) == is_clear_of_the_rest(db, moves, own, wanted)
    }
  }

  staying_on(db, date, moves, own) + arriving_on(db, date, moves, own)
}

fn staying_on(db: State, date: Date, moves: [Placing], own: [Week]) -> List<Neighbor> {
  claim every other in result {
    any id: Text {
      stays(moves, own, id) and db.bookings.row(id)?.reservation == other.reservation
    }
  }

  claim every id: Text {
    if stays(moves, own, id)
        and db.bookings.row(id) is some(saved)
        and saved.reservation.slot.date == date {
      any other in result { other.reservation == saved.reservation }
    }
  }

  var found = List<Neighbor>()
  for row in db.bookings.all_with_key(it => it.date, date) {
    if not stays(moves, own, row.key()) { continue }
    saved = row.value()
    found.push(Neighbor { title: saved.title, reservation: saved.reservation })
  }

  found
}

pub fn stays(moves: [Placing], own: [Week], id: Str) -> Bool {
  not own.any(it => it.id == id) and not moves.any(it => it.id == id)
}

fn arriving_on(db: State, date: Date, moves: [Placing], own: [Week]) -> List<Neighbor> {
  arriving =
    moves.filter(move => move.reservation.slot.date == date and not own.any(it => it.id == move.id))
  arriving.map(move => Neighbor {
    title: db.bookings.get(move.id)?.title else "another week",
    reservation: move.reservation,
  })
}

// A room clashes with a booking just when one of its sections does, so each is looked at only once.
pub fn usable_sections(plan: Plan, others: [Neighbor], need: Need) -> List<Text> {
  claim every room: Room {
    if is_room(plan, room) {
      is_within(room, result) == is_clear(plan, others, need.in_room(room))
    }
  }

  usable = plan.section_ids().filter(id => is_clear(plan, others, need.in_room([id])))
  prove every room: Room {
    if is_room(plan, room) {
      is_within(room, usable) == is_clear(plan, others, need.in_room(room))
    }
  } by {
    offer_proofs.a_room_is_as_clear_as_its_sections(plan, others, need, room)
  }

  usable
}

pub fn is_clear(plan: Plan, others: [Neighbor], wanted: Reservation) -> Bool {
  claim result == every other in others { get_along(wanted, other.reservation, plan) }

  others.all(it => wanted.clash_with(it.reservation, plan) is none)
}

pub fn first_obstacle(plan: Plan, others: [Neighbor], wanted: Reservation) -> (Neighbor, Clash)? {
  claim (result is none) == is_clear(plan, others, wanted)

  for other in others {
    if wanted.clash_with(other.reservation, plan) is some(clash) { return (other, clash) }
  }

  none
}

// The weeks that could have this room, while those that couldn't stay where they are.
pub fn Openings.free_weeks(self, room: [Text]) -> List<Week> {
  claim offer_proofs.are_all_that_can_come(self, room, result)

  var wanted = List<Week>(), in_the_way = List<Week>()
  for at, day in @days {
    invariant every week in wanted {
      any it in @days { it.week == week and is_within(room, it.usable) }
    }

    invariant every it in @days[..at] { not is_within(room, it.usable) or wanted.has(it.week) }

    if room.all(id => day.usable.has(id)) { wanted.push(day.week) }
  }

  for at, place in @old_places {
    invariant every week in in_the_way {
      any it in @old_places { it.week == week and not is_within(room, it.usable) }
    }

    invariant every it in @old_places[..at] {
      is_within(room, it.usable) or in_the_way.has(it.week)
    }

    if not room.all(id => place.usable.has(id)) { in_the_way.push(place.week) }
  }

  prove every week in wanted {
    any day in @days { day.week == week and is_within(room, day.usable) }
  }

  prove every day in @days { not is_within(room, day.usable) or wanted.has(day.week) }
  free = turn_taking.movable(wanted, in_the_way)
  prove every week: Week {
    turn_taking.is_unblocked(week, in_the_way, free)
      == offer_proofs.has_way_made(self, room, week, free)
  }

  free
}
