// What's left of the hall on each date of a search. A day's bookings are read once, since thousands
// of rooms may be tried against them.
import time { Date }
import ../share/plan { Plan }
import ../share/reservation { Clash, Need, Reservation }
import ../share/room_shape { are_sections }
import ../share/term { Placing, Search, Week }
import ./state { State }
import ./turn_taking

pub data Neighbor { title: Text, reservation: Reservation }

// `others` are what's on that day, apart from the search's own weeks. They leave the sections that
// are `usable`.
pub data Opening { week: Week, others: List<Neighbor>, usable: List<Text> }

// A week on its old date. If it stays, it leaves just these sections for another week to come to.
pub data OldPlace { week: Week, usable: List<Text> }

pub data Openings { days: List<Opening>, old_places: List<OldPlace> }

// `moves` are other weeks, which are taken to have moved already.
pub fn for_search(db: State, search: Search, moves: [Placing]) -> Openings {
  ids: List<Text> = search.weeks.map(week => week.id)
  days = search.weeks.map(week => {
    others = neighbors_on(db, week.date, moves, ids)
    Opening { week, usable: usable_sections(db.plan, others, search.need.on(week.date)), others }
  })

  Openings { days, old_places: search.weeks.filter_map(week => old_place(db, search.need, week)) }
}

fn old_place(db: State, need: Need, week: Week) -> OldPlace? {
  saved = try db.bookings.get(week.id)
  (date, stayer) = (saved.reservation.slot.date, Neighbor { title: saved.title, reservation: saved.reservation })
  OldPlace { week: Week { ..week, date }, usable: usable_sections(db.plan, [stayer], need.on(date)) }
}

// What would be on that day once `moves` had been made.
pub fn neighbors_on(db: State, date: Date, moves: [Placing], except_ids: [Text]) -> List<Neighbor> {
  var found = List<Neighbor>()
  for row in db.bookings.all_with_key(it => it.date, date) {
    id = row.key()
    if except_ids.has(id) or moves.any(it => it.id == id) { continue }
    saved = row.value()
    found.push(Neighbor { title: saved.title, reservation: saved.reservation })
  }

  for move in moves {
    if move.reservation.slot.date != date or except_ids.has(move.id) { continue }
    title = db.bookings.get(move.id)?.title else "another week"
    found.push(Neighbor { title, reservation: move.reservation })
  }

  found
}

// A room clashes with a booking just when one of its sections does, so each is looked at only once.
pub fn usable_sections(plan: Plan, others: [Neighbor], need: Need) -> List<Text> {
  claim are_sections(plan, result)

  plan.section_ids().filter(id => is_clear(plan, others, need.in_room([id])))
}

pub fn is_clear(plan: Plan, others: [Neighbor], wanted: Reservation) -> Bool {
  others.all(it => wanted.clash_with(it.reservation, plan) is none)
}

pub fn first_obstacle(plan: Plan, others: [Neighbor], wanted: Reservation) -> (Neighbor, Clash)? {
  claim (result is none) == is_clear(plan, others, wanted)

  for other in others {
    if wanted.clash_with(other.reservation, plan) is some(clash) { return (other, clash) }
  }

  none
}

// The weeks that could have this room, while those that couldn't stay where they are.
pub fn Openings.free_weeks(self, room: [Text]) -> List<Week> {
  var wanted = List<Week>(), in_the_way = List<Week>()
  for day in @days {
    if room.all(id => day.usable.has(id)) { wanted.push(day.week) }
  }

  for place in @old_places {
    if not room.all(id => place.usable.has(id)) { in_the_way.push(place.week) }
  }

  turn_taking.movable(wanted, in_the_way)
}
