// What's left of the hall on each date of a search. A day's bookings are read once, since thousands
// of rooms may be tried against them.
import time { Date }
import ../share/plan { Plan }
import ../share/reservation { Need, Reservation }
import ../share/room_shape { are_sections }
import ../share/term { Search, Week }
import ./availability { Obstacle }
import ./state { Booking, State }

// `others` are the bookings on the week's date, apart from its own. They leave it the sections that
// are `usable`.
pub data Opening { week: Week, others: List<Booking>, usable: List<Text> }

pub fn for_search(db: State, search: Search) -> List<Opening> {
  search.weeks.map(week => {
    others = bookings_on(db, week.date, [week.id])
    Opening { week, usable: usable_sections(db.plan, others, search.need.on(week.date)), others }
  })
}

pub fn bookings_on(db: State, date: Date, except_ids: [Text]) -> List<Booking> {
  var found = List<Booking>()
  for row in db.bookings.all_with_key(it => it.date, date) {
    if not except_ids.has(row.key()) { found.push(row.value()) }
  }

  found
}

// A room clashes with a booking just when one of its sections does, so each is looked at only once.
pub fn usable_sections(plan: Plan, others: [Booking], need: Need) -> List<Text> {
  claim are_sections(plan, result)

  plan.section_ids().filter(id => is_clear(plan, others, need.in_room([id])))
}

pub fn is_clear(plan: Plan, others: [Booking], wanted: Reservation) -> Bool {
  others.all(it => wanted.clash_with(it.reservation, plan) is none)
}

pub fn first_obstacle(plan: Plan, others: [Booking], wanted: Reservation) -> Obstacle? {
  claim (result is none) == is_clear(plan, others, wanted)

  for booking in others {
    if wanted.clash_with(booking.reservation, plan) is some(clash) {
      return Obstacle { booking, clash }
    }
  }

  none
}

// The weeks that could have this room.
pub fn free_weeks(openings: [Opening], room: [Text]) -> List<Week> {
  var free = List<Week>()
  for opening in openings {
    if room.all(id => opening.usable.has(id)) { free.push(opening.week) }
  }

  free
}
