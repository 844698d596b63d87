// Answers a leader who asks where their group could meet.
import server/backend { Now, User }
import ../share/clock { HallTime, quarters }
import ../share/plan { max_sections }
import ../share/reservation { Clash, Need, Noise, Reservation }
import ../share/room_shape { are_sections, is_room, seats }
import ../share/rooms { Room }
import ../share/slot { Slot, Weeks }
import ./availability { Obstacle }
import ./guarantees
import ./offer_proofs { is_free }
import ./refusals
import ./room_search
import ./state { State }

// A group's need, for the same room in each of some weeks running. A booking that's being moved
// doesn't rule anything out.
pub data Search { need: Need, weeks: Weeks = 1, moving_id: Text = "" }

pub fn Search.slots(self) -> List<Slot> { @need.slot.weekly(@weeks) }

fn Search.at(self, slot: Slot) -> Search { Search { ..self, need: Need { ..@need, slot } } }

pub spec fn Search.taking(self, room: Room, week: Slot) -> Reservation {
  Reservation { slot: week, people: @need.people, noise: @need.noise, room }
}

// `refusals.check_reservation` would accept this room in each of the weeks.
spec fn could_book(db: State, search: Search, room: Room, now: HallTime) -> Bool {
  every week in search.slots() {
    guarantees.may_be_booked(db, search.moving_id, search.taking(room, week), now)
  }
}

// A section that the group can't have, and the booking that rules it out.
pub data Blocked { key section_id: Text, clash: Clash, title: Text, noise: Noise, slot: Slot }

pub data Offers {
  rooms: List<Room> = [],
  blocked: List<Blocked> = [],
  other_times: List<Slot> = [],  // If no room is free, these are the nearest times when one is.
  refusal: Text? = none,         // Why even an empty hall would have nothing to offer.
}

export query find(_user: User, db: State, now: Now, search: Search) -> Offers {
  offers_for(db, search, db.hall_time(now))
}

pub fn offers_for(db: State, search: Search, now: HallTime) -> Offers {
  claim every room in result.rooms { could_book(db, search, room, now) }
  claim every room: Room {
    if could_book(db, search, room, now) { not result.rooms.is_empty() }
  }

  time_problems = search.slots().filter_map(it => refusals.time_problem(db, it, now))
  refusal = time_problems.first() else size_problem(db, search)
  if refusal is not none { return Offers { refusal } }

  var found = free_rooms(db, search)
  found.truncate(max_sections)  // That's enough for every single section to be offered.
  Offers {
    rooms: found,
    blocked: db.plan.section_ids().filter_map(id => blocker(db, search, id)),
    other_times: if found.is_empty() { nearest_times(db, search, now) } else { [] },
  }
}

fn size_problem(db: State, search: Search) -> Text? {
  claim every room: Room {
    if is_room(db.plan, room) and seats(db.plan, room) >= search.need.people { result is none }
  }

  ids = db.plan.section_ids()
  most = ids.map(id => room_search.most_people(db.plan, ids, id)).max()
    else return "The keeper hasn't drawn the floor plan yet."
  if search.need.people > most { "The hall's largest room holds {most}." } else { none }
}

fn blocker(db: State, search: Search, section_id: Str) -> Blocked? {
  obstacle = try first_obstacle(db, search, section_id)
  taken = obstacle.booking.reservation
  Blocked {
    section_id,
    clash: obstacle.clash,
    title: obstacle.booking.title,
    noise: taken.noise,
    slot: taken.slot,
  }
}

fn first_obstacle(db: State, search: Search, section_id: Str) -> Obstacle? {
  claim (result is none) == is_free(db, search, [section_id])

  for week in search.slots() {
    found = availability.obstacle(db, search.at(week).need.in_room([section_id]), search.moving_id)
    if found is not none { return found }
  }

  none
}

// A room clashes with a booking just when one of its sections does, so each is looked at only once.
fn free_rooms(db: State, search: Search) -> List<Room> {
  claim every room in result {
    is_room(db.plan, room)
      and seats(db.plan, room) >= search.need.people
      and is_free(db, search, room)
  }

  claim every room: Room {
    if is_room(db.plan, room)
        and seats(db.plan, room) >= search.need.people
        and is_free(db, search, room) {
      not result.is_empty()
    }
  }

  usable = usable_sections(db, search)
  prove every room: Room {
    if is_room(db.plan, room) {
      is_free(db, search, room) == room_shape.is_within(room, usable)
    }
  } by {
    offer_proofs.a_room_is_as_free_as_its_sections(db, search, room)
  }

  room_search.smallest_rooms(db.plan, usable, search.need.people)
}

fn usable_sections(db: State, search: Search) -> List<Text> {
  claim are_sections(db.plan, result)
  claim every section in db.plan.sections {
    result.has(section.id) == is_free(db, search, [section.id])
  }

  db.plan.section_ids().filter(id => first_obstacle(db, search, id) is none)
}

fn has_free_room(db: State, search: Search) -> Bool {
  usable = usable_sections(db, search)
  usable.any(id => room_search.most_people(db.plan, usable, id) >= search.need.people)
}

// The latest earlier slot and the first later one that would work, on the same day.
fn nearest_times(db: State, search: Search, now: HallTime) -> List<Slot> {
  (asked, length) = (search.need.slot, search.need.slot.end - search.need.slot.start)
  starts = quarters(db.settings.opens, db.settings.closes - length)
  slots = starts.map(start => Slot { date: asked.date, start, end: start + length })
  free = slots.filter(it => not it.began_before(now) and has_free_room(db, search.at(it)))
  nearest = [
    free.last_where(it => it.start < asked.start),
    free.first_where(it => it.start > asked.start),
  ]
  nearest.filter_map(it => it)
}
