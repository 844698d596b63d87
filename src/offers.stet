// Answers a leader who asks where their group could meet.
import server/backend { Now, User }
import ../share/clock { HallTime, quarters }
import ../share/plan { max_sections }
import ../share/reservation { Clash, Need, Noise }
import ../share/rooms { Room }
import ../share/slot { Slot }
import ./availability
import ./refusals
import ./room_search
import ./state { State }

// A section that the group can't have, and the booking that rules it out.
pub data Blocked { key section_id: Text, clash: Clash, title: Text, noise: Noise, slot: Slot }

pub data Offers {
  rooms: List<Room> = [],
  blocked: List<Blocked> = [],
  other_times: List<Slot> = [],  // If no room is free, these are the nearest times when one is.
  refusal: Text? = none,         // Why even an empty hall would have nothing to offer.
}

export query find(_user: User, db: State, now: Now, need: Need) -> Offers {
  hall_time = db.hall_time(now)
  refusal = refusals.time_problem(db, need.slot, hall_time) else size_problem(db, need)
  if refusal is not none { return Offers { refusal } }

  var found = free_rooms(db, need)
  found.truncate(max_sections)  // That's enough for every single section to be offered.
  Offers {
    rooms: found,
    blocked: db.plan.section_ids().filter_map(id => blocker(db, need, id)),
    other_times: if found.is_empty() { nearest_times(db, need, hall_time) } else { [] },
  }
}

fn size_problem(db: State, need: Need) -> Text? {
  ids = db.plan.section_ids()
  most = ids.map(id => room_search.most_people(db.plan, ids, id)).max()
    else return "The keeper hasn't drawn the floor plan yet."
  if need.people > most { "The hall's largest room holds {most}." } else { none }
}

fn blocker(db: State, need: Need, section_id: Str) -> Blocked? {
  obstacle = try availability.obstacle(db, need.in_room([section_id]), "")
  taken = obstacle.booking.reservation
  Blocked {
    section_id,
    clash: obstacle.clash,
    title: obstacle.booking.title,
    noise: taken.noise,
    slot: taken.slot,
  }
}

// A room clashes with a booking just when one of its sections does, so each is looked at only once.
fn free_rooms(db: State, need: Need) -> List<Room> {
  room_search.smallest_rooms(db.plan, usable_sections(db, need), need.people)
}

fn usable_sections(db: State, need: Need) -> List<Text> {
  db.plan.section_ids().filter(id => blocker(db, need, id) is none)
}

fn has_free_room(db: State, need: Need) -> Bool {
  usable = usable_sections(db, need)
  usable.any(id => room_search.most_people(db.plan, usable, id) >= need.people)
}

// The latest earlier slot and the first later one that would work, on the same day.
fn nearest_times(db: State, need: Need, now: HallTime) -> List<Slot> {
  (asked, length) = (need.slot, need.slot.end - need.slot.start)
  starts = quarters(db.settings.opens, db.settings.closes - length)
  slots = starts.map(start => Slot { date: asked.date, start, end: start + length })
  free =
    slots.filter(it => not it.began_before(now) and has_free_room(db, Need { ..need, slot: it }))
  nearest = [
    free.last_where(it => it.start < asked.start),
    free.first_where(it => it.start > asked.start),
  ]
  nearest.filter_map(it => it)
}
