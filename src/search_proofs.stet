// Steps for proving that the search for rooms misses none. It's enough to find those that have no
// section to spare, since any room that would do has one of those inside it.
import ../share/plan { Plan }
import ../share/room_shape { cuts, has_way_out, holds_together, is_room, is_within, seats }
import ../share/rooms { Room }
import ./room_search { has_part_of, suits }

pub spec fn is_snug(plan: Plan, usable: [Text], people: Int, room: [Text]) -> Bool {
  suits(plan, usable, people, room) and every part: Room {
    if suits(plan, usable, people, part) and is_within(part, room) { is_within(room, part) }
  }
}

pub proof fn more_sections_seat_more(plan: Plan, part: [Text], room: [Text]) {
  require is_within(part, room)
  claim seats(plan, part) <= seats(plan, room)
}

pub proof fn joining_a_neighbor(plan: Plan, room: [Text], added: Str, larger: [Text]) {
  require holds_together(plan, room)
  require any wall in plan.folding_walls {
    (room.has(wall.one) and wall.other == added) or (room.has(wall.other) and wall.one == added)
  }

  require is_within(room, larger) and every id in larger { id == added or room.has(id) }
  claim holds_together(plan, larger)
}

pub proof fn snug_rooms_have_nothing_spare(plan: Plan, usable: [Text], people: Int, room: [Text]) {
  require any part: Room {
    suits(plan, room, people, part) and not is_within(room, part)
  }

  claim every snug: Room {
    if is_within(room, snug) { not is_snug(plan, usable, people, snug) }
  }
}

pub proof fn snug_rooms_are_enough(
  plan: Plan,
  usable: [Text],
  people: Int,
  found: [Room],
  room: Room,
) {
  require suits(plan, usable, people, room)
  require every snug: Room {
    if is_snug(plan, usable, people, snug) { has_part_of(found, snug) }
  }

  claim has_part_of(found, room)
  decreases room.size

  prove every part: Room {
    if suits(plan, usable, people, part) and is_within(part, room) and not is_within(room, part) {
      has_part_of(found, part)
    }
  } by {
    pigeonhole(part, id => id, room)
    snug_rooms_are_enough(plan, usable, people, found, part)
  }

  prove any part: Room { is_within(part, room) and has_part_of(found, part) }
}
