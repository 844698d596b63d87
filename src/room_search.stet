// Finds the rooms that a group could make out of some sections.
import ../share/plan { Plan }
import ../share/room_shape {
  are_sections, cuts, has_way_out, holds_together, is_room, is_within, seats,
}
import ../share/rooms { Room }
import ./search_proofs { is_snug }

pub spec fn suits(plan: Plan, usable: [Text], people: Int, room: [Text]) -> Bool {
  is_room(plan, room) and is_within(room, usable) and seats(plan, room) >= people
}

// One of those that are listed is this room, or lies inside it.
pub spec fn has_part_of(listed: [Room], room: [Text]) -> Bool {
  any part in listed { is_within(part, room) }
}

// Lists each room within `usable` that holds `people` with no section to spare. Those with the
// fewest sections come first, and among them the snuggest, which leaves the most for other groups.
pub fn smallest_rooms(plan: Plan, usable: [Text], people: Int) -> List<Room> {
  proved require are_sections(plan, usable)
  claim every room in result { suits(plan, usable, people, room) }
  claim every room: Room {
    if suits(plan, usable, people, room) { has_part_of(result, room) }
  }

  var found = List<Room>()
  var candidates =
    usable.filter(id => most_people(plan, usable, id) >= people).map(id => rooms.single(id))
  prove every snug: Room {
    if suits(plan, usable, people, snug) { has_part_of(candidates, snug) }
  } by {
    prove usable.has(snug[0]) and most_people(plan, usable, snug[0]) >= people
  }

  while not candidates.is_empty() {
    invariant every room in found { suits(plan, usable, people, room) }
    invariant every room in candidates { is_room(plan, room) and is_within(room, usable) }

    // Each room with no section to spare has been found, or a candidate can still grow into it.
    invariant every snug: Room {
      if is_snug(plan, usable, people, snug) {
        has_part_of(found, snug) or has_part_of(candidates, snug)
      }
    }

    var larger = Set<Room>()
    for at, room in candidates {
      invariant every it in found { suits(plan, usable, people, it) }
      invariant every it in larger { is_room(plan, it) and is_within(it, usable) }
      invariant every snug: Room {
        if is_snug(plan, usable, people, snug) and has_part_of(candidates[..at], snug) {
          has_part_of(found, snug) or any it in larger { is_within(it, snug) }
        }
      }

      if rooms.capacity(plan, room) < people {
        spec earlier = larger
        grown = extensions(plan, usable, room)
        for extended in grown { larger.add(extended) }
        prove every it in earlier { larger.has(it) }
        prove every it in grown { larger.has(it) }
        prove every snug: Room {
          if is_snug(plan, usable, people, snug) and is_within(room, snug) {
            has_part_of(grown, snug)
          }
        }
      } else if not has_section_to_spare(plan, room, people) {
        found.push(room)
      } else {
        proof search_proofs.snug_rooms_have_nothing_spare(plan, usable, people, room)
      }
    }

    candidates = larger.keys()
  }

  prove every room: Room {
    if suits(plan, usable, people, room) { has_part_of(found, room) }
  } by {
    search_proofs.snug_rooms_are_enough(plan, usable, people, found, room)
  }

  found.sorted_by(room => (room.size, rooms.capacity(plan, room)))
}

// How many people fit once a section is joined to all that it can be, out of `usable`.
pub fn most_people(plan: Plan, usable: [Text], section_id: Str) -> Int {
  claim every room: Room {
    if is_room(plan, room) and is_within(room, usable) and room.has(section_id) {
      seats(plan, room) <= result
    }
  }

  whole = rooms.reachable(plan, usable, section_id)
  prove every room: Room {
    if is_room(plan, room) and is_within(room, usable) and room.has(section_id) {
      seats(plan, room) <= seats(plan, whole)
    }
  }

  rooms.capacity(plan, whole)
}

// The rooms that have one more section. Each is in the order of `usable`, so that equal rooms are
// equal lists.
fn extensions(plan: Plan, usable: [Text], room: [Text]) -> List<Room> {
  proved require are_sections(plan, usable) and is_room(plan, room) and is_within(room, usable)
  claim every larger in result { is_room(plan, larger) and is_within(larger, usable) }
  claim every goal: Room {
    if is_room(plan, goal)
        and is_within(goal, usable)
        and is_within(room, goal)
        and seats(plan, room) < seats(plan, goal) {
      has_part_of(result, goal)
    }
  }

  neighbors = usable.filter(id => not room.has(id) and rooms.adjoins(plan, room, id))
  extended = neighbors.map(added => joined(usable, room, added))
  prove every i, larger in extended { holds_together(plan, larger) } by {
    search_proofs.joining_a_neighbor(plan, room, neighbors[i], larger)
  }

  prove every larger in extended { larger.has(room[0]) and is_within(larger, usable) }
  prove every larger in extended { are_sections(plan, larger) }
  prove every goal: Room {
    if is_room(plan, goal)
        and is_within(goal, usable)
        and is_within(room, goal)
        and seats(plan, room) < seats(plan, goal) {
      has_part_of(extended, goal)
    }
  } by {
    if is_within(goal, room) { search_proofs.more_sections_seat_more(plan, goal, room) }
    prove goal.has(room[0]) and cuts(room, goal)
    prove has_way_out(plan, goal, room)
    prove any id in neighbors { goal.has(id) }
    prove every i, id in neighbors {
      if goal.has(id) { is_within(extended[i], goal) }
    }
  }

  extended
}

fn joined(usable: [Text], room: [Text], added: Str) -> Room {
  proved require usable.all_distinct(id => id)
  claim result.all_distinct(id => id)
  claim every id in result { usable.has(id) and (id == added or room.has(id)) }
  claim every id in usable { result.has(id) == (id == added or room.has(id)) }

  usable.filter(id => id == added or room.has(id))
}

fn has_section_to_spare(plan: Plan, room: [Text], people: Int) -> Bool {
  claim if result {
    any part: Room {
      suits(plan, room, people, part) and not is_within(room, part)
    }
  }

  room.any(spare => {
    rest = room.filter(id => id != spare)
    rooms.capacity(plan, rest) >= people and rooms.is_one_piece(plan, rest)
  })
}
