// Finds the rooms that a group could make out of some sections.
import ../share/plan { Plan }
import ../share/rooms { Room }

// Lists each room within `usable` that holds `people` with no section to spare. Those with the
// fewest sections come first, and among them the snuggest, which leaves the most for other groups.
pub fn smallest_rooms(plan: Plan, usable: [Text], people: Int) -> List<Room> {
  var found = List<Room>()
  var candidates =
    usable.filter(id => most_people(plan, usable, id) >= people).map(id => rooms.single(id))
  while not candidates.is_empty() {
    var larger = Set<Room>()
    for room in candidates {
      if rooms.capacity(plan, room) < people {
        for extended in extensions(plan, usable, room) { larger.add(extended) }
      } else if not has_section_to_spare(plan, room, people) {
        found.push(room)
      }
    }

    candidates = larger.keys()
  }

  found.sorted_by(room => (room.size, rooms.capacity(plan, room)))
}

// How many people fit once a section is joined to all that it can be, out of `usable`.
pub fn most_people(plan: Plan, usable: [Text], section_id: Str) -> Int {
  rooms.capacity(plan, rooms.reachable(plan, usable, section_id))
}

// The rooms that have one more section. Each is in the order of `usable`, so that equal rooms are
// equal lists.
fn extensions(plan: Plan, usable: [Text], room: [Text]) -> List<Room> {
  neighbors = usable.filter(id => not room.has(id) and rooms.adjoins(plan, room, id))
  neighbors.map(added => usable.filter(id => id == added or room.has(id)))
}

fn has_section_to_spare(plan: Plan, room: [Text], people: Int) -> Bool {
  room.any(spare => {
    rest = room.filter(id => id != spare)
    rooms.capacity(plan, rest) >= people and rooms.is_one_piece(plan, rest)
  })
}
