// A room is one section, or several with the folding walls between them open.
import ./plan { Plan, Section, Wall }
import ./room_shape { cuts, has_way_out, holds_together, is_room, seats }

// The ids of its sections.
pub type Room = List<Text>

pub fn single(section_id: Str) -> Room { [section_id] }

// In the plan's order.
pub fn sections(plan: Plan, room: [Text]) -> List<Section> {
  plan.sections.filter(section => room.has(section.id))
}

pub fn capacity(plan: Plan, room: [Text]) -> Int {
  claim result == seats(plan, room)

  sections(plan, room).sum(section => section.capacity)
}

pub fn name(plan: Plan, room: [Text]) -> Text { room.map(id => plan.section_name(id)).join(" + ") }

pub fn walls_to_open(plan: Plan, room: [Text]) -> List<Wall> {
  plan.folding_walls.filter(wall => wall.is_inside(room))
}

// Whether these are different sections of the plan, which make one space once the folding walls
// between them are open.
pub fn is_one_piece(plan: Plan, room: [Text]) -> Bool {
  claim result == is_room(plan, room)

  // The room comes from a caller, and a very long one would be slow to search.
  if room.size > plan.sections.size {
    prove not is_room(plan, room) by {
      if is_room(plan, room) {
        pigeonhole(room, id => id, plan.sections.map(section => section.id))
      }
    }

    return false
  }

  first = room.first() else return false
  if not room.all(id => plan.sections.any(section => section.id == id)) { return false }
  reached = reachable(plan, room, first)

  // If any section wasn't reached, those that were are one side of a cut that no wall crosses.
  proof pigeonhole(reached, id => id, room)
  prove if is_room(plan, room) { room.size <= reached.size } by {
    pigeonhole(room, id => id, reached)
  }

  reached.size == room.size
}

// The sections that can be joined to `start`, going only through those that are `allowed`.
pub fn reachable(plan: Plan, allowed: [Text], start: Str) -> Room {
  claim result.has(start) and result.all_distinct(id => id)
  claim every id in result { id == start or allowed.has(id) }
  claim holds_together(plan, result)
  claim not has_way_out(plan, allowed, result)

  var reached = single(start)
  while allowed.first_where(id => not reached.has(id) and adjoins(plan, reached, id))
      is some(next) {
    invariant holds_together(plan, reached)

    reached.push(next)
  }

  reached
}

// Whether a folding wall lies between a section and any part of the room.
pub fn adjoins(plan: Plan, room: [Text], section_id: Str) -> Bool {
  room.any(id => plan.folds_between(id, section_id))
}
