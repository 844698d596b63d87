// A room is one section, or several with the folding walls between them open.
import ./plan { Plan, Section, Wall }

// The ids of its sections.
pub type Room = List<Text>

pub fn single(section_id: Str) -> Room { [section_id] }

// In the plan's order.
pub fn sections(plan: Plan, room: [Text]) -> List<Section> {
  plan.sections.filter(section => room.has(section.id))
}

pub fn capacity(plan: Plan, room: [Text]) -> Int {
  sections(plan, room).sum(section => section.capacity)
}

pub fn name(plan: Plan, room: [Text]) -> Text { room.map(id => plan.section_name(id)).join(" + ") }

pub fn walls_to_open(plan: Plan, room: [Text]) -> List<Wall> {
  plan.folding_walls.filter(wall => wall.is_inside(room))
}

// Whether these are different sections of the plan, which make one space once the folding walls
// between them are open.
pub fn is_one_piece(plan: Plan, room: [Text]) -> Bool {
  first = room.first() else return false
  sections(plan, room).size == room.size and reachable(plan, room, first).size == room.size
}

// The sections that can be joined to `start`, going only through those that are `allowed`.
pub fn reachable(plan: Plan, allowed: [Text], start: Str) -> Room {
  var reached = single(start)
  while allowed.first_where(id => not reached.has(id) and adjoins(plan, reached, id))
      is some(next) {
    reached.push(next)
  }

  reached
}

// Whether a folding wall lies between a section and any part of the room.
pub fn adjoins(plan: Plan, room: [Text], section_id: Str) -> Bool {
  room.any(id => plan.folds_between(id, section_id))
}
