// What it means for a room to be one piece. Only proofs use this. It calls none of the code that
// joins sections, and says it another way, so a slip there can't hide in both.
import ./plan { Plan }

// One or more of the plan's sections, each named once, which folding walls hold together.
pub spec fn is_room(plan: Plan, room: [Text]) -> Bool {
  room.size > 0 and are_sections(plan, room) and holds_together(plan, room)
}

pub spec fn are_sections(plan: Plan, ids: [Text]) -> Bool {
  ids.all_distinct(id => id) and every id in ids {
    any section in plan.sections { section.id == id }
  }
}

// However the room is cut in two, the cut crosses a folding wall that's inside it.
pub spec fn holds_together(plan: Plan, room: [Text]) -> Bool {
  opaque
  every side: List<Text> {
    if cuts(side, room) { has_way_out(plan, room, side) }
  }
}

pub spec fn cuts(side: [Text], room: [Text]) -> Bool {
  (any id in room { side.has(id) }) and (any id in room { not side.has(id) })
}

pub spec fn has_way_out(plan: Plan, room: [Text], side: [Text]) -> Bool {
  any wall in plan.folding_walls {
    room.has(wall.one) and room.has(wall.other) and side.has(wall.one) != side.has(wall.other)
  }
}

pub spec fn is_within(part: [Text], room: [Text]) -> Bool {
  every id in part { room.has(id) }
}

pub spec fn seats(plan: Plan, room: [Text]) -> Int {
  plan.sections.filter(it => room.has(it.id)).sum(it => it.capacity)
}
