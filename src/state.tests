// These tests break each rule in `State.rules` on purpose. The mutations never do, so nothing else
// would notice if a rule were weakened or removed. The same works for a rule that you add.
import ../share/grid { Across, Area }
import ../share/plan { Section, SectionName }

// Returns whether the rules let `user_id` make this edit.
fn is_allowed(user_id: Str, role: Int = 0, make_edit: fn(edit State)) -> Bool {
  before = State {}
  var after = copy before, tx = saved_state.fake_tx(user_id, Moment.epoch(), role)
  make_edit(edit after)
  saved_state.run_rules(before, after, edit tx)
  tx.broken_rule is none  // It's an Error, whose text() is the rule's message, or else its name.
}

test "only a keeper can set someone else's name" {
  expect is_allowed("ann", current => current.names.put("ann", "Ann"))
  expect not is_allowed("bo", current => current.names.put("ann", "Ann"))
  expect is_allowed("bo", Role.keeper.rank(), current => current.names.put("ann", "Ann"))
}

fn section(name: SectionName, column: Across) -> Section {
  Section { id: name, name, capacity: 20, area: Area { column, row: 1, width: 1, depth: 1 } }
}

test "only a keeper changes the plan, and only to one that could be built" {
  (keeper, west) = (Role.keeper.rank(), section("west", 1))
  expect is_allowed("kim", keeper, current => current.plan.sections.push(west))
  expect not is_allowed("ann", current => current.plan.sections.push(west))
  expect not is_allowed("kim", keeper, current => {
    current.plan.sections = [west, section("den", 1)]
  })
}

test "only a keeper changes the settings" {
  expect is_allowed("kim", Role.keeper.rank(), current => { current.settings.opens = 0 })
  expect not is_allowed("ann", current => { current.settings.opens = 0 })
}
