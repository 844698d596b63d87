// The floor plan, which everyone sees and the keepers draw.
import calls
import server/backend { Staff, Tx, User }
import ../share/grid { Area }
import ../share/plan { HeadCount, Plan, Section, SectionName }
import ./state { State }

pub data SectionDetails { name: SectionName, capacity: HeadCount, area: Area }

fn SectionDetails.with_id(self, id: Str) -> Section {
  Section { id, name: @name, capacity: @capacity, area: @area }
}

export query current(_user: User, db: State) -> Plan { db.plan }

export mutation add_section(_keeper: Staff, edit db: State, edit tx: Tx, details: SectionDetails) {
  var changed = db.plan
  changed.sections.push(details.with_id(tx.new_id()))
  adopt(edit db, changed)
}

// Every change to the plan goes through here.
fn adopt(edit db: State, take changed: Plan) {
  if changed.flaw() is some(flaw) { fail calls.invalid(flaw) }
  db.plan = changed
}
