// The floor plan, which everyone sees and the keepers draw.
import calls { Edit, Seen }
import server/backend { Now, Staff, Tx, User }
import ../share/plan { Plan, Section, SectionDetails, Wall }
import ./refusals
import ./state { State }

export query current(_user: User, db: State) -> Plan { db.plan }

export mutation add_section(
  _keeper: Staff,
  edit db: State,
  now: Now,
  edit tx: Tx,
  details: SectionDetails,
) {
  var changed = db.plan
  changed.sections.push(details.with_id(tx.new_id()))
  adopt(edit db, now, changed)
}

export mutation change_section(
  _keeper: Staff,
  edit db: State,
  now: Now,
  id: Text,
  change: Edit<SectionDetails>,
) -> SectionDetails {
  details = change.over(saved_section(db, id).details())
  sections = db.plan.sections.map(it => if it.id == id { details.with_id(id) } else { it })
  adopt(edit db, now, Plan { ..db.plan, sections })
  details
}

export mutation remove_section(
  _keeper: Staff,
  edit db: State,
  now: Now,
  id: Text,
  seen: Seen<SectionDetails>,
) {
  seen.check_unchanged(saved_section(db, id).details())
  adopt(edit db, now, db.plan.without(id))
}

export mutation set_wall(
  _keeper: Staff,
  edit db: State,
  now: Now,
  one: Text,
  other: Text,
  folds: Bool,
) {
  wall = Wall { one: saved_section(db, one).id, other: saved_section(db, other).id }
  var changed = db.plan
  changed.folding_walls.retain(it => not it.is_between(one, other))
  if folds { changed.folding_walls.push(wall) }
  adopt(edit db, now, changed)
}

fn saved_section(db: State, id: Str) -> Section {
  db.plan.section(id) else fail calls.not_found("That section has been removed.")
}

// Every change to the plan goes through here.
pub fn adopt(edit db: State, now: Moment, take changed: Plan) {
  if changed.flaw() is some(flaw) { fail calls.invalid(flaw) }
  db.plan = changed
  refusals.check_nobody_is_displaced(db, now)
}
