// A hall to try the app with, which a keeper can load in place of drawing one.
import calls
import server/backend { Now, Staff }
import ../share/grid { Across, Area, Down }
import ../share/plan { HeadCount, Plan, Section, SectionName, Wall }
import ./floor
import ./state { State }

// A ~ is a folding wall.
//
//     Stage ~ West ~ Middle ~ East
//     ---------------------------~~~~~~
//     Kitchen | Library | Garden ~ Studio
pub fn floor_plan() -> Plan {
  Plan {
    sections: [
      section("Stage", 15, column: 2, row: 2, width: 2, depth: 4),
      section("West", 40, column: 4, row: 2, width: 4, depth: 4),
      section("Middle", 30, column: 8, row: 2, width: 3, depth: 4),
      section("East", 50, column: 11, row: 2, width: 5, depth: 4),
      section("Kitchen", 10, column: 2, row: 6, width: 3, depth: 3),
      section("Library", 12, column: 5, row: 6, width: 3, depth: 3),
      section("Garden", 20, column: 8, row: 6, width: 4, depth: 3),
      section("Studio", 25, column: 12, row: 6, width: 4, depth: 3),
    ],
    folding_walls: [
      Wall { one: "stage", other: "west" },
      Wall { one: "west", other: "middle" },
      Wall { one: "middle", other: "east" },
      Wall { one: "east", other: "studio" },
      Wall { one: "garden", other: "studio" },
    ],
  }
}

fn section(
  name: SectionName,
  capacity: HeadCount,
  column: Across,
  row: Down,
  width: Across,
  depth: Down,
) -> Section {
  Section { id: name.lower_ascii(), name, capacity, area: Area { column, row, width, depth } }
}

export mutation load(_keeper: Staff, edit db: State, now: Now) {
  if not db.plan.sections.is_empty() { fail calls.invalid("This hall already has a floor plan.") }
  floor.adopt(edit db, now, floor_plan())
}
