import server/scenarios { anonymous }
import ../share/grid { Across, Down }
import ./account { joined, signed_in }
import ./main { play }

with scenarios

// A section that's three squares each way.
pub fn square(
  name: SectionName,
  capacity: HeadCount,
  column: Across,
  row: Down = 1,
) -> SectionDetails {
  SectionDetails { name, capacity, area: Area { column, row, width: 3, depth: 3 } }
}

test "a keeper adds a section, a leader only sees it, and a visitor doesn't" {
  play(() => {
    (keeper, ann) = (signed_in("admin"), joined("ann"))
    keeper.send(Server.floor.add_section(square("West", 30, 1)))
    expect ann.send(Server.floor.add_section(square("Den", 5, 4))) fails e and e.kind is :forbidden
    expect ann.send(Server.floor.current()).sections.map(it => it.capacity) == [30]
    expect anonymous().send(Server.floor.current()) fails e and e.kind is :signed_out
  })
}

test "a section needs a name and a place of its own" {
  play(() => {
    keeper = signed_in("admin")
    keeper.send(Server.floor.add_section(square("West", 30, 1)))
    expect keeper.send(Server.floor.add_section(square("Den", 5, 3, 3))) fails e
      and e.message == "West and Den would overlap."
    expect keeper.send(Server.floor.add_section(square(" west", 5, 4))) fails e
      and e.message == "There's already a section called West."
    for outside in [square("Den", 5, 15), square("Den", 5, 1, 9)] {
      expect keeper.send(Server.floor.add_section(outside)) fails e
        and e.message == "Den would run off the edge of the plan."
    }

    keeper.send(Server.floor.add_section(square("Den", 5, 14, 8)))
  })
}
