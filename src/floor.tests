import test_tabs { css }
import server/scenarios { anonymous }
import ./account { joined, signed_in }
import ./helpers { square }
import ./main { play }

with scenarios

test "a keeper adds a section, a leader only sees it, and a visitor doesn't" {
  play(() => {
    (keeper, ann) = (signed_in("admin"), joined("ann"))
    keeper.send(Server.floor.add_section(square("West", 30, 1)))
    expect ann.send(Server.floor.add_section(square("Den", 5, 4))) fails e and e.kind is :forbidden
    expect ann.send(Server.floor.current()).sections.map(it => it.capacity) == [30]
    expect anonymous().send(Server.floor.current()) fails e and e.kind is :signed_out
  })
}

test "a section needs a name and a place of its own" {
  play(() => {
    keeper = signed_in("admin")
    keeper.send(Server.floor.add_section(square("West", 30, 1)))
    expect keeper.send(Server.floor.add_section(square("Den", 5, 3, 3))) fails e
      and e.message == "West and Den would overlap."
    expect keeper.send(Server.floor.add_section(square(" west", 5, 4))) fails e
      and e.message == "There's already a section called West."
    for outside in [square("Den", 5, 15), square("Den", 5, 1, 9)] {
      expect keeper.send(Server.floor.add_section(outside)) fails e
        and e.message == "Den would run off the edge of the plan."
    }

    keeper.send(Server.floor.add_section(square("Den", 5, 14, 8)))
  })
}

test "a wall folds only between sections that touch, and goes when one of them does" {
  play(() => {
    keeper = signed_in("admin")
    (west, east) = (square("West", 30, 1), square("East", 20, 4))
    for details in [west, east, square("Den", 5, 4, 4)] {
      keeper.send(Server.floor.add_section(details))
    }

    ids = keeper.send(Server.floor.current()).sections.map(it => copy it.id)

    // West and Den meet only at a corner.
    expect keeper.send(Server.floor.set_wall(ids[0], ids[2], true)) fails e
      and e.message == "The sections on each side of the folding wall West / Den have to touch."
    expect keeper.send(Server.floor.set_wall(ids[0], ids[0], true)) fails _
    keeper.send(Server.floor.set_wall(ids[0], ids[1], true))
    keeper.send(Server.floor.set_wall(ids[1], ids[0], true))
    expect keeper.send(Server.floor.current()).folding_walls.size == 1

    moving_away = Server.floor.change_section(ids[1], Edit.of(east, square("East", 20, 5)))
    expect keeper.send(moving_away) fails e and e.message.contains("have to touch")
    keeper.send(Server.floor.remove_section(ids[0], Seen.of(west)))
    expect keeper.send(Server.floor.current()).folding_walls.is_empty()
    expect keeper.send(moving_away).area.column == 5
    expect keeper.send(Server.floor.remove_section(ids[1], Seen.of(east))) fails e
      and e.code == "changed_elsewhere"
  })
}

// ## Through the page

test "a wall that's switched to folding is drawn where its sections touch" with test_tabs {
  play(() => {
    keeper = signed_in("admin")
    for details in [square("West", 30, 2, 2), square("East", 20, 5, 3), square("Den", 5, 9, 2)] {
      keeper.send(Server.floor.add_section(details))
    }

    office = keeper.open_tab("/plan")
    expect office.texts(css(".wall-switches label")) == ["West / East"]
    office.click("West / East")

    tab = joined("ann").open_tab("/plan")
    expect tab.texts(css(".section small")) == ["Holds 30", "Holds 20", "Holds 5"]
    expect tab.count(css(".wall-switches")) == 0
    (east, wall) = (tab.bounding_box(css(".section:nth-child(2)")), tab.bounding_box(css(".wall")))
    expect (wall.x + wall.width / 2.0 - east.x).abs() < 1.0
    expect (wall.y + wall.height / 2.0 - (east.y + east.height / 3.0)).abs() < 1.0

    office.click("West / East")
    expect keeper.send(Server.floor.current()).folding_walls.is_empty()
  })
}

test "a keeper marks out a section by dragging or by two clicks, changes it and removes it"
    with test_tabs {
  play(() => {
    keeper = signed_in("admin")
    tab = keeper.open_tab("/plan")
    (corner, opposite) = (css(`[data-square="6,2"]`), css(`[data-square="4,4"]`))
    if each(true, false) {
      tab.drag(corner, opposite)
    } else {
      tab.click(corner)
      tab.click(opposite)
    }

    tab.hover(css(`[data-square="9,9"]`))
    tab.type("Name", "Studio")
    tab.type("People it holds", "25")
    tab.click("Add section")
    expect keeper.send(Server.floor.current()).sections[0].details() == square("Studio", 25, 4, 2)

    tab.click("Change Studio")
    tab.type("People it holds", "0")
    tab.click("Save")
    expect tab.is_visible("Enter a number of people from 1 to 5,000.")
    tab.type("People it holds", "18")
    tab.click("Save")
    expect tab.texts(css(".section small")) == ["Holds 18"]

    tab.click("Change Studio")
    tab.click("Remove")
    tab.click("Remove it")
    expect tab.count(css(".section")) == 0
  })
}
