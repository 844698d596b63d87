import test_tabs { BrowserTab, css }
import server/scenarios { TestClient, move_clock, wait }
import ../share/reservation { reserve }
import ../share/slot { hours }
import ./account { joined }
import ./bookings { Details, booking }
import ./main { play }
import ./people { id_of }
import ./sample { keeper_of_sample }

with scenarios

data Cast { keeper: TestClient, ann: TestClient, bo: TestClient, ann_id: Text }

fn Cast.set_ann_disabled(self, is_disabled: Bool) {
  @keeper.send(Server.people.set_disabled(@ann_id, is_disabled))
}

// It's 10:30. Of Ann's bookings, one has ended, one is under way and 26 are to come.
fn mid_morning() -> Cast {
  (keeper, ann, bo) = (keeper_of_sample(), joined("ann"), joined("bo"))
  noted = Details { title: "Club", note: "Chairs" }
  _ = ann.send(Server.bookings.book(reserve("kitchen", slot: hours(9, 10, day: 1)), 1, noted))
  _ = ann.send(Server.bookings.book(reserve("west", slot: hours(10, 12, day: 1)), 1, noted))
  _ = ann.send(Server.bookings.book(reserve("studio", slot: hours(10, 11)), 26, noted))
  _ = bo.send(booking("Band", reserve("east")))
  move_clock(90m)
  Cast { keeper, ann, bo, ann_id: id_of(keeper, "ann") }
}

fn disabled_people(office: BrowserTab) -> List<Text> {
  office.texts(css(".list small")).filter(it => it.contains("disabled"))
}

test "People counts a disabled person's bookings until each one ends" with test_tabs {
  play(() => {
    office = mid_morning().keeper.open_tab("/people")
    expect disabled_people(office).is_empty()
    office.click("Disable ann@example.com")
    for (pause, count) in [(0m, 27), (89m, 27), (1m, 26)] {
      move_clock(pause)
      wait(3s)
      expect disabled_people(office)
        == ["leader, disabled, with {count} bookings that haven't ended"]
    }
  })
}
