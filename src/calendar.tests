import test_tabs { css }
import server/scenarios { TestClient, wait }
import ../share/reservation { reserve }
import ../share/slot { hours }
import ./account { joined, signed_in }
import ./bookings
import ./helpers { booking, keeper_of_sample }
import ./main { play }
import ./sample

with scenarios, test_tabs

// Makes three bookings on Tuesday, one on Sunday and one on the next Monday. Returns Ann and Bo.
fn busy_week() -> (TestClient, TestClient) {
  (_, ann, bo) = (keeper_of_sample(), joined("ann"), joined("bo"))
  _ = bo.send(booking("Fair", reserve("middle east studio", slot: hours(14, 17), people: 90)))
  _ = ann.send(booking("Band", reserve("west middle", :loud)))
  _ = bo.send(booking("Chess", reserve("library", :quiet, hours(11, 13))))
  for day in 7..=8 {
    _ = ann.send(booking("Tea", reserve("kitchen", slot: hours(15, 16, day: day))))
  }

  (ann, bo)
}

test "the floor shows who is where at the chosen time, and which walls are open" {
  play(() => {
    tab = busy_week().0.open_tab("/")
    expect tab.is_visible("Monday 1 March 2027") and tab.is_visible("The floor at 09:00")
    expect tab.count(css(".section strong")) == 0 and tab.count(css(".wall.open")) == 0

    tab.click("Tue 2 Mar, 3 bookings")
    expect tab.is_visible("The floor at 10:00")
    expect tab.texts(css(".section.loud small:first-child")) == ["West", "Middle"]
    expect tab.attribute(css(".wall.open"), "aria-label") == "West / Middle: open"

    tab.type("Slide the time", "705")
    expect tab.texts(css(".section strong")) == ["Band", "Chess"]
    tab.type("Slide the time", "720")
    expect tab.texts(css(".section strong")) == ["Chess"] and tab.count(css(".wall.open")) == 0
  })
}

test "a booking's bars cover its own hours and sections" {
  play(() => {
    tab = busy_week().0.open_tab("/?date=2027-03-02")
    expect tab.texts(css(".bar")) == ["Band", "Chess", "Fair", "Fair"]
    bar = tab.bounding_box(css(".bar", text: "Band"))
    expect (bar.x - tab.bounding_box(css(".hour", text: "10:00")).x).abs() < 3.0
    expect (bar.x + bar.width - tab.bounding_box(css(".hour", text: "12:00")).x).abs() < 3.0
    expect (bar.y - tab.bounding_box(css(".name", text: "West")).y).abs() < 3.0
    expect (bar.y + bar.height - tab.bounding_box(css(".name", text: "East")).y).abs() < 3.0
  })
}

test "a screen that's left open follows other people's bookings, and the clock" {
  play(() => {
    (ann, bo) = busy_week()
    tab = ann.open_tab("/")
    _ = bo.send(booking("Coffee", reserve("garden", slot: hours(9, 10, day: 1))))
    wait(5s)
    expect tab.texts(css(".section strong")) == ["Coffee"]
    wait(17m)
    expect tab.is_visible("The floor at 09:15")
  })
}

test "the first and last days of the calendar can be opened" {
  play(() => {
    tab = keeper_of_sample().open_tab("/?date=9999-12-31&minute=1440")
    expect tab.is_visible("The floor at 21:45")
    tab.visit("/?date=0000-01-01")
    expect tab.is_visible("The floor at 08:00")
  })
}

test "the day lists the walls to move, in order" {
  play(() => {
    tab = busy_week().0.open_tab("/")
    expect tab.is_visible("Every folding wall stays closed all day.")
    expect tab.count(css(".wall-check small", text: "Closed")) == 5
    tab.click("Next day")
    expect tab.count(css(".wall-check")) == 0
    expect tab.texts(css(".wall-moves span")) == [
      "Open West / Middle",
      "Close West / Middle",
      "Open Middle / East",
      "Open East / Studio",
      "Close Middle / East",
      "Close East / Studio",
    ]
    expect tab.texts(css(".wall-moves small")) == [
      "By 10:00",
      "Between 12:00 and 14:00",
      "Between 12:00 and 14:00",
      "By 14:00",
      "After 17:00",
      "After 17:00",
    ]
  })
}

test "the week runs from Monday to Sunday, and each day is in order" {
  play(() => {
    tab = busy_week().0.open_tab("/week?date=2027-03-07")
    expect tab.texts(css(".day:nth-child(2) strong")) == ["Band", "Chess", "Fair"]
    expect tab.texts(css(".day:nth-child(7) .entry small")) == ["15:00–16:00", "Kitchen"]
    expect tab.count(css(".entry")) == 4
    tab.click("Next week")
    expect tab.texts(css(".day:nth-child(1) strong")) == ["Tea"] and tab.count(css(".entry")) == 1
  })
}

test "a leader's list has their bookings until they end, and a keeper's has everyone's" {
  play(() => {
    (ann, _) = busy_week()
    wait(26h)
    office = signed_in("admin").open_tab("/bookings")
    expect office.texts(css(".row-link")) == ["Band", "Chess", "Fair", "Tea", "Tea"]
    expect office.texts(css("tbody td"))[..7]
      == ["Band", "Tue 2 Mar", "10:00–12:00", "West + Middle", "10", "Loud", "ann"]
    office.close()
    wait(1h)
    expect ann.open_tab("/bookings").texts(css(".row-link")) == ["Tea", "Tea"]
  })
}

test "a list of thousands stops at the end of a day, and leads to the rest" {
  set_time_limit(3m)
  play(() => {
    (keeper, ann) = (keeper_of_sample(), joined("ann"))

    // There are 64 on each Tuesday and Wednesday, so the 3,000th is on the 24th Tuesday.
    for day in 2..=3 {
      for hour in 8..16 {
        for id in sample.floor_plan().section_ids() {
          _ = ann.send(
            booking("Club", reserve(id, slot: hours(hour, hour + 1, day: day)), weeks: 26)
          )
        }
      }
    }

    expect keeper.send(Server.bookings.upcoming(none)).rows.size == 47 * 64
    expect joined("bo").send(Server.bookings.upcoming(none)).more_from is none
    office = keeper.open_tab("/bookings")
    office.click("Next page")
    office.click("Later bookings")
    expect office.texts(css("tbody td"))[..3] == ["Club", "Wed 11 Aug", "08:00–09:00"]
    expect not office.is_visible("Later bookings")
    office.click("Begin with today")
    expect office.texts(css("tbody td"))[1] == "Tue 2 Mar"

    office.click("Next page")
    office.type("Search", "10 Aug")
    expect office.is_visible("1–25 of 64")
  })
}

test "every screen fits a phone" {
  set_time_limit(2m)
  play(() => {
    (ann, _) = busy_week()
    id = ann.send(
      booking("Wolverhamptonandsurroundingdistrictsamateurdramaticsociety", reserve("stage"))
    )[0]
    tab = signed_in("admin").open_tab("/")
    tab.resize(360, 740)
    paths: List<Text> = [
      "/?date=2027-03-02",
      "/week",
      "/find?date=2027-03-02&start=600",
      "/bookings",
      "/bookings/{id}",
      "/plan",
    ]
    for path in paths {
      tab.visit(path)
      expect not tab.overflows_horizontally(css("html"))
    }
  })
}

test "on a desktop, a narrow section's label is as large as a wide one's" {
  set_time_limit(2m)
  play(() => {
    keeper = keeper_of_sample()
    id = keeper.send(booking("Band", reserve("east")))[0]
    tab = keeper.open_tab("/")
    paths: List<Text> = ["/", "/plan", "/bookings/{id}"]
    for path in paths {
      tab.visit(path)
      [stage, west, ..] = tab.bounding_boxes(css(".tile > :first-child")) else never
      expect stage.height >= 0.9 * west.height and stage.width > stage.height
    }
  })
}

test "pressing things at random never breaks a screen" {
  set_time_limit(3m)
  play(() => {
    _ = busy_week()
    path: Text = each("/?date=2027-03-02", "/find", "/plan", "/bookings", "/settings")
    signed_in("admin").open_tab(path).run_random_steps(60)
  })
}
