// How the longest term's screens and confirmations fit a phone.
import test_tabs { BrowserTab, css }
import server/scenarios { wait }
import ../share/reservation { reserve }
import ../share/slot { hours }
import ./helpers { booking, yoga_term }
import ./main { play }

with scenarios, test_tabs

// Whether it can all be seen without scrolling, on a phone that's 740 pixels high.
fn is_in_sight(tab: BrowserTab, target: Str) -> Bool {
  (box, frame) = (tab.bounding_box(target), tab.bounding_box(css("dialog")))
  frame.y <= box.y and box.y + box.height <= min(frame.y + frame.height, 740.0)
}

test "a confirmation of 26 dates keeps its buttons in sight on a phone, and a refusal too" {
  set_time_limit(2m)
  play(() => {
    cast = yoga_term(5)
    id = cast.ann.send(booking("Choir", reserve("west"), weeks: 26))[0]
    tab = cast.ann.open_tab("/find?date=2027-03-02&start=600")
    tab.resize(360, 740)
    accept = each("Book it", "Move them")
    if accept == "Book it" {
      tab.type("Repeat", "Weekly, for 26 weeks")
      tab.click("Choose Kitchen")
      tab.type("What's it for?", "Tea")
    } else {
      tab.visit("/bookings/{id}/move")
      tab.click("Also move its 25 later weeks")
      tab.click("Choose Kitchen")
    }

    expect not is_in_sight(tab, "Room on Tue 24 Aug")
    expect is_in_sight(tab, "Back") and is_in_sight(tab, accept)

    // The buttons don't hide the date that the keyboard has reached.
    for _ in 0..14 {
      tab.press("tab")
      expect not tab.bounding_box(css(":focus")).overlaps(tab.bounding_box(css("dialog footer")))
    }

    // A click would scroll to the button first, which a finger doesn't.
    _ = cast.bo.send(booking("Lunch", reserve("kitchen", slot: hours(10, 11, day: 16))))
    wait(5s)
    (button, frame) = (tab.bounding_box(accept), tab.bounding_box(css("dialog")))
    tab.point_at(css("dialog"), button.x + 9.0 - frame.x, button.y + 9.0 - frame.y)
    expect not is_in_sight(tab, "Room on Tue 24 Aug")
    tab.pointer_down()
    tab.pointer_up()
    expect is_in_sight(tab, css(".form-error")) and is_in_sight(tab, accept)
  })
}

test "booking and moving 26 weeks fit a phone" {
  set_time_limit(2m)
  play(() => {
    cast = yoga_term(5)
    title = "Wolverhamptonandsurroundingdistrictsamateurdramaticsociety"
    id = cast.ann.send(booking(title, reserve("west middle east", people: 120), weeks: 26))[0]
    tab = cast.ann.open_tab("/bookings/{id}/move")
    tab.resize(360, 740)
    tab.click("Also move its 25 later weeks")
    expect not tab.overflows_horizontally(css("html"))
    tab.click("Choose West + Middle + East")
    expect not tab.overflows_horizontally(css("dialog"))

    tab.visit("/find?date=2027-03-03&start=600")
    tab.type("Repeat", "Weekly, for 26 weeks")
    _ = cast.bo.send(booking(title, reserve("kitchen", slot: hours(10, 12, day: 10)), weeks: 24))
    wait(5s)
    expect not tab.overflows_horizontally(css("html"))
    tab.click("Choose Kitchen")
    expect tab.count(css(".problem")) == 24 and not tab.overflows_horizontally(css("dialog"))
  })
}
