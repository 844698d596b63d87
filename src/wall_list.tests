// Follows the page's list of walls through a day on which the bookings change.
import test_tabs { BrowserTab, css }
import server/scenarios { wait }
import ../share/reservation { reserve }
import ../share/slot { hours }
import ./account { joined }
import ./bookings { booking }
import ./canceling { cancellation }
import ./main { play }
import ./sample { keeper_of_sample }

with scenarios, test_tabs

// Someone who knows nothing of the bookings, and does what the card says as soon as it allows.
data Porter { open_walls: Set<Text> = Set() }

fn Porter.put(edit self, wall: Str, is_open: Bool) {
  if is_open { @open_walls.add(wall) } else { @open_walls.swap_remove(wall) }
}

fn Porter.read_the_card(edit self, tab: BrowserTab, hour: Int) {
  tab.reload()
  now = "{hour.zero_pad(2)}:00"
  times = tab.texts(css(".wall-moves small"))
  for i, move in tab.texts(css(".wall-moves span")) {
    is_due = match times[i].split(' ').list() {
      ["At", due, "sharp"] => now == due
      ["Between", after, "and", due] => after <= now <= due
      ["After", after] => after <= now
      ["By", due] => now <= due
      else => panic("the porter can't read that")
    }

    (verb, some(wall)) = move.cut(' ') else never
    if is_due { @put(wall, verb == "Open") }
  }
}

test "a wall that was closed for the day is opened again for a late booking" {
  play(() => {
    (tab, ann) = (keeper_of_sample().open_tab("/"), joined("ann"))
    var porter = Porter {}
    _ = ann.send(booking("Band", reserve("west middle", slot: hours(9, 10, day: 1))))
    porter.read_the_card(tab, 9)
    wait(1h)
    porter.read_the_card(tab, 10)
    expect porter.open_walls.is_empty()

    _ = ann.send(booking("Fair", reserve("west middle", slot: hours(11, 12, day: 1))))
    wait(1h)
    porter.read_the_card(tab, 11)
    expect porter.open_walls.keys() == ["West / Middle"]
  })
}

test "a wall that was opened for a canceled booking is closed for the next" {
  play(() => {
    (tab, ann) = (keeper_of_sample().open_tab("/"), joined("ann"))
    var porter = Porter {}
    band = ann.send(booking("Band", reserve("west middle", slot: hours(9, 10, day: 1))))[0]
    _ = ann.send(booking("Exam", reserve("west", :quiet, hours(10, 12, day: 1))))
    porter.read_the_card(tab, 9)
    expect porter.open_walls.keys() == ["West / Middle"]

    ann.send(cancellation(ann, band))
    wait(1h)
    porter.read_the_card(tab, 10)
    expect porter.open_walls.is_empty()
  })
}
