// Follows the page's list of walls through a day on which the bookings change.
import test_tabs { BrowserTab, css }
import server/scenarios { TestClient, move_clock }
import ../share/reservation { reserve }
import ../share/slot { hours }
import ./account { joined }
import ./bookings
import ./calendar
import ./helpers { booking, cancellation, keeper_of_sample }
import ./main { play }
import ./sample

with scenarios, test_tabs

// Someone who knows nothing of the bookings, and does what the card says as soon as it allows.
data Porter { open_walls: Set<Text> = Set() }

fn Porter.put(edit self, wall: Str, is_open: Bool) {
  if is_open { @open_walls.add(wall) } else { @open_walls.swap_remove(wall) }
}

fn Porter.read_the_card(edit self, tab: BrowserTab, hour: Int) {
  tab.reload()
  positions = tab.texts(css(".wall-check li > :last-child"))
  for i, wall in tab.texts(css(".wall-check span")) { @put(wall, positions[i] == "Open") }

  now = "{hour.zero_pad(2)}:00"
  times = tab.texts(css(".wall-moves small"))
  for i, move in tab.texts(css(".wall-moves span")) {
    is_due = match times[i].split(' ').list() {
      ["At", due, "sharp"] => now == due
      ["Between", after, "and", due] => after <= now <= due
      ["After", after] => after <= now
      ["By", due] => now <= due
      else => panic("the porter can't read that")
    }

    (verb, some(wall)) = move.cut(' ') else never
    if is_due { @put(wall, verb == "Open") }
  }
}

test "a wall that was closed for the day is opened again for a late booking" {
  play(() => {
    (tab, ann) = (keeper_of_sample().open_tab("/"), joined("ann"))
    var porter = Porter {}
    _ = ann.send(booking("Band", reserve("west middle", slot: hours(9, 10, day: 1))))
    porter.read_the_card(tab, 9)
    move_clock(1h)
    porter.read_the_card(tab, 10)
    expect porter.open_walls.is_empty()

    _ = ann.send(booking("Fair", reserve("west middle", slot: hours(11, 12, day: 1))))
    move_clock(1h)
    porter.read_the_card(tab, 11)
    expect porter.open_walls.keys() == ["West / Middle"]
  })
}

test "a wall that was opened for a canceled booking is closed for the next" {
  play(() => {
    (tab, ann) = (keeper_of_sample().open_tab("/"), joined("ann"))
    var porter = Porter {}
    band = ann.send(booking("Band", reserve("west middle", slot: hours(9, 10, day: 1))))[0]
    _ = ann.send(booking("Exam", reserve("west", :quiet, hours(10, 12, day: 1))))
    porter.read_the_card(tab, 9)
    expect porter.open_walls.keys() == ["West / Middle"]

    ann.send(cancellation(ann, band))
    move_clock(1h)
    porter.read_the_card(tab, 10)
    expect porter.open_walls.is_empty()
  })
}

// ## On any day

// `start` counts from the hour in which it's asked for.
type Event = book(room: u8, start: u8, length: u8) | cancel(which: u8)

test "whatever is booked or canceled during the day, each group finds its walls right" (
  day: [[Event; 2]; 4],
) {
  set_time_limit(3m)
  play(() => {
    (tab, ann, floor) = (keeper_of_sample().open_tab("/"), joined("ann"), sample.floor_plan())
    var porter = Porter {}
    for i, events in day {
      hour = 9 + i
      for event in events { bring_about(event, ann, hour) }
      porter.read_the_card(tab, hour)

      booked = ann.send(Server.calendar.week(none)).entries.map(it => it.reservation)
      for group in booked.filter(it => it.slot.start <= hour * 60 < it.slot.end) {
        for wall in floor.folding_walls {
          sides = [wall.one, wall.other].count(id => group.room.has(id))
          if sides > 0 {
            expect porter.open_walls.has(floor.wall_name(wall)) == (sides == 2)
          }
        }
      }

      move_clock(1h)
    }

    move_clock(8h)
    porter.read_the_card(tab, 21)
    expect porter.open_walls.is_empty()
  })
}

fn bring_about(event: Event, leader: TestClient, hour: Int) {
  choices: [Str] = ["west middle", "west", "middle east", "middle"]
  match event {
    :book(room, start, length) => {
      first = hour + Int(start) % 3
      slot = hours(first, first + 1 + Int(length) % 2, day: 1)
      reply =
        leader.post_call(booking("Club", reserve(choices[Int(room) % choices.size], slot: slot)))
      expect reply.status() == 200 or reply.contains("already has")
    }
    :cancel(which) => {
      rows = leader.send(Server.bookings.upcoming(none)).rows
      if not rows.is_empty() {
        leader.send(cancellation(leader, rows[Int(which) % rows.size].entry.id))
      }
    }
  }
}
