// Staying 15 minutes longer. A scene begins at 09:00 on the first day of Ann's Yoga.
import calls { ExportCall, Seen }
import tasks
import test_tabs { BrowserTab, css }
import server/scenarios { TestClient, kill, move_clock, start, wait }
import ../share/clock { Minute }
import ../share/hall_settings { Settings }
import ../share/reservation { reserve }
import ../share/slot { Slot, hours }
import ./account { joined }
import ./bookings
import ./helpers {
  Cast, booking, cancellation, changing_to, diary, keeper_of_sample, moving, refusal, yoga,
  yoga_term,
}
import ./main { play }

with scenarios, test_tabs

// The call that a press makes, for a booking as this person now sees it.
fn staying(person: TestClient, id: Str) -> ExportCall<Minute> {
  Server.bookings.stay_longer(id, Seen.of(person.send(Server.bookings.show(id)).entry.reservation))
}

// Expects all three weeks of Yoga, with the first ending at `end`.
fn Cast.expect_end(self, end: Str) {
  expect diary(@ann) == [
    "Mon 1 Mar, 10:00–{end} in Studio",
    "Mon 8 Mar, 10:00–11:00 in Studio",
    "Mon 15 Mar, 10:00–11:00 in Studio",
  ]
}

test "staying changes a booking's end and nothing else, and that outlasts a restart" {
  play(() => {
    cast = yoga_term(3, day: 1, note: "Bring mats")
    move_clock(each(1h, 1h + 59m))
    var expected = cast.ann.send(Server.bookings.show(cast.ids[0]))
    expect cast.ann.send(staying(cast.ann, cast.ids[0])) == 675
    expected.entry.reservation = yoga(day: 1, minutes: 75)
    expected.weeks[0].entry.reservation = yoga(day: 1, minutes: 75)
    expect cast.ann.send(Server.bookings.show(cast.ids[0])) == expected

    kill()
    start([])
    expect cast.bo.send(Server.bookings.show(cast.ids[0])).entry.reservation
      == yoga(day: 1, minutes: 75)
  })
}

test "only its leader can stay, and only while the booking is under way" {
  play(() => {
    cast = yoga_term(3, day: 1, note: "Bring mats")
    (ann, id) = (cast.ann, cast.ids[0])
    before = ann.send(Server.bookings.show(id)).weeks
    move_clock(59m)
    expect refusal(ann, staying(ann, id)) == "That booking hasn't begun yet."

    move_clock(31m)
    expect refusal(ann, staying(ann, cast.ids[1])) == "That booking hasn't begun yet."
    for other in [cast.bo, cast.keeper] {
      expect refusal(other, staying(other, id)) == "Only its leader can change that booking."
    }

    move_clock(30m)
    expect refusal(ann, staying(ann, id)) == "That booking has already ended."
    expect ann.send(Server.bookings.show(id)).weeks == before
  })
}

test "a booking that's made longer can still be moved in its first quarter hour, and not after" {
  play(() => {
    cast = yoga_term(3, day: 1, note: "Bring mats")
    (ann, id) = (cast.ann, cast.ids[0])
    move_clock(1h + 14m)
    _ = ann.send(staying(ann, id))
    expect ann.send(Server.bookings.show(id)).entry.reservation == yoga(day: 1, minutes: 75)
    cast.move_alone(0, yoga(day: 1))
    move_clock(1m)
    expect refusal(ann, moving(ann, id, yoga(day: 1, minutes: 75)))
      == "That booking has already begun."
  })
}

test "nobody stays into another's booking, or beside a group that they'd clash with" {
  play(() => {
    cast = yoga_term(3, day: 1, note: "Bring mats")
    (ann, id, next) = (cast.ann, cast.ids[0], Slot { ..hours(11, 12, day: 1), start: 675 })
    (wanted, why) = each(
      (
        reserve("garden studio", slot: next),
        "already has Garden + Studio on Mon 1 Mar, 11:15–12:00.",
      ),
      (
        reserve("east", :loud, next),
        "is loud, and already has East on Mon 1 Mar, 11:15–12:00, with only a folding wall between.",
      ),
    )
    band_id = cast.bo.send(booking("Band", wanted))[0]
    _ = cast.bo.send(booking("Drums", reserve("west", :loud, hours(11, 12, day: 1))))
    move_clock(90m)
    _ = ann.send(staying(ann, id))
    expect refusal(ann, staying(ann, id)) == "“Band” {why}"
    cast.expect_end("11:15")

    cast.bo.send(cancellation(cast.bo, band_id))
    _ = ann.send(staying(ann, id))
    expect refusal(cast.bo, booking("Band", wanted)).contains("on Mon 1 Mar, 10:00–11:30")
  })
}

test "in a hall that's open until midnight, a booking never runs into the next day" {
  play(() => {
    (keeper, ann) = (keeper_of_sample(), joined("ann"))
    _ = keeper.send(changing_to(Settings { closes: 1440 }))
    id = ann.send(booking("Party", reserve("east", slot: Slot {
      ..hours(23, 24, day: 1),
      end: 1425,
    })))[0]

    move_clock(14h)
    expect ann.send(staying(ann, id)) == 1440
    expect refusal(ann, staying(ann, id)) == "The hall closes at 24:00."
    expect diary(ann) == ["Mon 1 Mar, 23:00–24:00 in East"]
  })
}

test "two presses on screens that show the same end add one quarter hour" {
  set_time_limit(2m)
  play(() => {
    cast = yoga_term(3, day: 1, note: "Bring mats")
    move_clock(90m)
    press = staying(cast.ann, cast.ids[0])
    replies = simulate(only: [], () => tasks.map_index(2, _ => cast.ann.post_call(press)))
    expect replies.count(reply => reply.status() == 200) == 1
    expect cast.ann.send(press) fails e and e.code == "changed_elsewhere"
    cast.expect_end("11:15")
  })
}

test "of a press and a booking that race for one quarter hour, just one stands" {
  set_time_limit(2m)
  play(() => {
    cast = yoga_term(3, day: 1, note: "Bring mats")
    move_clock(90m)
    press = staying(cast.ann, cast.ids[0])
    band = booking("Band", reserve("east", :loud, hours(11, 12, day: 1)))
    (press_reply, band_reply) = simulate(
      only: [],
      () => tasks.all(() => cast.ann.post_call(press), () => cast.bo.post_call(band)),
    )
    has_stayed = press_reply.status() == 200
    expect (band_reply.status() == 200) != has_stayed
    cast.expect_end(if has_stayed { "11:15" } else { "11:00" })
  })
}

test "a press that's sent again adds one quarter hour, even if the server crashes or its disk fails" {
  set_time_limit(2m)
  play(() => {
    cast = yoga_term(3, day: 1, note: "Bring mats")
    move_clock(90m)
    press = staying(cast.ann, cast.ids[0])
    ann = cast.ann.with_header("idempotency-key", "first-press")
    _ = simulate(() => ann.post_call(press))
    expect ann.send(press) == 675
    cast.expect_end("11:15")
  })
}

// ## On the page

const button = "Stay 15 minutes longer"

// Opens the first week's screen for Ann, so long after 09:00.
fn Cast.open_after(self, time: Duration) -> BrowserTab {
  move_clock(time)
  @ann.open_tab("/bookings/{@ids[0]}")
}

fn errors(tab: BrowserTab) -> List<Text> {
  tab.texts(css("#notices p")).map(it => it.replace(" Dismiss", ""))
}

test "one press shows the new end, which the floor, the timeline and the week follow" {
  play(() => {
    cast = yoga_term(3, day: 1, note: "Bring mats")
    tab = cast.open_after(1h + 50m)
    tab.click(button)
    expect tab.is_visible("Monday 1 March 2027, 10:00–11:15")
    expect tab.is_visible("You can stay until 11:15.")
    expect tab.texts(css("dd")) == [
      "Studio",
      "None",
      "18, with room for 25",
      "Quiet",
      "ann",
      "2 more, until Mon 15 Mar",
      "Bring mats",
    ]
    cast.expect_end("11:15")

    tab.visit("/?minute=660")
    expect tab.is_visible("The floor at 11:00")
    expect tab.texts(css(".section.quiet small:first-child")) == ["Studio"]
    expect tab.texts(css(".section strong")) == ["Yoga"]
    expect tab.attribute(css(".bar"), "data-tip") == "Yoga, 10:00–11:15, ann"
    tab.type("Slide the time", "675")
    expect tab.is_visible("The floor at 11:15") and tab.count(css(".tile small", text: "Free")) == 8

    tab.visit("/week")
    expect tab.texts(css(".entry .hours")) == ["10:00–11:15"]
  })
}

test "it can be pressed again in the time that was added, when the booking can't be moved" {
  play(() => {
    cast = yoga_term(3, day: 1, note: "Bring mats")
    tab = cast.open_after(1h)
    tab.click(button)
    move_clock(70m)
    wait(5s)
    tab.click(button)
    expect tab.is_visible("Monday 1 March 2027, 10:00–11:30")
      and not tab.is_visible("Move or resize")
    expect refusal(cast.ann, moving(cast.ann, cast.ids[0], reserve("studio")))
      == "That booking has already begun."
    cast.expect_end("11:30")
  })
}

test "the button comes and goes with the clock, and only for that week's leader" {
  play(() => {
    cast = yoga_term(3, day: 1, note: "Bring mats")
    tab = cast.open_after(59m)
    expect not tab.is_visible(button)
    wait(65s)
    expect tab.is_visible(button)

    move_clock(30m)
    for (person, week) in [(cast.ann, 1), (cast.bo, 0), (cast.keeper, 0)] {
      other = person.open_tab("/bookings/{cast.ids[week]}")
      expect other.texts(css("h1")) == ["Yoga"] and not other.is_visible(button)
    }

    move_clock(29m)
    wait(5s)
    expect tab.is_visible(button)
    wait(1m)
    expect not tab.is_visible(button)
  })
}

test "a press whose reply is lost or late adds one quarter hour, with no error" {
  play(() => {
    cast = yoga_term(3, day: 1, note: "Bring mats")
    tab = cast.open_after(90m)
    tab.set_network(
      each(:lost_reply(1), :lost_request(1), :late_reply(5s), :late_request(5s), :repeat(20s))
    )
    tab.click(button)
    wait(45s)
    expect tab.is_visible("Monday 1 March 2027, 10:00–11:15") and errors(tab).is_empty()
    cast.expect_end("11:15")

    tab.click(button)
    cast.expect_end("11:30")
  })
}

test "a press that arrives after the end is refused, and the leader is told why" {
  play(() => {
    cast = yoga_term(3, day: 1, note: "Bring mats")
    tab = cast.open_after(1h + 59m + 50s)
    tab.set_network(:offline)
    tab.click(button)
    wait(12s)
    tab.set_network(:ok)
    wait(15s)
    expect errors(tab) == ["That booking has already ended."]
    expect tab.is_visible("Monday 1 March 2027, 10:00–11:00") and not tab.is_visible(button)
  })
}

test "after staying, the leader can edit or cancel without being asked twice" {
  play(() => {
    cast = yoga_term(3, day: 1, note: "Bring mats")
    tab = cast.open_after(90m)
    tab.click(button)
    if each(true, false) {
      tab.click("Edit title or note")
      tab.type("What's it for?", "Pilates")
      tab.click("Make the same change to its 2 later weeks")
      tab.click("Save")
      expect tab.texts(css("h1")) == ["Pilates"]
      cast.expect_end("11:15")
    } else {
      tab.click("Cancel booking")
      tab.click("Cancel it")
      expect diary(cast.ann).size == 2
    }
  })
}

test "a group stays until closing time and no longer, and its wall stays open for it" {
  play(() => {
    (_, bo) = (keeper_of_sample(), joined("bo"))
    evening = Slot { ..hours(20, 22, day: 1), end: 21 * 60 + 45 }
    id = bo.send(booking("Supper", reserve("west middle", slot: evening, people: 60)))[0]
    move_clock(12h + 30m)
    tab = bo.open_tab("/bookings/{id}")
    tab.click(button)
    tab.click(button)
    expect errors(tab) == ["The hall closes at 22:00."]
    expect tab.is_visible("Monday 1 March 2027, 20:00–22:00")

    move_clock(15m)
    tab.visit("/")
    expect tab.texts(css(".wall-moves span")) == ["Open West / Middle", "Close West / Middle"]
    expect tab.texts(css(".wall-moves small")) == ["By 20:00", "After 22:00"]
    expect tab.is_visible("Check at 21:45") and tab.texts(css(".wall-check b")) == ["Open"]
  })
}
