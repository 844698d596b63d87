import calls { ExportCall }
import tasks
import test_tabs { BrowserTab, css }
import server/scenarios {
  Checkpoint, becomes_true, checkpoint, move_clock, power_loss, set_peer, start, stored_rows, wait,
}
import ../share/reservation { reserve }
import ../share/slot { hours }
import ./account { signed_in }
import ./calendar
import ./canceling
import ./helpers { Cast, booking, listed_ids, refusal }
import ./main { play }
import ./people

with scenarios

fn Cast.set_ann_disabled(self, is_disabled: Bool) {
  @keeper.send(Server.people.set_disabled(@ann_id, is_disabled))
}

// It's 10:30. Of Ann's bookings, one has ended, one is under way and 26 are to come.
fn mid_morning() -> Cast {
  cast = Cast()
  Cast { ann, bo, .. } = cast
  _ = ann.send(booking("Club", reserve("kitchen", slot: hours(9, 10, day: 1)), note: "Chairs"))
  _ = ann.send(booking("Club", reserve("west", slot: hours(10, 12, day: 1)), note: "Chairs"))
  _ = ann.send(booking("Club", reserve("studio", slot: hours(10, 11)), weeks: 26, note: "Chairs"))
  _ = bo.send(booking("Band", reserve("east")))
  move_clock(90m)
  cast
}

fn disabled_people(office: BrowserTab) -> List<Text> {
  office.texts(css(".list small")).filter(it => it.contains("disabled"))
}

test "People counts a disabled person's bookings until each one ends" with test_tabs {
  play(() => {
    office = mid_morning().keeper.open_tab("/people")
    expect disabled_people(office).is_empty()
    office.click("Disable ann@example.com")
    for (pause, count) in [(0m, 27), (89m, 27), (1m, 26)] {
      move_clock(pause)
      wait(3s)
      expect disabled_people(office)
        == ["leader, disabled, with {count} bookings that haven't ended"]
    }
  })
}

fn Cast.clearing(self, count: Int, reason: NoteText = "The club has closed") -> ExportCall<Bool> {
  Server.clearing.begin(@ann_id, Seen.of(count), reason)
}

// This enables Ann, so that she can read her notices.
fn Cast.expect_ann_told(self, since: Checkpoint, times: Int) {
  wait(20s)
  letters = since.outgoing_calls("MAIL ann@example.com")
  expect letters.size == times
  expect letters.all(it => it.contains("Admin canceled your bookings: The club has closed"))
  @set_ann_disabled(false)
  expect signed_in("ann").send(Server.canceling.my_notices()).size == times
}

test "a clearing takes a person's bookings that haven't ended, with their notes, and tells them once" {
  play(() => {
    (cast, since) = (mid_morning(), checkpoint())
    cast.set_ann_disabled(true)
    expect cast.keeper.send(cast.clearing(27))
    left = cast.bo.send(Server.calendar.week(none)).entries
    expect left.map(it => "{it.leader} {it.reservation.room[0]}") == ["ann kitchen", "bo east"]
    expect stored_rows("bookings").size == 2 and stored_rows("notes").size == 1
    _ = cast.bo.send(booking("Band", reserve("studio", slot: hours(10, 11))))

    expect refusal(cast.keeper, cast.clearing(0)) == "They have no bookings to cancel."
    cast.expect_ann_told(since, 1)
  })
}

test "a clearing needs a disabled person, a reason, a keeper and the right number" {
  play(() => {
    (cast, since) = (mid_morning(), checkpoint())
    carrying_on = Server.clearing.carry_on(cast.ann_id)
    expect refusal(cast.keeper, cast.clearing(27))
      == "Only a disabled person's bookings can all be canceled."
    cast.set_ann_disabled(true)
    expect refusal(cast.keeper, cast.clearing(27, " ")) == "Tell them why."
    expect cast.bo.send(cast.clearing(27)) fails e and e.kind is :forbidden
    expect cast.keeper.send(cast.clearing(26)) fails e and e.code == "changed_elsewhere"
    expect cast.keeper.send(carrying_on) fails e and e.kind is :invalid
    expect listed_ids(cast.keeper).size == 28
    cast.expect_ann_told(since, 0)
  })
}

// ## Through the page

fn fill_in_clearing(office: BrowserTab, count: Str) {
  office.click("Cancel all bookings of ann@example.com")
  expect office.texts(css("dialog h2")) == ["Cancel ann's {count} bookings?"]
  office.type("Tell ann why", "The club has closed")
}

test "a keeper clears a person's bookings under People, even if the reply is lost" with test_tabs {
  play(() => {
    (cast, since) = (mid_morning(), checkpoint())
    office = cast.keeper.open_tab("/people")
    expect not office.is_visible("Cancel all bookings of ann@example.com")
    office.click("Disable ann@example.com")
    wait(1s)
    fill_in_clearing(office, "27")
    office.set_network(each(:ok, :lost_reply(1)))
    office.click("Cancel them all")
    wait(10s)
    expect disabled_people(office) == ["leader, disabled, with 0 bookings that haven't ended"]
    expect not office.is_visible("Cancel all bookings of ann@example.com")

    cast.expect_ann_told(since, 1)
    tab = signed_in("ann").open_tab("/")
    expect tab.texts(css(".cancellations p")) == [
      "Admin canceled your bookings, except any that are still on the calendar: The club has closed",
    ]
    tab.click("Got it")
    expect tab.count(css(".cancellations")) == 0
  })
}

test "the count isn't cut off on a phone" with test_tabs {
  set_time_limit(2m)
  play(() => {
    office = crowded_hall(series: 1).keeper.open_tab("/people")
    office.resize(360, 740)
    expect not office.overflows_horizontally(css("html"))
    expect not office.overflows_horizontally(css(".list li:nth-child(2) small"))
  })
}

// Ann is disabled. By default, she has more bookings than go in one part.
fn crowded_hall(series: Int = 40) -> Cast {
  cast = Cast()
  for i in 0..series {
    slot = hours(8 + i / 7, 9 + i / 7, day: 2 + i % 7)
    _ = cast.ann.send(booking("Club", reserve("west", slot: slot), weeks: 26))
  }

  _ = cast.bo.send(booking("Band", reserve("east")))
  cast.set_ann_disabled(true)
  cast
}

test "one confirmation clears every part, though the keeper moves to another screen"
    with test_tabs {
  set_time_limit(2m)
  play(() => {
    (cast, since) = (crowded_hall(series: 80), checkpoint())
    office = cast.keeper.open_tab("/people")
    fill_in_clearing(office, "2,080")
    office.set_network(:late_request(1s), only: "/_calls/clearing/carry_on")
    office.click("Cancel them all")
    expect office.is_visible("Canceling… Keep this tab open.")
    office.click("Floor plan")
    wait(3s)
    expect office.is_visible("ann's bookings are canceled.") and listed_ids(cast.keeper).size == 1
    cast.expect_ann_told(since, 1)
  })
}

// ## When it's cut short

test "after a crash between parts, People shows what's left, to be canceled the same way"
    with test_tabs {
  set_time_limit(2m)
  play(() => {
    (cast, since) = (crowded_hall(), checkpoint())
    set_peer("smtp", :down)  // The mail has to outlast the crash.
    expect not cast.keeper.send(cast.clearing(1_040))
    wait(5s)
    power_loss()
    set_peer("smtp", :ok)
    start([])

    office = cast.keeper.open_tab("/people")
    expect disabled_people(office) == ["leader, disabled, with 40 bookings that haven't ended"]
    fill_in_clearing(office, "40")
    office.click("Cancel them all")
    expect listed_ids(cast.keeper).size == 1
    cast.expect_ann_told(since, 2)
  })
}

test "enabling a person stops a clearing for good, and they're still told" {
  set_time_limit(2m)
  play(() => {
    (cast, since) = (crowded_hall(), checkpoint())
    expect not cast.keeper.send(cast.clearing(1_040))
    for is_disabled in [false, true] {
      cast.set_ann_disabled(is_disabled)
      expect refusal(cast.keeper, Server.clearing.carry_on(cast.ann_id))
        == "They were enabled meanwhile, so the bookings that are left stand."
    }

    cast.expect_ann_told(since, 1)
    expect listed_ids(signed_in("ann")).size == 40
  })
}

test "a keeper whose clearing is stopped is told so" with test_tabs {
  set_time_limit(2m)
  play(() => {
    cast = crowded_hall()
    office = cast.keeper.open_tab("/people")
    fill_in_clearing(office, "1,040")
    office.set_network(:late_request(1s), only: "/_calls/clearing/carry_on")
    office.click("Cancel them all")
    cast.set_ann_disabled(false)
    wait(2s)
    expect office.screen().contains("They were enabled meanwhile")
    expect not office.is_visible("ann's bookings are canceled.")
  })
}

test "whatever fails, nobody loses their bookings without being told" {
  set_time_limit(2m)
  play(() => {
    (cast, since) = (crowded_hall(series: 1), checkpoint())
    simulate(() => {
      _ = cast.keeper.post_call(cast.clearing(26))
      wait(2s)  // The mail is sent in this time.
    })

    cast.set_ann_disabled(false)
    ann = signed_in("ann")
    (left, notices) = (listed_ids(ann).size, ann.send(Server.canceling.my_notices()).size)
    expect (left, notices) is (26, 0) | (0, 1)
    expect becomes_true(15m, () => {
      since.outgoing_calls("MAIL ann@example.com").is_empty() == (left == 26)
    })
  })
}

test "when two keepers clear a person while a third enables them, they're told at most once" {
  set_time_limit(2m)
  play(() => {
    (cast, since) = (crowded_hall(series: 1), checkpoint())
    (replies, _) = simulate(
      only: [],
      () => tasks.all(
        () => tasks.map_index(2, _ => cast.keeper.post_call(cast.clearing(26))),
        () => cast.set_ann_disabled(false),
      ),
    )

    accepted = replies.count(it => it.status() == 200)
    expect (accepted, listed_ids(signed_in("ann")).size) is (0, 26) | (1, 0)
    cast.expect_ann_told(since, accepted)
  })
}
