import calls { Edit, Seen }
import tasks
import test_tabs { css }
import server/scenarios { anonymous, kill, start, wait }
import ../share/hall_settings { Settings }
import ../share/plan { SectionDetails }
import ../share/reservation { reserve }
import ../share/slot { Slot, hours, march }
import ./account { joined }
import ./helpers { Cast, booking, changing_to, keeper_of_sample, refusal, yoga_term }
import ./main { play }
import ./sample
import ./floor

with scenarios

test "a joined room is free only when every section in it is" {
  play(() => {
    (_, ann, bo) = (keeper_of_sample(), joined("ann"), joined("bo"))
    _ = ann.send(booking("Chess", reserve("middle")))
    expect refusal(bo, booking("Fair", reserve("west middle east", slot: hours(11, 14))))
      == "“Chess” already has Middle on Tue 2 Mar, 10:00–12:00."
    _ = bo.send(booking("Fair", reserve("west middle east", slot: hours(12, 14))))
    expect refusal(ann, booking("Chess", reserve("east", slot: hours(13, 15))))
      == "“Fair” already has West + Middle + East on Tue 2 Mar, 12:00–14:00."
  })
}

test "a loud group isn't let in beside a quiet one, even after a restart" {
  play(() => {
    (_, ann, bo) = (keeper_of_sample(), joined("ann"), joined("bo"))
    _ = ann.send(booking("Yoga", reserve("studio", :quiet)))
    kill()
    start([])
    expect refusal(bo, booking("Drums", reserve("middle east", :loud)))
      == "“Yoga” is quiet, and already has Studio on Tue 2 Mar, 10:00–12:00, with only a folding wall between."
    _ = bo.send(booking("Drums", reserve("west middle", :loud)))
  })
}

test "of a loud and a quiet request that come together, just one stands" {
  play(() => {
    _ = keeper_of_sample()
    leaders = [joined("ann"), joined("bo")]
    requests = [
      booking("Drums", reserve("west", :loud)),
      booking("Yoga", reserve("middle", :quiet)),
    ]
    simulate(only: [], () => {
      replies = tasks.map_index(2, i => leaders[i].post_call(requests[i]))
      expect replies.count(reply => reply.status() == 200) == 1
      expect replies.count(reply => reply.contains("only a folding wall between")) == 1
    })
  })
}

test "of two terms that race for one date, just one is saved, and whole" {
  set_time_limit(2m)
  play(() => {
    _ = keeper_of_sample()
    leaders = [joined("ann"), joined("bo")]
    (need, details) = (reserve("").need(), Details { title: "Club" })
    requests = [
      Server.bookings.book(need, [["west"], none, ["garden"]], details),
      Server.bookings.book(need, [["east"], ["east"], ["garden", "studio"]], details),
    ]
    _ = simulate(only: [], () => tasks.map_index(2, i => leaders[i].post_call(requests[i])))
    counts = leaders.map(it => it.send(Server.bookings.upcoming(none)).rows.size)
    expect counts == [2, 0] or counts == [0, 3]
  })
}

test "a room that the hall doesn't have, or that's too small, is refused" {
  play(() => {
    (_, ann) = (keeper_of_sample(), joined("ann"))
    for ids in ["", "attic", "west east", "west library", "west west"] {
      expect refusal(ann, booking("Fair", reserve(ids))) == "The floor plan doesn't have that room."
    }

    expect refusal(ann, booking("Fair", reserve("west middle", people: 71)))
      == "West + Middle holds only 70, and 71 are coming."
    fair = booking("Fair", reserve("west middle", people: 70))
    expect anonymous().send(fair) fails e and e.kind is :signed_out
    _ = ann.send(fair)
  })
}

test "a time that has passed, is over a year off or is out of hours is refused" {
  play(() => {
    (_, ann) = (keeper_of_sample(), joined("ann"))
    _ = ann.send(booking("Chess", reserve("west", slot: hours(9, 10, day: 1))))
    wait(15m)
    expect refusal(ann, booking("Chess", reserve("east", slot: hours(9, 10, day: 1))))
      == "That time has already passed."

    far_off = Slot { ..hours(9, 10), date: march(1).plus_days(367) else never }
    expect refusal(ann, booking("Chess", reserve("east", slot: far_off)))
      == "The hall can be booked up to a year ahead."
    for closed in [hours(7, 9), hours(21, 23)] {
      expect refusal(ann, booking("Chess", reserve("east", slot: closed)))
        == "The hall is open from 08:00 to 22:00."
    }

    _ = ann.send(booking("Chess", reserve("east", slot: hours(8, 22))))
  })
}

test "a weekly booking is made for every week or for none" {
  play(() => {
    (_, ann, bo) = (keeper_of_sample(), joined("ann"), joined("bo"))
    _ = bo.send(booking("Vote", reserve("west", slot: hours(8, 22, day: 16))))
    expect refusal(ann, booking("Yoga", reserve("west"), weeks: 3))
      == "“Vote” already has West on Tue 16 Mar, 08:00–22:00."
    expect ann.send(booking("Yoga", reserve("west"), weeks: 2)).size == 2
    expect refusal(bo, booking("Vote", reserve("west", slot: hours(8, 22, day: 9))))
      .starts_with("“Yoga”")
  })
}

test "each week has its own room or is left out, and they're all one series" {
  play(() => {
    (_, ann) = (keeper_of_sample(), joined("ann"))
    (need, details) = (reserve("").need(), Details { title: "Yoga" })
    ids = ann.send(
      Server.bookings.book(need, [none, ["west"], none, ["garden", "studio"]], details)
    )
    expect ann.send(Server.bookings.show(ids[0])).weeks.map(it => it.entry.reservation) == [
      reserve("west", slot: hours(10, 12, day: 9)),
      reserve("garden studio", slot: hours(10, 12, day: 23)),
    ]

    expect refusal(ann, Server.bookings.book(need, [none, none], details))
      == "Give at least one date a room."
    expect refusal(ann, Server.bookings.book(need, [["east"], ["west", "east"]], details))
      == "Tue 9 Mar can't be booked. The floor plan doesn't have that room."
    expect ann.send(Server.bookings.upcoming(none)).rows.size == 2
  })
}

test "a weekly booking is saved once and whole, even if the server crashes or its disk fails" {
  set_time_limit(2m)
  play(() => {
    _ = keeper_of_sample()
    ann = joined("ann").with_header("idempotency-key", "first-booking")
    _ = simulate(() => ann.post_call(booking("Yoga", reserve("west"), weeks: 2)))
    _ = ann.send(booking("Yoga", reserve("west"), weeks: 2))
    expect [2, 9, 16].map(day => ann.send(Server.calendar.week(march(day))).entries.size)
      == [1, 1, 0]
  })
}

test "a keeper can't change the hall under a booking until it has ended" {
  play(() => {
    (keeper, ann, today) = (keeper_of_sample(), joined("ann"), hours(9, 10, day: 1))
    _ = ann.send(booking("Band", reserve("west middle", :loud, today, people: 70)))
    _ = ann.send(booking("Chess", reserve("library", :quiet, today)))
    west = (sample.floor_plan().section("west") else never).details()
    shrinking =
      Server.floor.change_section("west", Edit.of(west, SectionDetails { ..west, capacity: 39 }))
    because = "With that change, “Band” couldn't go ahead on Mon 1 Mar, 09:00–10:00."
    expect refusal(keeper, shrinking) == "{because} West + Middle holds only 69, and 70 are coming."
    expect refusal(keeper, changing_to(Settings { opens: 600 })).starts_with(because)

    rebuilding = [
      Server.floor.set_wall("west", "middle", false),
      Server.floor.set_wall("west", "library", true),
      Server.floor.remove_section("west", Seen.of(west)),
    ]
    for change in rebuilding { expect refusal(keeper, change).starts_with(because) }
    wait(1h)
    for change in rebuilding { keeper.send(change) }
  })
}

test "a wall can't be made to fold between a loud group and a quiet one, and both are named" {
  play(() => {
    Cast { keeper, ann, bo, .. } = yoga_term(3)
    _ = bo.send(booking("Band", reserve("middle", :loud, hours(9, 12, day: 9), people: 20)))
    _ = ann.send(booking("Chess", reserve("garden", :quiet, hours(10, 11, day: 9))))
    expect refusal(keeper, Server.floor.set_wall("middle", "garden", true))
      == "With that change, “Band” couldn't go ahead on Tue 9 Mar, 09:00–12:00. “Chess” is quiet, and already has Garden on Tue 9 Mar, 10:00–11:00, with only a folding wall between."
  })
}

test "a leader edits a booking, and only they and the keeper see its note" with test_tabs {
  play(() => {
    (keeper, ann, bo) = (keeper_of_sample(), joined("ann"), joined("bo"))
    id = ann.send(booking("Band", reserve("west middle", :loud, people: 55)))[0]
    tab = ann.open_tab("/?date=2027-03-02")
    tab.click(css(".bar"))
    tab.click("Edit title or note")
    tab.type("What's it for?", "Brass band")
    tab.type("Note for the keeper", "Ring 555 0100")
    tab.click("Save")
    expect tab.texts(css("h1")) == ["Brass band"]

    public: List<Text> = ["West + Middle", "West / Middle", "55, with room for 70", "Loud", "ann"]
    expect tab.texts(css("dd")) == public + ["Ring 555 0100"]
    expect keeper.open_tab("/bookings/{id}").texts(css("dd")) == public + ["Ring 555 0100"]
    expect bo.open_tab("/bookings/{id}").texts(css("dd")) == public

    renaming = Server.bookings.describe(
      id,
      Edit.of(Details { title: "Brass band" }, Details { title: "Mine" }),
    )
    for other in [bo, keeper] {
      expect not other.open_tab("/bookings/{id}").is_visible("Edit title or note")
      expect refusal(other, renaming) == "Only its leader can change that booking."
    }
  })
}

test "a group that has grown moves to a room that includes its own" with test_tabs {
  play(() => {
    (_, ann) = (keeper_of_sample(), joined("ann"))
    tab = ann.open_tab("/bookings/{ann.send(booking("Choir", reserve("west", :loud)))[0]}")
    tab.click("Move or resize")
    tab.type("People", "60")
    tab.type("From", "11:00")
    tab.click("Choose West + Middle")
    tab.click("Move it")
    expect tab.is_visible("Tuesday 2 March 2027, 11:00–13:00")
    expect tab.texts(css("dd"))
      == ["West + Middle", "West / Middle", "60, with room for 70", "Loud", "ann"]
  })
}

test "a move that's refused leaves the booking where it was" {
  play(() => {
    (keeper, ann, bo) = (keeper_of_sample(), joined("ann"), joined("bo"))
    booked = reserve("west", slot: hours(10, 12, day: 1))
    id = ann.send(booking("Choir", booked))[0]
    _ = bo.send(booking("Yoga", reserve("middle", :quiet, booked.slot)))
    getting_louder = Server.bookings.move(id, Seen.of(booked), reserve("west", :loud, booked.slot))
    expect refusal(ann, getting_louder).starts_with("“Yoga” is quiet")
    from_an_old_screen = Server.bookings.move(id, Seen.of(reserve("stage")), reserve("east"))
    expect ann.send(from_an_old_screen) fails e and e.code == "changed_elsewhere"

    moving = Server.bookings.move(id, Seen.of(booked), reserve("east"))
    for other in [bo, keeper] {
      expect refusal(other, moving) == "Only its leader can change that booking."
    }

    wait(75m)
    expect refusal(ann, moving) == "That booking has already begun."
    wait(2h)
    expect refusal(ann, moving) == "That booking has already ended."
    shown = ann.send(Server.bookings.show(id))
    expect shown.entry.reservation == booked and shown.allowed == [:see]
  })
}

test "a wall's switch goes back if a booking needs that wall, and the keeper is told"
    with test_tabs {
  play(() => {
    keeper = keeper_of_sample()
    _ = joined("ann").send(booking("Band", reserve("west middle")))
    tab = keeper.open_tab("/plan")
    tab.click("West / Middle")
    expect tab.is_checked("West / Middle") and tab.has_text(css("body"), "“Band” couldn't go ahead")
  })
}
