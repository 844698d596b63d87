import test_tabs { css }
import server/scenarios { TestClient, wait }
import ../share/plan { HeadCount }
import ../share/reservation { reserve }
import ../share/slot { hours, march }
import ./account { joined }
import ./helpers { booking, keeper_of_sample, one_day, open_finder, refusal }
import ./main { play }
import ./calendar

with scenarios

fn ask(
  leader: TestClient,
  people: HeadCount,
  noise: Noise = :ordinary,
  slot: Slot? = none,
) -> Offers {
  need = Need { slot: slot else hours(10, 12), people, noise }
  leader.send(Server.offers.find(one_day(need)))
}

fn Offers.names(self) -> List<Text> { @rooms.map(it => it.room.join(" ")) }

test "single sections come first, and then joined ones, the snuggest first" {
  play(() => {
    (_, ann) = (keeper_of_sample(), joined("ann"))
    expect ask(ann, 40).names() == ["west", "east", "garden studio"]
    expect ask(ann, 70).names() == ["west middle", "east studio", "middle east"]
    expect ask(ann, 180).names() == ["stage west middle east garden studio"]
  })
}

test "a quiet group isn't offered a section that's taken, or beside a loud one" {
  play(() => {
    (_, ann) = (keeper_of_sample(), joined("ann"))
    _ = ann.send(booking("Band", reserve("middle", :loud, hours(11, 13))))
    quiet = ask(ann, 20, :quiet)
    expect quiet.names() == ["garden", "studio"]
    expect quiet.blocked.map(it => "{it.section_id} {it.clash.name}")
      == ["west noise", "middle same_section", "east noise"]
    expect ask(ann, 20, :loud).names() == ["garden", "studio", "west", "east"]
  })
}

test "if nothing is free, the nearest times that haven't passed are suggested" {
  play(() => {
    (_, ann) = (keeper_of_sample(), joined("ann"))
    for day in 1..=2 {
      _ = ann.send(booking("Band", reserve("middle", :loud, hours(10, 13, day: day))))
    }

    expect ask(ann, 100).other_times == [hours(8, 10), hours(13, 15)]
    expect ask(ann, 100, slot: hours(11, 12)).other_times == [hours(9, 10), hours(13, 14)]
    expect ask(ann, 100, slot: hours(10, 12, day: 1)).other_times == [hours(13, 15, day: 1)]
  })
}

test "a request that could never be met says why" {
  play(() => {
    ann = joined("ann")
    expect ask(ann, 5).refusal == "The keeper hasn't drawn the floor plan yet."
    _ = keeper_of_sample()
    expect ask(ann, 181).refusal == "The hall's largest room holds 180."
    expect ask(ann, 5, slot: hours(8, 10, day: 1)).refusal == "That time has already passed."
  })
}

test "weeks that run past the year ahead are neither offered nor booked" {
  play(() => {
    (_, ann) = (keeper_of_sample(), joined("ann"))
    late = reserve("west", slot: Slot { ..hours(10, 12), date: march(1).plus_days(359) else never })
    need = Need { slot: late.slot, people: 40, noise: :ordinary }
    weeks = term.weekly(late.slot.date, 3)
    too_far = ann.send(Server.offers.find(Search { need, weeks }))
    expect too_far
      == Offers { refusal: "Wed 8 Mar can't be booked. The hall can be booked up to a year ahead." }
    expect too_far.refusal == refusal(ann, booking("Yoga", late, weeks: 3))
    expect ann.send(Server.offers.find(Search { need, weeks: weeks[..2] })).rooms
      .has(Offer { room: late.room, free: weeks[..2], missed: [] })
    expect ann.send(booking("Yoga", late, weeks: 2)).size == 2
  })
}

test "of more than 16 rooms, those with the most dates are kept, however large" {
  var db = State { plan: room_search.chessboard(4, List.filled_by(16, i => 10 + i)) }
  for i in 0..14 {
    reservation = reserve("{i}", slot: hours(10, 12, day: 9))
    db.bookings.insert("{i}", state.Booking {
      leader_id: "bo",
      series_id: "{i}",
      title: "Club",
      reservation,
    })
  }

  need = Need { slot: hours(10, 12), people: 26, noise: :ordinary }
  search = Search { need, weeks: term.weekly(march(2), 2) }
  found = offers_for(db, search, HallTime { date: march(1), minute: 0 })
  expect found.rooms.size == 16 and found.names()[..3] == ["14 15", "1 5", "2 6"]
  expect found.rooms.map(it => it.free.size) == [2][..] + [1; 15]
}

// ## Through the page

test "a leader books a joined room once, even if the reply is lost" with test_tabs {
  play(() => {
    (_, ann) = (keeper_of_sample(), joined("ann"))
    tab = open_finder(ann, 70, "Loud")
    tab.type("Until", "12:00")
    tab.type("From", "18:00")
    expect tab.texts(css(".offer strong")) == ["West + Middle", "East + Studio", "Middle + East"]
    expect tab.texts(css(".offer small")) == [70, 75, 80].map(it => "Holds {it}, with 1 wall open")
    tab.click("Choose East + Studio")
    expect tab.has_text(css("dialog"), "Tue 2 Mar, 18:00–20:00, for 70 people")
    tab.type("What's it for?", "Ceilidh")
    tab.set_network(each(:ok, :lost_reply(1)))
    tab.click("Book it")
    wait(45s)
    expect tab.texts(css(".section.loud strong")) == ["Ceilidh"]
      and tab.count(css(".section.loud")) == 2
    expect ann.send(Server.calendar.week(none)).entries.map(it => it.reservation)
      == [reserve("east studio", :loud, hours(18, 20), people: 70)]
  })
}

test "of two leaders who are offered neighboring rooms, the second is told of the first"
    with test_tabs {
  play(() => {
    _ = keeper_of_sample()
    (drums, yoga) = (open_finder(joined("ann"), 20, "Loud"), open_finder(joined("bo"), 20, "Quiet"))
    drums.click("Choose Garden")
    yoga.click("Choose Studio")
    drums.type("What's it for?", "Drums")
    yoga.type("What's it for?", "Yoga")
    drums.click("Book it")
    yoga.click("Book it")
    expect yoga.has_text(css("dialog"), "“Drums” is loud, and already has Garden")
    yoga.click("Back")
    wait(5s)
    expect yoga.texts(css(".offer strong")) == ["Middle", "West", "East"]
    expect yoga.texts(css(".offers dt")) == ["Garden", "Studio"]
    expect yoga.texts(css(".offers dd")) == [
      "Taken by Drums (Tue 2 Mar, 10:00–11:00)",
      "A folding wall away from Drums, which is loud (Tue 2 Mar, 10:00–11:00)",
    ]
  })
}

test "a suggested time can be taken with one press" with test_tabs {
  play(() => {
    (_, ann) = (keeper_of_sample(), joined("ann"))
    _ = ann.send(booking("Band", reserve("middle")))
    tab = open_finder(ann, 180, "Ordinary")
    expect tab.texts(css(".empty button")) == ["Try 09:00–10:00", "Try 12:00–13:00"]
    tab.click("Try 12:00–13:00")
    expect tab.is_visible("Rooms for 180 people on Tue 2 Mar, 12:00–13:00")
  })
}

test "the form begins at the next hour that the hall is open" with test_tabs {
  play(() => {
    keeper = keeper_of_sample()
    expect keeper.open_tab("/find?date=2020-01-01")
      .is_visible("Rooms for 10 people on Mon 1 Mar, 10:00–11:00")
    wait(12h)
    expect keeper.open_tab("/find").is_visible("Rooms for 10 people on Tue 2 Mar, 08:00–09:00")
  })
}

test "a weekly group is offered the rooms that are free in every week first" with test_tabs {
  play(() => {
    (_, ann) = (keeper_of_sample(), joined("ann"))
    _ = ann.send(booking("Vote", reserve("west", slot: hours(8, 22, day: 16))))
    tab = open_finder(ann, 40, "Ordinary")
    tab.type("Repeat", "Weekly, for 2 weeks")
    expect tab.texts(css(".offer strong")) == ["West", "East", "Garden + Studio"]
    tab.type("Repeat", "Weekly, for 3 weeks")
    expect tab.texts(css(".offer strong")) == ["East", "Garden + Studio", "West"]
    expect tab.texts(css(".dates"))
      == ["All 3 dates", "All 3 dates", "2 of 3 dates, missing Tue 16 Mar"]
    expect tab.texts(css(".partial strong")) == ["West"]
    tab.click("Choose East")
    expect tab.texts(css(".weeks b")) == ["Tue 2 Mar", "Tue 9 Mar", "Tue 16 Mar"]
    tab.type("What's it for?", "Lunch")
    tab.click("Book it")
    expect [9, 16, 23].map(day => ann.send(Server.calendar.week(march(day))).entries.size)
      == [1, 2, 0]
  })
}

test "other times are suggested beside rooms that miss a date" with test_tabs {
  play(() => {
    (_, ann) = (keeper_of_sample(), joined("ann"))
    _ = ann.send(booking("Band", reserve("middle", slot: hours(10, 12, day: 9))))
    tab = open_finder(ann, 180, "Ordinary")
    tab.type("Repeat", "Weekly, for 3 weeks")
    expect tab.texts(css(".dates")) == ["2 of 3 dates, missing Tue 9 Mar"]
    expect tab.texts(css(".other-times button")) == ["Try 09:00–10:00", "Try 12:00–13:00"]
    tab.click("Try 12:00–13:00")
    expect tab.is_visible("Rooms for 180 people on 3 dates, 12:00–13:00")
    expect tab.texts(css(".dates")) == ["All 3 dates"] and tab.count(css(".other-times")) == 0
  })
}

test "a note that's left while booking is in the keeper's list, for each week" with test_tabs {
  play(() => {
    keeper = keeper_of_sample()
    tab = open_finder(joined("ann"), 40, "Ordinary")
    tab.type("Repeat", "Weekly, for 2 weeks")
    tab.click("Choose West")
    tab.type("What's it for?", "Lunch")
    tab.type("Note for the keeper", "Five tables")
    tab.click("Book it")
    expect keeper.open_tab("/bookings").count(css("td", text: "Five tables")) == 2
  })
}

test "the little plans name their sections, and have a key when any is hatched" with test_tabs {
  play(() => {
    (_, ann) = (keeper_of_sample(), joined("ann"))
    tab = open_finder(ann, 50, "Quiet")
    expect tab.texts(css(".offers li:first-child .tile"))
      == ["Stage", "West", "Middle", "East", "Kitchen", "Library", "Garden", "Studio"]
    expect tab.count(css(".hatched")) == 0

    _ = ann.send(booking("Band", reserve("stage", :loud)))
    wait(5s)
    expect tab.texts(css(".offers li:first-child .hatched")) == ["Stage", "West"]
    expect tab.texts(css(".key")) == ["Ruled out by another booking"]
  })
}
