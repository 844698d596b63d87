import calls { Edit }
import test_tabs { css }
import server/scenarios { checkpoint, last_as_reply, wait }
import ../share/reservation { Reservation, reserve }
import ../share/slot { hours, march }
import ./account { joined }
import ./bookings { Details }
import ./helpers {
  Cast, booking, cancellation, keeper_of_sample, listed_ids, moving, refusal, yoga, yoga_term,
}
import ./main { play }
import ./state { Title }

with scenarios

test "a leader cancels one week, or that and the later ones" with test_tabs {
  play(() => {
    (_, ann) = (keeper_of_sample(), joined("ann"))
    ids = ann.send(booking("Yoga", reserve("west"), weeks: 4))
    tab = ann.open_tab("/bookings/{ids[1]}")
    expect tab.is_visible("2 more, until Tue 23 Mar")
    tab.click("Cancel booking")
    and_later = each(false, true)
    if and_later { tab.click("Also cancel its 2 later weeks") }
    tab.click("Cancel it")
    expect tab.address() == "/?date=2027-03-09"
    left = [2, 9, 16, 23].map(day => ann.send(Server.calendar.week(march(day))).entries.size)
    expect left == if and_later { [1, 0, 0, 0] } else { [1, 0, 1, 1] }
    expect ann.send(Server.canceling.my_notices()).is_empty()
    _ = joined("bo").send(booking("Band", reserve("west", slot: hours(10, 12, day: 9))))
  })
}

test "a later week goes with the rest, however it was changed" with test_tabs {
  play(() => {
    (_, ann) = (keeper_of_sample(), joined("ann"))
    ids = ann.send(booking("Yoga", reserve("west"), weeks: 4))
    changes: [(Title, Reservation)] = [
      ("Pilates", reserve("east", slot: hours(14, 15, day: 17))),
      ("Yoga", reserve("east", slot: hours(10, 12, day: 16))),
      ("Yoga", reserve("west", slot: hours(8, 9, day: 16))),
      ("Yoga", reserve("west", slot: hours(10, 12, day: 10))),
      ("Yoga", reserve("west", slot: hours(10, 12, day: 16), people: 11)),
      ("Yoga", reserve("west", :quiet, hours(10, 12, day: 16))),
      ("Pilates", reserve("west", slot: hours(10, 12, day: 16))),
    ]
    (title, third) = changes[each(0..7)]
    ann.send(moving(ann, ids[2], third))
    _ = ann.send(
      Server.bookings.describe(ids[2], Edit.of(Details { title: "Yoga" }, Details { title }))
    )

    tab = ann.open_tab("/bookings/{ids[1]}")
    tab.click("Cancel booking")
    tab.click("Also cancel its 2 later weeks")
    tab.click("Cancel it")
    expect listed_ids(ann) == [ids[0]]
  })
}

test "a week that was moved to the same day or an earlier one stays, as does another series" {
  play(() => {
    (_, ann) = (keeper_of_sample(), joined("ann"))
    ids = ann.send(booking("Yoga", reserve("west"), weeks: 4))
    lookalike = ann.send(booking("Yoga", reserve("west", slot: hours(10, 12, day: 30))))[0]
    sooner = reserve("west", slot: hours(14, 15, day: if each(true, false) { 9 } else { 8 }))
    ann.send(moving(ann, ids[2], sooner))

    ann.send(cancellation(ann, ids[1], with_later_weeks: true))
    expect listed_ids(ann) == [ids[0], ids[2], lookalike]
  })
}

test "a keeper cancels a booking, and only its leader is told why" with test_tabs {
  play(() => {
    (keeper, ann, bo) = (keeper_of_sample(), joined("ann"), joined("bo"))
    ids = ann.send(booking("Yoga", reserve("west")))
    office = keeper.open_tab("/bookings/{ids[0]}")
    office.click("Cancel booking")
    office.type("Tell ann why", "The roof leaks.")
    office.click("Cancel it")
    expect bo.send(Server.canceling.my_notices()).is_empty()
    bo.send(Server.canceling.dismiss_notices(ids))

    tab = ann.open_tab("/")
    expect tab.texts(css(".cancellations p"))
      == ["Admin canceled “Yoga” in West on Tue 2 Mar, 10:00–12:00: The roof leaks."]
    tab.click("Got it")
    expect tab.count(css(".cancellations")) == 0
  })
}

test "a cancellation needs the right person, a fresh screen and a booking that hasn't ended"
    with test_tabs {
  play(() => {
    (keeper, ann, bo) = (keeper_of_sample(), joined("ann"), joined("bo"))
    id = ann.send(booking("Yoga", reserve("west")))[0]
    expect not bo.open_tab("/bookings/{id}").is_visible("Cancel booking")
    expect refusal(bo, cancellation(bo, id, "I want it."))
      == "Only its leader or a keeper can cancel that booking."
    expect refusal(keeper, cancellation(keeper, id, " ")) == "Tell its leader why."

    from_an_old_screen = cancellation(keeper, id, "West is closed.")
    ann.send(moving(ann, id, reserve("east", slot: hours(9, 10, day: 1))))
    expect keeper.send(from_an_old_screen) fails e and e.code == "changed_elsewhere"
    wait(1h)
    expect refusal(ann, cancellation(ann, id)) == "That booking has already ended."
  })
}

test "a leader gets mail when a keeper cancels, and not when they do" {
  play(() => {
    (keeper, ann) = (keeper_of_sample(), joined("ann"))
    ids = ann.send(booking("Yoga", reserve("west"), weeks: 2))
    since = checkpoint()
    ann.send(cancellation(ann, ids[0]))
    keeper.send(cancellation(keeper, ids[1], "Flooded."))
    wait(20s)
    letters = since.outgoing_calls("MAIL ann@example.com")
    expect letters.size == 1 and last_as_reply(letters).contains("Tue 9 Mar, 10:00–12:00: Flooded.")
  })
}

test "each cancellation leaves one notice, with its dates and the reason once" with test_tabs {
  play(() => {
    (keeper, ann) = (keeper_of_sample(), joined("ann"))
    ids = ann.send(booking("Yoga", reserve("west"), weeks: 6))
    since = checkpoint()
    keeper.send(cancellation(keeper, ids[4], "Flooded.", with_later_weeks: true))
    keeper.send(cancellation(keeper, ids[0], "Roof repairs", with_later_weeks: true))
    tab = ann.open_tab("/")
    expect tab.texts(css(".cancellations p")) == [
      "Admin canceled “Yoga” and its 3 later weeks: Roof repairs It was booked in West on Tue 2 Mar, 10:00–12:00, and again on Tue 9 Mar, Tue 16 Mar and Tue 23 Mar.",
      "Admin canceled “Yoga” and its 1 later week: Flooded. It was booked in West on Tue 30 Mar, 10:00–12:00, and again on Tue 6 Apr.",
    ]
    tab.click("Got it")
    expect tab.count(css(".cancellations")) == 0

    wait(20s)
    expect since.outgoing_calls("MAIL ann@example.com").size == 2
  })
}

test "a term's notice gives the reason first, and then its dates on a line of their own" {
  play(() => {
    Cast { keeper, ann, ids, .. } = yoga_term(3, day: 1, note: "Bring mats")
    keeper.send(cancellation(keeper, ids[0], "Roof repairs", with_later_weeks: true))
    [notice] = ann.send(Server.canceling.my_notices()) else never
    expect notice.text.lines() == [
      "Admin canceled “Yoga” and its 2 later weeks: Roof repairs",
      "It was booked in Studio on Mon 1 Mar, 10:00–11:00, and again on Mon 8 Mar and Mon 15 Mar.",
    ]
  })
}

test "the email gives each week's own room and hours, and the notice just the first's" {
  play(() => {
    cast = yoga_term(3)
    cast.move_alone(1, Reservation { ..yoga(day: 10, hour: 18), room: ["west"] })
    since = checkpoint()
    cast.keeper.send(cancellation(cast.keeper, cast.ids[0], "Roof repairs", with_later_weeks: true))
    wait(20s)
    letters = since.outgoing_calls("MAIL ann@example.com")
    expect letters.size == 1
      and last_as_reply(letters).body.lines() == [
        "Admin canceled “Yoga” in Studio on Tue 2 Mar, 10:00–11:00: Roof repairs",
        "Admin canceled “Yoga” in West on Wed 10 Mar, 18:00–19:00: Roof repairs",
        "Admin canceled “Yoga” in Studio on Tue 16 Mar, 10:00–11:00: Roof repairs",
      ]
    [notice] = cast.ann.send(Server.canceling.my_notices()) else never
    expect notice.text.lines() == [
      "Admin canceled “Yoga” and its 2 later weeks: Roof repairs",
      "It was booked in Studio on Tue 2 Mar, 10:00–11:00, and again on Wed 10 Mar and Tue 16 Mar.",
    ]
  })
}

test "a dismissal that arrives late leaves a notice that has come since" with test_tabs {
  play(() => {
    Cast { keeper, ann, ids, .. } = yoga_term(3)
    keeper.send(cancellation(keeper, ids[0], "Roof repairs"))
    tab = ann.open_tab("/")
    expect tab.texts(css(".cancellations p"))
      == ["Admin canceled “Yoga” in Studio on Tue 2 Mar, 10:00–11:00: Roof repairs"]

    tab.set_network(:offline)
    tab.click("Got it")
    keeper.send(cancellation(keeper, ids[1], "Roof repairs"))
    wait(5s)
    tab.set_network(:ok)
    wait(30s)
    expect tab.texts(css(".cancellations p"))
      == ["Admin canceled “Yoga” in Studio on Tue 9 Mar, 10:00–11:00: Roof repairs"]
  })
}
