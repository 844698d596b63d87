import test_tabs { css }
import time { Date }
import server/scenarios { TestClient, move_clock, wait }
import ../share/clock { date_text, time_text }
import ../share/reservation { reserve }
import ../share/slot { Slot, hours }
import ./account { joined, signed_in }
import ./bookings
import ./helpers { booking, cancellation, changing_to, keeper_of_sample, refusal }
import ./main { play }

with scenarios

test "a keeper renames the hall, and sets its hours and its clock" with test_tabs {
  play(() => {
    keeper = signed_in("admin")
    tab = keeper.open_tab("/settings")
    tab.type("The hall's name", "Larch Lane Hall")
    tab.type("Closes", "24:00")
    tab.type("Time zone", "honolulu")
    tab.click("Pacific/Honolulu")
    tab.click("Save")
    expect tab.texts(css(".brand")) == ["Larch Lane Hall"]
    expect keeper.send(Server.hall.settings()).closes == 1440

    // It's 09:00 on March 1 in UTC, and Honolulu is ten hours behind.
    now = keeper.send(Server.hall.time_now())
    expect "{now.date}" == "2027-02-28" and now.minute == 23 * 60
  })
}

test "settings that make no sense are refused, and so is a leader" {
  play(() => {
    (keeper, ann) = (signed_in("admin"), joined("ann"))
    expect keeper.send(changing_to(Settings { opens: 22 * 60 })) fails e
      and e.message == "The hall has to close after it opens."
    expect keeper.send(changing_to(Settings { time_zone: "Narnia" })) fails e
      and e.message == "Choose a time zone from the list."
    expect ann.send(changing_to(Settings { name: "Ann's" })) fails e and e.kind is :forbidden
  })
}

// ## The clock, with bookings

fn clock_of(person: TestClient) -> Text {
  now = person.send(Server.hall.time_now())
  "{date_text(now.date)} {time_text(now.minute)}"
}

test "a weekly booking keeps its hours when the clocks go forward" {
  play(() => {
    move_clock(24h * 20)
    (keeper, ann) = (keeper_of_sample(), joined("ann"))
    _ = keeper.send(changing_to(Settings { time_zone: "Europe/London" }))
    expect clock_of(ann) == "Sun 21 Mar 09:00"
    id = ann.send(booking("Yoga", reserve("west", slot: hours(9, 10, day: 21)), weeks: 2))[1]

    wait(24h * 7 - 1h)
    expect clock_of(ann) == "Sun 28 Mar 09:00"
    second_week = ann.send(Server.bookings.show(id))
    expect second_week.entry.reservation.slot == hours(9, 10, day: 28)
    expect second_week.allowed.has(:move)
    wait(1h)
    expect refusal(ann, cancellation(ann, id)) == "That booking has already ended."
  })
}

// Chile's clocks go back from 24:00 to 23:00, when a hall may well be open.
test "the past stays past when the clocks go back" {
  play(() => {
    move_clock(24h * 33 + 17h)
    (keeper, ann) = (keeper_of_sample(), joined("ann"))
    _ = keeper.send(changing_to(Settings { closes: 1440, time_zone: "America/Santiago" }))
    expect clock_of(ann) == "Sat 3 Apr 23:00"
    half_hour = Slot { date: Date { year: 2027, month: 4, day: 3 }, start: 1380, end: 1410 }
    toast = ann.send(booking("Toast", reserve("west", slot: half_hour)))[0]
    dance = ann.send(booking("Dance", reserve("east", slot: Slot { ..half_hour, end: 1440 })))[0]

    for _ in 0..3 {
      wait(30m)
      expect refusal(ann, cancellation(ann, toast)) == "That booking has already ended."
      expect refusal(ann, booking("Tea", reserve("kitchen", slot: half_hour)))
        == "That time has already passed."
      expect ann.send(Server.bookings.show(dance)).allowed == [:see, :describe, :stay, :cancel]
    }

    wait(30m)
    expect clock_of(ann) == "Sun 4 Apr 00:00"
    expect ann.send(Server.bookings.show(dance)).allowed == [:see]
  })
}

fn changing_zone(from: Str, to: Str) -> calls.ExportCall<Settings> {
  Server.hall.change_settings(Edit.of(Settings { time_zone: from }, Settings { time_zone: to }))
}

test "a new time zone can't bring back a booking that has ended" {
  play(() => {
    (keeper, ann) = (keeper_of_sample(), joined("ann"))
    id = ann.send(booking("Yoga", reserve("west", slot: hours(9, 10, day: 1))))[0]
    for pause in [1h, 4h + 45m] {
      wait(pause)
      expect refusal(keeper, changing_zone("UTC", "America/New_York"))
        == "In that time zone, “Yoga” on Mon 1 Mar, 09:00–10:00 wouldn't be over yet. Try again once it's over in both."
    }

    wait(15m)
    _ = keeper.send(changing_zone("UTC", "America/New_York"))
    expect clock_of(ann) == "Mon 1 Mar 10:00"
    expect refusal(ann, cancellation(ann, id)) == "That booking has already ended."
  })
}

test "a new time zone can't end a booking, and one that's allowed can be undone" {
  play(() => {
    (keeper, ann, evening) = (keeper_of_sample(), joined("ann"), hours(17, 18, day: 1))
    id = ann.send(booking("Yoga", reserve("west", slot: evening)))[0]
    expect refusal(keeper, changing_zone("UTC", "Asia/Tokyo"))
      == "In that time zone, “Yoga” on Mon 1 Mar, 17:00–18:00 would already be over. Try again once it's over in both."

    _ = keeper.send(changing_zone("UTC", "Asia/Manila"))
    expect clock_of(ann) == "Mon 1 Mar 17:00"
    expect ann.send(Server.bookings.show(id)).entry.reservation.slot == evening
    noon = booking("Lunch", reserve("east", slot: hours(12, 13, day: 1)))
    expect refusal(ann, noon) == "That time has already passed."

    _ = keeper.send(changing_zone("Asia/Manila", "UTC"))
    _ = ann.send(noon)
  })
}
