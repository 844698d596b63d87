// Moving a booking or its later weeks through the page.
import test_tabs { css }
import server/scenarios { wait }
import ../share/reservation { reserve }
import ../share/slot { Slot, hours }
import ./bookings { Details }
import ./helpers { booking, cancellation, diary, options, shown_offers, yoga, yoga_term }
import ./main { play }

with scenarios, test_tabs

test "a week that the new room misses stays where it is" {
  play(() => {
    cast = yoga_term(5)
    _ = cast.bo.send(booking("Band", reserve("east", :loud, hours(14, 16, day: 24))))
    tab = cast.open_mover(1, "2027-03-10", "14:00")
    expect tab.texts(css(".ticks label"))
      == [9, 16, 23, 30].map(day => "Wed {day + 1} Mar instead of Tue {day} Mar")
    expect shown_offers(tab) == [
      "Garden: All 4 dates",
      "West: All 4 dates",
      "Studio: 3 of 4 dates, missing Wed 24 Mar",
      "Middle: 3 of 4 dates, missing Wed 24 Mar",
      "East: 3 of 4 dates, missing Wed 24 Mar",
    ]
    tab.click("Choose Studio")
    expect options(tab, 3) == ["Garden", "West", "Stays as it is"]
    expect tab.texts(css(".left-out small")) == [
      "Keeps Studio on Tue 23 Mar, 10:00–11:00",
      "Studio is a folding wall away from Band, which is loud (14:00–16:00). You can pick another room.",
    ]
    tab.set_network(each(:ok, :lost_reply(1)))
    tab.click("Move them")
    wait(45s)
    expect tab.is_visible("Wednesday 10 March 2027, 14:00–15:00")
    expect diary(cast.ann) == [
      "Tue 2 Mar, 10:00–11:00 in Studio",
      "Wed 10 Mar, 14:00–15:00 in Studio",
      "Wed 17 Mar, 14:00–15:00 in Studio",
      "Tue 23 Mar, 10:00–11:00 in Studio",
      "Wed 31 Mar, 14:00–15:00 in Studio",
    ]
  })
}

test "a term shifts by a week in its own room" {
  play(() => {
    cast = yoga_term(5)
    tab = cast.open_mover(0, "2027-03-09", "10:00")
    expect shown_offers(tab).has("Studio: All 5 dates")
    tab.click("Choose Studio")
    tab.click("Move them")
    expect diary(cast.ann) == ["9 Mar", "16 Mar", "23 Mar", "30 Mar", "6 Apr"].map(
      it => "Tue {it}, 10:00–11:00 in Studio"
    )
  })
}

test "a room that's free only if some week is given another room isn't offered" {
  play(() => {
    cast = yoga_term(5)
    sixth_of_april = Slot {
      ..hours(10, 11),
      date: hours(10, 11, day: 30).date.plus_days(7) else never,
    }

    _ = cast.bo.send(booking("Tea", reserve("studio", slot: sixth_of_april)))
    expect shown_offers(cast.open_mover(0, "2027-03-09", "10:00"))
      == ["Garden", "Middle", "West", "East"].map(name => "{name}: All 5 dates")
  })
}

test "a week that stays holds up those behind it, until one is given another room" {
  play(() => {
    cast = yoga_term(5)
    tab = cast.open_mover(0, "2027-03-09", "10:00")
    tab.click("Tue 23 Mar instead of Tue 16 Mar")
    expect shown_offers(tab).last() == "Studio: 2 of 4 dates, missing Tue 9 Mar and Tue 16 Mar"
    tab.click("Choose Studio")
    expect options(tab, 1) == ["Garden", "Middle", "West", "East", "Stays as it is"]
    expect tab.texts(css(".problem"))
      == List<Text>.filled(2, "Studio is taken by Yoga (10:00–11:00). You can pick another room.")

    tab.type("Room on Tue 16 Mar", "Garden")
    tab.click("Use Studio on 1 more date")
    tab.type("Room on Tue 16 Mar", "Stays as it is")
    expect options(tab, 1)[0] == "Studio (not free)"
    tab.type("Room on Tue 16 Mar", "Garden")
    tab.click("Move them")
    expect diary(cast.ann) == [
      "Tue 9 Mar, 10:00–11:00 in Studio",
      "Tue 16 Mar, 10:00–11:00 in Garden",
      "Tue 16 Mar, 10:00–11:00 in Studio",
      "Tue 30 Mar, 10:00–11:00 in Studio",
      "Tue 6 Apr, 10:00–11:00 in Studio",
    ]
  })
}

test "of two weeks that land on one date, the second is offered the other rooms" {
  play(() => {
    cast = yoga_term(5)
    cast.move_alone(2, yoga(day: 23, hour: 14))
    tab = cast.open_mover(1, "2027-03-09", "18:00")
    expect tab.texts(css(".ticks label")) == [
      "Tue 9 Mar",
      "Tue 23 Mar instead of Tue 23 Mar, 10:00",
      "Tue 23 Mar instead of Tue 23 Mar, 14:00",
      "Tue 30 Mar",
    ]
    expect shown_offers(tab).has("Studio: 3 of 4 dates, missing Tue 23 Mar")
    tab.click("Choose Studio")
    expect options(tab, 3) == ["Garden", "Middle", "West", "East", "Stays as it is"]
    tab.type(css(".left-out select"), "Garden")
    tab.click("Move them")
    expect diary(cast.ann)[1..].sorted() == [
      "Tue 23 Mar, 18:00–19:00 in Garden",
      "Tue 23 Mar, 18:00–19:00 in Studio",
      "Tue 30 Mar, 18:00–19:00 in Studio",
      "Tue 9 Mar, 18:00–19:00 in Studio",
    ]
  })
}

test "a week that keeps its date shows the old one only to tell it from another" {
  play(() => {
    cast = yoga_term(5)
    tab = cast.open_mover(2, "2027-03-16", "14:00")
    expect tab.texts(css(".ticks label")) == ["Tue 16 Mar", "Tue 23 Mar", "Tue 30 Mar"]

    cast.move_alone(4, reserve("garden", slot: hours(10, 11, day: 23)))
    wait(5s)
    expect tab.texts(css(".ticks label")) == [
      "Tue 16 Mar",
      "Tue 23 Mar instead of Tue 23 Mar, 10:00 in Studio",
      "Tue 23 Mar instead of Tue 23 Mar, 10:00 in Garden",
    ]
  })
}

test "a move waits for another press if a week has changed or gone, and each keeps its own room" {
  play(() => {
    cast = yoga_term(5)
    _ = cast.bo.send(booking("Tea", reserve("studio", slot: hours(14, 15, day: 30))))
    tab = cast.open_mover(1, "2027-03-09", "14:00")
    tab.click("Choose Studio")
    tab.type("Room on Tue 30 Mar", "West")
    is_gone = each(true, false)
    if is_gone {
      cast.keeper.send(cancellation(cast.keeper, cast.ids[2], "Flooded."))
    } else {
      cast.describe_alone(2, Details { title: "Pilates" })
    }

    before = diary(cast.ann)
    wait(each(0s, 5s))  // The page may or may not have heard of it.
    tab.click("Move them")
    expect diary(cast.ann) == before and tab.count(css(".form-error")) == 1

    wait(5s)
    tab.click("Move them")
    days: List<Int> = if is_gone { [9, 23] } else { [9, 16, 23] }
    expect diary(cast.ann)[1..]
      == days.map(day => "Tue {day} Mar, 14:00–15:00 in Studio")
        + [Text("Tue 30 Mar, 14:00–15:00 in West")]
  })
}

test "unless its later weeks are asked for, a booking moves alone" {
  play(() => {
    cast = yoga_term(5)
    var expected = diary(cast.ann)
    tab = cast.ann.open_tab("/bookings/{cast.ids[1]}/move")
    tab.type("From", "14:00")
    tab.click("Choose West")
    tab.click("Move it")
    expected[1] = "Tue 9 Mar, 14:00–15:00 in West"
    expect diary(cast.ann) == expected
  })
}

test "a term that misses a date is offered other times, and a search needs a head count" {
  play(() => {
    cast = yoga_term(3)
    _ = cast.bo.send(booking("Band", reserve("middle", slot: hours(10, 12, day: 9), people: 20)))
    tab = cast.open_mover(0, "2027-03-02")
    tab.type("People", "180")
    expect tab.texts(css(".offer .dates")) == ["2 of 3 dates, missing Tue 9 Mar"]
    expect tab.texts(css(".other-times button")) == ["Try 09:00–10:00", "Try 12:00–13:00"]
    tab.click("Try 12:00–13:00")
    expect tab.texts(css(".offer .dates")) == ["All 3 dates"]

    tab.type("People", "")
    expect tab.is_visible("Enter a date, and a number of people from 1 to 5,000.")
    expect tab.count(css(".offer")) == 0
  })
}

test "nobody but its leader is offered a room to move a booking to" {
  play(() => {
    cast = yoga_term(3)
    for other in [cast.bo, cast.keeper] {
      tab = other.open_tab("/bookings/{cast.ids[0]}/move")
      expect tab.is_visible("Only its leader can move a booking, and only until it begins.")
      expect tab.count(css(".offer")) == 0
    }
  })
}

test "a confirmation still counts its dates once the later weeks have gone" {
  play(() => {
    cast = yoga_term(3)
    tab = cast.open_mover(0, "2027-03-03")
    cast.ann.send(cancellation(cast.ann, cast.ids[1], with_later_weeks: true))
    wait(5s)
    tab.click("Choose West")
    expect tab.has_text(css("dialog"), "1 of 1 dates, 10:00–11:00, for 18 people")
    expect tab.value("Room on Wed 3 Mar") == "west"
  })
}
