// Booking a term around dates that are taken.
import test_tabs { BrowserTab, css }
import server/scenarios { TestClient, move_clock, wait }
import ../share/reservation { reserve }
import ../share/slot { hours }
import ./account { joined }
import ./helpers {
  Cast, booking, cancellation, diary, keeper_of_sample, listed_ids, open_finder, options,
  shown_offers, yoga_term,
}
import ./main { play }

with scenarios, test_tabs

// Returns Ann and Bo, who has three bookings on Tuesdays in March.
fn busy_march() -> (TestClient, TestClient) {
  (_, ann, bo) = (keeper_of_sample(), joined("ann"), joined("bo"))
  _ = bo.send(booking("Band", reserve("east", :loud, hours(10, 12, day: 9))))
  most_of_it = "stage west middle east garden studio"
  _ = bo.send(booking("Polling", reserve(most_of_it, slot: hours(8, 22, day: 16))))
  _ = bo.send(booking("Crafts", reserve("garden", slot: hours(10, 11, day: 23))))
  (ann, bo)
}

fn search_for_yoga(ann: TestClient) -> BrowserTab {
  tab = open_finder(ann, 18, "Quiet")
  tab.type("Repeat", "Weekly, for 5 weeks")
  tab
}

test "the rooms that have the most dates come first, and say which they miss" {
  play(() => {
    tab = search_for_yoga(busy_march().0)
    dates: List<Text> = [2, 9, 16, 23, 30].map(day => "Tue {day} Mar")
    expect tab.texts(css(".ticks label")) == dates and dates.all(it => tab.is_checked(it))
    expect shown_offers(tab) == [
      "West: 4 of 5 dates, missing Tue 16 Mar",
      "Garden: 3 of 5 dates, missing Tue 16 Mar and Tue 23 Mar",
      "Studio: 3 of 5 dates, missing Tue 9 Mar and Tue 16 Mar",
      "Middle: 3 of 5 dates, missing Tue 9 Mar and Tue 16 Mar",
      "East: 3 of 5 dates, missing Tue 9 Mar and Tue 16 Mar",
    ]
    expect tab.count(css(".other-times")) == 0
  })
}

test "a date that's unticked plays no part, and one has to stay" {
  play(() => {
    (ann, _) = busy_march()
    tab = search_for_yoga(ann)
    for day in [2, 9, 16, 23, 30] { tab.click("Tue {day} Mar") }
    expect tab.texts(css(".offers")) == ["Tick at least one date."]

    for day in [9, 23, 30] { tab.click("Tue {day} Mar") }
    expect shown_offers(tab) == [
      "West: All 3 dates",
      "Garden: 2 of 3 dates, missing Tue 23 Mar",
      "Studio: 2 of 3 dates, missing Tue 9 Mar",
      "Middle: 2 of 3 dates, missing Tue 9 Mar",
      "East: 2 of 3 dates, missing Tue 9 Mar",
    ]
    tab.click("Choose West")
    expect tab.texts(css(".weeks .left-out")) == ["Tue 2 Mar Left out", "Tue 16 Mar Left out"]
    tab.type("What's it for?", "Yoga")
    tab.click("Book it")
    expect diary(ann) == [9, 23, 30].map(day => "Tue {day} Mar, 10:00–11:00 in West")
  })
}

test "a date that has passed refuses the search only while it's ticked" {
  play(() => {
    (ann, _) = busy_march()
    tab = search_for_yoga(ann)
    move_clock(26h)
    tab.type("People", "17")
    expect tab.texts(css(".offers")) == ["Tue 2 Mar can't be booked. That time has already passed."]
    tab.click("Tue 2 Mar")
    expect shown_offers(tab)[0] == "West: 3 of 4 dates, missing Tue 16 Mar"

    tab.type("Repeat", "Just once")
    expect tab.texts(css(".offers")) == ["That time has already passed."]
  })
}

// ## The confirmation

fn choose_studio_and_garden(ann: TestClient) -> BrowserTab {
  tab = search_for_yoga(ann)
  tab.click("Choose Studio")
  tab.type("What's it for?", "Yoga")
  tab.type("Room on Tue 9 Mar", "Garden")
  tab
}

fn shown_rooms(tab: BrowserTab) -> List<Text> {
  [2, 9, 16, 23, 30].map(day => tab.value("Room on Tue {day} Mar"))
}

test "a date that's missed shows what's in the way, and may be given another room" {
  play(() => {
    (ann, _) = busy_march()
    tab = choose_studio_and_garden(ann)
    expect tab.texts(css(".problem")) == [
      "Studio is a folding wall away from Band, which is loud (10:00–12:00).",
      "Studio is taken by Polling (08:00–22:00). No other room is free.",
    ]
    expect options(tab, 2) == ["Garden", "West", "Left out"] and options(tab, 3) == ["Left out"]
    expect shown_rooms(tab) == ["studio", "garden", "", "studio", "studio"]
    expect tab.has_text(css("dialog"), "4 of 5 dates, 10:00–11:00, for 18 people")

    tab.set_network(each(:ok, :lost_reply(1)))
    tab.click("Book it")
    wait(45s)
    expect diary(ann) == [
      "Tue 2 Mar, 10:00–11:00 in Studio",
      "Tue 9 Mar, 10:00–11:00 in Garden",
      "Tue 23 Mar, 10:00–11:00 in Studio",
      "Tue 30 Mar, 10:00–11:00 in Studio",
    ]
    tab.visit("/bookings/{listed_ids(ann)[0]}")
    expect tab.is_visible("3 more, until Tue 30 Mar")
  })
}

test "if a date is taken meanwhile, nothing is saved, and the leader keeps their choices" {
  play(() => {
    (ann, bo) = busy_march()
    tab = choose_studio_and_garden(ann)
    _ = bo.send(booking("Chess", reserve("studio", slot: hours(10, 11, day: 30))))
    wait(each(0s, 5s))  // The page may or may not have heard of it.
    tab.click("Book it")
    expect tab.texts(css(".form-error"))
      == ["“Chess” already has Studio on Tue 30 Mar, 10:00–11:00."]
    expect diary(ann).is_empty()

    wait(5s)
    expect tab.value("What's it for?") == "Yoga"
    expect shown_rooms(tab) == ["studio", "garden", "", "studio", "studio"]
    expect tab.texts(css(".lost small"))
      == ["Studio is taken by Chess (10:00–11:00). You can pick another room."]
    expect options(tab, 5) == ["Studio (not free)", "Garden", "Middle", "West", "East", "Left out"]
    if each(true, false) {
      tab.type("Room on Tue 30 Mar", "Left out")
    } else {
      tab.click("Back")
      tab.click("Choose Studio")
    }

    tab.click("Book it")
    expect diary(ann) == [
      "Tue 2 Mar, 10:00–11:00 in Studio",
      "Tue 9 Mar, 10:00–11:00 in Garden",
      "Tue 23 Mar, 10:00–11:00 in Studio",
    ]
  })
}

test "a date that comes free stays left out until the leader takes it" {
  play(() => {
    (ann, bo) = busy_march()
    tab = choose_studio_and_garden(ann)
    for id in listed_ids(bo) { bo.send(cancellation(bo, id)) }
    wait(5s)
    expect shown_rooms(tab) == ["studio", "garden", "", "studio", "studio"]
    tab.click("Use Studio on 1 more date")
    expect shown_rooms(tab) == ["studio", "garden", "studio", "studio", "studio"]
  })
}

test "a date that passes during the confirmation is named, and can be left out" {
  play(() => {
    (ann, _) = busy_march()
    tab = choose_studio_and_garden(ann)
    move_clock(26h)
    tab.click("Book it")
    expect tab.texts(css(".form-error"))
      == ["Tue 2 Mar can't be booked. That time has already passed."]
    tab.type("Room on Tue 2 Mar", "Left out")
    tab.click("Book it")
    expect diary(ann).size == 3 and tab.address() == "/?date=2027-03-09&minute=600"
  })
}

// Ann is confirming three afternoons in Studio. She has given 9 March Garden, to get away from Bo.
fn avoid_the_band(cast: Cast) -> BrowserTab {
  _ = cast.bo.send(booking("Band", reserve("east", :loud, hours(14, 16, day: 9), people: 20)))
  tab = open_finder(cast.ann, 18, "Quiet")
  tab.type("From", "14:00")
  tab.type("Repeat", "Weekly, for 3 weeks")
  tab.click("Choose Studio")
  tab.type("Room on Tue 9 Mar", "Garden")
  tab
}

test "going back for another room forgets the rooms that were picked" {
  play(() => {
    tab = avoid_the_band(yoga_term(3))
    tab.click("Back")
    tab.click("Choose Middle")
    expect tab.has_text(css("dialog"), "2 of 3 dates, 14:00–15:00, for 18 people")
    expect [2, 9, 16].map(day => tab.value("Room on Tue {day} Mar")) == ["middle", "", "middle"]
    expect tab.texts(css(".left-out b")) == ["Tue 9 Mar"]
  })
}

test "a date whose other room is taken too gives both reasons" {
  play(() => {
    cast = yoga_term(3)
    tab = avoid_the_band(cast)
    _ = cast.bo.send(booking("Crafts", reserve("garden", slot: hours(14, 15, day: 9))))
    wait(5s)
    expect tab.texts(css(".problem")) == [
      "Studio is a folding wall away from Band, which is loud (14:00–16:00). Garden is taken by Crafts (14:00–15:00). You can pick another room.",
    ]
    expect options(tab, 2) == ["Garden (not free)", "West", "Left out"]
  })
}
