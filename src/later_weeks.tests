import calls { ExportCall }
import tasks
import test_tabs { BrowserTab, css }
import server/scenarios { checkpoint, wait }
import ../share/reservation { Reservation, reserve }
import ../share/rooms { Room, room_of }
import ../share/slot { Slot, hours }
import ./helpers {
  Cast, booking, cancellation, diary, options, refusal, seen_weeks, shown_offers, yoga, yoga_term,
}
import ./main { play }

with scenarios, test_tabs

// ## Titles and notes

// Opens the editor for 9 March, and asks for its later weeks too.
fn Cast.open_editor(self) -> BrowserTab {
  tab = @ann.open_tab("/bookings/{@ids[1]}")
  tab.click("Edit title or note")
  expect not tab.is_checked("Make the same change to its 3 later weeks")
  tab.click("Make the same change to its 3 later weeks")
  tab
}

test "renaming later weeks leaves their notes, and canceling them leaves one notice" {
  play(() => {
    cast = yoga_term(5)
    cast.describe_alone(3, Details { title: "Yoga", note: "Bring mats" })
    tab = cast.open_editor()
    tab.type("What's it for?", "Pilates")
    tab.click("Save")
    expect cast.descriptions()
      == ["Yoga/", "Pilates/", "Pilates/", "Pilates/Bring mats", "Pilates/"]

    since = checkpoint()
    cast.keeper.send(cancellation(cast.keeper, cast.ids[1], "Roof repairs", with_later_weeks: true))
    tab.visit("/")
    wait(20s)
    expect since.outgoing_calls("MAIL ann@example.com").size == 1
    expect tab.texts(css(".cancellations p")) == [
      "Admin canceled “Pilates” and its 3 later weeks: Roof repairs It was booked in Studio on Tue 9 Mar, 10:00–11:00, and again on Tue 16 Mar, Tue 23 Mar and Tue 30 Mar.",
    ]
  })
}

test "a note that's changed or emptied is copied, but not the title, nor to another series" {
  play(() => {
    cast = yoga_term(5)
    _ = cast.ann.send(booking("Yoga", reserve("west", slot: hours(10, 11, day: 31)), note: "Other"))
    for week in 0..3 {
      cast.describe_alone(week, Details { title: "Yoga {week}", note: "Old" })
    }

    (tab, note) = (cast.open_editor(), each("New", ""))
    tab.type("Note for the keeper", note)
    tab.click("Save")
    expect cast.descriptions() == [
      "Yoga 0/Old",
      "Yoga 1/{note}",
      "Yoga 2/{note}",
      "Yoga/{note}",
      "Yoga/{note}",
      "Yoga/Other",
    ]
  })
}

const nothing_to_copy = "You haven't changed anything, so there's nothing to copy. To pass on an earlier change, edit the next week instead."

test "an edit of later weeks that changes nothing stays open, and says what to do" {
  play(() => {
    Cast { ann, ids, .. } = yoga_term(3)
    tab = ann.open_tab("/bookings/{ids[0]}")
    tab.click("Edit title or note")
    tab.type("What's it for?", "Pilates")
    tab.click("Save")

    tab.click("Edit title or note")
    tab.click("Make the same change to its 2 later weeks")
    tab.click("Save")
    expect tab.texts(css("dialog .form-error")) == [nothing_to_copy]
    expect tab.has_text(css("dialog"), "Only a field that you change now is copied.")
    expect seen_weeks(ann, ids[0]).value.map(it => it.entry.title) == ["Pilates", "Yoga", "Yoga"]

    tab.click("Make the same change to its 2 later weeks")
    tab.click("Save")
    expect tab.count(css("dialog[open]")) == 0

    tab.visit("/bookings/{ids[1]}")
    tab.click("Edit title or note")
    tab.type("What's it for?", "Pilates")
    tab.click("Make the same change to its 1 later week")
    tab.click("Save")
    expect seen_weeks(ann, ids[0]).value.all(it => it.entry.title == "Pilates")
  })
}

test "an edit of later weeks closes its form just when it has a field to copy to them" {
  play(() => {
    cast = yoga_term(5)
    cast.describe_alone(1, Details { title: "Pilates", note: "Mats" })
    (tab, title, note) = (cast.open_editor(), each("Pilates", "Dance"), each("Mats", "Shoes", ""))
    tab.type("What's it for?", title)
    tab.type("Note for the keeper", note)
    tab.click("Save")
    later =
      "{if title == "Pilates" { "Yoga" } else { title }}/{if note == "Mats" { "" } else { note }}"
    expect cast.descriptions() == ["Yoga/", "{title}/{note}", later, later, later]
    expect tab.is_visible("Save") == (title == "Pilates" and note == "Mats")
  })
}

test "an unchanged form closes if its later weeks have gone since the tick" {
  play(() => {
    cast = yoga_term(5)
    tab = cast.open_editor()
    cast.ann.send(cancellation(cast.ann, cast.ids[2], with_later_weeks: true))
    wait(5s)
    tab.click("Save")
    expect tab.has_text(css(".form-error"), "this has changed")
    tab.click("Save")
    expect not tab.is_visible("Save")
  })
}

test "an edit waits for another press if a later week has changed or gone" {
  play(() => {
    cast = yoga_term(5)
    tab = cast.open_editor()
    tab.type("Note for the keeper", "Mats")
    if each(true, false) {
      cast.describe_alone(4, Details { title: "Yoga", note: "Last one" })
    } else {
      cast.ann.send(cancellation(cast.ann, cast.ids[4]))
    }

    before = cast.descriptions()
    wait(each(0s, 5s))  // The page may or may not have heard of it.
    tab.click("Save")
    expect cast.descriptions() == before and tab.count(css(".form-error")) == 1

    wait(5s)
    tab.click("Save")
    expect cast.descriptions()
      == List<Text>.filled_by(before.size, i => if i == 0 { "Yoga/" } else { "Yoga/Mats" })
  })
}

test "only its leader edits a booking's later weeks" {
  play(() => {
    cast = yoga_term(5)
    renaming = Edit.of(Details { title: "Yoga" }, Details { title: "Mine" })
    for other in [cast.bo, cast.keeper] {
      call = Server.later_weeks.describe(cast.ids[1], seen_weeks(other, cast.ids[1]), renaming)
      expect refusal(other, call) == "Only its leader can change that booking."
    }
  })
}

// ## Moves

// The call that moves a week and its later ones, as Ann now sees them. One whose room is "" stays.
fn Cast.moving_term(self, week: Int, to: Reservation, names: [Str]) -> ExportCall<()> {
  chosen: List<Room?> = names.map(it => if it.is_empty() { none } else { some(room_of(it)) })
  Server.later_weeks.move(@ids[week], seen_weeks(@ann, @ids[week]), to.need(), chosen)
}

test "weeks that move keep their titles, notes and series, and one with no room stays as it is" {
  play(() => {
    cast = yoga_term(5)
    cast.describe_alone(2, Details { title: "Pilates", note: "Bring mats" })
    _ = cast.ann.send(booking("Tea", reserve("west", slot: hours(10, 11, day: 16))))
    before = cast.descriptions()
    bigger = reserve("", :loud, hours(14, 16, day: 10), people: 45)
    seen = seen_weeks(cast.ann, cast.ids[1])
    chosen: WeeklyRooms = [["east"], ["garden", "studio"], none, ["east"]]
    cast.ann.send(Server.later_weeks.move(cast.ids[1], seen, bigger.need(), chosen))

    expect seen_weeks(cast.ann, cast.ids[0]).value.map(it => it.entry.reservation) == [
      yoga(),
      reserve("east", :loud, hours(14, 16, day: 10), people: 45),
      reserve("garden studio", :loud, hours(14, 16, day: 17), people: 45),
      yoga(day: 23),
      reserve("east", :loud, hours(14, 16, day: 31), people: 45),
    ]
    expect cast.descriptions().sorted() == before.sorted()
    expect diary(cast.ann).has("Tue 16 Mar, 10:00–11:00 in West")
  })
}

test "a week may take the place that another leaves, but not that of one which stays" {
  play(() => {
    (cast, a_week_on) = (yoga_term(5), yoga(day: 9))
    before = diary(cast.ann)
    expect refusal(cast.ann, cast.moving_term(0, a_week_on, [
      "studio", "studio", "", "studio", "studio",
    ])) == "“Yoga” already has Studio on Tue 16 Mar, 10:00–11:00."
    expect diary(cast.ann) == before

    cast.ann.send(cast.moving_term(0, a_week_on, ["studio"; 5]))
    expect diary(cast.ann) == before[1..] + [Text("Tue 6 Apr, 10:00–11:00 in Studio")]
    cast.ann.send(cast.moving_term(0, yoga(), ["studio"; 5]))
    expect diary(cast.ann) == before
  })
}

test "two weeks that land on one date can't share a room" {
  play(() => {
    (cast, evening) = (yoga_term(5), yoga(day: 9, hour: 18))
    cast.move_alone(2, yoga(day: 23, hour: 14))
    before = diary(cast.ann)
    expect refusal(cast.ann, cast.moving_term(1, evening, ["studio"; 4]))
      == "“Yoga” already has Studio on Tue 23 Mar, 18:00–19:00."
    expect diary(cast.ann) == before

    (one, other) = each(("garden", "studio"), ("studio", "garden"))
    cast.ann.send(cast.moving_term(1, evening, ["studio", one, other, "studio"]))
    expect diary(cast.ann).count(it => it.contains("18:00–19:00")) == 4
  })
}

test "moving later weeks needs their leader, a fresh screen and a booking that hasn't begun" {
  play(() => {
    (cast, later) = (yoga_term(5), yoga(day: 10, hour: 14))
    before = diary(cast.ann)
    moving = cast.moving_term(1, later, ["studio", "studio", "", "studio"])
    for other in [cast.bo, cast.keeper] {
      expect refusal(other, moving) == "Only its leader can change that booking."
    }

    expect refusal(cast.ann, cast.moving_term(1, later, [""; 4]))
      == "Give at least one date a room."
    expect refusal(cast.ann, cast.moving_term(1, later, ["studio"; 5]))
      == "Those rooms don't fit its weeks."
    expect refusal(cast.ann, cast.moving_term(1, yoga(day: 1, hour: 8), ["studio"; 4]))
      == "Mon 1 Mar can't be booked. That time has already passed."

    cast.describe_alone(3, Details { title: "Yoga", note: "Bring mats" })
    expect cast.ann.send(moving) fails e and e.code == "changed_elsewhere"
    wait(25h + 15m)
    expect refusal(cast.ann, cast.moving_term(0, later, [
      "", "studio", "studio", "studio", "studio",
    ])) == "That booking has already begun."
    expect diary(cast.ann) == before
  })
}

test "a term's move is saved once and whole, even if the server crashes or its disk fails" {
  set_time_limit(2m)
  play(() => {
    cast = yoga_term(5)
    before = diary(cast.ann)
    moving = cast.moving_term(3, yoga(day: 30), ["studio", "garden"])
    _ = simulate(() => cast.ann.post_call(moving))
    moved: List<Text> = ["Tue 30 Mar, 10:00–11:00 in Studio", "Tue 6 Apr, 10:00–11:00 in Garden"]
    after = diary(cast.ann)
    expect after == before or after == before[..3] + moved
  })
}

test "of a term's move and a booking that race for one date, just one is saved, and whole" {
  set_time_limit(2m)
  play(() => {
    cast = yoga_term(5)
    moving = cast.moving_term(1, yoga(day: 10, hour: 14), ["studio"; 4])
    band = booking("Band", reserve("east", :loud, hours(14, 16, day: 24)))
    (move_reply, band_reply) = simulate(
      only: [],
      () => tasks.all(() => cast.ann.post_call(moving), () => cast.bo.post_call(band)),
    )
    moved = diary(cast.ann).count(it => it.contains("14:00–15:00"))
    expect (move_reply.status() == 200, band_reply.status() == 200, moved) is (true, false, 4)
      | (false, true, 0)
  })
}

// ## Moving through the page

test "a week that the new room misses stays where it is" {
  play(() => {
    cast = yoga_term(5)
    _ = cast.bo.send(booking("Band", reserve("east", :loud, hours(14, 16, day: 24))))
    tab = cast.open_mover(1, "2027-03-10", "14:00")
    expect tab.texts(css(".ticks label"))
      == [9, 16, 23, 30].map(day => "Wed {day + 1} Mar instead of Tue {day} Mar")
    expect shown_offers(tab) == [
      "Garden: All 4 dates",
      "West: All 4 dates",
      "Studio: 3 of 4 dates, missing Wed 24 Mar",
      "Middle: 3 of 4 dates, missing Wed 24 Mar",
      "East: 3 of 4 dates, missing Wed 24 Mar",
    ]
    tab.click("Choose Studio")
    expect options(tab, 3) == ["Garden", "West", "Stays as it is"]
    expect tab.texts(css(".left-out small")) == [
      "Keeps Studio on Tue 23 Mar, 10:00–11:00",
      "Studio is a folding wall away from Band, which is loud (14:00–16:00). You can pick another room.",
    ]
    tab.set_network(each(:ok, :lost_reply(1)))
    tab.click("Move them")
    wait(45s)
    expect tab.is_visible("Wednesday 10 March 2027, 14:00–15:00")
    expect diary(cast.ann) == [
      "Tue 2 Mar, 10:00–11:00 in Studio",
      "Wed 10 Mar, 14:00–15:00 in Studio",
      "Wed 17 Mar, 14:00–15:00 in Studio",
      "Tue 23 Mar, 10:00–11:00 in Studio",
      "Wed 31 Mar, 14:00–15:00 in Studio",
    ]
  })
}

test "a term shifts by a week in its own room" {
  play(() => {
    cast = yoga_term(5)
    tab = cast.open_mover(0, "2027-03-09", "10:00")
    expect shown_offers(tab).has("Studio: All 5 dates")
    tab.click("Choose Studio")
    tab.click("Move them")
    expect diary(cast.ann) == ["9 Mar", "16 Mar", "23 Mar", "30 Mar", "6 Apr"].map(
      it => "Tue {it}, 10:00–11:00 in Studio"
    )
  })
}

test "a room that's free only if some week is given another room isn't offered" {
  play(() => {
    cast = yoga_term(5)
    sixth_of_april = Slot {
      ..hours(10, 11),
      date: hours(10, 11, day: 30).date.plus_days(7) else never,
    }

    _ = cast.bo.send(booking("Tea", reserve("studio", slot: sixth_of_april)))
    expect shown_offers(cast.open_mover(0, "2027-03-09", "10:00"))
      == ["Garden", "Middle", "West", "East"].map(name => "{name}: All 5 dates")
  })
}

test "a week that stays holds up those behind it, until one is given another room" {
  play(() => {
    cast = yoga_term(5)
    tab = cast.open_mover(0, "2027-03-09", "10:00")
    tab.click("Tue 23 Mar instead of Tue 16 Mar")
    expect shown_offers(tab).last() == "Studio: 2 of 4 dates, missing Tue 9 Mar and Tue 16 Mar"
    tab.click("Choose Studio")
    expect options(tab, 1) == ["Garden", "Middle", "West", "East", "Stays as it is"]
    expect tab.texts(css(".problem"))
      == List<Text>.filled(2, "Studio is taken by Yoga (10:00–11:00). You can pick another room.")

    tab.type("Room on Tue 16 Mar", "Garden")
    tab.click("Use Studio on 1 more date")
    tab.type("Room on Tue 16 Mar", "Stays as it is")
    expect options(tab, 1)[0] == "Studio (not free)"
    tab.type("Room on Tue 16 Mar", "Garden")
    tab.click("Move them")
    expect diary(cast.ann) == [
      "Tue 9 Mar, 10:00–11:00 in Studio",
      "Tue 16 Mar, 10:00–11:00 in Garden",
      "Tue 16 Mar, 10:00–11:00 in Studio",
      "Tue 30 Mar, 10:00–11:00 in Studio",
      "Tue 6 Apr, 10:00–11:00 in Studio",
    ]
  })
}

test "of two weeks that land on one date, the second is offered the other rooms" {
  play(() => {
    cast = yoga_term(5)
    cast.move_alone(2, yoga(day: 23, hour: 14))
    tab = cast.open_mover(1, "2027-03-09", "18:00")
    expect tab.texts(css(".ticks label")) == [
      "Tue 9 Mar",
      "Tue 23 Mar instead of Tue 23 Mar, 10:00",
      "Tue 23 Mar instead of Tue 23 Mar, 14:00",
      "Tue 30 Mar",
    ]
    expect shown_offers(tab).has("Studio: 3 of 4 dates, missing Tue 23 Mar")
    tab.click("Choose Studio")
    expect options(tab, 3) == ["Garden", "Middle", "West", "East", "Stays as it is"]
    tab.type(css(".left-out select"), "Garden")
    tab.click("Move them")
    expect diary(cast.ann)[1..].sorted() == [
      "Tue 23 Mar, 18:00–19:00 in Garden",
      "Tue 23 Mar, 18:00–19:00 in Studio",
      "Tue 30 Mar, 18:00–19:00 in Studio",
      "Tue 9 Mar, 18:00–19:00 in Studio",
    ]
  })
}

test "a week that keeps its date shows the old one only to tell it from another" {
  play(() => {
    cast = yoga_term(5)
    tab = cast.open_mover(2, "2027-03-16", "14:00")
    expect tab.texts(css(".ticks label")) == ["Tue 16 Mar", "Tue 23 Mar", "Tue 30 Mar"]

    cast.move_alone(4, reserve("garden", slot: hours(10, 11, day: 23)))
    wait(5s)
    expect tab.texts(css(".ticks label")) == [
      "Tue 16 Mar",
      "Tue 23 Mar instead of Tue 23 Mar, 10:00 in Studio",
      "Tue 23 Mar instead of Tue 23 Mar, 10:00 in Garden",
    ]
  })
}

test "a move waits for another press if a week has changed or gone, and each keeps its own room" {
  play(() => {
    cast = yoga_term(5)
    _ = cast.bo.send(booking("Tea", reserve("studio", slot: hours(14, 15, day: 30))))
    tab = cast.open_mover(1, "2027-03-09", "14:00")
    tab.click("Choose Studio")
    tab.type("Room on Tue 30 Mar", "West")
    is_gone = each(true, false)
    if is_gone {
      cast.keeper.send(cancellation(cast.keeper, cast.ids[2], "Flooded."))
    } else {
      cast.describe_alone(2, Details { title: "Pilates" })
    }

    before = diary(cast.ann)
    wait(each(0s, 5s))  // The page may or may not have heard of it.
    tab.click("Move them")
    expect diary(cast.ann) == before and tab.count(css(".form-error")) == 1

    wait(5s)
    tab.click("Move them")
    days: List<Int> = if is_gone { [9, 23] } else { [9, 16, 23] }
    expect diary(cast.ann)[1..]
      == days.map(day => "Tue {day} Mar, 14:00–15:00 in Studio")
        + [Text("Tue 30 Mar, 14:00–15:00 in West")]
  })
}

test "unless its later weeks are asked for, a booking moves alone" {
  play(() => {
    cast = yoga_term(5)
    var expected = diary(cast.ann)
    tab = cast.ann.open_tab("/bookings/{cast.ids[1]}/move")
    tab.type("From", "14:00")
    tab.click("Choose West")
    tab.click("Move it")
    expected[1] = "Tue 9 Mar, 14:00–15:00 in West"
    expect diary(cast.ann) == expected
  })
}

// Whether it can all be seen without scrolling, on a phone that's 740 pixels high.
fn is_in_sight(tab: BrowserTab, target: Str) -> Bool {
  (box, frame) = (tab.bounding_box(target), tab.bounding_box(css("dialog")))
  frame.y <= box.y and box.y + box.height <= min(frame.y + frame.height, 740.0)
}

test "a confirmation of 26 dates keeps its buttons in sight on a phone, and a refusal too" {
  set_time_limit(2m)
  play(() => {
    cast = yoga_term(5)
    id = cast.ann.send(booking("Choir", reserve("west"), weeks: 26))[0]
    tab = cast.ann.open_tab("/find?date=2027-03-02&start=600")
    tab.resize(360, 740)
    accept = each("Book it", "Move them")
    if accept == "Book it" {
      tab.type("Repeat", "Weekly, for 26 weeks")
      tab.click("Choose Kitchen")
      tab.type("What's it for?", "Tea")
    } else {
      tab.visit("/bookings/{id}/move")
      tab.click("Also move its 25 later weeks")
      tab.click("Choose Kitchen")
    }

    expect not is_in_sight(tab, "Room on Tue 24 Aug")
    expect is_in_sight(tab, "Back") and is_in_sight(tab, accept)

    // The buttons don't hide the date that the keyboard has reached.
    for _ in 0..14 {
      tab.press("tab")
      expect not tab.bounding_box(css(":focus")).overlaps(tab.bounding_box(css("dialog footer")))
    }

    // A click would scroll to the button first, which a finger doesn't.
    _ = cast.bo.send(booking("Lunch", reserve("kitchen", slot: hours(10, 11, day: 16))))
    wait(5s)
    (button, frame) = (tab.bounding_box(accept), tab.bounding_box(css("dialog")))
    tab.point_at(css("dialog"), button.x + 9.0 - frame.x, button.y + 9.0 - frame.y)
    expect not is_in_sight(tab, "Room on Tue 24 Aug")
    tab.pointer_down()
    tab.pointer_up()
    expect is_in_sight(tab, css(".form-error")) and is_in_sight(tab, accept)
  })
}

test "booking and moving 26 weeks fit a phone" {
  set_time_limit(2m)
  play(() => {
    cast = yoga_term(5)
    title = "Wolverhamptonandsurroundingdistrictsamateurdramaticsociety"
    id = cast.ann.send(booking(title, reserve("west middle east", people: 120), weeks: 26))[0]
    tab = cast.ann.open_tab("/bookings/{id}/move")
    tab.resize(360, 740)
    tab.click("Also move its 25 later weeks")
    expect not tab.overflows_horizontally(css("html"))
    tab.click("Choose West + Middle + East")
    expect not tab.overflows_horizontally(css("dialog"))

    tab.visit("/find?date=2027-03-03&start=600")
    tab.type("Repeat", "Weekly, for 26 weeks")
    _ = cast.bo.send(booking(title, reserve("kitchen", slot: hours(10, 12, day: 10)), weeks: 24))
    wait(5s)
    expect not tab.overflows_horizontally(css("html"))
    tab.click("Choose Kitchen")
    expect tab.count(css(".problem")) == 24 and not tab.overflows_horizontally(css("dialog"))
  })
}
