// Giving a booking's later weeks its new title or note.
import calls { Edit }
import test_tabs { BrowserTab, css }
import server/scenarios { checkpoint, wait }
import ../share/reservation { reserve }
import ../share/slot { hours }
import ./bookings { Details }
import ./helpers { Cast, booking, cancellation, refusal, seen_weeks, yoga_term }
import ./later_weeks
import ./main { play }

with scenarios, test_tabs

// Opens the editor for 9 March, and asks for its later weeks too.
fn Cast.open_editor(self) -> BrowserTab {
  tab = @ann.open_tab("/bookings/{@ids[1]}")
  tab.click("Edit title or note")
  expect not tab.is_checked("Make the same change to its 3 later weeks")
  tab.click("Make the same change to its 3 later weeks")
  tab
}

test "renaming later weeks leaves their notes, and canceling them leaves one notice" {
  play(() => {
    cast = yoga_term(5)
    cast.describe_alone(3, Details { title: "Yoga", note: "Bring mats" })
    tab = cast.open_editor()
    tab.type("What's it for?", "Pilates")
    tab.click("Save")
    expect cast.descriptions()
      == ["Yoga/", "Pilates/", "Pilates/", "Pilates/Bring mats", "Pilates/"]

    since = checkpoint()
    cast.keeper.send(cancellation(cast.keeper, cast.ids[1], "Roof repairs", with_later_weeks: true))
    tab.visit("/")
    wait(20s)
    expect since.outgoing_calls("MAIL ann@example.com").size == 1
    expect tab.texts(css(".cancellations p")) == [
      "Admin canceled “Pilates” and its 3 later weeks: Roof repairs It was booked in Studio on Tue 9 Mar, 10:00–11:00, and again on Tue 16 Mar, Tue 23 Mar and Tue 30 Mar.",
    ]
  })
}

test "a note that's changed or emptied is copied, but not the title, nor to another series" {
  play(() => {
    cast = yoga_term(5)
    _ = cast.ann.send(booking("Yoga", reserve("west", slot: hours(10, 11, day: 31)), note: "Other"))
    for week in 0..3 {
      cast.describe_alone(week, Details { title: "Yoga {week}", note: "Old" })
    }

    (tab, note) = (cast.open_editor(), each("New", ""))
    tab.type("Note for the keeper", note)
    tab.click("Save")
    expect cast.descriptions() == [
      "Yoga 0/Old",
      "Yoga 1/{note}",
      "Yoga 2/{note}",
      "Yoga/{note}",
      "Yoga/{note}",
      "Yoga/Other",
    ]
  })
}

const nothing_to_copy = "You haven't changed anything, so there's nothing to copy. To pass on an earlier change, edit the next week instead."

test "an edit of later weeks that changes nothing stays open, and says what to do" {
  play(() => {
    Cast { ann, ids, .. } = yoga_term(3)
    tab = ann.open_tab("/bookings/{ids[0]}")
    tab.click("Edit title or note")
    tab.type("What's it for?", "Pilates")
    tab.click("Save")

    tab.click("Edit title or note")
    tab.click("Make the same change to its 2 later weeks")
    tab.click("Save")
    expect tab.texts(css("dialog .form-error")) == [nothing_to_copy]
    expect tab.has_text(css("dialog"), "Only a field that you change now is copied.")
    expect seen_weeks(ann, ids[0]).value.map(it => it.entry.title) == ["Pilates", "Yoga", "Yoga"]

    tab.click("Make the same change to its 2 later weeks")
    tab.click("Save")
    expect tab.count(css("dialog[open]")) == 0

    tab.visit("/bookings/{ids[1]}")
    tab.click("Edit title or note")
    tab.type("What's it for?", "Pilates")
    tab.click("Make the same change to its 1 later week")
    tab.click("Save")
    expect seen_weeks(ann, ids[0]).value.all(it => it.entry.title == "Pilates")
  })
}

test "an edit of later weeks closes its form just when it has a field to copy to them" {
  play(() => {
    cast = yoga_term(5)
    cast.describe_alone(1, Details { title: "Pilates", note: "Mats" })
    (tab, title, note) = (cast.open_editor(), each("Pilates", "Dance"), each("Mats", "Shoes", ""))
    tab.type("What's it for?", title)
    tab.type("Note for the keeper", note)
    tab.click("Save")
    later =
      "{if title == "Pilates" { "Yoga" } else { title }}/{if note == "Mats" { "" } else { note }}"
    expect cast.descriptions() == ["Yoga/", "{title}/{note}", later, later, later]
    expect tab.is_visible("Save") == (title == "Pilates" and note == "Mats")
  })
}

test "an unchanged form closes if its later weeks have gone since the tick" {
  play(() => {
    cast = yoga_term(5)
    tab = cast.open_editor()
    cast.ann.send(cancellation(cast.ann, cast.ids[2], with_later_weeks: true))
    wait(5s)
    tab.click("Save")
    expect tab.has_text(css(".form-error"), "this has changed")
    tab.click("Save")
    expect not tab.is_visible("Save")
  })
}

test "an edit waits for another press if a later week has changed or gone" {
  play(() => {
    cast = yoga_term(5)
    tab = cast.open_editor()
    tab.type("Note for the keeper", "Mats")
    if each(true, false) {
      cast.describe_alone(4, Details { title: "Yoga", note: "Last one" })
    } else {
      cast.ann.send(cancellation(cast.ann, cast.ids[4]))
    }

    before = cast.descriptions()
    wait(each(0s, 5s))  // The page may or may not have heard of it.
    tab.click("Save")
    expect cast.descriptions() == before and tab.count(css(".form-error")) == 1

    wait(5s)
    tab.click("Save")
    expect cast.descriptions()
      == List<Text>.filled_by(before.size, i => if i == 0 { "Yoga/" } else { "Yoga/Mats" })
  })
}

test "only its leader edits a booking's later weeks" {
  play(() => {
    cast = yoga_term(5)
    renaming = Edit.of(Details { title: "Yoga" }, Details { title: "Mine" })
    for other in [cast.bo, cast.keeper] {
      call = Server.later_weeks.describe(cast.ids[1], seen_weeks(other, cast.ids[1]), renaming)
      expect refusal(other, call) == "Only its leader can change that booking."
    }
  })
}
