import test_tabs { BrowserTab, css }
import server/scenarios { TestClient, checkpoint, wait }
import ../share/reservation { reserve }
import ../share/slot { hours }
import ./account { joined }
import ./bookings { booking, refusal }
import ./canceling { cancellation }
import ./main { play }
import ./sample { keeper_of_sample }

with scenarios, test_tabs

pub fn seen_weeks(person: TestClient, id: Str) -> Seen<List<Noted>> {
  Seen.of(person.send(Server.bookings.show(id)).weeks)
}

// `ids` are those of Yoga, which Ann has in Studio on the five Tuesdays in March.
data Cast { keeper: TestClient, ann: TestClient, bo: TestClient, ids: List<Text> }

fn yoga_term() -> Cast {
  (keeper, ann, bo) = (keeper_of_sample(), joined("ann"), joined("bo"))
  yoga = reserve("studio", :quiet, hours(10, 11), people: 18)
  Cast { keeper, ids: ann.send(booking("Yoga", yoga, weeks: 5)), ann, bo }
}

// ## Titles and notes

fn Cast.describe_alone(self, week: Int, details: Details) {
  was = @ann.send(Server.bookings.show(@ids[week])).details
  _ = @ann.send(Server.bookings.describe(@ids[week], Edit.of(was, details)))
}

fn Cast.descriptions(self) -> List<Text> {
  @ann.send(Server.bookings.upcoming(none)).rows.map(it => "{it.entry.title}/{it.note}")
}

// Opens the editor for 9 March, and asks for its later weeks too.
fn Cast.open_editor(self) -> BrowserTab {
  tab = @ann.open_tab("/bookings/{@ids[1]}")
  tab.click("Edit title or note")
  expect not tab.is_checked("Make the same change to its 3 later weeks")
  tab.click("Make the same change to its 3 later weeks")
  tab
}

test "renaming later weeks leaves their notes, and canceling them leaves one notice" {
  play(() => {
    cast = yoga_term()
    cast.describe_alone(3, Details { title: "Yoga", note: "Bring mats" })
    tab = cast.open_editor()
    tab.type("What's it for?", "Pilates")
    tab.click("Save")
    expect cast.descriptions()
      == ["Yoga/", "Pilates/", "Pilates/", "Pilates/Bring mats", "Pilates/"]

    since = checkpoint()
    cast.keeper.send(cancellation(cast.keeper, cast.ids[1], "Roof repairs", with_later_weeks: true))
    tab.visit("/")
    wait(20s)
    expect since.outgoing_calls("MAIL ann@example.com").size == 1
    expect tab.texts(css(".cancellations p")) == [
      "Admin canceled “Pilates” in Studio on Tue 9 Mar, 10:00–11:00, and its later weeks on Tue 16 Mar, Tue 23 Mar and Tue 30 Mar: Roof repairs",
    ]
  })
}

test "a note that's changed or emptied is copied, but not the title, nor to another series" {
  play(() => {
    cast = yoga_term()
    _ = cast.ann.send(booking("Yoga", reserve("west", slot: hours(10, 11, day: 31)), note: "Other"))
    for week in 0..3 {
      cast.describe_alone(week, Details { title: "Yoga {week}", note: "Old" })
    }

    (tab, note) = (cast.open_editor(), each("New", ""))
    tab.type("Note for the keeper", note)
    tab.click("Save")
    expect cast.descriptions() == [
      "Yoga 0/Old",
      "Yoga 1/{note}",
      "Yoga 2/{note}",
      "Yoga/{note}",
      "Yoga/{note}",
      "Yoga/Other",
    ]
  })
}

test "an edit waits for another press if a later week has changed or gone" {
  play(() => {
    cast = yoga_term()
    tab = cast.open_editor()
    tab.type("Note for the keeper", "Mats")
    if each(true, false) {
      cast.describe_alone(4, Details { title: "Yoga", note: "Last one" })
    } else {
      cast.ann.send(cancellation(cast.ann, cast.ids[4]))
    }

    before = cast.descriptions()
    wait(each(0s, 5s))  // The page may or may not have heard of it.
    tab.click("Save")
    expect cast.descriptions() == before and tab.count(css(".form-error")) == 1

    wait(5s)
    tab.click("Save")
    expect cast.descriptions()
      == List<Text>.filled_by(before.size, i => if i == 0 { "Yoga/" } else { "Yoga/Mats" })
  })
}

test "only its leader edits a booking's later weeks" {
  play(() => {
    cast = yoga_term()
    renaming = Edit.of(Details { title: "Yoga" }, Details { title: "Mine" })
    for other in [cast.bo, cast.keeper] {
      call = Server.later_weeks.describe(cast.ids[1], seen_weeks(other, cast.ids[1]), renaming)
      expect refusal(other, call) == "Only its leader can change that booking."
    }
  })
}
