// What someone has typed isn't thrown away unless they say so.
import test_tabs { BrowserTab }
import server/scenarios { wait }
import ../share/reservation { reserve }
import ./account { joined }
import ./bookings
import ./helpers { booking, keeper_of_sample, open_finder }
import ./main { play }

with scenarios, test_tabs

test "a leader who is beaten to a room books another without typing again" {
  play(() => {
    (keeper, tab) = (keeper_of_sample(), open_finder(joined("bo"), 20, "Quiet"))
    tab.click("Choose Studio")
    tab.type("What's it for?", "Yoga")
    tab.type("Note for the keeper", "Twenty mats")
    _ = joined("ann").send(booking("Drums", reserve("garden", :loud)))
    tab.click("Book it")
    tab.click("Back")
    wait(5s)
    tab.click("Choose West")
    expect tab.value("What's it for?") == "Yoga"
    tab.click("Book it")
    listed = keeper.send(Server.bookings.upcoming(none)).rows
    expect listed.map(it => "{it.entry.title}: {it.note}") == ["Drums: ", "Yoga: Twenty mats"]

    tab.click("Find a room")
    tab.click("Choose Kitchen")
    expect tab.value("Note for the keeper") == ""
  })
}

test "a keeper who agrees to discard their typing gets the section that they chose" {
  play(() => {
    tab = keeper_of_sample().open_tab("/plan")
    for name in ["West", "East"] {
      tab.type("Name", "Annex")
      tab.click("Change {name}")
      tab.click("Discard it")
      expect tab.value("Name") == name
    }

    tab.click("Change Stage")
    expect tab.value("Name") == "Stage"
  })
}

// Each way of putting a form aside that doesn't mean "Cancel".
type Detour = another_room | escape | another_time | from_a_new_section | from_a_changed_section

test "typing outlasts a detour" {
  play(() => {
    (keeper, detour) = (keeper_of_sample(), Detour.all[each(0..5)])
    tab = open_finder(keeper, 20, "Quiet")
    field = open_form(tab, detour)

    // What's too long to save still has to be there to shorten.
    typed = "Mats ".repeat(each(1, 120))
    tab.type(field, typed)
    take_detour(tab, detour)
    expect tab.value(field) == typed
  })
}

// Returns the label of a field to type in.
fn open_form(tab: BrowserTab, detour: Detour) -> Text {
  if detour is :another_room | :escape | :another_time {
    tab.click("Choose Studio")
    return "Note for the keeper"
  }

  tab.visit("/plan")
  if detour is :from_a_changed_section { tab.click("Change East") }
  "Name"
}

fn take_detour(tab: BrowserTab, detour: Detour) {
  match detour {
    :another_room | :escape | :another_time => {
      if detour is :escape { tab.press("escape") } else { tab.click("Back") }
      if detour is :another_time { tab.type("From", "18:00") }
      tab.click("Choose West")
    }
    :from_a_new_section | :from_a_changed_section => {
      tab.click("Change West")
      tab.press("escape")  // This turns down any question.
    }
  }
}
