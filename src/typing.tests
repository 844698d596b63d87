// What someone has typed isn't thrown away unless they say so.
import test_tabs { BrowserTab }
import server/scenarios { wait }
import ../share/reservation { reserve }
import ./account { joined }
import ./bookings { booking }
import ./main { play }
import ./offers { open_finder }
import ./sample { keeper_of_sample }

with scenarios, test_tabs

test "a leader who is beaten to a room books another without typing again" {
  play(() => {
    (keeper, tab) = (keeper_of_sample(), open_finder(joined("bo"), 20, "Quiet"))
    tab.click("Choose Studio")
    tab.type("What's it for?", "Yoga")
    tab.type("Note for the keeper", "Twenty mats")
    _ = joined("ann").send(booking("Drums", reserve("garden", :loud)))
    tab.click("Book it")
    tab.click("Back")
    wait(5s)
    tab.click("Choose West")
    expect tab.value("What's it for?") == "Yoga"
    tab.click("Book it")
    listed = keeper.send(Server.bookings.upcoming(none)).rows
    expect listed.map(it => "{it.entry.title}: {it.note}") == ["Drums: ", "Yoga: Twenty mats"]

    tab.click("Find a room")
    tab.click("Choose Kitchen")
    expect tab.value("Note for the keeper") == ""
  })
}
