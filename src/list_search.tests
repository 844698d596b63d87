// Searching the list of bookings.
import test_tabs { BrowserTab, css }
import server/scenarios
import ../share/reservation { reserve }
import ../share/slot { hours }
import ./account { joined }
import ./bookings { booking }
import ./main { play }
import ./sample { keeper_of_sample }

with scenarios, test_tabs

// The keeper's list, with Ann's Yoga on three Tuesdays and Bo's Band on Wednesday 3 March.
fn open_list() -> BrowserTab {
  (keeper, ann, bo) = (keeper_of_sample(), joined("ann"), joined("bo"))
  _ = ann.send(booking("Yoga", reserve("studio", :quiet, hours(10, 11), people: 18), weeks: 3))
  _ = bo.send(booking("Band", reserve("east", slot: hours(12, 14, day: 3), people: 20)))
  keeper.open_tab("/bookings")
}

// The title and the date of each row.
fn listed(tab: BrowserTab) -> List<Text> {
  dates = tab.texts(css("tbody td:nth-child(2)"))
  titles = tab.texts(css(".row-link"))
  List.filled_by(titles.size, i => "{titles[i]} {dates[i]}")
}

fn found_by(tab: BrowserTab, search: Str) -> List<Text> {
  tab.type("Search", search)
  listed(tab)
}

test "a search for a date as the list shows it finds just that day" {
  play(() => {
    tab = open_list()
    expect found_by(tab, "Tue 2 Mar") == ["Yoga Tue 2 Mar"]
    expect found_by(tab, "2 mar") == ["Yoga Tue 2 Mar"]
    expect found_by(tab, "Tue") == ["Yoga Tue 2 Mar", "Yoga Tue 9 Mar", "Yoga Tue 16 Mar"]
    expect found_by(tab, "3 Mar") == ["Band Wed 3 Mar"]
    expect found_by(tab, "Band") == ["Band Wed 3 Mar"]
    expect found_by(tab, "Wed 2 Mar").is_empty() and tab.has_text(css("main"), "No results")
  })
}
