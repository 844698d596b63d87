// Searching the list of bookings.
import test_tabs { BrowserTab, css }
import server/scenarios
import ../share/clock { date_text, days_after }
import ../share/reservation { reserve }
import ../share/slot { Slot, hours, march }
import ./helpers { Cast, booking, keeper_of_sample, yoga_term }
import ./main { play }

with scenarios, test_tabs

// The keeper's list, with Ann's Yoga on three Tuesdays and Bo's Band on Wednesday 3 March.
fn open_list() -> BrowserTab {
  Cast { keeper, bo, .. } = yoga_term(3)
  _ = bo.send(booking("Band", reserve("east", slot: hours(12, 14, day: 3), people: 20)))
  keeper.open_tab("/bookings")
}

// The title and the date of each row.
fn listed(tab: BrowserTab) -> List<Text> {
  dates = tab.texts(css("tbody td:nth-child(2)"))
  titles = tab.texts(css(".row-link"))
  List.filled_by(titles.size, i => "{titles[i]} {dates[i]}")
}

fn found_by(tab: BrowserTab, search: Str) -> List<Text> {
  tab.type("Search", search)
  listed(tab)
}

test "a search for a date as the list shows it finds just that day" {
  play(() => {
    tab = open_list()
    expect found_by(tab, "Tue 2 Mar") == ["Yoga Tue 2 Mar"]
    expect found_by(tab, "2 mar") == ["Yoga Tue 2 Mar"]
    expect found_by(tab, "Tue") == ["Yoga Tue 2 Mar", "Yoga Tue 9 Mar", "Yoga Tue 16 Mar"]
    expect found_by(tab, "3 Mar") == ["Band Wed 3 Mar"]
    expect found_by(tab, "Band") == ["Band Wed 3 Mar"]
    expect found_by(tab, "Wed 2 Mar").is_empty() and tab.has_text(css("main"), "No results")
  })
}

test "other searches, the filter and the order by date work beside that" {
  play(() => {
    tab = open_list()
    all: List<Text> = ["Yoga Tue 2 Mar", "Band Wed 3 Mar", "Yoga Tue 9 Mar", "Yoga Tue 16 Mar"]
    for search in ["Mar", "Mar 2", "2027", ""] { expect found_by(tab, search) == all }
    for search in ["2027-03-09", "yoga 9 mar"] { expect found_by(tab, search) == [all[2]] }
    for search in ["ue", "Tue Yoga", "Tuesday"] { expect found_by(tab, search).is_empty() }
    expect found_by(tab, "18 10:00 mar").size == 3

    tab.click("Reset")
    tab.click("Date")
    expect listed(tab) == all.reversed()
    tab.click("Filter by Leader")
    tab.click(css("label", showing: "bo"))
    tab.press("escape")
    expect found_by(tab, "9 Mar").is_empty() and found_by(tab, "3 Mar") == [all[1]]
    expect found_by(tab, "4 Mar").is_empty() and tab.has_text(css("main"), "No results")
    tab.click("Clear filters")
    expect listed(tab) == all.reversed()
  })
}

// Days after 1 March 2027, as far as can be booked.
type Ahead = Int where 1 <= it <= 366
type Days = List<Ahead> where 1 <= it.size <= 6

test "a search for any row's date or weekday finds just the rows that show it" (
  days: Days,
  has_capitals: Bool,
) {
  play(() => {
    keeper = keeper_of_sample()
    for i, ahead in days {
      slot = Slot { ..hours(10 + i, 11 + i), date: days_after(march(1), ahead) }

      // Each is named after the first one's date, which a search for a date has to ignore.
      title = date_text(days_after(march(1), days[0]))
      _ = keeper.send(booking(title, reserve("west", slot: slot)))
    }

    tab = keeper.open_tab("/bookings")
    rows = listed(tab)
    for date in tab.texts(css("tbody td:nth-child(2)")) {
      typed = if has_capitals { date.upper_ascii() } else { date.lower_ascii() }
      expect found_by(tab, typed) == rows.filter(it => it.ends_with(date))
      expect found_by(tab, typed[4..]) == rows.filter(it => it.ends_with(date[3..]))
      expect found_by(tab, typed[..3]) == rows.filter(it => it.contains(date[..3]))
    }
  })
}
