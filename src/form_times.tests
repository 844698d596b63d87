// The times in the form with which a leader finds a room or moves a booking.
import test_tabs { BrowserTab, css }
import server/scenarios { move_clock }
import ../share/clock { time_text }
import ./main { play }
import ./sample { keeper_of_sample }

with scenarios, test_tabs

fn shown_times(tab: BrowserTab) -> Text {
  (start, end) = (shown_time(tab, "From"), shown_time(tab, "Until"))
  "{tab.value("Date")} {start}–{end}"
}

fn shown_time(tab: BrowserTab, label: Str) -> Text {
  minute = tab.value(label).to_int() else return "blank"
  time_text(minute)
}

fn book_from_the_slider(tab: BrowserTab, minute: Int) {
  tab.type("Slide the time", "{minute}")
  tab.click("Book a room")
}

test "“Book a room” begins where today's slider is, unless that has passed" {
  play(() => {
    tab = keeper_of_sample().open_tab("/")
    cases: [(Int, Str)] = [(570, "09:30–10:30"), (540, "09:00–10:00"), (510, "10:00–11:00")]
    for (minute, times) in cases {
      book_from_the_slider(tab, minute)
      expect shown_times(tab) == "2027-03-01 {times}"
      expect tab.is_visible("Rooms for 10 people on Mon 1 Mar, {times}")
      tab.click("Day")
    }

    move_clock(12h)
    book_from_the_slider(tab, 21 * 60 + 15)
    expect shown_times(tab) == "2027-03-01 21:15–22:00"
  })
}
