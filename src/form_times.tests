// The times in the form with which a leader finds a room or moves a booking.
import calls { Edit }
import test_tabs { BrowserTab, css }
import server/scenarios { TestClient, move_clock, wait }
import ../share/clock { Minute, time_text }
import ../share/hall_settings { Settings }
import ../share/reservation { Need, reserve }
import ../share/slot { Slot, hours, march }
import ./account { joined }
import ./hall
import ./helpers { booking, changing_to, keeper_of_sample, one_day }
import ./main { play }
import ./offers

with scenarios, test_tabs

fn shown_times(tab: BrowserTab) -> Text {
  (start, end) = (shown_time(tab, "From"), shown_time(tab, "Until"))
  "{tab.value("Date")} {start}–{end}"
}

fn shown_time(tab: BrowserTab, label: Str) -> Text {
  minute = tab.value(label).to_int() else return "blank"
  time_text(minute)
}

fn book_from_the_slider(tab: BrowserTab, minute: Int) {
  tab.type("Slide the time", "{minute}")
  tab.click("Book a room")
}

test "“Book a room” begins where today's slider is, unless that has passed" {
  play(() => {
    tab = keeper_of_sample().open_tab("/")
    cases: [(Int, Str)] = [(570, "09:30–10:30"), (540, "09:00–10:00"), (510, "10:00–11:00")]
    for (minute, times) in cases {
      book_from_the_slider(tab, minute)
      expect shown_times(tab) == "2027-03-01 {times}"
      expect tab.is_visible("Rooms for 10 people on Mon 1 Mar, {times}")
      tab.click("Day")
    }

    move_clock(12h)
    book_from_the_slider(tab, 21 * 60 + 15)
    expect shown_times(tab) == "2027-03-01 21:15–22:00"
  })
}

type Quarters = Int where 0 <= it < 96

// A slip is likeliest near the present time, or at either end of the hall's day.
test "whatever the hours and the clock, the form begins at a chosen time that can be booked" (
  drawn: [Quarters; 3],
  which: u8,
  is_tomorrow: Bool,
) {
  set_time_limit(3m)
  play(() => {
    keeper = keeper_of_sample()
    [opens, now, last] = drawn.sorted().map(it => it * 15) else never
    settings = keeper.send(changing_to(Settings { opens, closes: last + 15 }))
    move_clock(15h + 1m * now)  // It's then Tuesday.
    edges = [now, now + 15, now - 15, opens, opens - 15, last, last + 15]
    on_the_slider = edges.filter(it => opens / 60 * 60 <= it < settings.closes.ceil_div(60) * 60)
    start = on_the_slider[Int(which) % on_the_slider.size]
    date = march(if is_tomorrow { 3 } else { 2 })

    tab = keeper.open_tab("/?date={date}")
    book_from_the_slider(tab, start)
    expect tab.count(css(".offer")) > 0  // It never opens at a time that can't be booked.
    if can_be_booked(keeper, Slot { date, start, end: start + 15 }) {
      end = min(start + 60, settings.closes)
      expect shown_times(tab) == "{date} {time_text(start)}–{time_text(end)}"
    }
  })
}

fn can_be_booked(leader: TestClient, slot: Slot) -> Bool {
  need = Need { slot, people: 10, noise: :ordinary }
  leader.send(Server.offers.find(one_day(need))).refusal is none
}

// ## When the hours change

fn change_hours(keeper: TestClient, opens: Minute, closes: Minute) {
  was = keeper.send(Server.hall.settings())
  _ = keeper.send(Server.hall.change_settings(Edit.of(was, Settings { ..was, opens, closes })))
  wait(3s)
}

test "From goes on showing a time that's now before opening" {
  play(() => {
    (keeper, tab) = (keeper_of_sample(), joined("ann").open_tab("/find?date=2027-03-02"))
    change_hours(keeper, 10 * 60, 22 * 60)
    expect shown_times(tab) == "2027-03-02 08:00–09:00"
    expect tab.texts(css(".offers")) == ["The hall is open from 10:00 to 22:00."]

    tab.type("From", "10:00")
    expect shown_times(tab) == "2027-03-02 10:00–11:00"
    expect tab.is_visible("Rooms for 10 people on Tue 2 Mar, 10:00–11:00")
    expect tab.count(css("option", text: "08:00")) == 0
  })
}

test "Until goes on showing a time that's now after closing" {
  play(() => {
    (keeper, ann) = (keeper_of_sample(), joined("ann"))
    tab = ann.open_tab("/bookings/{ann.send(booking("Yoga", reserve("west")))[0]}/move")
    tab.type("From", "20:00")
    change_hours(keeper, 8 * 60, 21 * 60)
    expect shown_times(tab) == "2027-03-02 20:00–22:00"
    expect tab.texts(css(".offers")) == ["The hall is open from 08:00 to 21:00."]

    tab.type("Until", "21:00")
    expect shown_times(tab) == "2027-03-02 20:00–21:00"
    expect tab.is_visible("Rooms for 10 people on Tue 2 Mar, 20:00–21:00")
    expect tab.count(css("option", text: "22:00")) == 0
  })
}

// A list that's open as the hours change still has its old choices.
test "picking a From that's now after closing doesn't put Until before it" {
  play(() => {
    keeper = keeper_of_sample()
    tab = keeper.open_tab("/find?date=2027-03-02&start=1260")
    change_hours(keeper, 8 * 60, each(20, 21) * 60)
    tab.fire_event("From", "change")
    expect shown_times(tab) == "2027-03-02 21:00–22:00"
    expect tab.has_text(css(".offers"), "The hall is open from 08:00 to")
  })
}

// A pick counts from the top of the field's list.
type Step = pick_from(u8) | pick_until(u8) | set_hours(Quarters, Quarters)

test "whatever is picked and however the hours change, the form shows what's searched for" (
  steps: [Step; 4],
  is_moving: Bool,
) {
  set_time_limit(3m)
  play(() => {
    keeper = keeper_of_sample()
    var chosen = hours(10, 11), opens = 8 * 60, closes = 22 * 60
    id = keeper.send(booking("Yoga", reserve("west", slot: chosen)))[0]
    path: Text = if is_moving { "/bookings/{id}/move" } else { "/find?date=2027-03-02&start=600" }
    tab = keeper.open_tab(path)
    for step in steps {
      match step {
        :pick_from(place) => if pick(tab, "From", place) is some(start) {
          chosen = Slot { ..chosen, start, end: min(start + chosen.end - chosen.start, closes) }
        }
        :pick_until(place) => if pick(tab, "Until", place) is some(end) { chosen.end = end }
        :set_hours(one, other) => {
          // The hall has to stay open for Yoga.
          opens = min(min(one, other) * 15, 10 * 60)
          closes = max(max(one, other) * 15 + 15, 11 * 60)
          change_hours(keeper, opens, closes)
        }
      }

      expect shown_times(tab) == "2027-03-02 {chosen.hours_text()}"
      if opens <= chosen.start and chosen.end <= closes {
        expect tab.texts(css(".offers h2")) == ["Rooms for 10 people on {chosen.text()}"]
      } else {
        expect tab.texts(css(".offers"))
          == ["The hall is open from {time_text(opens)} to {time_text(closes)}."]
      }
    }
  })
}

// Picks another of a field's times, if it has any.
fn pick(tab: BrowserTab, label: Str, place: u8) -> Int? {
  listed = tab.texts(css(".pair > :nth-child({if label == "From" { 3 } else { 4 }}) option"))
  expect listed == Set.of(listed).keys().sorted()
  shown = shown_time(tab, label)
  others = listed.filter(it => it != shown)
  if others.is_empty() { return none }
  tab.type(label, others[Int(place) % others.size])
  tab.value(label).to_int()
}
