// What the scenes of several files share. Their accounts come from account.tests and people.tests.
import calls { Edit, ExportCall, Seen }
import test_tabs { BrowserTab, css }
import time
import server/scenarios { TestClient }
import ../share/grid { Across, Area, Down }
import ../share/hall_settings { Settings }
import ../share/plan { HeadCount, SectionDetails, SectionName }
import ../share/reservation { Need, Reservation, reserve }
import ../share/rooms
import ../share/slot { Slot, march }
import ../share/term { Search, Week, WeekCount }
import ./account { joined, signed_in }
import ./bookings { Details, Noted }
import ./canceling { Request }
import ./hall
import ./people { id_of }
import ./sample
import ./state { NoteText, Title }

// ## Setting the scene

// Loads the sample hall, which most scenes are set in, and returns its keeper.
pub fn keeper_of_sample() -> TestClient {
  keeper = signed_in("admin")
  keeper.send(Server.sample.load())
  keeper
}

// The people in the sample hall. If Ann has a term of Yoga, `ids` are those of its weeks.
pub data Cast { keeper: TestClient, ann: TestClient, bo: TestClient, ann_id: Text, ids: List<Text> }

pub fn Cast.new() -> Cast {
  (keeper, ann, bo) = (keeper_of_sample(), joined("ann"), joined("bo"))
  Cast { keeper, ann, bo, ann_id: id_of(keeper, "ann"), ids: [] }
}

// A quiet group of 18 in Studio, on a day in March. By default, it's Tuesday from 10:00 to 11:00.
pub fn yoga(day: time.Day = 2, hour: Int = 10, minutes: Int = 60) -> Reservation {
  slot = Slot { date: march(day), start: hour * 60, end: hour * 60 + minutes }
  reserve("studio", :quiet, slot, people: 18)
}

// Ann has Yoga from 10:00 to 11:00, weekly from that day.
pub fn yoga_term(weeks: WeekCount, day: time.Day = 2, note: NoteText = "") -> Cast {
  var cast = Cast()
  cast.ids = cast.ann.send(booking("Yoga", yoga(day: day), weeks, note))
  cast
}

// Ann moves one week of her term. The first is week 0.
pub fn Cast.move_alone(self, week: Int, to: Reservation) { @ann.send(moving(@ann, @ids[week], to)) }

pub fn Cast.describe_alone(self, week: Int, details: Details) {
  was = @ann.send(Server.bookings.show(@ids[week])).details
  _ = @ann.send(Server.bookings.describe(@ids[week], Edit.of(was, details)))
}

// A section that's three squares each way.
pub fn square(
  name: SectionName,
  capacity: HeadCount,
  column: Across,
  row: Down = 1,
) -> SectionDetails {
  SectionDetails { name, capacity, area: Area { column, row, width: 3, depth: 3 } }
}

// A search for just the date of `need`.
pub fn one_day(need: Need) -> Search {
  Search { need, weeks: [Week { id: "", date: need.slot.date }] }
}

// ## Calls to send

// Sends a call that should be refused, and returns what the person is told.
pub fn refusal<T: Owned>(person: TestClient, call: ExportCall<T>) -> Text {
  _ = person.send(call) catch error { return error.message }
  "It wasn't refused."
}

// The call that books one room, for one week or several.
pub fn booking(
  title: Title,
  wanted: Reservation,
  weeks: WeekCount = 1,
  note: NoteText = "",
) -> ExportCall<List<Text>> {
  Server.bookings.book(wanted.need(), List.filled(weeks, some(wanted.room)), Details {
    title,
    note,
  })
}

// The call that moves one booking as this person now sees it.
pub fn moving(person: TestClient, id: Str, to: Reservation) -> ExportCall<()> {
  Server.bookings.move(id, Seen.of(person.send(Server.bookings.show(id)).entry.reservation), to)
}

// The call that cancels a booking as this person now sees it.
pub fn cancellation(
  person: TestClient,
  id: Str,
  reason: NoteText = "",
  with_later_weeks: Bool = false,
) -> ExportCall<()> {
  weeks = person.send(Server.bookings.show(id)).weeks.map(it => it.entry)
  Server.canceling.cancel(id, Seen.of(weeks), Request { reason, with_later_weeks })
}

// The call that changes a new hall's settings.
pub fn changing_to(changed: Settings) -> ExportCall<Settings> {
  Server.hall.change_settings(Edit.of(Settings {}, changed))
}

// ## Reading back what's saved

// A booking and its later weeks, as this person now sees them.
pub fn seen_weeks(person: TestClient, id: Str) -> Seen<List<Noted>> {
  Seen.of(person.send(Server.bookings.show(id)).weeks)
}

pub fn listed_ids(person: TestClient) -> List<Text> {
  person.send(Server.bookings.upcoming(none)).rows.map(it => it.entry.id)
}

// A leader's bookings, each as in "Tue 2 Mar, 10:00–11:00 in Studio".
pub fn diary(leader: TestClient) -> List<Text> {
  leader.send(Server.bookings.upcoming(none)).rows.map(row => {
    booked = row.entry.reservation
    "{booked.slot.text()} in {rooms.name(sample.floor_plan(), booked.room)}"
  })
}

// Ann's bookings, each as in "Yoga/Bring mats".
pub fn Cast.descriptions(self) -> List<Text> {
  @ann.send(Server.bookings.upcoming(none)).rows.map(it => "{it.entry.title}/{it.note}")
}

// ## On the page

// Asks for Tuesday from 10:00 to 11:00.
pub fn open_finder(leader: TestClient, people: Int, noise: Str) -> BrowserTab {
  tab = leader.open_tab("/find?date=2027-03-02&start=600")
  tab.type("People", "{people}")
  tab.click(noise)
  tab
}

// Opens Ann's move screen for one week of her term, and asks to move its later weeks too.
pub fn Cast.open_mover(self, week: Int, date: Str, from: Str? = none) -> BrowserTab {
  tab = @ann.open_tab("/bookings/{@ids[week]}/move")
  box = "Also move its {(@ids.size - 1 - week).with_noun("later week", "later weeks")}"
  expect not tab.is_checked(box) and tab.count(css(".ticks")) == 0
  tab.click(box)
  tab.type("Date", date)
  if from is some(start) { tab.type("From", start) }
  tab
}

// Each as in "West: 4 of 5 dates, missing Tue 16 Mar".
pub fn shown_offers(tab: BrowserTab) -> List<Text> {
  (names, dates) = (tab.texts(css(".offer strong")), tab.texts(css(".offer .dates")))
  List.filled_by(names.size, i => "{names[i]}: {dates[i]}")
}

// The rooms that a row of the confirmation lists, counting from 1.
pub fn options(tab: BrowserTab, row: Int) -> List<Text> {
  tab.texts(css(".weeks li:nth-child({row}) option"))
}
