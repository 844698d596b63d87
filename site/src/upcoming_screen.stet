// The bookings that haven't ended. A leader sees their own, and a keeper sees everyone's.
import fields
import time { Date }
import extra/data_table { DataTable, Query }
import ../../share/clock { long_date_text }
import ../../share/plan { Plan }
import ../../share/reservation { Noise }
import ../../share/rooms
import ../../src/account
import ../../src/bookings { Noted }
import ../../src/floor
import ./date_search { DateSearch, ShownDate }
import ./layout { Shell }
import ./noise { NoiseBadge }

data Row {
  id: Text,
  title: Text,
  date: ShownDate,
  hours: Text,
  room: Text,
  people: Int,
  noise: Noise,
  leader: Text,
  note: Text,
}

Row is fields.Fields

fn Row.new(plan: Plan, upcoming: Noted) -> Row {
  (entry, booked) = (upcoming.entry, upcoming.entry.reservation)
  Row {
    id: entry.id,
    title: entry.title,
    date: ShownDate(booked.slot.date),
    hours: booked.slot.hours_text(),
    room: rooms.name(plan, booked.room),
    people: booked.people,
    noise: booked.noise,
    leader: entry.leader,
    note: upcoming.note,
  }
}

view UpcomingScreen(date: Date? = none) at "/bookings" in Shell {
  live upcoming = await Server.bookings.upcoming(date)
  live plan = await Server.floor.current()
  live is_keeper = await Server.account.is_keeper()
  live heading: Text = if @is_keeper { "Upcoming bookings" } else { "Your bookings" }

  <title>{@heading}</title>
  <header><h1>{@heading}</h1><a class="button primary" href="/find">"Book a room"</a></header>
  if date is some(first) {
    <p>
      "This list begins on {long_date_text(first)}. " <a href="/bookings">"Begin with today"</a>
    </p>
  }
  if @upcoming.more_from is some(next) {
    <p>
      "This list and its search stop before {long_date_text(next)}. "
      <a href="/bookings?date={next}">"Later bookings"</a>
    </p>
  }

  // The key has each part of a long list begin at its first page.
  <BookingTable
    key={date}
    rows={@upcoming.rows.map(it => Row(@plan, it))}
    label={@heading}
    shows_leaders={@is_keeper}
  />
}

view BookingTable(rows: List<Row>, label: Str, shows_leaders: Bool) {
  var query = Query {}
  live search = DateSearch(@query)
  live candidates = rows.filter(row => @search.admits(row.date))
  live columns = [
    data_table.column("title", "What", cell_class: "wrap"),
    @search.column("Date"),
    data_table.column("hours", "Time"),
    data_table.column("room", "Room", cell_class: "wrap"),
    data_table.column("people", "People"),
    data_table.column("noise", "Noise"),
    data_table.column("leader", "Leader", filter: shows_leaders, hidden: not shows_leaders),
    data_table.column("note", "Note", cell_class: "wrap"),
  ]
  live table = data_table.table(
    @candidates,
    row => row.id,
    @columns,
    @query,
    default_sort: date_search.date_field,
    on.query: @query = value,
  )

  <DataTable table={@table} label={label} empty="Nothing is booked yet.">
    view cell(row, field) {
      match field {
        "title" => <a class="row-link" href="/bookings/{row.id}">{row.title}</a>
        date_search.date_field => "{row.date.text}"
        "noise" => <NoiseBadge noise={row.noise}/>
        else => "{@table.cell_text(row, field)}"
      }
    }
  </DataTable>
}
