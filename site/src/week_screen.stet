// A week's program, which also suits printing for the notice board.
import icons { Icon }
import time { Date }
import ../../share/clock { date_text, days_after, long_date_text, week_of }
import ../../share/plan { Plan }
import ../../share/rooms
import ../../src/calendar { Entry }
import ./layout { Shell }
import ./noise { NoiseIcon, noise_label }

view WeekScreen(date: Date? = none) at "/week" in Shell {
  live week = await Server.calendar.week(date)

  <title>"Week of {date_text(@week.date.monday())}"</title>
  <header>
    <h1>"Week of {long_date_text(@week.date.monday())}"</h1>
    <div class="row date-buttons">
      <a
        class="button icon"
        href="/week?date={days_after(@week.date, -7)}"
        aria-label="Previous week"
      >
        <Icon name={icons.chevron_left}/>
      </a>
      <a class="button" href="/week">"This week"</a>
      <a class="button icon" href="/week?date={days_after(@week.date, 7)}" aria-label="Next week">
        <Icon name={icons.chevron_right}/>
      </a>
    </div>
  </header>
  <div class="days">
    for day in week_of(@week.date) key day {
      entries = @week.entries.filter(entry => entry.reservation.slot.date == day)
      <div class="day" class.today={day == @week.now.date}>
        <h2><a href="/?date={day}">{date_text(day)}</a></h2>
        for entry in entries { <EntryCard plan={@week.plan} entry={entry}/> }
        if entries.is_empty() { <small class="muted">"Nothing booked"</small> }
        if day >= @week.now.date {
          <a
            class="button ghost small add"
            href="/find?date={day}"
            aria-label="Book on {date_text(day)}"
          >
            <Icon name={icons.plus}/>"Book"
          </a>
        }
      </div>
    }
  </div>
}

view EntryCard(plan: Plan, entry: Entry) {
  live booked = entry.reservation

  <a class="entry toned {@booked.noise.name}" href="/bookings/{entry.id}">
    <small class="hours">{@booked.slot.hours_text()}<NoiseIcon noise={@booked.noise}/></small>
    <strong>{entry.title}</strong>
    <span class="sr-only">{noise_label(@booked.noise)}</span>
    <small>{rooms.name(plan, @booked.room)}</small>
  </a>
}
