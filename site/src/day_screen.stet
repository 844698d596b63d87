// One day at the hall, with the floor as it is at a chosen time.
import icons { Icon }
import router
import time { Date }
import ../../share/clock {
  HallTime, Minute, date_text, days_after, long_date_text, quarter_hour, time_text, week_of,
}
import ../../share/hall_settings { Settings }
import ../../share/slot { Slot }
import ../../src/calendar { Entry, Program }
import ../../src/hall
import ./floor_at { FloorAt }
import ./layout { Shell }
import ./timeline { Timeline }
import ./wall_list { WallList }

view DayScreen(date: Date? = none, edit minute: Minute? = none) at "/" in Shell {
  live week = await Server.calendar.week(date)
  live settings = await Server.hall.settings()
  live entries = @week.entries.filter(entry => entry.reservation.slot.date == @week.date)
  live hours = hours_to_show(@week.date, @settings, @entries)
  live moment = HallTime {
    date: @week.date,
    minute: (@minute else first_minute(@week, @entries)).clamp(
      @hours.start,
      @hours.end - quarter_hour,
    ),
  }

  <title>"{date_text(@week.date)} at {@settings.name}"</title>
  <header>
    <h1>{long_date_text(@week.date)}</h1>
    <DayButtons date={@week.date}/>
    <a class="button primary wide-only" href="/find?date={@week.date}&start={@moment.minute}">
      "Book a room"
    </a>
  </header>
  if @week.plan.sections.is_empty() {
    <div class="empty">
      <p>"Rooms can be booked once the keeper has drawn the floor plan."</p>
      <a class="button" href="/plan">"Go to the floor plan"</a>
    </div>
  } else {
    <WeekStrip week={@week}/>
    <div class="with-sidebar panels">
      <FloorAt plan={@week.plan} entries={@entries} moment={@moment}/>
      <div class="full-width">
        <Timeline
          plan={@week.plan}
          entries={@entries}
          hours={@hours}
          minute={@moment.minute}
          on.slide={@minute = value}
        />
      </div>
      <WallList
        plan={@week.plan}
        entries={@entries}
        now={if @week.date == @week.now.date { @week.now.minute } else { none }}
      />
    </div>
  }
}

// The opening hours, widened to whole hours, and to any booking from when they were longer.
fn hours_to_show(date: Date, settings: Settings, entries: [Entry]) -> Slot {
  var start: Int = settings.opens, end: Int = settings.closes
  for entry in entries {
    start = min(start, entry.reservation.slot.start)
    end = max(end, entry.reservation.slot.end)
  }

  Slot { date, start: start / 60 * 60, end: end.ceil_div(60) * 60 }
}

// Today opens at the present time, and any other day at its first booking.
fn first_minute(week: Program, entries: [Entry]) -> Minute {
  if week.date == week.now.date {
    week.now.minute
  } else {
    entries.first()?.reservation.slot.start else 0
  }
}

view DayButtons(date: Date) {
  <div class="row date-buttons">
    <a class="button icon" href="/?date={days_after(date, -1)}" aria-label="Previous day">
      <Icon name={icons.chevron_left}/>
    </a>
    <a class="button" href="/">"Today"</a>
    <a class="button icon" href="/?date={days_after(date, 1)}" aria-label="Next day">
      <Icon name={icons.chevron_right}/>
    </a>
    <input
      type="date"
      aria-label="Go to a date"
      value={date}
      on.change={router.replace("/?date={value}")}
    />
  </div>
}

view WeekStrip(week: Program) {
  <nav class="week-strip" aria-label="This week">
    for day in week_of(week.date) key day {
      entries = week.entries.filter(entry => entry.reservation.slot.date == day)
      <a
        href="/?date={day}"
        aria-current={if day == week.date { "date" }}
        aria-label="{date_text(day)}, {entries.size.with_noun("booking", "bookings")}"
      >
        <span>"{clock.weekday_name(day).first_bytes(3)} " <b>"{day.day}"</b></span>
        <span class="dots">
          for entry in entries { <i class={entry.reservation.noise.name}></i> }
        </span>
      </a>
    }
  </nav>
}
