// A day's bookings as bars, with a row for each section and a column for each quarter hour.
import ../../share/clock { Minute, quarter_hour, quarters, time_text }
import ../../share/plan { Plan }
import ../../share/slot { Slot }
import ../../src/calendar { Entry }
import ./noise { NoiseIcon }

pub view Timeline(plan: Plan, entries: [Entry], hours: Slot, minute: Minute, on.slide: Minute) {
  <div class="card timeline" style.--quarters={(hours.end - hours.start) / quarter_hour}>
    <label class="slider">
      <span>"Slide the time"</span>
      <input
        type="range"
        min={hours.start}
        max={hours.end - quarter_hour}
        step={quarter_hour}
        aria-valuetext={time_text(minute)}
        value={minute}
        on.input={on.slide(value)}
      />
    </label>
    <div class="chart" style.--sections={plan.sections.size}>
      for hour in quarters(hours.start, hours.end - 1) if hour % 60 == 0 {
        <small class="hour" style.grid-column-start={column_at(hours, hour)}>
          {time_text(hour)}
        </small>
      }
      for i, section in plan.sections {
        <div class="name" style.grid-row={i + first_row}>{section.name}</div>
      }
      for entry in entries {
        for rows in runs_of_rows(plan, entry.reservation.room) key rows.0 {
          <Bar entry={entry} hours={hours} rows={rows}/>
        }
      }
      <div class="cursor" style.grid-column={column_at(hours, minute)}></div>
    </div>
  </div>
}

view Bar(entry: Entry, hours: Slot, rows: (Int, Int)) {
  live slot = entry.reservation.slot

  <a
    href="/bookings/{entry.id}"
    class="bar toned {entry.reservation.noise.name}"
    style.grid-column="{column_at(hours, @slot.start)} / {column_at(hours, @slot.end)}"
    style.grid-row="{rows.0 + first_row} / span {rows.1}"
    data-tip="{entry.title}, {@slot.hours_text()}, {entry.leader}"
  >
    <NoiseIcon noise={entry.reservation.noise}/>
    <span>{entry.title}</span>
  </a>
}

// The grid's first row has the hours, and its first column the sections' names.
const first_row = 2

fn column_at(hours: Slot, minute: Minute) -> Int { (minute - hours.start) / quarter_hour + 2 }

// A joined room gets one bar for each run of neighboring rows. A run is its first row and its
// length.
fn runs_of_rows(plan: Plan, room: [Text]) -> List<(Int, Int)> {
  var runs = List<(Int, Int)>()
  for i, section in plan.sections {
    if not room.has(section.id) { continue }
    if runs.last() is some(run) and run.0 + run.1 == i {
      runs[runs.size - 1].1 += 1
    } else {
      runs.push((i, 1))
    }
  }

  runs
}
