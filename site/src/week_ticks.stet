// The dates of a weekly search, which the leader may untick.
import ../../share/clock { date_text, time_text }
import ../../share/term { Week }
import ../../src/calendar { Entry }

// If the weeks are being moved, `moving` has them as they now are.
pub view WeekTicks(weeks: [Week], moving: [Entry] = [], edit unticked_ids: List<Text>) {
  <fieldset class="ticks">
    <legend>"Dates"</legend>
    for week in weeks {
      <label>
        <input
          type="checkbox"
          checked={not @unticked_ids.has(week.id)}
          on.change={
            @unticked_ids.retain(id => id != week.id)
            if not checked { @unticked_ids.push(week.id) }
          }
        />
        <span>
          <span class="date">{date_text(week.date)}</span>
          if moving.first_where(it => it.id == week.id)?.reservation.slot is some(slot) {
            <small>
              " now {date_text(slot.date)}"
              if weeks.count(it => it.date == week.date) > 1 { ", {time_text(slot.start)}" }
            </small>
          }
        </span>
      </label>
    }
  </fieldset>
}

// A date that's alone has no box to tick.
pub fn ticked(weeks: [Week], unticked_ids: [Text]) -> List<Week> {
  weeks.filter(week => weeks.size == 1 or not unticked_ids.has(week.id))
}
