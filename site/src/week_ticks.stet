// The dates of a weekly search, which the leader may untick.
import ../../share/clock { date_text, time_text }
import ../../share/plan { Plan }
import ../../share/rooms
import ../../share/term { Week }
import ../../src/calendar { Entry }

// If the weeks are being moved, `moving` has them as they now are.
pub view WeekTicks(plan: Plan, weeks: [Week], moving: [Entry] = [], edit unticked_ids: List<Text>) {
  <fieldset class="ticks">
    <legend>"Dates"</legend>
    for week in weeks {
      <label>
        <input
          type="checkbox"
          checked={not @unticked_ids.has(week.id)}
          on.change={
            @unticked_ids.retain(id => id != week.id)
            if not checked { @unticked_ids.push(week.id) }
          }
        />
        <span>
          <span class="date">{date_text(week.date)}</span>
          if origin(plan, week, moving) is some(text) { <small>" instead of {text}"</small> }
        </span>
      </label>
    }
  </fieldset>
}

// A week's old date, if that differs, with just enough to tell it from another on the same day.
fn origin(plan: Plan, week: Week, moving: [Entry]) -> Text? {
  was = (try moving.first_where(it => it.id == week.id)).reservation
  same_day = moving.map(it => it.reservation.slot).filter(it => it.date == was.slot.date)
  if same_day.size == 1 and was.slot.date == week.date { return none }
  var text = date_text(was.slot.date)
  if same_day.size > 1 { text += ", {time_text(was.slot.start)}" }
  if same_day.count(it => it.start == was.slot.start) > 1 {
    text += " in {rooms.name(plan, was.room)}"
  }

  text
}

// A date that's alone has no box to tick.
pub fn ticked(weeks: [Week], unticked_ids: [Text]) -> List<Week> {
  weeks.filter(week => weeks.size == 1 or not unticked_ids.has(week.id))
}
