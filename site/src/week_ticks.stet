// The dates of a weekly search, which the leader may untick.
import ../../share/clock { date_text }
import ../../share/term { Week }

pub view WeekTicks(weeks: [Week], edit unticked_ids: List<Text>) {
  <fieldset class="ticks">
    <legend>"Dates"</legend>
    for week in weeks {
      <label>
        <input
          type="checkbox"
          checked={not @unticked_ids.has(week.id)}
          on.change={
            @unticked_ids.retain(id => id != week.id)
            if not checked { @unticked_ids.push(week.id) }
          }
        />
        <span>{date_text(week.date)}</span>
      </label>
    }
  </fieldset>
}

// A date that's alone has no box to tick.
pub fn ticked(weeks: [Week], unticked_ids: [Text]) -> List<Week> {
  weeks.filter(week => weeks.size == 1 or not unticked_ids.has(week.id))
}
