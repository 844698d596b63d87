// The walls to open and close in a day.
import ../../share/clock { time_text }
import ../../share/plan { Plan }
import ../../share/wall_moves { Move, moves_for }
import ../../src/calendar { Entry }

pub view WallList(plan: Plan, entries: [Entry]) {
  live moves = moves_for(plan, entries.map(entry => entry.reservation))

  <div class="card stack">
    <h2>"Walls to move"</h2>
    if @moves.is_empty() {
      <p class="muted">"Every folding wall stays closed all day."</p>
    } else {
      <ol class="wall-moves">
        for i, move in @moves key i {
          <li>
            <span>
              <b>
                if move.opens { "Open" } else { "Close" }
              </b>
              " {plan.wall_name(move.wall)}"
            </span>
            <small>{when_to_make(move)}</small>
          </li>
        }
      </ol>
    }
  </div>
}

fn when_to_make(move: Move) -> Text {
  match (move.after, move.due) {
    (some(after), some(due)) if after == due => "At {time_text(due)} sharp"
    (some(after), some(due)) => "Between {time_text(after)} and {time_text(due)}"
    (some(after), none) => "After {time_text(after)}"
    (none, some(due)) => "By {time_text(due)}"
    (none, none) => "At any time"
  }
}
