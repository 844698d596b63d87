// The walls to open and close in a day.
import ../../share/clock { Minute, time_text }
import ../../share/plan { Plan }
import ../../share/wall_moves { Move, moves_for, should_be_open }
import ../../src/calendar { Entry }

// `now` is none unless the day is today.
pub view WallList(plan: Plan, entries: [Entry], now: Minute?) {
  live moves = moves_for(plan, entries.map(entry => entry.reservation))

  <div class="card stack">
    <h2>"Walls to move"</h2>
    if @moves.is_empty() {
      <p class="muted">"Every folding wall stays closed all day."</p>
    } else {
      <ol class="wall-moves">
        for i, move in @moves key i {
          <li>
            <span>
              <b>
                if move.opens { "Open" } else { "Close" }
              </b>
              " {plan.wall_name(move.wall)}"
            </span>
            <small>{when_to_make(move)}</small>
          </li>
        }
      </ol>
    }
    if now is some(minute) and not plan.folding_walls.is_empty() {
      <WallCheck plan={plan} moves={@moves} now={minute}/>
    }
  </div>
}

// The list changes with the day's bookings, so its earlier moves may not be those that were made.
view WallCheck(plan: Plan, moves: [Move], now: Minute) {
  <h3>"Check at {time_text(now)}"</h3>
  <small>
    "Bookings can change during the day, so see that these walls are as the list expects."
  </small>
  <ul class="wall-check">
    for wall in plan.folding_walls key (wall.one, wall.other) {
      is_open = should_be_open(moves, wall, now) else continue
      <li>
        <span>{plan.wall_name(wall)}</span>
        if is_open { <b>"Open"</b> } else { <small>"Closed"</small> }
      </li>
    }
  </ul>
}

fn when_to_make(move: Move) -> Text {
  match (move.after, move.due) {
    (some(after), some(due)) if after == due => "At {time_text(due)} sharp"
    (some(after), some(due)) => "Between {time_text(after)} and {time_text(due)}"
    (some(after), none) => "After {time_text(after)}"
    (none, some(due)) => "By {time_text(due)}"
    (none, none) => "At any time"
  }
}
