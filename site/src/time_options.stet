// The choices for a select that picks a time.
import ../../share/clock { quarters, time_text }

pub view TimeOptions(first: Int, last: Int) {
  for minute in quarters(first, last) { <option value={minute}>{time_text(minute)}</option> }
}
