// The choices for a select that picks a time.
import ../../share/clock { Minute, midnight, quarters, time_text }

// A select goes blank if it has no option for its value, so `chosen` is listed even out of range.
pub view TimeOptions(first: Int, last: Int, chosen: Minute? = none) {
  for minute in quarters(0, midnight) if first <= minute <= last or minute == chosen {
    <option value={minute}>{time_text(minute)}</option>
  }
}
