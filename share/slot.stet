// A stretch of time within one day. It includes its start and not its end, so one slot can begin as
// another ends.
import time { Date }
import ./clock { HallTime, Minute, date_text, in_minutes, time_text }

pub data Slot { date: Date, start: Minute, end: Minute }
  where start < end, "It has to end after it starts."

pub fn Slot.covers(self, moment: HallTime) -> Bool {
  moment.date == @date and @start <= moment.minute < @end
}

pub fn Slot.overlaps(self, other: Slot) -> Bool {
  @date == other.date and @start < other.end and other.start < @end
}

// Since `now` is rounded down, the quarter hour that's under way can still be booked.
pub fn Slot.began_before(self, now: HallTime) -> Bool {
  claim result == (in_minutes(@date, @start) < in_minutes(now.date, now.minute))

  (@date, @start) < (now.date, now.minute)
}

pub fn Slot.has_ended(self, now: HallTime) -> Bool {
  claim result == (in_minutes(@date, @end) <= in_minutes(now.date, now.minute))

  // No group is taken to have left while it's still there, or before it has come.
  claim if result { @began_before(now) and not @covers(now) }

  (@date, @end) <= (now.date, now.minute)
}

// As in 10:00–11:30.
pub fn Slot.hours_text(self) -> Text { "{time_text(@start)}–{time_text(@end)}" }

// As in Tue 2 Mar, 10:00–11:30.
pub fn Slot.text(self) -> Text { "{date_text(@date)}, {@hours_text()}" }
