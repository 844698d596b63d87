// The clock that decides what has passed. It never runs backward, since that would bring back a
// booking that has ended.
import tzdata
import zone { Zone }
import ../share/clock { HallTime, quarter_hour }

// The time in a zone, rounded down to a quarter hour. When the clocks go back, this waits at the
// last quarter hour that it showed until they've caught up.
pub fn time_in(zone_name: Str, now: Moment) -> HallTime {
  place = tzdata.load(zone_name) else panic("only a known time zone is saved")
  shown = on_the_wall(place, now)
  last_change = place.previous_change(now + 1s) else return shown  // It may be at this very moment.
  reached = on_the_wall(place, last_change - 1s)
  if (shown.date, shown.minute) < (reached.date, reached.minute) { reached } else { shown }
}

fn on_the_wall(place: Zone, now: Moment) -> HallTime {
  local = place.to_local(now)
  minute = local.time.hour * 60 + local.time.minute / quarter_hour * quarter_hour
  HallTime { date: local.date, minute }
}
