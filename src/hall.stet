// The hall's name, hours and clock.
import calls { Edit }
import tzdata
import server/backend { Now, Staff, User }
import ../share/clock { HallTime }
import ../share/hall_settings { Settings }
import ./refusals
import ./state { State }

export query settings(_user: User, db: State) -> Settings { db.settings }

export query time_now(_user: User, db: State, now: Now) -> HallTime { db.hall_time(now) }

export query time_zones(_keeper: Staff) -> List<Text> { tzdata.names() }

// allow(mass-assignment): a keeper may change every setting.
export mutation change_settings(
  _keeper: Staff,
  edit db: State,
  now: Now,
  change: Edit<Settings>,
) -> Settings {
  changed = change.over(db.settings)
  if changed.closes <= changed.opens { fail calls.invalid("The hall has to close after it opens.") }
  if tzdata.load(changed.time_zone) is none {
    fail calls.invalid("Choose a time zone from the list.")
  }

  refusals.check_nobody_is_retimed(db, changed.time_zone, now)
  db.settings = changed
  refusals.check_nobody_is_displaced(db, now)
  changed
}
