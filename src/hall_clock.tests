import time
import ../share/clock { date_text, time_text }

fn shown(zone_name: Str, utc: Str) -> Text {
  now = time_in(zone_name, time.parse("2027-{utc}Z") else panic("that isn't a time"))
  "{date_text(now.date)} {time_text(now.minute)}"
}

test shown {
  "UTC", "03-01T09:14:59.999"           => "Mon 1 Mar 09:00"
  "Asia/Kathmandu", "03-01T18:15:00"    => "Tue 2 Mar 00:00"

  // The clocks go forward from 01:00 to 02:00.
  "Europe/London", "03-28T00:59:59.999" => "Sun 28 Mar 00:45"
  "Europe/London", "03-28T01:00:00"     => "Sun 28 Mar 02:00"

  // They go back from 02:00 to 01:00.
  "Europe/London", "10-31T00:30:00"     => "Sun 31 Oct 01:30"
  "Europe/London", "10-31T00:59:59.999" => "Sun 31 Oct 01:45"
  "Europe/London", "10-31T01:00:00"     => "Sun 31 Oct 01:45"
  "Europe/London", "10-31T01:59:59.999" => "Sun 31 Oct 01:45"
  "Europe/London", "10-31T02:00:00"     => "Sun 31 Oct 02:00"
}

test "around each change of the clocks, in every zone, it shows the latest time that they have" {
  set_time_limit(2m)
  new_year = time.Date { year: each(2027, 2060), month: 1, day: 1 }.start_of_day()
  var changes_seen = 0
  for name in tzdata.names() {
    place = tzdata.load(name) else never
    var since = new_year
    while place.next_change(since) is some(change) and change < new_year + 24h * 365 {
      var latest = ""
      for quarter in -4..=12 {
        moment = change + 15m * quarter
        latest = max(latest, place.format("%F %H:%M", moment))
        now = time_in(name, moment)
        expect "{name} {now.date} {time_text(now.minute)}" == "{name} {latest}"
      }

      since = change
      changes_seen += 1
    }
  }

  expect changes_seen > 100
}
