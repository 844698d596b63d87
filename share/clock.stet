// Times as the hall's own clock and calendar show them, wherever the reader is.
import time { Date }

pub const quarter_hour = 15
pub const midnight = 24 * 60

// Minutes since the day began.
pub type Minute = Int
  where 0 <= it <= midnight and it % quarter_hour == 0, "Choose a time on a quarter hour."

pub data HallTime { date: Date, minute: Minute }

// Puts every time on one line, so that a claim can compare two as plain numbers.
pub spec fn in_minutes(date: Date, minute: Int) -> Int { date.day_number() * 24 * 60 + minute }

// Lists the quarter hours from `first` to `last`, including both.
pub fn quarters(first: Int, last: Int) -> List<Minute> {
  var found = List<Minute>()
  for minute in first..=last {
    if Minute.of(minute) is some(quarter) { found.push(quarter) }
  }

  found
}

// As in 09:30. The end of the day is 24:00.
pub fn time_text(minute: Minute) -> Text {
  "{(minute / 60).zero_pad(2)}:{(minute % 60).zero_pad(2)}"
}

pub const weekday_names: [Str; 7] = [
  "Monday", "Tuesday", "Wednesday", "Thursday", "Friday", "Saturday", "Sunday",
]

pub fn weekday_name(date: Date) -> Text { weekday_names[date.weekday() - 1] }

// As in Tue 2 Mar. The server words its refusals with this, so the page uses it too.
pub fn date_text(date: Date) -> Text {
  "{weekday_name(date).first_bytes(3)} {date.day} {time.month_names[date.month - 1].first_bytes(3)}"
}

// As in Tue 2 Mar, Tue 9 Mar and Tue 16 Mar.
pub fn dates_text(dates: [Date]) -> Text {
  var texts = dates.map(it => date_text(it))
  last = texts.pop() else return ""
  if texts.is_empty() { last } else { "{texts.join(", ")} and {last}" }
}

// As in Tuesday 2 March 2027.
pub fn long_date_text(date: Date) -> Text {
  "{weekday_name(date)} {date.day} {time.month_names[date.month - 1]} {date.year}"
}

// This stops at the first and last days that a Date can be.
pub fn days_after(date: Date, days: Int) -> Date { time.date(date.start_of_day() + 24h * days) }

// The days from the Monday to the Sunday around a date.
pub fn week_of(date: Date) -> List<Date> { date.monday().through(days_after(date.monday(), 6)) }

expect date_text(Date { year: 2027, month: 12, day: 5 }) == "Sun 5 Dec"
expect quarters(530, 570).map(it => time_text(it)) == ["09:00", "09:15", "09:30"]
expect quarters(1430, 1500).map(it => time_text(it)) == ["24:00"]
