// Searching for a date as `clock.date_text` words it. A search's `words` are in lower case.
import time
import ../../share/clock { weekday_names }

// As in "tue".
pub fn is_weekday(words: [Text]) -> Bool { words is [word] and is_short_for(word, weekday_names) }

// As in "tue 2 mar" or "2 mar".
pub fn is_date(words: [Text]) -> Bool {
  match words {
    [day, month] => is_day_of_month(day) and is_short_for(month, time.month_names)
    [_, _, _] => is_weekday(words[..1]) and is_date(words[1..])
    else => false
  }
}

// Whether a date that's shown is the one that's searched for. "12 Mar" doesn't read as "2 mar".
pub fn reads_as(shown: Str, words: [Text]) -> Bool {
  " {shown.lower_ascii()}".ends_with(" {words.join(" ")}")
}

fn is_day_of_month(word: Str) -> Bool {
  word.to_int() is some(day) and 1 <= day <= 31 and word == "{day}"
}

fn is_short_for(word: Str, names: [Str]) -> Bool {
  names.any(name => name.first_bytes(3).lower_ascii() == word)
}

expect is_date(["2", "mar"]) and is_date(["wed", "31", "dec"])
expect not is_date(["40", "mar"]) and not is_date(["02", "mar"]) and not is_date(["2", "march"])
expect not is_date([]) and not is_date(["tea", "2", "mar"])
expect reads_as("Tue 2 Mar", ["2", "mar"]) and not reads_as("Fri 12 Mar", ["2", "mar"])
