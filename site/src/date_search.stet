// Lets a data table be searched for a date as `clock.date_text` words it. By itself, the table
// looks for each word anywhere in a row, so "2 Mar" would find all of March 2027, and "Tue"
// nothing.
import fields
import time { Date }
import extra/data_table { Column, Query }
import ../../share/clock { date_text, weekday_names }

// A row keeps this in its field `date`. The table sorts by `day`, and its cell shows `text`.
pub data ShownDate { day: Date, text: Text }

pub ShownDate is fields.Fields

pub fn ShownDate.new(day: Date) -> ShownDate { ShownDate { day, text: date_text(day) } }

pub const date_field = "date.day"

// What a search is for. A date is in lower case, as in "tue 2 mar" or "2 mar".
pub type DateSearch = date(Text) | weekday | other

pub fn DateSearch.new(query: Query) -> DateSearch {
  words = query.search_words()
  if is_date(words) { return :date(words.join(" ")) }
  if is_weekday(words) { :weekday } else { :other }
}

// Whether the table should be given a row that has this date. "12 Mar" doesn't read as "2 mar".
pub fn DateSearch.admits(self, shown: ShownDate) -> Bool {
  :date(wanted) = self else return true
  " {shown.text.lower_ascii()}".ends_with(" {wanted}")
}

// Other searches leave out the text, with its weekday, or "at" would find every Saturday.
pub fn DateSearch.column(self, label: Str) -> Column {
  data_table.column(date_field, label, also_shows: if self is :other { [] } else { ["date.text"] })
}

fn is_weekday(words: [Text]) -> Bool { words is [word] and is_short_for(word, weekday_names) }

fn is_date(words: [Text]) -> Bool {
  match words {
    [day, month] => is_day_of_month(day) and is_short_for(month, time.month_names)
    [_, _, _] => is_weekday(words[..1]) and is_date(words[1..])
    else => false
  }
}

fn is_day_of_month(word: Str) -> Bool {
  word.to_int() is some(day) and 1 <= day <= 31 and word == "{day}"
}

fn is_short_for(word: Str, names: [Str]) -> Bool {
  names.any(name => name.first_bytes(3).lower_ascii() == word)
}

expect is_date(["2", "mar"]) and is_date(["wed", "31", "dec"])
expect not is_date(["40", "mar"]) and not is_date(["02", "mar"]) and not is_date(["2", "march"])
expect not is_date([]) and not is_date(["tea", "2", "mar"])
expect DateSearch.date("2 mar").admits(ShownDate(Date { year: 2027, month: 3, day: 2 }))
expect not DateSearch.date("2 mar").admits(ShownDate(Date { year: 2027, month: 3, day: 12 }))
