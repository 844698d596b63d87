// A scene begins on Monday, 1 March.
pub fn march(day: time.Day) -> Date { Date { year: 2027, month: 3, day } }

pub fn hours(start: Int, end: Int, day: time.Day = 2) -> Slot {
  Slot { date: march(day), start: start * 60, end: end * 60 }
}

test "a slot begins and ends on the quarter hour" {
  slot = hours(10, 11)
  expect not slot.began_before(HallTime { date: march(2), minute: 600 })
  expect slot.began_before(HallTime { date: march(2), minute: 615 })
  expect not slot.has_ended(HallTime { date: march(2), minute: 645 })
  expect slot.has_ended(HallTime { date: march(2), minute: 660 })
  expect not slot.began_before(HallTime { date: march(1), minute: 1425 })
  expect slot.has_ended(HallTime { date: march(3), minute: 0 })
}

test "a slot that runs to midnight ends as the next year begins" {
  party = Slot { date: Date { year: 2027, month: 12, day: 31 }, start: 1380, end: 1440 }
  expect not party.has_ended(HallTime { date: party.date, minute: 1425 })
  expect party.has_ended(HallTime { date: Date { year: 2028, month: 1, day: 1 }, minute: 0 })
}
