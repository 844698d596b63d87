// Several weeks that are searched for, booked or moved together.
import time { Date }
import ./clock { days_after }
import ./reservation { Need, Reservation }
import ./rooms { Room }
import ./slot { Slot }

pub const max_weeks = 26

pub type WeekCount = Int where 1 <= it <= max_weeks, "A booking can repeat for up to 26 weeks."

// A search copies these many times, so it mustn't be sent a huge one.
pub type WeekId = Text where it.size <= 100

// A date that's asked for. If a booking would move there, this has its id. A new week's id only
// tells it from the others.
pub data Week { key id: WeekId, date: Date }

pub fn weekly(first: Date, count: WeekCount) -> List<Week> {
  claim result.size == count
  claim every i, week in result {
    if first.plus_days(7 * i) is some(date) { week.date == date }
  }

  claim if first.year < 9999 { result.all_distinct(week => week.date) }

  List.filled_by(count, i => Week {
    id: "day {first.day_number() + 7 * i}",
    date: days_after(first, 7 * i),
  })
}

// Each week moves by the number of days that takes the first one to `date`.
pub fn shifted(weeks: [Week], date: Date) -> List<Week> {
  require weeks.size > 0
  claim result.size == weeks.size
  claim every i, week in weeks {
    days = date.day_number() - weeks[0].date.day_number()
    result[i].id == week.id and if week.date.plus_days(days) is some(to) { result[i].date == to }
  }

  days = time.days_between(weeks[0].date, date)
  weeks.map(week => Week { ..week, date: days_after(week.date, days) })
}

pub type SomeWeeks = List<Week> where it.size <= max_weeks

// A group's need, at the same hours on the date of each week that's ticked.
pub data Search { need: Need, weeks: SomeWeeks }

// The room for each week in turn, or none for one that's left out.
pub type WeeklyRooms = List<Room?>
  where 1 <= it.size <= max_weeks, "A booking can repeat for up to 26 weeks."

// What a week would take up.
pub data Placing { id: Text, reservation: Reservation }

pub fn Week.placed_in(self, room: [Text], need: Need) -> Placing {
  claim result.id == @id
    and result.reservation == Reservation {
      slot: Slot { date: @date, start: need.slot.start, end: need.slot.end },
      people: need.people,
      noise: need.noise,
      room,
    }

  Placing { id: @id, reservation: need.on(@date).in_room(room) }
}

// One for each week that has a room.
pub fn placings(need: Need, weeks: [Week], chosen: [Room?]) -> List<Placing> {
  require weeks.size == chosen.size
  claim result.size == chosen.count(it => it is not none)
  claim every i, week in weeks {
    if chosen[i] is some(room) { result.has(week.placed_in(room, need)) }
  }

  claim every placing in result {
    any i, week in weeks {
      chosen[i] is some(room) and placing == week.placed_in(room, need)
    }
  }

  claim if weeks.all_distinct(it => it.id) { result.all_distinct(it => it.id) }
  claim if weeks.all_distinct(it => it.date) { result.all_distinct(it => it.reservation.slot.date) }

  var placed = List<Placing>()
  for i, week in weeks {
    if chosen[i] is some(room) { placed.push(week.placed_in(room, need)) }
  }

  placed
}
