// Checks the rooms that a leader is about to confirm, and says what else each date could have.
import calls
import server/backend { Now, User }
import ../share/clock { HallTime }
import ../share/plan { max_sections }
import ../share/reservation { Reservation }
import ../share/rooms { Room }
import ../share/term { Search, Week, WeeklyRooms }
import ./guarantees { may_be_booked }
import ./offers { max_offers }
import ./openings
import ./refusals
import ./room_search
import ./state { Booking, State }

// `problems` say why the week can't have the chosen room, or the one that was picked for it.
pub data CheckedWeek { key id: Text, problems: List<Text>, free_rooms: List<Room> }

// `freed` are the weeks that are left out, though they could now have the chosen room.
pub data Checked { weeks: List<CheckedWeek>, freed: List<Week> }

// `picks` has the room that each of the search's weeks has so far.
export query check(
  _user: User,
  db: State,
  now: Now,
  search: Search,
  chosen: Room,
  picks: WeeklyRooms,
) -> Checked {
  is_too_long = chosen.size > max_sections or picks.any(it => (it?.size else 0) > max_sections)
  if is_too_long or picks.size != search.weeks.size {
    fail calls.invalid("Those rooms don't fit the search.")
  }

  check_weeks(db, search, chosen, picks, db.hall_time(now))
}

pub fn check_weeks(
  db: State,
  search: Search,
  chosen: Room,
  picks: [Room?],
  now: HallTime,
) -> Checked {
  require picks.size == search.weeks.size
  claim result.weeks.size == search.weeks.size and every i, week in search.weeks {
    result.weeks[i].id == week.id and every room in result.weeks[i].free_rooms {
      may_be_booked(db, week.id, week.placed_in(room, search.need).reservation, now)
    }
  }

  smallest = room_search.smallest_rooms(db.plan, db.plan.section_ids(), search.need.people)
  var weeks = List<CheckedWeek>(), freed = List<Week>()
  for i, week in search.weeks {
    (need, others) = (search.need.on(week.date), openings.bookings_on(db, week.date, [week.id]))
    var tried = [chosen] + picks[i..i + 1].filter_map(it => it).filter(it => it != chosen)
    problems = Set.of(tried.filter_map(room => problem(db, others, need.in_room(room), now))).keys()
    if problem(db, others, need.in_room(chosen), now) is not none {
      usable = openings.usable_sections(db.plan, others, need)
      tried = Set.of(offered_among(smallest, usable) + tried).keys()
    } else if picks[i] is none {
      freed.push(week)
    }

    free_rooms = tried.filter(room => problem(db, others, need.in_room(room), now) is none)
    weeks.push(CheckedWeek { id: week.id, problems, free_rooms })
  }

  Checked { weeks, freed }
}

// What a search for one day would offer, if those sections were usable then.
fn offered_among(smallest: [Room], usable: [Text]) -> List<Room> {
  var found = List<Room>()
  for room in smallest {
    if found.size == max_offers { break }
    if room.all(id => usable.has(id)) { found.push(room) }
  }

  found
}

fn problem(db: State, others: [Booking], wanted: Reservation, now: HallTime) -> Text? {
  if refusals.own_problem(db, wanted, now) is some(text) { return text }
  obstacle = try openings.first_obstacle(db.plan, others, wanted)
  (title, taken) = (obstacle.booking.title, obstacle.booking.reservation)
  how = match obstacle.clash {
    :same_section => "taken by {title}"
    :noise => "a folding wall away from {title}, which is {taken.noise.name}"
  }

  "{rooms.name(db.plan, wanted.room)} is {how} ({taken.slot.hours_text()})."
}
