// Checks the rooms that a leader is about to confirm, and says what else each date could have.
import calls
import server/backend { Now, User }
import ../share/clock { HallTime }
import ../share/plan { max_sections }
import ../share/reservation { Need, Reservation }
import ../share/rooms { Room }
import ../share/term { Placing, Search, Week, WeeklyRooms }
import ./guarantees { may_be_placed }
import ./offers { max_offers }
import ./openings { Neighbor }
import ./refusals
import ./room_search
import ./state { State }

// `problems` say why the week can't have the chosen room, or the one that was picked for it.
pub data CheckedWeek { key id: Text, problems: List<Text>, free_rooms: List<Room> }

// `freed` are the weeks that are left out, though they could now have the chosen room.
pub data Checked { weeks: List<CheckedWeek>, freed: List<Week> }

// `picks` has the room that each of the search's weeks has so far.
export query check(
  _user: User,
  db: State,
  now: Now,
  search: Search,
  chosen: Room,
  picks: WeeklyRooms,
) -> Checked {
  is_too_long = chosen.size > max_sections or picks.any(it => (it?.size else 0) > max_sections)
  if is_too_long or picks.size != search.weeks.size {
    fail calls.invalid("Those rooms don't fit the search.")
  }

  check_weeks(db, search, chosen, picks, db.hall_time(now))
}

pub fn check_weeks(
  db: State,
  search: Search,
  chosen: Room,
  picks: [Room?],
  now: HallTime,
) -> Checked {
  require picks.size == search.weeks.size

  // A room that's listed as free is, with the other weeks as they've been picked.
  claim result.weeks.size == search.weeks.size and every i, week in search.weeks {
    result.weeks[i].id == week.id and every room in result.weeks[i].free_rooms {
      may_be_placed(
        db,
        term.placings(search.need, search.weeks, picks),
        week.placed_in(room, search.need),
        now,
      )
    }
  }

  moves = term.placings(search.need, search.weeks, picks)
  smallest = room_search.smallest_rooms(db.plan, db.plan.section_ids(), search.need.people)
  weeks = List.filled_by(picks.size, i => {
    check_week(db, search.need, search.weeks[i], chosen, picks[i], moves, smallest, now)
  })

  Checked { weeks, freed: freed_weeks(db, search, chosen, moves, now) }
}

fn check_week(
  db: State,
  asked: Need,
  week: Week,
  chosen: Room,
  pick: Room?,
  moves: [Placing],
  smallest: [Room],
  now: HallTime,
) -> CheckedWeek {
  claim result.id == week.id
  claim every room in result.free_rooms {
    may_be_placed(db, moves, week.placed_in(room, asked), now)
  }

  (need, others) = (asked.on(week.date), openings.neighbors_on(db, week.date, moves, [week]))
  var tried: List<Room> = [chosen]
  if pick is some(room) and room != chosen { tried.push(room) }
  problems = Set.of(tried.filter_map(room => problem(db, others, need.in_room(room), now))).keys()
  if problem(db, others, need.in_room(chosen), now) is not none {
    usable = openings.usable_sections(db.plan, others, need)
    tried = Set.of(offered_among(smallest, usable) + tried).keys()
  }

  free_rooms = tried.filter(room => problem(db, others, need.in_room(room), now) is none)
  CheckedWeek { id: week.id, problems, free_rooms }
}

// Giving one week another room may make way for a whole run of those that were left out.
fn freed_weeks(
  db: State,
  search: Search,
  chosen: Room,
  moves: [Placing],
  now: HallTime,
) -> List<Week> {
  weeks = search.weeks.filter(week => {
    not moves.any(it => it.id == week.id)
      and refusals.time_or_fit_problem(db, search.need.on(week.date).in_room(chosen), now) is none
  })

  openings.for_search(db, Search { ..search, weeks }, moves).free_weeks(chosen)
}

// What a search for one day would offer, if those sections were usable then.
fn offered_among(smallest: [Room], usable: [Text]) -> List<Room> {
  var found = List<Room>()
  for room in smallest {
    if found.size == max_offers { break }
    if room.all(id => usable.has(id)) { found.push(room) }
  }

  found
}

fn problem(db: State, others: [Neighbor], wanted: Reservation, now: HallTime) -> Text? {
  claim (result is none)
    == (guarantees.is_in_the_year_ahead(wanted.slot, now)
      and guarantees.is_housed(wanted, db.plan, db.settings)
      and openings.is_clear(db.plan, others, wanted))

  if refusals.time_or_fit_problem(db, wanted, now) is some(text) { return text }
  (other, clash) = try openings.first_obstacle(db.plan, others, wanted)
  (title, taken) = (other.title, other.reservation)
  how = match clash {
    :same_section => "taken by {title}"
    :noise => "a folding wall away from {title}, which is {taken.noise.name}"
  }

  "{rooms.name(db.plan, wanted.room)} is {how} ({taken.slot.hours_text()})."
}
