// Compares what's offered, and what can be booked, with a plain model of the rules. The model calls
// none of the code that it checks.
import calls { Seen }
import time { Date }
import server/scenarios
import ../share/clock { HallTime }
import ../share/hall_settings { Settings }
import ../share/plan { Plan }
import ../share/reservation { Need, Noise, Reservation }
import ../share/rooms { Room }
import ../share/slot { Slot, march }
import ../share/term { Search, Week }
import ./account { joined }
import ./bookings { Details }
import ./calendar
import ./confirming
import ./helpers { booking, keeper_of_sample }
import ./main { play }
import ./offers { Offer }
import ./refusals
import ./room_search { chessboard, subsets, would_do }
import ./sample
import ./state { Booking, State }

// ## The model

fn taking(room: [Text], need: Need, week: Week) -> Reservation {
  Reservation {
    slot: Slot { ..need.slot, date: week.date },
    room,
    people: need.people,
    noise: need.noise,
  }
}

fn is_in_the_way(taken: Reservation, wanted: Reservation, floor: Plan) -> Bool {
  if taken.slot.date != wanted.slot.date { return false }
  if taken.slot.end <= wanted.slot.start or wanted.slot.end <= taken.slot.start { return false }
  levels = [taken.noise, wanted.noise]
  share_a_wall = floor.folding_walls.any(wall => {
    [taken, wanted].all(it => it.room.has(wall.one) or it.room.has(wall.other))
  })

  taken.room.any(id => wanted.room.has(id))
    or (share_a_wall and levels.has(:loud) and levels.has(:quiet))
}

// Every room that would hold the group, with the weeks in which it could be had, if there are any.
fn bookable_rooms(floor: Plan, taken: [Reservation], search: Search) -> List<Offer> {
  adequate =
    subsets(floor.sections.map(it => it.id)).filter(it => would_do(floor, it, search.need.people))
  all = adequate.map(room => {
    missed = search.weeks.filter(week => {
      taken.any(it => is_in_the_way(it, taking(room, search.need, week), floor))
    })

    Offer { room, free: search.weeks.filter(it => not missed.has(it)), missed }
  })

  all.filter(it => not it.free.is_empty())
}

fn with_none_to_spare(bookable: [Offer]) -> List<Offer> {
  bookable.filter(whole => bookable.count(part => part.room.all(id => whole.room.has(id))) == 1)
}

fn by_room(listed: [Offer]) -> List<Offer> { listed.sorted_by(it => it.room) }

// ## Generated halls

// Its numbers are folded into a few mornings, so that bookings often meet.
data Wish { day: u8, start: u8, length: u8, noise: Noise, place: u8 }

type Wishes = List<Wish> where it.size <= 12

fn Wish.need(self, days: [Int], people: Int = 1) -> Need {
  start = 540 + Int(@start) % 5 * 15
  date = march(days[Int(@day) % days.size])
  Need {
    slot: Slot { date, start, end: start + 15 + Int(@length) % 4 * 15 },
    people,
    noise: @noise,
  }
}

// Grants each wish for a section or a joined pair, unless an earlier one is in its way.
fn granted(floor: Plan, wishes: Wishes) -> List<Reservation> {
  var places = List<Room>(), taken = List<Reservation>()
  for section in floor.sections { places.push([section.id]) }
  for wall in floor.folding_walls { places.push([wall.other, wall.one]) }
  for wish in wishes {
    wanted = wish.need([9, 2, 16, 23, 3]).in_room(places[Int(wish.place) % places.size])
    if not taken.any(it => is_in_the_way(it, wanted, floor)) { taken.push(wanted) }
  }

  taken
}

// Six sections in two rows, which are open from 09:00 to 10:45. Each booking's id is its position.
fn hall_of(sizes: [u8; 6], solid: [u8; 2], wishes: Wishes) -> State {
  var floor = chessboard(3, sizes.map(size => Int(size) % 9 + 1))
  for wall in solid {
    if Int(wall) % 12 < floor.folding_walls.size { _ = floor.folding_walls.remove(Int(wall) % 12) }
  }

  var db = State { plan: floor, settings: Settings { opens: 540, closes: 645 } }
  for i, reservation in granted(floor, wishes) {
    db.bookings.insert("{i}", Booking {
      leader_id: "bo",
      series_id: "{i}",
      title: "Club",
      reservation,
    })
  }

  db
}

test "offers and refusals agree with trying every room, in every week" (
  sizes: [u8; 6],
  solid: [u8; 2],
  wishes: Wishes,
  asked: Wish,
  crowd: u8,
  ticks: [Bool; 3],
  moving: u8,
) {
  set_time_limit(2m)
  (db, now) = (hall_of(sizes, solid, wishes), HallTime { date: march(2), minute: 555 })
  need = asked.need([9, 2], Int(crowd) % 16 + 1)
  moving_id = "{moving % 12}"
  var weeks = List<Week>()
  for i, is_ticked in ticks {
    if is_ticked {
      weeks.push(Week { id: "new {i}", date: march(need.slot.date.day + 7 * i) })
    }
  }

  if weeks.is_empty() { weeks.push(Week { id: moving_id, date: need.slot.date }) }
  search = Search { need, weeks }
  others = db.bookings.all().to_list().filter(it => it.0 != weeks[0].id).map(it => it.1.reservation)

  (found, bookable) =
    (offers.offers_for(db, search, now), bookable_at(need.slot, db.plan, others, search))
  for week in weeks {
    accepted = subsets(db.plan.section_ids()).filter(room => is_accepted(db, need, week, room, now))
    expect accepted
      == bookable_at(need.slot, db.plan, others, Search { need, weeks: [week] }).map(it => it.room)
  }

  expect by_room(found.rooms) == by_room(with_none_to_spare(bookable))

  ranks = found.rooms.map(it => {
    (it.missed.size, it.room.size, it.room.sum(id => db.plan.section(id)?.capacity else 0))
  })

  expect ranks == ranks.sorted()

  is_hopeless = bookable_at(need.slot, db.plan, [], search).is_empty()
  expect (found.refusal is not none) == is_hopeless

  if is_hopeless {
    expect found.other_times.is_empty()
  } else {
    expect found.other_times == nearest_times(need.slot, slot => {
      bookable_at(slot, db.plan, others, search).any(it => it.missed.is_empty())
    })
  }
}

fn nearest_times(asked: Slot, has_every_date: fn(Slot) -> Bool) -> List<Slot> {
  if has_every_date(asked) { return [] }
  [-15, 15].filter_map(step => {
    List.filled_by(6, i => shift(asked, step * (i + 1))).first_where(it => has_every_date(it))
  })
}

// What could be booked in `hall_of`'s hours, at 09:15 on 2 March.
fn bookable_at(slot: Slot, floor: Plan, taken: [Reservation], search: Search) -> List<Offer> {
  first_start = if search.weeks.any(it => it.date == march(2)) { 555 } else { 540 }
  if slot.start < first_start or slot.end > 645 { return [] }
  bookable_rooms(floor, taken, Search { ..search, need: Need { ..search.need, slot } })
}

fn shift(slot: Slot, minutes: Int) -> Slot {
  Slot { ..slot, start: slot.start + minutes, end: slot.end + minutes }
}

fn is_accepted(db: State, need: Need, week: Week, room: [Text], now: HallTime) -> Bool {
  refusals.check_time_fit_and_clash(db, week.id, taking(room, need, week), now) catch _ {
    return false
  }

  true
}

// ## Moving several weeks

// The bookings in `hall_of` once some weeks have gone to the rooms that were picked for them.
fn calendar_after(db: State, search: Search, picks: [Room?]) -> Map<Text, Reservation> {
  var all = Map.of(db.bookings.all().to_list(), it => (it.0, it.1.reservation))
  for i, week in search.weeks {
    if picks[i] is some(room) { all[week.id] = taking(room, search.need, week) }
  }

  all
}

fn could_have(db: State, search: Search, picks: [Room?], at: Int, room: [Text]) -> Bool {
  week = search.weeks[at]
  calendar_after(db, search, picks).all((id, taken) => {
    id == week.id or not is_in_the_way(taken, taking(room, search.need, week), db.plan)
  })
}

fn can_be_made(db: State, search: Search, picks: [Room?]) -> Bool {
  for at, pick in picks {
    if pick is some(room) and not could_have(db, search, picks, at, room) { return false }
  }

  true
}

// The most of the weeks that have no room yet which could go to this one, trying every set of them.
fn most_that_can_join(db: State, search: Search, picks: [Room?], room: Room) -> Int {
  var most = 0
  for joining in subsets(search.weeks.map(it => Text(it.id))) {
    if joining.size <= most
        or search.weeks.any(it => joining.has(it.id) and pick_of(search, picks, it) is not none) {
      continue
    }

    joined_up = with_room(search, picks, joining, room)
    are_welcome = search.weeks.all(week => {
      not joining.has(week.id)
        or could_have(db, search, joined_up, search.weeks.find(week) else never, room)
    })

    if are_welcome { most = joining.size }
  }

  most
}

fn pick_of(search: Search, picks: [Room?], week: Week) -> Room? {
  picks[search.weeks.find(week) else never]
}

fn with_room(search: Search, picks: [Room?], ids: [Text], room: Room) -> List<Room?> {
  search.weeks.map(week => if ids.has(week.id) { some(room) } else { pick_of(search, picks, week) })
}

// The first four bookings are taken for a series. They're on any days, so some share a date.
fn move_in(db: State, asked: Wish, crowd: u8, shift_by: u8) -> Search {
  days = [7, -7, 0, 14][Int(shift_by) % 4]
  rows = db.bookings.all().to_list().filter(it => ["0", "1", "2", "3"].has(it.0))
  weeks =
    rows.map(it => Week { id: it.0, date: it.1.reservation.slot.date.plus_days(days) else never })
  var need = asked.need([9], Int(crowd) % 12 + 1)
  need.slot.end = min(need.slot.end + 15, 645)
  Search { need, weeks: weeks.sorted_by(it => it.date) }
}

fn snug_rooms(floor: Plan, people: Int) -> List<Room> {
  adequate = subsets(floor.sections.map(it => it.id)).filter(it => would_do(floor, it, people))
  adequate.filter(room => adequate.count(part => part.all(id => room.has(id))) == 1)
}

const in_february = HallTime { date: Date { year: 2027, month: 2, day: 1 }, minute: 0 }

test "a move's offers have as many dates as any choice of weeks could" (
  sizes: [u8; 6],
  wishes: [Wish; 8],
  asked: Wish,
  crowd: u8,
  shift_by: u8,
) {
  set_time_limit(2m)
  db = hall_of(sizes, [0, 11], wishes.map(it => it))
  search = move_in(db, asked, crowd, shift_by)
  nobody = List<Room?>.filled(search.weeks.size, none)
  found = offers.offers_for(db, search, in_february)
  counts = snug_rooms(db.plan, search.need.people)
    .map(room => (room, most_that_can_join(db, search, nobody, room)))
  expect found.rooms.map(it => (it.room, it.free.size)).sorted()
    == counts.filter(it => it.1 > 0).sorted()
  for offer in found.rooms {
    expect can_be_made(
      db,
      search,
      with_room(search, nobody, offer.free.map(it => Text(it.id)), offer.room),
    )
    expect offer.missed == search.weeks.filter(it => not offer.free.has(it))
  }

  if found.refusal is not none { return }
  expect found.other_times == nearest_times(search.need.slot, slot => {
    then = Search { ..search, need: Need { ..search.need, slot } }
    540 <= slot.start
      and slot.end <= 645
      and counts.any(it => most_that_can_join(db, then, nobody, it.0) == search.weeks.size)
  })
}

test "a confirmation lists just the rooms that are free, whatever has been picked" (
  sizes: [u8; 6],
  wishes: [Wish; 8],
  asked: Wish,
  crowd: u8,
  shift_by: u8,
  drawn: [u8?; 4],
) {
  set_time_limit(2m)
  db = hall_of(sizes, [0, 11], wishes.map(it => it))
  search = move_in(db, asked, crowd, shift_by)
  snug = snug_rooms(db.plan, search.need.people)
  if snug.is_empty() { return }
  chosen = snug[Int(asked.place) % snug.size]
  picks = drawn[..search.weeks.size].map(pick => pick.map(it => snug[Int(it) % snug.size]))

  checked = confirming.check_weeks(db, search, chosen, picks, in_february)
  for at, week in checked.weeks {
    is_missed = not could_have(db, search, picks, at, chosen)
    listed = snug.filter(room => is_missed or room == chosen or picks[at] == room)
    expect week.free_rooms.sorted()
      == listed.filter(room => could_have(db, search, picks, at, room)).sorted()
    is_lost = picks[at] is some(room) and not could_have(db, search, picks, at, room)
    expect week.problems.size == Int(is_missed) + Int(is_lost and picks[at] != chosen)
  }

  expect checked.freed.size == most_that_can_join(db, search, picks, chosen)
  if can_be_made(db, search, picks) {
    expect can_be_made(
      db,
      search,
      with_room(search, picks, checked.freed.map(it => Text(it.id)), chosen),
    )
  }
}

// ## On the server

type Purpose = book_once | book_three_weeks | move_the_latest
data Visit { wish: Wish, crowd: u8, purpose: Purpose }

test "a leader can take any room that's offered, and none if none is" (visits: [Visit; 8])
    with scenarios {
  set_time_limit(2m)
  play(() => {
    (_, ann, floor) = (keeper_of_sample(), joined("ann"), sample.floor_plan())
    var taken = List<Reservation>(), ids = List<Text>()
    for Visit { wish, crowd, purpose } in visits {
      is_move = purpose == :move_the_latest and not ids.is_empty()
      staying = taken.size - Int(is_move)
      need = wish.need([16, 2, 9], Int(crowd) % 100 + 1)
      weeks = List.filled_by(if purpose == :book_three_weeks { 3 } else { 1 }, i => Week {
        id: ids.get(staying) else "new {i}",
        date: march(need.slot.date.day + 7 * i),
      })

      search = Search { need, weeks }
      offered = ann.send(Server.offers.find(search)).rooms
      expect by_room(offered)
        == by_room(with_none_to_spare(bookable_rooms(floor, taken[..staying], search)))

      choices = if offered.is_empty() { bookable_rooms(floor, [], search) } else { offered }
      Offer { room, free, missed } = choices[Int(wish.place) % choices.size]
      wanted = need.in_room(room)
      if offered.is_empty() or not missed.is_empty() {
        expect ann.send(booking("Club", wanted, weeks.size)) fails e
          and e.message.contains("already has")
      }

      if offered.is_empty() { continue }
      if is_move {
        ann.send(Server.bookings.move(ids[staying], Seen.of(taken[staying]), wanted))
        taken[staying] = wanted
      } else {
        chosen = weeks.map(week => if free.has(week) { some(room) } else { none })
        ids += ann.send(Server.bookings.book(need, chosen, Details { title: "Club" }))
        taken += free.map(week => taking(room, need, week))
      }
    }

    entries = [2, 9, 16, 23, 30].flat_map(day => ann.send(Server.calendar.week(march(day))).entries)
    expect entries.size == taken.size
    for i, id in ids {
      expect entries.any(it => it.id == id and it.reservation == taken[i])
    }
  })
}
