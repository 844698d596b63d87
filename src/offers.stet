// Answers a leader who asks where their group could meet.
import server/backend { Now, User }
import ../share/clock { HallTime, quarters }
import ../share/plan { Plan, max_sections }
import ../share/reservation { Clash, Need, Noise }
import ../share/room_shape { is_room, is_within, seats }
import ../share/rooms { Room }
import ../share/slot { Slot }
import ../share/term { Search, Week }
import ./guarantees { is_in_the_year_ahead, may_all_be_placed, may_be_booked }
import ./offer_proofs
import ./openings { Opening, Openings }
import ./refusals
import ./room_search
import ./state { State }

// That's enough for every single section to be offered.
pub const max_offers = max_sections

pub data Offer { room: Room, free: List<Week>, missed: List<Week> }

// A section that the group can't have on some date, and the first booking that rules it out.
pub data Blocked { key section_id: Text, clash: Clash, title: Text, noise: Noise, slot: Slot }

pub data Offers {
  rooms: List<Offer> = [],
  blocked: List<Blocked> = [],
  other_times: List<Slot> = [],  // If no room has every date, these are the nearest when one does.
  refusal: Text? = none,         // Why even an empty hall would have nothing to offer.
}

export query find(_user: User, db: State, now: Now, search: Search) -> Offers {
  offers_for(db, search, db.hall_time(now))
}

pub fn offers_for(db: State, search: Search, now: HallTime) -> Offers {
  // An offer's dates can all be had at once, with the weeks that it misses staying where they are.
  claim every offer in result.rooms {
    offer.free.size > 0
      and may_all_be_placed(
        db,
        offer.free.map(week => week.placed_in(offer.room, search.need)),
        now,
      )
  }

  // Unless a date is refused, something is offered if any room could be had in any week.
  claim if every week in search.weeks {
    is_in_the_year_ahead(search.need.on(week.date).slot, now)
  } {
    every room: Room {
      every week in search.weeks {
        if may_be_booked(db, week.id, week.placed_in(room, search.need).reservation, now) {
          not result.rooms.is_empty()
        }
      }
    }
  }

  refusal = date_problem(db, search, now) else size_problem(db, search)
  if refusal is not none { return Offers { refusal } }

  left = openings.for_search(db, search, [])
  found = best_offers(db, search, left)
  prove every offer in found {
    may_all_be_placed(db, offer.free.map(week => week.placed_in(offer.room, search.need)), now)
  } by {
    offer_proofs.shared_weeks_may_be_placed(db, search, offer.room, offer.free, now)
  }

  is_whole = found.any(it => it.missed.is_empty())
  Offers {
    rooms: found,
    blocked: db.plan.section_ids().filter_map(id => blocker(db.plan, search.need, left.days, id)),
    other_times: if is_whole { [] } else { nearest_times(db, search.need, left.days, now) },
  }
}

fn date_problem(db: State, search: Search, now: HallTime) -> Text? {
  claim (result is none)
    == (search.weeks.size > 0
      and db.settings.is_open_for(search.need.slot)
      and every week in search.weeks { is_in_the_year_ahead(search.need.on(week.date).slot, now) })

  if search.weeks.is_empty() { return "Tick at least one date." }
  for week in search.weeks {
    problem = refusals.time_problem(db, search.need.on(week.date).slot, now) else continue
    would_unticking_help = search.weeks.size > 1 and db.settings.is_open_for(search.need.slot)
    return if would_unticking_help { refusals.dated(week.date, problem) } else { problem }
  }

  none
}

fn size_problem(db: State, search: Search) -> Text? {
  claim every room: Room {
    if is_room(db.plan, room) and seats(db.plan, room) >= search.need.people { result is none }
  }

  ids = db.plan.section_ids()
  most = ids.map(id => room_search.most_people(db.plan, ids, id)).max()
    else return "The keeper hasn't drawn the floor plan yet."
  if search.need.people > most { "The hall's largest room holds {most}." } else { none }
}

fn best_offers(db: State, search: Search, left: Openings) -> List<Offer> {
  proved require offer_proofs.describes(left, db, search, [])
  claim every offer in result {
    is_room(db.plan, offer.room)
      and seats(db.plan, offer.room) >= search.need.people
      and offer.free.size > 0
      and offer_proofs.can_share(db, search, offer.room, offer.free)
  }

  claim every room: Room {
    if is_room(db.plan, room)
        and seats(db.plan, room) >= search.need.people
        and offer_proofs.has_a_week(db, search, room) {
      not result.is_empty()
    }
  }

  usable = db.plan.section_ids().filter(id => left.days.any(day => day.usable.has(id)))
  smallest = room_search.smallest_rooms(db.plan, usable, search.need.people)
  all = smallest.map(room => offer_of(db, search, left, room))
  prove every room: Room {
    if is_room(db.plan, room)
        and seats(db.plan, room) >= search.need.people
        and offer_proofs.has_a_week(db, search, room) {
      any offer in all { offer.free.size > 0 }
    }
  } by {
    offer_proofs.a_room_with_a_week_is_usable(left, db, search, room)
    prove room_search.suits(db.plan, usable, search.need.people, room)
    prove every i, part in smallest {
      if is_within(part, room) { all[i].free.size > 0 }
    } by {
      offer_proofs.a_part_has_the_weeks_of_the_whole(db, search, part, room)
    }
  }

  // The sort is stable, so rooms that have as many dates stay smallest first.
  var best = all.filter(it => it.free.size > 0).sorted_by(it => it.missed.size)
  best.truncate(max_offers)
  best
}

fn offer_of(db: State, search: Search, left: Openings, room: Room) -> Offer {
  proved require offer_proofs.describes(left, db, search, []) and is_room(db.plan, room)
  claim result.room == room and offer_proofs.can_share(db, search, room, result.free)
  claim if offer_proofs.has_a_week(db, search, room) { result.free.size > 0 }
  claim every week in search.weeks { result.free.has(week) != result.missed.has(week) }

  free = left.free_weeks(room)
  proof offer_proofs.turns_are_fair(left, db, search, room, free)
  Offer { room, missed: search.weeks.filter(week => not free.has(week)), free }
}

fn blocker(plan: Plan, need: Need, days: [Opening], section_id: Str) -> Blocked? {
  day = try days.first_where(it => not it.usable.has(section_id))
  wanted = need.on(day.week.date).in_room([section_id])
  (other, clash) = try openings.first_obstacle(plan, day.others, wanted)
  taken = other.reservation
  Blocked { section_id, clash, title: other.title, noise: taken.noise, slot: taken.slot }
}

// The latest earlier hours and the first later ones at which a room is free on every date.
fn nearest_times(db: State, need: Need, days: [Opening], now: HallTime) -> List<Slot> {
  // Two weeks that land on one date can't share a room at any time.
  if Set.of(days.map(day => day.week.date)).size < days.size { return [] }

  (asked, length) = (need.slot, need.slot.end - need.slot.start)
  starts = quarters(db.settings.opens, db.settings.closes - length)
  slots = starts.map(start => Slot { date: asked.date, start, end: start + length })
  sides = [
    slots.filter(it => it.start < asked.start).reversed(),
    slots.filter(it => it.start > asked.start),
  ]
  sides.filter_map(side => {
    side.first_where(slot => has_free_room(db.plan, Need { ..need, slot }, days, now))
  })
}

fn has_free_room(plan: Plan, need: Need, days: [Opening], now: HallTime) -> Bool {
  if days.any(day => need.on(day.week.date).slot.began_before(now)) { return false }
  usable = plan.section_ids().filter(id => {
    days.all(day => openings.is_clear(plan, day.others, need.on(day.week.date).in_room([id])))
  })

  usable.any(id => room_search.most_people(plan, usable, id) >= need.people)
}
