// Changing a booking together with its later weeks. In each call, `seen` is those weeks as they
// were shown.
import calls { Edit, Seen }
import server/backend { Now, User }
import ../share/clock { HallTime }
import ../share/reservation { Need }
import ../share/term { Placing, Week, WeeklyRooms }
import ./access
import ./bookings { Details, Noted }
import ./calendar { is_among_weeks }
import ./guarantees { is_moved, may_all_be_placed }
import ./placing_proofs
import ./refusals
import ./state { Booking, State }

// Each later week gets the title or the note only if that's one that the leader changed.
export mutation describe(
  user: User,
  edit db: State,
  now: Now,
  id: Text,
  seen: Seen<List<Noted>>,
  change: Edit<Details>,
) -> Details {
  claim if succeeds { leaves_the_rest(old db, db, id) }

  // A week keeps all but its title, and that too unless the first week's was changed.
  claim if succeeds {
    every week_id: Text {
      if is_among_weeks(old db, week_id, id) and (old db).bookings.row(week_id) is some(was) {
        is_renamed = (old db).bookings.row(id)?.title != result.title
        db.bookings.row(week_id)
          == if is_renamed { Booking { ..was, title: result.title } } else { was }
      }
    }
  }

  claim if succeeds and bookings.note_for(old db, user, id) == result.note {
    identical(db.notes, (old db).notes)
  }

  // It never passes for done while a later week has been given nothing.
  claim if succeeds {
    every later_id: Text {
      if calendar.is_later_week(old db, later_id, id) {
        (db.bookings.row(later_id)?.title == result.title
            and (old db).bookings.row(id)?.title != result.title)
          or bookings.note_for(old db, user, id) != result.note
      }
    }
  }

  hall_time = db.hall_time(now)
  weeks = bookings.noted_weeks(db, user, id, access.booking(db, user, id, :describe, hall_time))
  seen.check_unchanged(weeks)
  first = Details { title: weeks[0].entry.title, note: weeks[0].note }
  details = change.over(first)
  if details == first and weeks.size > 1 {
    fail calls.invalid(
      "You haven't changed anything, so there's nothing to copy. To pass on an earlier change, edit the next week instead."
    )
  }

  for at, week in weeks {
    invariant every i, it in weeks {
      (old db).bookings.row(it.entry.id) is some(was)
        and db.bookings.row(it.entry.id)
          == if i < at and details.title != first.title {
            Booking { ..was, title: details.title }
          } else {
            was
          }
    }

    week_id = week.entry.id
    saved = access.booking(db, user, week_id, :describe, hall_time)
    if details.title != first.title {
      db.bookings.put(week_id, Booking { ..saved, title: details.title })
    }

    if details.note != first.note { bookings.save_note(edit db, user, week_id, details.note) }
  }

  details
}

// Moves every week that has a room, or none of them. The first goes to the date of `need`, and the
// others shift as far. A week that has no room stays as it is.
export mutation move(
  user: User,
  edit db: State,
  now: Now,
  id: Text,
  seen: Seen<List<Noted>>,
  need: Need,
  rooms: WeeklyRooms,
) {
  claim if succeeds {
    leaves_the_rest(old db, db, id) and identical(db.notes, (old db).notes)
  }

  // What's saved is what was confirmed, and nothing more.
  claim if succeeds {
    rooms.size == seen.value.size and has_moved(old db, db, moves_of(seen.value, need, rooms))
  }

  // Weeks that land on one date don't clash, with each other or with one that stays.
  claim if succeeds { placing_proofs.places_only_good_neighbors(old db, db) }

  // Its leader can move them until its first quarter hour is over, if they've seen them as they
  // are, and the calendar that's left would break no rule.
  spec clock = (old db).hall_time(now)
  claim succeeds
    == (is_movable(old db, user, id, clock)
      and (old db).bookings.row(id) is some(first)
      and seen.value == bookings.noted_weeks(old db, user, id, first)
      and rooms.size == seen.value.size
      and moves_of(seen.value, need, rooms).size > 0
      and are_movable(old db, user, moves_of(seen.value, need, rooms), clock)
      and may_all_be_placed(old db, moves_of(seen.value, need, rooms), clock))

  hall_time = db.hall_time(now)
  weeks = bookings.noted_weeks(db, user, id, access.booking(db, user, id, :move, hall_time))
  seen.check_unchanged(weeks)
  if rooms.size != weeks.size { fail calls.invalid("Those rooms don't fit its weeks.") }
  moves = moves_of(weeks, need, rooms)
  if moves.is_empty() { fail calls.invalid("Give at least one date a room.") }
  make_moves(edit db, user, moves, hall_time)
  proof moves_are_good_neighbors(old db, db, moves)
  prove db.hall_time(now) == hall_time  // The rules read the clock again.
}

fn moves_of(weeks: [Noted], need: Need, rooms: WeeklyRooms) -> List<Placing> {
  require weeks.size == rooms.size
  claim if weeks.all_distinct(it => it.entry.id) { result.all_distinct(it => it.id) }

  // Just the weeks that have a room move, each by as many days as the first would.
  claim result.size == rooms.count(it => it is not none)
  claim every move in result {
    any i, week in weeks { rooms[i] is not none and week.entry.id == move.id }
  }

  claim every i, week in weeks {
    days = need.slot.date.day_number() - weeks[0].entry.reservation.slot.date.day_number()
    if rooms[i] is some(room) and week.entry.reservation.slot.date.plus_days(days) is some(date) {
      result.has(Placing { id: week.entry.id, reservation: need.on(date).in_room(room) })
    }
  }

  now_on = weeks.map(it => Week { id: it.entry.id, date: it.entry.reservation.slot.date })
  term.placings(need, term.shifted(now_on, need.slot.date), rooms)
}

// A refusal names its date even if just one week moves, since the confirmation lists the others
// too.
fn make_moves(edit db: State, user: User, moves: [Placing], now: HallTime) {
  proved require moves.all_distinct(it => it.id)
  claim succeeds
    == (are_movable(old db, user, moves, now) and may_all_be_placed(old db, moves, now))
  claim if succeeds {
    has_moved(old db, db, moves) and only_bookings_differ(old db, db)
  }

  claim if succeeds {
    every move in moves { guarantees.may_be_booked(db, move.id, move.reservation, now) }
  }

  for at, move in moves {
    invariant only_bookings_differ(old db, db) and has_moved(old db, db, moves[..at])
    invariant are_movable(old db, user, moves[..at], now)
    invariant every it in moves[..at] {
      refusals.time_or_fit_problem(old db, it.reservation, now) is none
    }

    prove not is_moved(moves[..at], move.id)
    saved = access.booking(db, user, move.id, :move, now)
    if refusals.time_or_fit_problem(db, move.reservation, now) is some(problem) {
      fail calls.invalid(refusals.dated(move.reservation.slot.date, problem))
    }

    db.bookings.put(move.id, Booking { ..saved, reservation: move.reservation })
  }

  // Only now is the calendar as the move would leave it. A refusal undoes all of that.
  prove every move in moves {
    guarantees.bothers_nobody(db, move.id, move.reservation)
      == guarantees.bothers_nobody_after(old db, moves, move)
  } by {
    the_calendar_is_as_foreseen(old db, db, moves, move)
  }

  prove every move in moves {
    guarantees.is_in_the_year_ahead(move.reservation.slot, now)
      and guarantees.is_housed(move.reservation, db.plan, db.settings)
  }

  for at, move in moves {
    invariant every it in moves[..at] { guarantees.bothers_nobody(db, it.id, it.reservation) }

    if refusals.clash_problem(db, move.id, move.reservation) is some(problem) {
      fail calls.invalid(problem)
    }
  }

  prove every move in moves { guarantees.bothers_nobody(db, move.id, move.reservation) }
  prove every move in moves { guarantees.may_be_placed(old db, moves, move, now) }
}

proof fn the_calendar_is_as_foreseen(before: State, after: State, moves: [Placing], move: Placing) {
  require has_moved(before, after, moves) and after.plan == before.plan
  claim guarantees.bothers_nobody(after, move.id, move.reservation)
    == guarantees.bothers_nobody_after(before, moves, move)
}

proof fn moves_are_good_neighbors(before: State, after: State, moves: [Placing]) {
  require has_moved(before, after, moves)
  require every move in moves { guarantees.bothers_nobody(after, move.id, move.reservation) }
  claim placing_proofs.places_only_good_neighbors(before, after)
}

spec fn only_bookings_differ(before: State, after: State) -> Bool {
  identical(after, State { ..before, bookings: after.bookings })
}

// Each is this leader's, and its first quarter hour isn't over.
spec fn are_movable(db: State, user: User, moves: [Placing], now: HallTime) -> Bool {
  every move in moves { is_movable(db, user, move.id, now) }
}

spec fn is_movable(db: State, user: User, id: Str, now: HallTime) -> Bool {
  db.bookings.row(id) is some(was)
    and was.leader_id == user.id
    and not was.reservation.slot.began_before(now)
}

// Each of these has its new place, with its leader, title and series. No other booking has changed.
spec fn has_moved(before: State, after: State, moves: [Placing]) -> Bool {
  (every move in moves {
    before.bookings.row(move.id) is some(was)
      and after.bookings.row(move.id) == Booking { ..was, reservation: move.reservation }
  })
    and every id: Text {
      is_moved(moves, id) or after.bookings.row(id) == before.bookings.row(id)
    }
}

// No earlier week and no other series is touched, and nor are their notes.
spec fn leaves_the_rest(before: State, after: State, first_id: Str) -> Bool {
  every id: Text {
    is_among_weeks(before, id, first_id) or guarantees.is_untouched(before, after, id)
  }
}
