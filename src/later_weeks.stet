// Changing a booking together with its later weeks. In each call, `seen` is those weeks as they
// were shown.
import calls { Edit, Seen }
import server/backend { Now, User }
import ../share/reservation { Need }
import ../share/term { Placing, Week, WeeklyRooms }
import ./access
import ./bookings { Details, Noted }
import ./calendar { is_later_week }
import ./guarantees { is_moved }
import ./refusals
import ./state { Booking, State }

// Each later week gets the title or the note only if that's one that the leader changed.
export mutation describe(
  user: User,
  edit db: State,
  now: Now,
  id: Text,
  seen: Seen<List<Noted>>,
  change: Edit<Details>,
) -> Details {
  claim if succeeds { leaves_the_rest(old db, db, id) }

  // A week keeps all but its title, and that too unless the first week's was changed.
  claim if succeeds {
    every week_id: Text {
      if is_among_weeks(old db, week_id, id) and (old db).bookings.row(week_id) is some(was) {
        is_renamed = (old db).bookings.row(id)?.title != result.title
        db.bookings.row(week_id)
          == if is_renamed { Booking { ..was, title: result.title } } else { was }
      }
    }
  }

  claim if succeeds and bookings.note_for(old db, user, id) == result.note {
    identical(db.notes, (old db).notes)
  }

  hall_time = db.hall_time(now)
  weeks = bookings.noted_weeks(db, user, id, access.booking(db, user, id, :describe, hall_time))
  seen.check_unchanged(weeks)
  first = Details { title: weeks[0].entry.title, note: weeks[0].note }
  details = change.over(first)
  for week in weeks {
    week_id = week.entry.id
    saved = access.booking(db, user, week_id, :describe, hall_time)
    if details.title != first.title {
      db.bookings.put(week_id, Booking { ..saved, title: details.title })
    }

    if details.note != first.note { bookings.save_note(edit db, user, week_id, details.note) }
  }

  details
}

// Moves every week that has a room, or none of them. The first goes to the date of `need`, and the
// others shift as far. A week that has no room stays as it is.
export mutation move(
  user: User,
  edit db: State,
  now: Now,
  id: Text,
  seen: Seen<List<Noted>>,
  need: Need,
  rooms: WeeklyRooms,
) {
  claim if succeeds {
    leaves_the_rest(old db, db, id) and identical(db.notes, (old db).notes)
  }

  // What's saved is what was confirmed, and nothing more.
  claim if succeeds {
    rooms.size == seen.value.size and has_moved(old db, db, moves_of(seen.value, need, rooms))
  }

  hall_time = db.hall_time(now)
  weeks = bookings.noted_weeks(db, user, id, access.booking(db, user, id, :move, hall_time))
  seen.check_unchanged(weeks)
  if rooms.size != weeks.size { fail calls.invalid("Those rooms don't fit its weeks.") }
  moves = moves_of(weeks, need, rooms)
  if moves.is_empty() { fail calls.invalid("Give at least one date a room.") }
  for move in moves {
    saved = access.booking(db, user, move.id, :move, hall_time)
    refusals.check_alone(db, move.reservation, hall_time, is_weekly: true)
    db.bookings.put(move.id, Booking { ..saved, reservation: move.reservation })
  }

  // Only now is the calendar as the move would leave it. A refusal undoes all of that.
  for move in moves { refusals.check_neighbors(db, move.id, move.reservation) }
}

fn moves_of(weeks: [Noted], need: Need, rooms: WeeklyRooms) -> List<Placing> {
  now_on = weeks.map(it => Week { id: it.entry.id, date: it.entry.reservation.slot.date })
  term.placings(need, term.shifted(now_on, need.slot.date), rooms)
}

// Each of these has its new place, with its leader, title and series. No other booking has changed.
spec fn has_moved(before: State, after: State, moves: [Placing]) -> Bool {
  (every move in moves {
    before.bookings.row(move.id) is some(was)
      and after.bookings.row(move.id) == Booking { ..was, reservation: move.reservation }
  })
    and every id: Text {
      is_moved(moves, id) or after.bookings.row(id) == before.bookings.row(id)
    }
}

spec fn is_among_weeks(db: State, id: Str, first_id: Str) -> Bool {
  id == first_id or is_later_week(db, id, first_id)
}

// No earlier week and no other series is touched, and nor are their notes.
spec fn leaves_the_rest(before: State, after: State, first_id: Str) -> Bool {
  every id: Text {
    is_among_weeks(before, id, first_id) or guarantees.is_untouched(before, after, id)
  }
}
