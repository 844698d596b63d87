// When the folding walls have to be moved in a day. They all begin and end it closed.
import ./clock { Minute }
import ./plan { Plan, Wall }
import ./reservation { Reservation }
import ./wall_guarantees {
  can_be_followed, earliest, has_no_double_booking, is_open_at, is_right_all_day, is_right_for,
  latest, sides_in,
}

// A wall can't move until the booking before has ended, at `after`, and has to be in place when the
// next begins, at `due`. Each is none if there's no such booking.
pub data Move { wall: Wall, opens: Bool, after: Minute?, due: Minute? }

// `day` has one day's reservations. The moves come in the order that they're needed.
pub fn moves_for(plan: Plan, day: [Reservation]) -> List<Move> {
  claim if has_no_double_booking(day) { can_be_followed(result) }
  claim if has_no_double_booking(day) {
    every wall in plan.folding_walls { is_right_all_day(result, wall, day) }
  }

  claim every move in result { plan.folding_walls.has(move.wall) }

  in_order = day.sorted_by(it => it.slot.start)
  moves = plan.folding_walls.flat_map(wall => moves_of(wall, in_order))
  listed = moves.sorted_by(move => (move.due else move.after else 0, move.opens))

  // The list has each wall's own moves, and no others.
  prove every move in listed {
    plan.folding_walls.has(move.wall) and moves_of(move.wall, in_order).has(move)
  }

  prove every wall in plan.folding_walls {
    every move in moves_of(wall, in_order) { listed.has(move) }
  }

  prove if has_no_double_booking(day) { has_no_double_booking(in_order) }
  prove every wall in plan.folding_walls {
    if has_no_double_booking(day) { is_right_all_day(listed, wall, in_order) }
  } by {
    other_walls_make_no_difference(moves_of(wall, in_order), listed, wall, in_order)
  }

  prove if has_no_double_booking(day) { are_apart(listed) }
  listed
}

// A wall has to be open for a room that's on both sides of it, and closed for a room that's on one.
// While both sides are empty, it's left as it is.
fn moves_of(wall: Wall, in_order: [Reservation]) -> List<Move> {
  proved require every j, later in in_order {
    every i in 0..j { in_order[i].slot.start <= later.slot.start }
  }

  claim every move in result { move.wall == wall }
  claim if has_no_double_booking(in_order) { are_apart(result) }
  claim if has_no_double_booking(in_order) { is_right_all_day(result, wall, in_order) }

  var moves = List<Move>(), is_open = false
  var busy_until: Minute? = none
  for at, next in in_order {
    invariant every move in moves { move.wall == wall and latest(move) < (busy_until else 0) }
    invariant every move in moves {
      every later in in_order[at..] { latest(move) <= later.slot.start }
    }

    invariant every done in in_order[..at] {
      sides_in(wall, done) == 0 or done.slot.end <= (busy_until else 0)
    }

    // A booking that needs the wall moved shares a section with those before it, so it comes later.
    invariant if has_no_double_booking(in_order) {
      every later in in_order[at..] {
        if sides_in(wall, later) == (if is_open { 1 } else { 2 }) {
          (busy_until else 0) <= later.slot.start
        }
      }
    }

    invariant if has_no_double_booking(in_order) { are_apart(moves) }
    invariant if has_no_double_booking(in_order) {
      is_open == is_open_at(moves, wall, clock.midnight)
    }

    invariant if has_no_double_booking(in_order) {
      every done in in_order[..at] { is_right_for(moves, wall, done) }
    }

    if not next.room.has(wall.one) and not next.room.has(wall.other) { continue }
    if wall.is_inside(next.room) != is_open {
      is_open = not is_open
      moves.push(Move { wall, opens: is_open, after: busy_until, due: next.slot.start })
    }

    if next.slot.end > (busy_until else 0) { busy_until = next.slot.end }
  }

  if is_open {
    moves.push(Move { wall, opens: false, after: busy_until, due: none })
  }

  moves
}

// Whether a wall is open at this time, if its moves have been made. It's none while there's one
// that may be made now or later.
pub fn should_be_open(moves: [Move], wall: Wall, minute: Minute) -> Bool? {
  claim (result is none) == any move in moves {
    move.wall == wall and earliest(move) <= minute < latest(move)
  }

  claim if can_be_followed(moves) and result is some(is_open) {
    is_open == is_open_at(moves, wall, minute)
  }

  begun = moves.filter(move => move.wall == wall and (move.after else 0) <= minute)
  if begun.any(move => minute < (move.due else clock.midnight)) { return none }
  begun.last()?.opens else false
}

// Each of a wall's moves has a stretch of time to itself.
spec fn are_apart(moves: [Move]) -> Bool {
  every one in moves {
    earliest(one) <= latest(one) and every other in moves {
      one.wall != other.wall
        or one == other
        or latest(one) < earliest(other)
        or latest(other) < earliest(one)
    }
  }
}

proof fn other_walls_make_no_difference(own: [Move], all: [Move], wall: Wall, day: [Reservation]) {
  require every move in own { all.has(move) }
  require every move in all { move.wall != wall or own.has(move) }
  require is_right_all_day(own, wall, day)
  claim is_right_all_day(all, wall, day)
}
