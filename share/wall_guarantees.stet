// What a keeper who follows the list of walls to move is promised. Only proofs use this, and it
// calls none of the code that makes the list.
import ./clock { midnight }
import ./plan { Wall }
import ./reservation { Reservation }
import ./wall_moves { Move }

// The server sees to this.
pub spec fn has_no_double_booking(day: [Reservation]) -> Bool {
  every one in day {
    every other in day { one == other or never_meet(one, other) }
  }
}

// On one day, these two are never in the same section at once.
pub spec fn never_meet(one: Reservation, other: Reservation) -> Bool {
  one.slot.end <= other.slot.start
    or other.slot.end <= one.slot.start
    or every id in one.room { not other.room.has(id) }
}

// The wall is right for each of the day's bookings, and is closed when the day ends.
pub spec fn is_right_all_day(moves: [Move], wall: Wall, day: [Reservation]) -> Bool {
  not is_open_at(moves, wall, midnight)
    and every booked in day { is_right_for(moves, wall, booked) }
}

// When a booking begins, a wall inside its room is open, and one at its edge is closed. Neither may
// be moved until it ends.
pub spec fn is_right_for(moves: [Move], wall: Wall, booked: Reservation) -> Bool {
  sides_in(wall, booked) == 0
    or (is_open_at(moves, wall, booked.slot.start) == (sides_in(wall, booked) == 2)
      and every move in moves {
        move.wall != wall or latest(move) <= booked.slot.start or booked.slot.end <= earliest(move)
      })
}

pub spec fn sides_in(wall: Wall, booked: Reservation) -> Int {
  Int(booked.room.has(wall.one)) + Int(booked.room.has(wall.other))
}

// A move has opened the wall by then, and none has closed it since.
pub spec fn is_open_at(moves: [Move], wall: Wall, minute: Int) -> Bool {
  any opening in moves {
    opening.wall == wall and opening.opens and latest(opening) <= minute and every other in moves {
      other.wall != wall
        or other.opens
        or latest(other) < earliest(opening)
        or minute < latest(other)
    }
  }
}

// Working down the list never makes a move late, and a wall's moves can be made in no other order.
pub spec fn can_be_followed(moves: [Move]) -> Bool {
  every j, later in moves {
    every i in 0..=j {
      earliest(moves[i]) <= latest(later)
        and (moves[i].wall != later.wall or moves[i] == later or latest(moves[i]) < earliest(later))
    }
  }
}

pub spec fn earliest(move: Move) -> Int { move.after else 0 }

pub spec fn latest(move: Move) -> Int { move.due else midnight }
