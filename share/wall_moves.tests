import ./reservation { reserve }
import ./rooms { row_of_four }
import ./slot { hours }

fn a_to_b(opens: Bool, after: Minute?, due: Minute?) -> Move {
  Move { wall: Wall { one: "a", other: "b" }, opens, after, due }
}

test "nothing moves for single sections" {
  expect moves_for(row_of_four(), [reserve("a"), reserve("b")]).is_empty()
}

test "a wall stays open between two rooms that need it open" {
  day = [
    reserve("a b", slot: hours(15, 16)),
    reserve("c", slot: hours(12, 13)),
    reserve("a b", slot: hours(9, 10)),
  ]
  expect moves_for(row_of_four(), day) == [a_to_b(true, none, 9 * 60), a_to_b(false, 16 * 60, none)]
}

test "a wall opens once both sides are empty, and closes for a room on one side" {
  day = [
    reserve("a", slot: hours(8, 12)),
    reserve("b", slot: hours(9, 10)),
    reserve("a b", slot: hours(13, 14)),
    reserve("b", slot: hours(16, 17)),
  ]
  expect moves_for(row_of_four(), day)
    == [a_to_b(true, 12 * 60, 13 * 60), a_to_b(false, 14 * 60, 16 * 60)]
}

// ## On any day

type Wishes = List<(u8, u8, u8)> where it.size <= 24

// Grants each wish, for a room and some hours, unless an earlier one has taken a section of it.
fn day_of(wishes: Wishes) -> List<Reservation> {
  choices: [Str] = ["a b", "a", "b", "c b", "a b c", "c", "d"]
  var day = List<Reservation>()
  for (room, hour, length) in wishes {
    start = Int(hour) % 24
    slot = hours(start, min(start + Int(length) % 5 + 1, 24))
    wish = reserve(choices[Int(room) % choices.size], slot: slot)
    if every at in slot.start / 60..slot.end / 60 {
      wish.room.all(id => occupant(day, id, at) is none)
    } {
      day.push(wish)
    }
  }

  day
}

fn occupant(day: [Reservation], section_id: Str, hour: Int) -> Int? {
  day.find_where(it => it.room.has(section_id) and it.slot.start <= hour * 60 < it.slot.end)
}

type Pace = as_soon_as_allowed | at_the_last_minute

test "a keeper who works down the list has every wall right, all day" (wishes: Wishes, pace: Pace) {
  (day, walls) = (day_of(wishes), row_of_four().folding_walls)
  var to_do = moves_for(row_of_four(), day), open_walls = List<Wall>()
  for hour in 0..=24 {
    while to_do.first() is some(next) {
      earliest = next.after else 0
      if hour * 60 < if pace == :as_soon_as_allowed { earliest } else { next.due else earliest } {
        break
      }

      move = to_do.remove(0)
      expect (move.after else 0) <= hour * 60 <= (move.due else 1440)
      expect move.opens != open_walls.has(move.wall)
      if move.opens { open_walls.push(move.wall) } else { open_walls.retain(it => it != move.wall) }
    }

    for wall in walls {
      (one, other) = (occupant(day, wall.one, hour), occupant(day, wall.other, hour))
      if one is not none or other is not none { expect open_walls.has(wall) == (one == other) }
    }
  }

  expect to_do.is_empty() and open_walls.is_empty()
}

test "a move is given all the time that its wall stands between empty sections" (wishes: Wishes) {
  day = day_of(wishes)
  moves = moves_for(row_of_four(), day)
  for move in moves {
    sides = [move.wall.one, move.wall.other]
    in_use = List.filled_by(24, hour => sides.any(id => occupant(day, id, hour) is not none))
    expect not in_use[(move.after else 0) / 60..(move.due else 1440) / 60].has(true)
    if move.after is some(after) { expect in_use[after / 60 - 1] }
    if move.due is some(due) { expect in_use[due / 60] }
    expect moves.count(it => it.wall == move.wall and it.due == move.due) == 1
  }
}
