import ./reservation { reserve }
import ./rooms { row_of_four }
import ./slot { hours }

fn a_to_b(opens: Bool, after: Minute?, due: Minute?) -> Move {
  Move { wall: Wall { one: "a", other: "b" }, opens, after, due }
}

test "nothing moves for single sections" {
  expect moves_for(row_of_four(), [reserve("a"), reserve("b")]).is_empty()
}

test "a wall stays open between two rooms that need it open" {
  day = [
    reserve("a b", slot: hours(15, 16)),
    reserve("c", slot: hours(12, 13)),
    reserve("a b", slot: hours(9, 10)),
  ]
  expect moves_for(row_of_four(), day) == [a_to_b(true, none, 9 * 60), a_to_b(false, 16 * 60, none)]
}

test "a wall opens once both sides are empty, and closes for a room on one side" {
  day = [
    reserve("a", slot: hours(8, 12)),
    reserve("b", slot: hours(9, 10)),
    reserve("a b", slot: hours(13, 14)),
    reserve("b", slot: hours(16, 17)),
  ]
  expect moves_for(row_of_four(), day)
    == [a_to_b(true, 12 * 60, 13 * 60), a_to_b(false, 14 * 60, 16 * 60)]
}
