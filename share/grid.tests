fn Area.covers(self, column: Int, row: Int) -> Bool {
  @column <= column < @column + @width and @row <= row < @row + @depth
}

test "overlaps and borders agree with counting squares" {
  fixed = Area { column: 3, row: 3, width: 3, depth: 2 }
  moved = Area { column: each(1..=7), row: each(1..=6), width: each(1, 2, 5), depth: each(1, 2, 4) }
  var shared = 0, beside = 0, above_or_below = 0
  for column in 3..=5 {
    for row in 3..=4 {
      if moved.covers(column, row) { shared += 1 }
      beside += [-1, 1].count(step => moved.covers(column + step, row))
      above_or_below += [-1, 1].count(step => moved.covers(column, row + step))
    }
  }

  expect fixed.overlaps(moved) == (shared > 0)
  border = fixed.border_with(moved)
  expect border == moved.border_with(fixed)
  expect (border?.length else 0) == if shared > 0 { 0 } else { beside + above_or_below }
  if border is some(line) { expect line.runs_down == (beside > 0) }
}
