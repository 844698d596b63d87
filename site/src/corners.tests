// Makes these motions along the top row, each in its column. Returns the first and last columns
// that end up marked, and whether the marking is finished.
fn marked_by(pointer: Pointer, motions: [(Motion, Int)]) -> (Int, Int, Bool)? {
  var marking = Marking.idle
  var area: Area? = none
  for (motion, column) in motions {
    (next, marked) = marking.after(pointer, motion, Area { column, row: 1, width: 1, depth: 1 })
    marking = next
    if marked is not none { area = marked }
  }

  area.map(it => (it.column, it.right() - 1, marking is :idle))
}

test "a mouse drags from corner to corner, or clicks each" {
  expect marked_by(:mouse, [(:down, 5), (:move, 2), (:up, 2), (:move, 9)]) == (2, 5, true)
  expect marked_by(:mouse, [(:down, 5), (:up, 5), (:click, 5), (:move, 7)]) == (5, 7, false)
  expect marked_by(:mouse, [(:down, 5), (:up, 5), (:down, 7), (:move, 8), (:up, 8)]) == (5, 8, true)
  expect marked_by(:mouse, [(:down, 5), (:up, 5), (:down, 5), (:up, 5)]) == (5, 5, true)
}

test "a finger marks only by its taps" {
  expect marked_by(:finger, [(:down, 5), (:move, 2), (:up, 2)]) is none
  expect marked_by(:finger, [(:click, 5), (:down, 9), (:move, 8), (:up, 8)]) == (5, 5, false)
  expect marked_by(:finger, [(:click, 5), (:click, 2)]) == (2, 5, true)
}
