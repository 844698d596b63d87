import ./grid { Area }

// Four sections in a row, which hold 10, 20, 30 and 40. Only the last wall is solid: a ~ b ~ c | d.
pub fn row_of_four() -> Plan {
  var row = Plan { folding_walls: [Wall { one: "a", other: "b" }, Wall { one: "c", other: "b" }] }
  for i, id in ["a", "b", "c", "d"] {
    area = Area { column: i + 1, row: 1, width: 1, depth: 1 }
    row.sections.push(Section { id, name: id, capacity: 10 * (i + 1), area })
  }

  row
}

// "a b" is the room that's made of a and b.
pub fn room_of(ids: Str) -> Room { ids.words().list().map(id => Text(id)) }

test "only folding walls join sections into a room" {
  expect is_one_piece(row_of_four(), room_of(each("d", "a b", "c b", "a c b")))
  expect not is_one_piece(row_of_four(), room_of(each("", "a c", "c d", "a a", "a b a", "z")))
}

test "a room holds what its sections do, and opens only the walls inside it" {
  expect capacity(row_of_four(), room_of("b c")) == 50
  expect walls_to_open(row_of_four(), room_of("b c")) == [Wall { one: "c", other: "b" }]
}
