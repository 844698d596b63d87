import ../share/grid { Area }
import ../share/plan { Section }

// Sections of one square each, in rows of `across`, with every wall folding.
pub fn chessboard(across: Int, capacities: [Int]) -> Plan {
  var board = Plan {}
  for i, capacity in capacities {
    area = Area { column: i % across + 1, row: i / across + 1, width: 1, depth: 1 }
    board.sections.push(Section { id: "{i}", name: "Section {i}", capacity, area })
  }

  board.folding_walls = board.shared_walls()
  board
}

pub fn subsets(ids: [Text]) -> List<Room> {
  var all: List<Room> = [[]]
  for id in ids { all += all.map(subset => subset + [id]) }
  all.filter(subset => not subset.is_empty())
}

// A room is one space if however it's cut in two, the cut crosses a folding wall.
pub fn would_do(board: Plan, room: [Text], people: Int) -> Bool {
  inner_walls = board.folding_walls.filter(wall => room.has(wall.one) and room.has(wall.other))
  board.sections.sum(it => if room.has(it.id) { it.capacity } else { 0 }) >= people
    and subsets(room).all(
      part => part.size == room.size
        or inner_walls.any(it => part.has(it.one) != part.has(it.other))
    )
}

test "the search agrees with trying every set of sections" (
  sizes: [u8; 6],
  solid: [u8; 2],
  taken: u8,
  crowd: u8,
) {
  var board = chessboard(3, sizes.map(size => Int(size) % 9 + 1))
  for wall in solid {
    if Int(wall) % 12 < board.folding_walls.size { _ = board.folding_walls.remove(Int(wall) % 12) }
  }

  usable = board.section_ids().filter(id => id != "{taken % 12}")
  people = Int(crowd) % 25 + 1
  adequate = subsets(usable).filter(room => would_do(board, room, people))
  expected = adequate.filter(room => subsets(room).count(part => adequate.has(part)) == 1)
  expect smallest_rooms(board, usable, people).sorted() == expected.sorted()
}

test "the largest hall can be searched, with every wall folding" {
  set_time_limit(2m)
  board = chessboard(4, [10; 16])
  expect smallest_rooms(board, board.section_ids(), 160) == [board.section_ids()]
}

test "a room that names one section a great many times is turned down at once" {
  floor = chessboard(4, [10; 16])
  ids = floor.section_ids()
  room = ids[..1] + List.filled(50_000, ids[15]) + ids[1..]
  for _ in 0..200 { expect not rooms.is_one_piece(floor, room) }
}
