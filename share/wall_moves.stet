// When the folding walls have to be moved in a day. They all begin and end it closed.
import ./clock { Minute }
import ./plan { Plan, Wall }
import ./reservation { Reservation }

// A wall can't move until the booking before has ended, at `after`, and has to be in place when the
// next begins, at `due`. Each is none if there's no such booking.
pub data Move { wall: Wall, opens: Bool, after: Minute?, due: Minute? }

// `day` has one day's reservations. The moves come in the order that they're needed.
pub fn moves_for(plan: Plan, day: [Reservation]) -> List<Move> {
  in_order = day.sorted_by(it => it.slot.start)
  moves = plan.folding_walls.flat_map(wall => moves_of(wall, in_order))
  moves.sorted_by(move => (move.due else move.after else 0, move.opens))
}

// A wall has to be open for a room that's on both sides of it, and closed for a room that's on one.
// While both sides are empty, it's left as it is.
fn moves_of(wall: Wall, in_order: [Reservation]) -> List<Move> {
  var moves = List<Move>(), is_open = false
  var busy_until: Minute? = none
  for next in in_order {
    if not next.room.has(wall.one) and not next.room.has(wall.other) { continue }
    if wall.is_inside(next.room) != is_open {
      is_open = not is_open
      moves.push(Move { wall, opens: is_open, after: busy_until, due: next.slot.start })
    }

    if next.slot.end > (busy_until else 0) { busy_until = next.slot.end }
  }

  if is_open {
    moves.push(Move { wall, opens: false, after: busy_until, due: none })
  }

  moves
}
