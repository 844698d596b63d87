import ./rooms { room_of, row_of_four }
import ./slot { hours }

// It's for Tuesday from 10:00 to 12:00, unless a slot is given.
pub fn reserve(
  ids: Str,
  noise: Noise = :ordinary,
  slot: Slot? = none,
  people: HeadCount = 10,
) -> Reservation {
  Reservation { slot: slot else hours(10, 12), people, noise, room: room_of(ids) }
}

fn clash(one: Reservation, other: Reservation) -> Clash? {
  expect one.clash_with(other, row_of_four()) == other.clash_with(one, row_of_four())
  one.clash_with(other, row_of_four())
}

test "a joined room takes every one of its sections, for just its own hours" {
  joined = reserve("a b")
  expect clash(joined, reserve("b c", slot: each(hours(9, 11), hours(11, 13), hours(9, 13))))
    == :same_section
  expect clash(
    joined,
    reserve("b c", slot: each(hours(9, 10), hours(12, 13), hours(10, 12, day: 3))),
  ) is none
}

test "only loud and quiet clash, and only across a folding wall" {
  expect clash(reserve("a b", :loud), reserve("c", :quiet)) == :noise
  expect clash(reserve("a b", :loud), reserve("c", each(Noise.loud, Noise.ordinary))) is none
  expect clash(reserve("a b", :quiet), reserve("c", each(Noise.quiet, Noise.ordinary))) is none
  expect clash(reserve("c", :loud), reserve(each("a", "d"), :quiet)) is none
  expect clash(reserve("a", :loud), reserve("b", :quiet, hours(12, 13))) is none
}
