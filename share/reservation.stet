// What a booking takes up, and when two of them can't both stand.
import time { Date }
import ./clock { Minute, midnight, quarter_hour }
import ./plan { HeadCount, Plan }
import ./rooms { Room }
import ./slot { Slot }

pub type Noise = quiet | ordinary | loud

pub data Reservation { slot: Slot, people: HeadCount, noise: Noise, room: Room }

pub fn Reservation.at(self, slot: Slot) -> Reservation { Reservation { ..self, slot } }

// The same with a quarter hour more at its end, or none if that would be after midnight.
pub fn Reservation.extended(self) -> Reservation? {
  claim (result is none) == (@slot.end == midnight)

  @at(Slot { ..@slot, end: try Minute.of(@slot.end + quarter_hour) })
}

// What a leader asks for, before they've chosen a room.
pub data Need { slot: Slot, people: HeadCount, noise: Noise }

pub fn Reservation.need(self) -> Need { Need { slot: @slot, people: @people, noise: @noise } }

// The same hours on another day.
pub fn Need.on(self, date: Date) -> Need { Need { ..self, slot: Slot { ..@slot, date } } }

pub fn Need.in_room(self, room: [Text]) -> Reservation {
  Reservation { slot: @slot, people: @people, noise: @noise, room }
}

pub type Clash = same_section | noise

table can_be_neighbors(one: Noise, other: Noise) -> Bool {
  :loud  | :quiet => false
  :quiet | :loud  => false
  _      | _      => true
}

pub fn Reservation.clash_with(self, other: Reservation, plan: Plan) -> Clash? {
  if not @slot.overlaps(other.slot) { return none }
  if @room.any(id => other.room.has(id)) { return :same_section }
  if can_be_neighbors(@noise, other.noise) { return none }
  if @room.any(id => rooms.adjoins(plan, other.room, id)) { :noise } else { none }
}
