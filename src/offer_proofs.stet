// Steps for proving that offers and bookings agree. The search looks at each section by itself, and
// a booking is checked as a whole room.
import ../share/rooms { Room }
import ./guarantees { bothers_nobody, get_along }
import ./offers { Search }
import ./state { State }

pub spec fn is_free(db: State, search: Search, room: Room) -> Bool {
  every week in search.slots() {
    bothers_nobody(db, search.moving_id, search.taking(room, week))
  }
}

pub proof fn a_room_is_as_free_as_its_sections(db: State, search: Search, room: Room) {
  claim is_free(db, search, room) == every id in room { is_free(db, search, [id]) }
}
