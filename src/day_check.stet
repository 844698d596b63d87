// Looks for a clash among all of a day's bookings, and reads each just once. A day can have
// hundreds, and every other change waits while they're checked.
import time { Date }
import ../share/clock { HallTime }
import ../share/plan { Plan }
import ../share/reservation { Reservation }
import ./guarantees
import ./state { Booking, State }

pub spec fn is_peaceful_on(db: State, date: Date, now: HallTime) -> Bool {
  every id: Text {
    if db.bookings.row(id)?.reservation is some(saved)
        and saved.slot.date == date
        and not saved.slot.has_ended(now) {
      guarantees.bothers_nobody(db, id, saved)
    }
  }
}

// Finds a booking that hasn't ended, and clashes with another.
pub fn first_clashing_on(db: State, date: Date, now: HallTime) -> (Text, Booking)? {
  claim if result is none { is_peaceful_on(db, date, now) }
  claim if result is some((id, saved)) {
    db.bookings.row(id) == saved
      and not saved.reservation.slot.has_ended(now)
      and not guarantees.bothers_nobody(db, id, saved.reservation)
  }

  rows = db.bookings.all_with_key(it => it.date, date).to_list()
  in_order = rows.sorted_by(row => row.1.reservation.slot.start)
  prove every row in in_order {
    db.bookings.row(row.0) == row.1 and row.1.reservation.slot.date == date
  }

  prove every id: Text {
    if db.bookings.row(id) is some(saved) and saved.reservation.slot.date == date {
      in_order.has((id, saved))
    }
  }

  first_clashing(db.plan, in_order, now)
}

fn first_clashing(plan: Plan, in_order: [(Text, Booking)], now: HallTime) -> (Text, Booking)? {
  proved require every j, later in in_order {
    every i in 0..j {
      in_order[i].1.reservation.slot.start <= later.1.reservation.slot.start
    }
  }

  proved require in_order.all_distinct(row => row.0)
  claim (result is none) == every one in in_order {
    every other in in_order {
      one.0 == other.0 or can_both_stay(one.1.reservation, other.1.reservation, plan, now)
    }
  }

  claim if result is some(found) {
    in_order.has(found) and not found.1.reservation.slot.has_ended(now) and any other in in_order {
      other.0 != found.0
        and not guarantees.get_along(found.1.reservation, other.1.reservation, plan)
    }
  }

  for i, row in in_order {
    invariant every done in 0..i {
      every k in done + 1..in_order.size {
        can_both_stay(in_order[done].1.reservation, in_order[k].1.reservation, plan, now)
      }
    }

    one = row.1.reservation
    for j in i + 1..in_order.size {
      invariant every k in i + 1..j { can_both_stay(one, in_order[k].1.reservation, plan, now) }

      other = in_order[j].1.reservation
      if other.slot.start >= one.slot.end { break }
      if one.clash_with(other, plan) is none { continue }
      if not one.slot.has_ended(now) { return row }
      if not other.slot.has_ended(now) { return in_order[j] }
    }
  }

  none
}

spec fn can_both_stay(one: Reservation, other: Reservation, plan: Plan, now: HallTime) -> Bool {
  (one.slot.has_ended(now) and other.slot.has_ended(now)) or guarantees.get_along(one, other, plan)
}
