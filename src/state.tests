// These tests break each rule in `State.rules` on purpose. The mutations never do, so nothing else
// would notice if a rule were weakened or removed.
import ../share/reservation { Reservation, reserve }
import ../share/rooms { row_of_four }
import ../share/slot { Slot, hours, march }

// Returns whether the rules let `user_id` make this edit at 09:00 on Monday, or `later`. Ann has
// one booking that's over, a loud one on Tuesday, and perhaps a `second`.
fn is_allowed(
  user_id: Str,
  role: Int = 0,
  later: Duration = 0s,
  second: Booking? = none,
  make_edit: fn(edit State),
) -> Bool {
  var before = State { plan: row_of_four() }
  before.bookings.insert("over", booked_by("ann", reserve("a", slot: hours(8, 9, day: 1))))
  before.bookings.insert("band", booked_by("ann", reserve("a b", :loud)))
  if second is some(booking) { before.bookings.insert("second", booking) }
  before.notices.insert(("ann", "gone"), Private("ann", Notice { text: "Sorry." }))
  now = march(1).start_of_day() + 9h + later
  var after = copy before, tx = saved_state.fake_tx(user_id, now, role)
  make_edit(edit after)
  saved_state.run_rules(before, after, edit tx)
  tx.broken_rule is none
}

test "only a keeper can set someone else's name" {
  expect is_allowed("ann", current => current.names.put("ann", "Ann"))
  expect not is_allowed("bo", current => current.names.put("ann", "Ann"))
  expect is_allowed("bo", Role.keeper.rank(), current => current.names.put("ann", "Ann"))
}

fn booked_by(leader_id: Str, reservation: Reservation) -> Booking {
  Booking { leader_id, series_id: "weekly", title: "Band", reservation }
}

test "only a keeper changes the plan, and only to one that could be built" {
  keeper = Role.keeper.rank()
  expect is_allowed("kim", keeper, current => { current.plan.sections[3].area.column = 9 })
  expect not is_allowed("ann", current => { current.plan.sections[3].area.column = 9 })
  expect not is_allowed("kim", keeper, current => { current.plan.sections[3].area.column = 1 })
}

test "only a keeper changes the settings" {
  expect is_allowed("kim", Role.keeper.rank(), current => { current.settings.opens = 0 })
  expect not is_allowed("ann", current => { current.settings.opens = 0 })
}

test "a change to the hall displaces nobody" {
  expect not is_allowed("kim", Role.keeper.rank(), current => current.plan.folding_walls.clear())
  expect not is_allowed("kim", Role.keeper.rank(), current => { current.settings.closes = 660 })
}

test "a new time zone ends no booking, and brings none back" {
  keeper = Role.keeper.rank()
  expect is_allowed("kim", keeper, current => { current.settings.time_zone = "Europe/Paris" })
  expect not is_allowed("kim", keeper, current => {
    current.settings.time_zone = "Atlantic/Azores"
  })

  // The band has an hour left to play.
  expect not is_allowed("kim", keeper, later: 26h, current => {
    current.settings.time_zone = "Europe/Paris"
  })
}

fn may_put(user_id: Str, id: Str, booking: Booking, role: Int = 0) -> Bool {
  is_allowed(user_id, role, current => current.bookings.put(id, booking))
}

test "a booking fits its room, and clashes with no other" {
  expect may_put("bo", "new", booked_by("bo", reserve("c")))
  unfit = each(reserve("b"), reserve("c", :quiet), reserve("c d"), reserve("c", people: 31))
  expect not may_put("bo", "new", booked_by("bo", unfit))
}

test "only its leader makes or changes a booking" {
  role = each(0, Role.keeper.rank())
  expect may_put("ann", "band", booked_by("ann", reserve("d")))
  expect not may_put("bo", each("band", "new"), booked_by("ann", reserve("d")), role)
  expect not may_put("bo", "band", booked_by("bo", reserve("d")), role)
  expect not is_allowed("bo", role, current => current.bookings.remove("band"))
}

test "the past doesn't change" {
  expect is_allowed("ann", current => current.bookings.remove("band"))
  expect not is_allowed("ann", current => current.bookings.remove("over"))
  expect not may_put("ann", "over", booked_by("ann", reserve("d")))
  expect not may_put("ann", "new", booked_by("ann", reserve("d", slot: hours(8, 10, day: 1))))
}

// Whether Ann may give the band this reservation, so long after 09:00 on Monday.
fn may_become(wanted: Reservation, later: Duration, second: Booking? = none) -> Bool {
  is_allowed("ann", later: later, second: second, current => {
    current.bookings.put("band", booked_by("ann", wanted))
  })
}

test "a booking that's under way may gain a quarter hour at its end, and nothing else" {
  longer = reserve("a b", :loud, Slot { ..hours(10, 12), end: 735 })
  expect may_become(longer, each(25h + 15m, 26h + 59m))
  expect not may_become(longer, 27h)
  expect not may_become(longer, 26h, second: booked_by("bo", reserve("c", :quiet, hours(12, 13))))

  others = [
    longer.at(Slot { ..longer.slot, end: 750 }),
    longer.at(Slot { ..longer.slot, end: 705 }),
    longer.at(Slot { ..longer.slot, start: 585 }),
    longer.at(Slot { ..longer.slot, start: 615 }),
    longer.at(Slot { ..longer.slot, date: march(1) }),
    reserve("a", :loud, longer.slot),
    reserve("a b", :quiet, longer.slot),
    reserve("a b", :loud, longer.slot, people: 11),
  ]
  for other in others { expect not may_become(other, 26h) }
}

test "a note doesn't change once its booking has ended" {
  note = Private("ann", Note { text: "Chairs" })
  expect is_allowed("ann", later: 26h + 59m, current => current.notes.put("band", note))
  expect not is_allowed("ann", later: 27h, current => current.notes.put("band", note))
}

test "only its leader writes a booking's note" {
  note = Note { text: "Chairs" }
  expect is_allowed("ann", current => current.notes.put("band", Private("ann", note)))
  expect not is_allowed("ann", current => current.notes.put("band", Private("bo", note)))
  expect not is_allowed(
    "bo",
    current => current.notes.put(each("band", "gone"), Private("bo", note)),
  )
}

test "a keeper cancels a booking only with a notice to its leader" {
  (role, told, owner) = (each(0, Role.keeper.rank()), each("ann", "bo"), each("ann", "bo"))
  may_cancel = is_allowed("kim", role, current => {
    current.bookings.remove("band")
    current.notices.put((told, "band"), Private(owner, Notice { text: "Sorry." }))
  })

  expect may_cancel == (role > 0 and told == "ann" and owner == "ann")
}

test "one notice covers a booking's later weeks, but no earlier week and no other series" {
  (series_id, day, does_band_go) = (each("weekly", "other"), each(1, 9), each(true, false))
  second = Booking { ..booked_by("ann", reserve("a", slot: hours(10, 12, day: day))), series_id }
  may_cancel = is_allowed("kim", Role.keeper.rank(), second: second, current => {
    if does_band_go { current.bookings.remove("band") }
    current.bookings.remove("second")
    current.notices.put(("ann", "band"), Private("ann", Notice { text: "Sorry." }))
  })

  expect may_cancel == (series_id == "weekly" and day == 9 and does_band_go)
}

test "a keeper clears bookings only with a new notice to their leader" {
  (role, told, notice_id) =
    (each(0, Role.keeper.rank()), each("ann", "bo"), each("all", "gone", "lost"))
  may_clear = is_allowed("kim", role, current => {
    current.bookings.remove("band")
    current.notices.put((told, "all"), Private(told, Notice { text: "Sorry." }))
    current.clearings.put(told, notice_id)
  })

  expect may_clear == (role > 0 and told == "ann" and notice_id == "all")
}

test "only its reader dismisses a notice" {
  expect is_allowed("ann", current => current.notices.remove(("ann", "gone")))
  expect not is_allowed(
    "kim",
    Role.keeper.rank(),
    current => current.notices.remove(("ann", "gone")),
  )
}
