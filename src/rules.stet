// The rules in NOTES.md that are about saved data. They run after every change, whichever mutation,
// job or sign-up made it, and if one is broken, nothing is saved. state.tests breaks each of them.
part of state

pub State is saved_state.Stored {
  keeps_members = true
  keeps_jobs = true
  staff_role = Role.keeper.rank()  // The lowest rank for an export that takes `Staff`.

  fn rules(before: State, after: State, edit tx: saved_state.Tx) {
    // A new table won't compile until it's listed here. Give it a rule first.
    State { names, settings: _, plan: _, bookings: _, notes: _, notices: _, clearings: _ } = after

    only_own_name = names.all_changes(before.names, (member_id, _, _) => member_id == tx.user_id)
    kept_names =
      tx.keeps_rule("only a keeper can set someone else's name", only_own_name or is_by_keeper(tx))
    proved require kept_names

    // These differ only if the time zone has changed.
    now = after.hall_time(tx.now)
    was = if after.settings == before.settings { now } else { before.hall_time(tx.now) }
    hall_rules(before, was, after, now, edit tx)
    booking_rules(before, after, now, edit tx)
    ownership_rules(before, after, edit tx)
    private_row_rules(before, after, edit tx)

    if not tx.skips_proof {
      proof placing_proofs.good_neighbors_keep_the_peace(before, after, now)

      // A change to the hall looks at every booking again, so it ends well however it began.
      proved require if not is_same_hall(before, after) or guarantees.is_peaceful(before, now) {
        guarantees.is_peaceful(after, now)
      }

      proved require if not is_same_hall(before, after) or guarantees.houses_everyone(before, now) {
        guarantees.houses_everyone(after, now)
      }

      proved require if guarantees.is_never_double_booked(before) {
        guarantees.is_never_double_booked(after)
      }

      proved require guarantees.keeps_the_past(before, was, after, now)
      proved require guarantees.books_only_ahead(before, after, now)
    }
  }
}

fn is_by_keeper(tx: saved_state.Tx) -> Bool { tx.role >= Role.keeper.rank() }

fn is_same_hall(before: State, after: State) -> Bool {
  after.plan == before.plan and after.settings == before.settings
}

fn hall_rules(before: State, was: HallTime, after: State, now: HallTime, edit tx: saved_state.Tx) {
  is_same = is_same_hall(before, after)
  kept_keepers_only = tx.keeps_rule("only a keeper changes the hall", is_same or is_by_keeper(tx))
  proved require kept_keepers_only

  is_buildable = after.plan == before.plan or after.plan.flaw() is none
  kept_buildable = tx.keeps_rule("the plan could be built", is_buildable)
  proved require kept_buildable

  displaces_nobody = is_same or availability.first_displaced(after, now) is none
  kept_displaces_nobody = tx.keeps_rule("a change to the hall displaces nobody", displaces_nobody)
  proved require kept_displaces_nobody

  retimes_nobody = was == now or availability.first_retimed(before, was, now) is none
  kept_retimes_nobody =
    tx.keeps_rule("a new time zone ends no booking, and brings none back", retimes_nobody)
  proved require kept_retimes_nobody
}

fn booking_rules(before: State, after: State, now: HallTime, edit tx: saved_state.Tx) {
  all_fit = after.bookings.all_changes(before.bookings, (id, old_booking, new_booking) => {
    wanted = new_booking?.reservation else return true
    old_booking?.reservation == wanted or availability.can_stand(after, id, wanted)
  })

  kept_all_fit = tx.keeps_rule("a booking fits its room, and clashes with no other", all_fit)
  proved require kept_all_fit

  none_had_ended =
    after.bookings.all_old_rows(before.bookings, it => not it.reservation.slot.has_ended(now))
  none_is_late = after.bookings.all_changes(before.bookings, (_, old_booking, new_booking) => {
    wanted = new_booking?.reservation else return true
    if not wanted.slot.began_before(now) { return true }

    // One that's under way may gain a quarter hour, which is still to come.
    was = old_booking?.reservation else return false
    was == wanted or was.extended() == wanted
  })

  kept_past_is_fixed = tx.keeps_rule("the past doesn't change", none_had_ended and none_is_late)
  proved require kept_past_is_fixed

  no_late_notes = after.notes.all_changes(before.notes, (id, _, _) => {
    saved = before.bookings.get(id) else return true
    not saved.reservation.slot.has_ended(now)
  })

  kept_old_notes = tx.keeps_rule("a note doesn't change once its booking has ended", no_late_notes)
  proved require kept_old_notes
}

fn ownership_rules(before: State, after: State, edit tx: saved_state.Tx) {
  first_stands = after.bookings.all_changes(before.bookings, (_, old_booking, new_booking) => {
    was = old_booking else return true
    if was.leader_id == tx.user_id { return true }
    is_told = after.is_told_of_clearing(was.leader_id) or has_notice(before, after, was)
    is_by_keeper(tx) and new_booking is none and is_told
  })

  kept_first_stands = tx.keeps_rule(
    "only its leader changes a booking, but a keeper may cancel it with notice",
    first_stands,
  )
  proved require kept_first_stands

  begun_with_notice = after.clearings.all_changes(before.clearings, (leader_id, _, begun) => {
    notice_id = begun else return true
    after.notices.has((leader_id, notice_id)) and not before.notices.has((leader_id, notice_id))
  })

  kept_clearings = tx.keeps_rule("a clearing begins with a new notice", begun_with_notice)
  proved require kept_clearings

  in_own_name =
    after.bookings.all_new_values(before.bookings, it => it.leader_id, id => id == tx.user_id)
  kept_own_name = tx.keeps_rule("nobody books in another's name", in_own_name)
  proved require kept_own_name
}

// Whether its leader has a notice for this booking, or for an earlier week that went with it.
fn has_notice(before: State, after: State, canceled: Booking) -> Bool {
  claim result == guarantees.is_told_of(before, after, canceled)

  series = before.bookings.all_with_key(it => it.series, canceled.series_id).to_list()
  series.any(((id, week)) => {
    after.notices.has((canceled.leader_id, id))
      and not after.bookings.has(id)
      and week.reservation.slot.date <= canceled.reservation.slot.date
  })
}

fn private_row_rules(before: State, after: State, edit tx: saved_state.Tx) {
  only_own_notes = after.notes.all_changes(before.notes, (id, _, note) => {
    booking = after.bookings.get(id) else return note is none
    booking.leader_id == tx.user_id and (note is none or note?.owner == tx.user_id)
  })

  kept_own_notes = tx.keeps_rule("only its leader writes a booking's note", only_own_notes)
  proved require kept_own_notes

  only_own_notices = after.notices.all_changes(before.notices, (key, _, notice) => {
    if notice is some(left) {
      is_by_keeper(tx) and left.owner == key.0
    } else {
      key.0 == tx.user_id
    }
  })

  kept_own_notices =
    tx.keeps_rule("a keeper leaves a notice, and its reader dismisses it", only_own_notices)
  proved require kept_own_notices
}
