// Canceling all the bookings of someone who has been disabled. Other saves wait for each change, so
// a clearing goes in parts: the page calls `begin`, and then `carry_on` until none are left.
import calls { Seen }
import server/backend { Staff, Tx }
import server/private_rows { Private }
import ../share/clock { HallTime }
import ./account
import ./guarantees { clears_only, is_cleared, is_to_clear }
import ./notice_mail
import ./state { NoteText, Notice, State, time_key }

const part_size = 1_000

// `seen` is the number of bookings that was shown. This returns true if the clearing is finished.
export mutation begin(
  keeper: Staff,
  edit db: State,
  edit tx: Tx,
  leader_id: Text,
  seen: Seen<Int>,
  reason: NoteText,
) -> Bool {
  spec now = (old db).hall_time((old tx).now)
  claim if succeeds { clears_only(old db, db, leader_id, now) }
  claim if succeeds and result { is_cleared(db, leader_id, now) }
  claim if succeeds { (old tx).members.get(leader_id)?.disabled == true }

  check_disabled(tx, leader_id)
  if reason.is_blank() { fail calls.invalid("Tell them why.", field: "reason") }
  hall_time = db.hall_time(tx.now)
  count = count_left(db, leader_id, hall_time)
  seen.check_unchanged(count)
  if count == 0 { fail calls.invalid("They have no bookings to cancel.") }

  // They're told with the first part, so that they still are if the rest never comes.
  (notice_id, news) = (tx.new_id(), "{account.name_of(db, keeper.id)} canceled your bookings")
  notice = Notice { text: "{news}, except any that are still on the calendar: {reason}" }
  db.notices.insert((leader_id, notice_id), Private(leader_id, notice))
  db.clearings.put(leader_id, notice_id)
  notice_mail.queue(edit tx, leader_id, "{news}: {reason}\n")
  remove_part(edit db, leader_id, hall_time)
}

// Cancels the next part, and returns true if the clearing is finished.
export mutation carry_on(_keeper: Staff, edit db: State, edit tx: Tx, leader_id: Text) -> Bool {
  spec now = (old db).hall_time((old tx).now)
  claim if succeeds { clears_only(old db, db, leader_id, now) }
  claim if succeeds and result { is_cleared(db, leader_id, now) }
  claim if succeeds { (old tx).members.get(leader_id)?.disabled == true }

  if not db.is_told_of_clearing(leader_id) {
    fail calls.invalid("They were enabled meanwhile, so the bookings that are left stand.")
  }

  check_disabled(tx, leader_id)
  hall_time = db.hall_time(tx.now)
  remove_part(edit db, leader_id, hall_time)
}

fn check_disabled(tx: Tx, leader_id: Str) {
  if tx.members.get(leader_id)?.disabled != true {
    fail calls.invalid("Only a disabled person's bookings can all be canceled.")
  }
}

// Returns true if that was the last part.
fn remove_part(edit db: State, leader_id: Text, now: HallTime) -> Bool {
  ids = next_part(db, leader_id, now)
  for id in ids {
    invariant clears_only(old db, db, leader_id, now)

    db.bookings.remove(id)
    db.notes.remove(id)
  }

  ids.size < part_size
}

fn next_part(db: State, leader_id: Text, now: HallTime) -> List<Text> {
  claim every id in result { is_to_clear(db, id, leader_id, now) }
  claim if result.size < part_size {
    every id: Text {
      if is_to_clear(db, id, leader_id, now) { result.has(id) }
    }
  }

  theirs = db.bookings.all_by(it => it.leader_and_end).under(leader_id)
  theirs.after((leader_id, time_key(now.date, now.minute))).limit(part_size).keys()
}

// How many of a leader's bookings haven't ended. This doesn't visit them, so it's always quick.
pub fn count_left(db: State, leader_id: Text, now: HallTime) -> Int {
  theirs = db.bookings.all_by(it => it.leader_and_end).under(leader_id)
  theirs.after((leader_id, time_key(now.date, now.minute))).count()
}
