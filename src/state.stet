// What the server saves. Rows are held in memory, and each change is synced to a log on disk before
// the reply is sent.
part rules

import time { Date }
import server/members
import server/private_rows { Private }
import server/saved_state
import server/store
import ../share/clock { HallTime, Minute }
import ../share/hall_settings { Settings }
import ../share/plan { Plan }
import ../share/reservation { Reservation }
import ./availability
import ./guarantees
import ./hall_clock
import ./placing_proofs
import ./roles { Role }

// A form shows the message that follows each `where`.
pub type UserName = Text
  where not it.is_blank() and it.char_count() <= 100, "Enter a name of up to 100 characters."

pub type Title = Text
  where not it.is_blank() and it.char_count() <= 60, "Say what it's for, in up to 60 characters."

// The weeks that were booked together share a `series_id`.
pub data Booking { leader_id: Text, series_id: Text, title: Title, reservation: Reservation }

pub data BookingIndexes {
  date: store.Index<Date>,
  series: store.Index<Text>,
  leader_and_end: store.Index<(Text, Int)>,
}

pub BookingIndexes is store.Indexes<Text, Booking> {
  fn add_keys(edit self, _id: Text, booking: Booking) {
    slot = booking.reservation.slot
    @date.add(slot.date)
    @series.add(booking.series_id)
    @leader_and_end.add((booking.leader_id, time_key(slot.date, slot.end)))
  }
}

// A time as one number, since a proof can't follow the order of keys that have a date in the
// middle.
pub fn time_key(date: Date, minute: Minute) -> Int { date.day_number() * 10_000 + minute }

pub type NoteText = Text where it.char_count() <= 500, "Keep the note to 500 characters."

// What a leader tells the keepers about a booking.
pub data Note { text: NoteText }

// What a leader is told when a keeper has canceled their booking.
pub data Notice { text: Text }

pub type State {
  // By user id. Show these to others, and not email addresses.
  pub names: store.Table<Text, UserName> = store.Table(),
  pub settings: Settings = Settings {},
  pub plan: Plan = Plan {},
  pub bookings: store.Table<Text, Booking, store.InMemory, BookingIndexes> = store.Table(),
  pub notes: store.Table<Text, Private<Note>> = store.Table(),  // by booking id

  // By the leader's id, and the id that the booking had. It also covers any later weeks that were
  // canceled with it. A clearing's notice has an id of its own.
  pub notices: store.Table<(Text, Text), Private<Notice>> = store.Table(),

  // By a disabled leader's id, the id of the notice which says that all their bookings are
  // canceled. The row stays until they're enabled.
  pub clearings: store.Table<Text, Text> = store.Table(),
}

pub State is store.Tables

// What the hall's clock shows at `now`, rounded down to a quarter hour.
pub fn State.hall_time(self, now: Moment) -> HallTime {
  hall_clock.time_in(@settings.time_zone, now)
}

pub fn State.is_told_of_clearing(self, leader_id: Text) -> Bool {
  @clearings.get(leader_id) is some(notice_id) and @notices.has((leader_id, notice_id))
}

pub const database = saved_state.Database<State>.new()

// Users sign in with an email address that they've shown is theirs. Their session is in a cookie.
pub const store_options: saved_state.Options = saved_state.Options {
  members: members.Options {
    token_transport: :cookie,
    names: :confirmed_emails,
    // So that an admin who leaves can be removed by another. Any admin can then demote or disable
    // the rest.
    top_role: Role.admin.rank(),
  },
}
