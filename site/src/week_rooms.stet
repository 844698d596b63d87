// What the confirmations for booking and moving share: the summary, and the list that gives each
// date its room or leaves it out.
import calls
import ../../share/clock { date_text }
import ../../share/plan { Plan }
import ../../share/reservation { Need, Reservation }
import ../../share/rooms { Room }
import ../../share/term { Search, Week }
import ../../src/calendar { Entry }
import ../../src/confirming { CheckedWeek }
import ../../src/offers { Offer }
import ./noise { NoiseBadge }

// The room that was chosen, and by a week's id, the room of each week that has one. Only the leader
// changes this, so that nothing that they haven't seen can be saved.
pub data Choice { need: Need? = none, room: Room = [], picks: Map<Text, Room> = Map() }

// If they've come back to the same room, the dates that it misses keep their other rooms.
pub fn Choice.take_offer(edit self, need: Need, offer: Offer) {
  is_same = @need == need and @room == offer.room
  @picks.retain(
    (id, pick) => is_same and pick != offer.room and offer.missed.any(it => it.id == id)
  )
  for week in offer.free { @picks[week.id] = offer.room }
  (@need, @room) = (need, offer.room)
}

pub fn Choice.rooms_for(self, weeks: [Week]) -> List<Room?> {
  weeks.map(week => copy @picks.get(week.id))
}

// As in "4 of 5 dates".
pub fn Choice.count_text(self, weeks: [Week]) -> Text {
  "{weeks.count(week => @picks.has(week.id))} of {weeks.size} dates"
}

// A term's summary has its `count` in place of the date.
pub view Summary(need: Need, count: Text?) {
  <p class="row">
    if count is some(dates) { "{dates}, {need.slot.hours_text()}" } else { {need.slot.text()} }
    ", for {need.people.with_noun("person", "people")}"
    <NoiseBadge noise={need.noise}/>
  </p>
}

// `weeks` includes those that were unticked, and `search` doesn't. If they're being moved,
// `moving` has them as they now are.
pub view WeekRooms(
  plan: Plan,
  search: Search,
  weeks: [Week],
  moving: [Entry] = [],
  edit choice: Choice,
) {
  live latest = Server.confirming.check(search, @choice.room, @choice.rooms_for(search.weeks))
  live checked = calls.keep_previous(@latest)
  live freed = @checked.value?.freed else []

  <ul class="weeks">
    for week in weeks {
      <WeekRow
        plan={plan}
        week={week}
        is_ticked={search.weeks.has(week)}
        was={moving.first_where(it => it.id == week.id)?.reservation}
        checked={@checked.value?.weeks.first_where(it => it.id == week.id)}
        choice={edit @choice}
      />
    }
  </ul>
  if not @freed.is_empty() {
    <div>
      <button
        type="button"
        disabled={@checked.is_stale}
        on.click={for week in @freed { @choice.picks[week.id] = @choice.room }}
      >
        "Use {rooms.name(plan, @choice.room)} on {@freed.size.with_noun("more date", "more dates")}"
      </button>
    </div>
  }
}

view WeekRow(
  plan: Plan,
  week: Week,
  is_ticked: Bool,
  was: read Reservation?,
  checked: CheckedWeek?,
  edit choice: Choice,
) {
  live left_out = if was is none { "Left out" } else { "Stays as it is" }
  live pick = @choice.picks.get(week.id)
  live free_rooms = checked?.free_rooms else []
  live is_lost = checked is not none and @pick is some(room) and not @free_rooms.has(room)

  fn pick_room(ids: Str) {
    if ids.is_empty() {
      _ = @choice.picks.swap_remove(week.id)
    } else {
      @choice.picks[week.id] = ids.split(' ').list().map(id => Text(id))
    }
  }

  <li class.left-out={@pick is none} class.lost={@is_lost}>
    <b>{date_text(week.date)}</b>
    if is_ticked {
      <select
        aria-label="Room on {date_text(week.date)}"
        value={@pick?.join(" ") else ""}
        on.change={pick_room(value)}
      >
        if @pick is some(room) and not @free_rooms.has(room) {
          <option value={room.join(" ")}>
            "{rooms.name(plan, room)}{if @is_lost { " (not free)" } else { "" }}"
          </option>
        }
        for room in @free_rooms key room.join(" ") {
          <option value={room.join(" ")}>{rooms.name(plan, room)}</option>
        }
        <option value="">{@left_out}</option>
      </select>
    } else {
      <span>{@left_out}</span>
    }
    if was is some(old_place) {
      <small class="was muted">
        if @pick is none { "Keeps " } else { "Leaves " }
        "{rooms.name(plan, old_place.room)} on {old_place.slot.text()}"
      </small>
    }
    if checked is some(found) and not found.problems.is_empty() {
      <small class="problem">
        {found.problems.join(" ")}
        if found.free_rooms.is_empty() {
          " No other room is free."
        } else if @pick is none or @is_lost {
          " You can pick another room."
        }
      </small>
    }
  </li>
}
