// Where a leader changes a booking's time, head count, noise level or room, and perhaps those of
// its later weeks. It keeps its old place until the new one is saved.
import calls { Seen }
import router
import time { Date }
import widgets/dialog
import widgets/toasts
import ../../share/clock { dates_text }
import ../../share/plan { Plan }
import ../../share/reservation { Reservation }
import ../../share/rooms
import ../../share/term { Search, Week }
import ../../src/bookings { Noted }
import ../../src/calendar { Entry }
import ../../src/floor
import ../../src/hall
import ../../src/later_weeks
import ./layout { Shell }
import ./move_confirmation { move_confirmation }
import ./need_fields { Asked }
import ./room_finder { RoomFinder }
import ./week_rooms { Choice, Summary, WeekRooms }

view MoveScreen(id: Text) at "/bookings/{id}/move" in Shell {
  live shown = await Server.bookings.show(id)
  live plan = await Server.floor.current()
  live settings = await Server.hall.settings()
  live booked = @shown.entry.reservation
  live decision = calls.deciding_on(@booked)
  live term_decision = calls.deciding_on(@shown.weeks)
  live confirmation = move_confirmation(@shown)
  var choice = Choice {}
  var with_later_weeks = false
  live moving = if @with_later_weeks { @shown.weeks.map(it => it.entry) } else { [@shown.entry] }

  fn move_alone(to: Reservation) {
    question = "Move it to {rooms.name(@plan, to.room)}?"
    if await dialog.confirm(question, detail: to.slot.text(), accept: "Move it") {
      await Server.bookings.move(id, @decision.seen, to)
      router.push("/bookings/{id}")
    }
  }

  <title>"Move {@shown.entry.title}"</title>
  <header>
    <hgroup>
      <h1>"Move {@shown.entry.title}"</h1>
      <p>
        "It keeps {rooms.name(@plan, @booked.room)} on {@booked.slot.text()} until you choose a room."
      </p>
    </hgroup>
    <a class="button" href="/bookings/{id}">"Leave it as it is"</a>
  </header>
  if @confirmation.changed_dates is some(dates) {
    <p class="alert warning" role="alert" tabindex="-1" autofocus>
      "The confirmation was closed because the dates have changed. "
      "They're now {dates_text(dates)}. To move them again, choose a room."
    </p>
  }
  <RoomFinder
    plan={@plan}
    settings={@settings}
    first_asked={Asked.like(@booked)}
    weeks_from={first => shifted_to(first, @moving)}
    moving={@moving}
    refusal={if @shown.allowed.has(:move) { none } else { cannot_move }}
    on.choose={
      (need, offer) = value
      if @with_later_weeks {
        @choice.take_offer(need, offer)
        @confirmation.open()
      } else {
        await move_alone(need.in_room(offer.room))
      }
    }
  >
    view repeat() {
      if @shown.weeks.size > 1 {
        <label>
          <input type="checkbox" checked={edit @with_later_weeks}/>
          "Also move its {(@shown.weeks.size - 1).with_noun("later week", "later weeks")}"
        </label>
      }
    }
    view confirm(search, weeks) {
      if @confirmation.is_open {
        <MoveDialog
          id={id}
          plan={@plan}
          seen={@term_decision.seen}
          search={search}
          weeks={weeks}
          choice={edit @choice}
          on.close={@confirmation.close()}
        />
      }
    }
  </RoomFinder>
}

const cannot_move = "Only its leader can move a booking, and only until it begins."

fn shifted_to(first: Date, moving: [Entry]) -> List<Week> {
  term.shifted(moving.map(it => Week { id: it.id, date: it.reservation.slot.date }), first)
}

view MoveDialog(
  id: Text,
  plan: Plan,
  seen: Seen<List<Noted>>,
  search: Search,
  weeks: List<Week>,
  edit choice: Choice,
  on.close,
) {
  live heading = "Move to {rooms.name(plan, @choice.room)}"
  live count = @choice.count_text(weeks)

  <dialog.Dialog aria-label={@heading} on.close={on.close()}>
    <form
      on.submit={
        news = "You've moved {@count}."
        await Server.later_weeks.move(id, seen, search.need, @choice.rooms_for(weeks))
        await on.close()  // The new dates are no surprise, so they need no warning.
        toasts.show(news, kind: :success)
        router.push("/bookings/{id}")
      }
    >
      <h2>{@heading}</h2>
      <Summary need={search.need} count={@count}/>
      <WeekRooms
        plan={plan}
        search={search}
        weeks={weeks}
        moving={seen.value.map(it => it.entry)}
        choice={edit @choice}
      />
      <footer>
        <button type="button" on.click={on.close()}>"Back"</button>
        <button class="primary">"Move them"</button>
      </footer>
    </form>
  </dialog.Dialog>
}
