// Where a leader asks for a room, and books one of those that are offered.
import editing { Draft }
import router
import time { Date }
import widgets/dialog
import widgets/toasts
import ../../share/clock { HallTime, Minute, dates_text, days_after, quarter_hour }
import ../../share/hall_settings { Settings }
import ../../share/plan { Plan }
import ../../share/reservation { Reservation }
import ../../share/rooms
import ../../share/slot { Weeks, max_weeks }
import ../../share/term { Search, WeeklyRooms }
import ../../src/bookings { Details }
import ../../src/floor
import ../../src/hall
import ./details_fields { DetailsFields }
import ./layout { Shell }
import ./need_fields { Asked, NeedFields, NeedIsMissing }
import ./noise { NoiseBadge }
import ./offer_list { OfferList }
import ./week_ticks { WeekTicks, ticked }

view FindScreen(date: Date? = none, start: Minute? = none) at "/find" in Shell {
  live plan = await Server.floor.current()
  live settings = await Server.hall.settings()
  live now = await Server.hall.time_now()
  var asked = first_guess(date else @now.date, start, @now, @settings)
  var count: Weeks = 1
  live weeks = if @asked.date is some(first) { term.weekly(first, @count) } else { [] }
  var unticked_ids = List<Text>()
  var chosen: (Reservation, WeeklyRooms)? = none
  var typed = Draft<Details>.blank()  // It's kept here in case they go back for another room.

  <title>"Find a room"</title>
  <h1>"Find a room"</h1>
  <div class="with-sidebar first">
    <div class="card stack">
      <NeedFields asked={edit @asked} settings={@settings}/>
      <label>
        "Repeat"
        <select value={edit @count}>
          <option value="1">"Just once"</option>
          for n in 2..=max_weeks { <option value={n}>"Weekly, for {n} weeks"</option> }
        </select>
      </label>
      if @weeks.size > 1 { <WeekTicks weeks={@weeks} unticked_ids={edit @unticked_ids}/> }
    </div>
    if @asked.need() is some(need) {
      <OfferList
        plan={@plan}
        search={Search { need, weeks: ticked(@weeks, @unticked_ids) }}
        on.choose={
          chosen_rooms = @weeks.map(week => if value.free.has(week) { some(value.room) } else { none })
          @chosen = (need.in_room(value.room), chosen_rooms)
        }
        on.retime={@asked.start_at(value.start, @settings.closes)}
      />
    } else {
      <NeedIsMissing/>
    }
  </div>
  if @chosen is some((wanted, chosen_rooms)) {
    <BookDialog
      plan={@plan}
      wanted={wanted}
      chosen={chosen_rooms}
      typed={@typed}
      on.close={(@chosen, @typed) = (none, value)}
    />
  }
}

// The form begins at the quarter hour that was chosen, if that can still be booked.
fn first_guess(date: Date, minute: Minute?, now: HallTime, settings: Settings) -> Asked {
  wish = HallTime { date, minute: minute else 0 }
  is_bookable = (date, wish.minute) >= (now.date, now.minute)
    and settings.opens <= wish.minute < settings.closes
  start = if minute is not none and is_bookable { wish } else { next_opening(wish, now, settings) }
  end = min(start.minute + 60, settings.closes)
  Asked { date: start.date, start: start.minute, end, people: 10, noise: :ordinary }
}

// The first time from `wish` on when the hall is open, leaving out the hour that's under way.
fn next_opening(wish: HallTime, now: HallTime, settings: Settings) -> HallTime {
  next_hour = (now.minute / 60 + 1) * 60
  var date = if wish.date > now.date { wish.date } else { now.date }
  var start = max(max(wish.minute, settings.opens), if date == now.date { next_hour } else { 0 })
  if start >= settings.closes { (date, start) = (days_after(date, 1), settings.opens) }
  HallTime { date, minute: start }
}

view BookDialog(
  plan: Plan,
  wanted: Reservation,
  chosen: WeeklyRooms,
  typed: Draft<Details>,
  on.close: Draft<Details>,
) {
  live name = rooms.name(plan, wanted.room)
  var draft = Draft<Details>.blank().preset((edit new) => { new = typed })

  <dialog.Dialog aria-label="Book {@name}" on.close={on.close(@draft)}>
    <form
      edits={edit @draft}
      key={1}
      on.submit={
        _ = await Server.bookings.book(wanted.need(), chosen, form)
        toasts.show("{@name} is booked.", kind: :success)
        router.push("/?date={wanted.slot.date}&minute={wanted.slot.start}")
      }
    >
      <h2>"Book {@name}"</h2>
      <p class="row">
        "{wanted.slot.text()}, for {wanted.people.with_noun("person", "people")}"
        <NoiseBadge noise={wanted.noise}/>
      </p>
      if chosen.size > 1 {
        weeks = term.placings(wanted.need(), term.weekly(wanted.slot.date, chosen.size), chosen)
        <p>"It's booked for {dates_text(weeks.map(it => it.reservation.slot.date))}."</p>
      }
      <DetailsFields details={edit @draft}/>
      <footer>
        <button type="button" on.click={on.close(@draft)}>"Back"</button>
        <button class="primary">"Book it"</button>
      </footer>
    </form>
  </dialog.Dialog>
}
