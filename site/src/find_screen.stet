// Where a leader asks for a room, and books one of those that are offered.
import editing { Draft }
import router
import time { Date }
import widgets/dialog
import widgets/toasts
import ../../share/clock { HallTime, Minute, days_after }
import ../../share/hall_settings { Settings }
import ../../share/plan { Plan }
import ../../share/rooms
import ../../share/term { Search, Week, WeekCount, max_weeks }
import ../../src/bookings { Details }
import ../../src/floor
import ../../src/hall
import ./details_fields { DetailsFields }
import ./layout { Shell }
import ./need_fields { Asked }
import ./room_finder { RoomFinder }
import ./week_rooms { Choice, Summary, WeekRooms }

view FindScreen(date: Date? = none, start: Minute? = none) at "/find" in Shell {
  live plan = await Server.floor.current()
  live settings = await Server.hall.settings()
  live now = await Server.hall.time_now()
  var count: WeekCount = 1
  var choice = Choice {}
  var is_confirming = false
  var typed = Draft<Details>.blank()  // It's kept here in case they go back for another room.

  <title>"Find a room"</title>
  <h1>"Find a room"</h1>
  <RoomFinder
    plan={@plan}
    settings={@settings}
    first_asked={first_guess(date else @now.date, start, @now, @settings)}
    weeks_from={first => term.weekly(first, @count)}
    on.choose={
      (need, offer) = value
      @choice.take_offer(need, offer)
      @is_confirming = true
    }
  >
    view repeat() {
      <label>
        "Repeat"
        <select value={edit @count}>
          <option value="1">"Just once"</option>
          for n in 2..=max_weeks { <option value={n}>"Weekly, for {n} weeks"</option> }
        </select>
      </label>
    }
    view confirm(search, weeks) {
      if @is_confirming {
        <BookDialog
          plan={@plan}
          search={search}
          weeks={weeks}
          choice={edit @choice}
          typed={@typed}
          on.close={(@is_confirming, @typed) = (false, value)}
        />
      }
    }
  </RoomFinder>
}

// The form begins at the quarter hour that was chosen, if that can still be booked.
fn first_guess(date: Date, minute: Minute?, now: HallTime, settings: Settings) -> Asked {
  wish = HallTime { date, minute: minute else 0 }
  is_bookable = (date, wish.minute) >= (now.date, now.minute)
    and settings.opens <= wish.minute < settings.closes
  start = if minute is not none and is_bookable { wish } else { next_opening(wish, now, settings) }
  end = min(start.minute + 60, settings.closes)
  Asked { date: start.date, start: start.minute, end, people: 10, noise: :ordinary }
}

// The first time from `wish` on when the hall is open, leaving out the hour that's under way.
fn next_opening(wish: HallTime, now: HallTime, settings: Settings) -> HallTime {
  next_hour = (now.minute / 60 + 1) * 60
  var date = if wish.date > now.date { wish.date } else { now.date }
  var start = max(max(wish.minute, settings.opens), if date == now.date { next_hour } else { 0 })
  if start >= settings.closes { (date, start) = (days_after(date, 1), settings.opens) }
  HallTime { date, minute: start }
}

view BookDialog(
  plan: Plan,
  search: Search,
  weeks: List<Week>,
  edit choice: Choice,
  typed: Draft<Details>,
  on.close: Draft<Details>,
) {
  live name = rooms.name(plan, @choice.room)
  live need = search.need
  live booked = weeks.filter(week => @choice.picks.has(week.id))
  live count = @choice.count_text(weeks)
  var draft = Draft<Details>.blank().preset((edit new) => { new = typed })

  <dialog.Dialog aria-label="Book {@name}" on.close={on.close(@draft)}>
    <form
      edits={edit @draft}
      key={1}
      on.submit={
        _ = await Server.bookings.book(@need, @choice.rooms_for(weeks), form)
        news: Text = if weeks.size > 1 { "You've booked {@count}." } else { "{@name} is booked." }
        toasts.show(news, kind: :success)
        router.push("/?date={@booked[0].date}&minute={@need.slot.start}")
      }
    >
      <h2>"Book {@name}"</h2>
      <Summary need={@need} count={if weeks.size > 1 { @count } else { none }}/>
      <DetailsFields details={edit @draft}/>
      if weeks.size > 1 {
        <WeekRooms plan={plan} search={search} weeks={weeks} choice={edit @choice}/>
      }
      <footer>
        <button type="button" on.click={on.close(@draft)}>"Back"</button>
        <button class="primary">"Book it"</button>
      </footer>
    </form>
  </dialog.Dialog>
}
