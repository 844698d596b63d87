// One booking, with its room on the floor plan.
import calls { Seen }
import editing { Draft }
import widgets/dialog
import widgets/toasts
import ../../share/clock { date_text, long_date_text, time_text }
import ../../share/plan { Plan }
import ../../share/rooms
import ../../src/bookings { Details, Noted, Shown }
import ../../src/floor
import ../../src/later_weeks
import ./cancel_views { CancelButton }
import ./details_fields { DetailsFields }
import ./diagram { RoomDiagram }
import ./layout { Shell }
import ./noise { NoiseBadge }

view BookingScreen(id: Text) at "/bookings/{id}" in Shell {
  live shown = await Server.bookings.show(id)
  live plan = await Server.floor.current()
  live slot = @shown.entry.reservation.slot
  live decision = calls.deciding_on(@shown.weeks)
  var is_editing = false

  <title>{@shown.entry.title}</title>
  <header>
    <hgroup>
      <h1>{@shown.entry.title}</h1>
      <p>
        <a href="/?date={@slot.date}&minute={@slot.start}">
          "{long_date_text(@slot.date)}, {@slot.hours_text()}"
        </a>
      </p>
    </hgroup>
    if @shown.allowed.has(:stay) {
      <button
        class="primary"
        on.click={
          // allow(unchecked-edit): only the leader can have changed it, and one press has to do.
          end = await Server.bookings.stay_longer(id, Seen.of(@shown.entry.reservation))
          toasts.show("You can stay until {time_text(end)}.", kind: :success)
        }
      >
        "Stay 15 minutes longer"
      </button>
    }
    if @shown.allowed.has(:describe) {
      <button on.click={@is_editing = true}>"Edit title or note"</button>
    }
    if @shown.allowed.has(:move) {
      <a class="button" href="/bookings/{id}/move">"Move or resize"</a>
    }
    if @shown.allowed.has(:cancel) {
      <CancelButton entry={@shown.entry} weeks={@shown.weeks.map(it => it.entry)}/>
    }
  </header>
  <div class="with-sidebar">
    <div class="card"><RoomDiagram plan={@plan} shown={@shown.entry.reservation}/></div>
    <div class="card"><Facts plan={@plan} shown={@shown}/></div>
  </div>
  if @is_editing {
    <EditDialog
      id={id}
      details={@shown.details}
      weeks={@decision.seen}
      on.close={@is_editing = false}
    />
  }
}

view Facts(plan: Plan, shown: Shown) {
  live booked = shown.entry.reservation
  live walls = rooms.walls_to_open(plan, @booked.room).map(wall => plan.wall_name(wall))

  <dl class="facts">
    <dt>"Room"</dt>
    <dd>{rooms.name(plan, @booked.room)}</dd>
    <dt>"Walls to open"</dt>
    <dd>
      if @walls.is_empty() { "None" } else { {@walls.join(", ")} }
    </dd>
    <dt>"People"</dt>
    <dd>"{@booked.people}, with room for {rooms.capacity(plan, @booked.room)}"</dd>
    <dt>"Noise"</dt>
    <dd><NoiseBadge noise={@booked.noise}/></dd>
    <dt>"Leader"</dt>
    <dd>{shown.entry.leader}</dd>
    if shown.weeks.size > 1 and shown.weeks.last() is some(last) {
      <dt>"Repeats"</dt>
      <dd>"{shown.weeks.size - 1} more, until {date_text(last.entry.reservation.slot.date)}"</dd>
    }
    if not shown.details.note.is_blank() {
      <dt>"Note"</dt>
      <dd style.white-space="pre-line">{shown.details.note}</dd>
    }
  </dl>
}

view EditDialog(id: Text, details: Details, weeks: Seen<List<Noted>>, on.close) {
  live later_count = weeks.value.size - 1
  var draft = Draft.of(details)
  var with_later_weeks = false

  <dialog.Dialog aria-label="Edit this booking" on.close={on.close()}>
    <form
      edits={edit @draft}
      key={id}
      on.submit={
        if @with_later_weeks {
          await Server.later_weeks.describe(id, weeks, form)
        } else {
          await Server.bookings.describe(id, form)
        }

        on.close()
      }
    >
      <h2>"Edit this booking"</h2>
      <DetailsFields details={edit @draft}/>
      if @later_count > 0 {
        <div>
          <label>
            <input type="checkbox" checked={edit @with_later_weeks} aria-describedby="copied"/>
            "Make the same change to its {@later_count.with_noun("later week", "later weeks")}"
          </label>
          <small id="copied" class="muted">"Only a field that you change now is copied."</small>
        </div>
      }
      <footer>
        <button type="button" on.click={on.close()}>"Back"</button>
        <button class="primary">"Save"</button>
      </footer>
    </form>
  </dialog.Dialog>
}
