// Where a leader changes a booking's time, head count, noise level or room. It keeps its old place
// until the new one is saved.
import calls
import router
import widgets/dialog
import ../../share/rooms
import ../../share/term { Search }
import ../../src/bookings
import ../../src/floor
import ../../src/hall
import ./layout { Shell }
import ./need_fields { Asked, NeedFields, NeedIsMissing }
import ./offer_list { OfferList }

view MoveScreen(id: Text) at "/bookings/{id}/move" in Shell {
  live shown = await Server.bookings.show(id)
  live plan = await Server.floor.current()
  live settings = await Server.hall.settings()
  live booked = @shown.entry.reservation
  live decision = calls.deciding_on(@booked)
  var asked = Asked.like(@booked)

  <title>"Move {@shown.entry.title}"</title>
  <header>
    <hgroup>
      <h1>"Move {@shown.entry.title}"</h1>
      <p>
        "It keeps {rooms.name(@plan, @booked.room)} on {@booked.slot.text()} until you choose a room."
      </p>
    </hgroup>
    <a class="button" href="/bookings/{id}">"Leave it as it is"</a>
  </header>
  <div class="with-sidebar first">
    <div class="card stack"><NeedFields asked={edit @asked} settings={@settings}/></div>
    if not @shown.allowed.has(:move) {
      <p class="alert warning">"Only its leader can move a booking, and only until it begins."</p>
    } else if @asked.need() is some(need) {
      <OfferList
        plan={@plan}
        search={Search.once(need, @shown.entry.id)}
        on.retime={@asked.start_at(value.start, @settings.closes)}
        on.choose={
          question = "Move it to {rooms.name(@plan, value.room)}?"
          if await dialog.confirm(question, detail: need.slot.text(), accept: "Move it") {
            await Server.bookings.move(id, @decision.seen, need.in_room(value.room))
            router.push("/bookings/{id}")
          }
        }
      />
    } else {
      <NeedIsMissing/>
    }
  </div>
}
