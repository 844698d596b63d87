// The floor at one moment, with who is in each section and which walls are open.
import ../../share/clock { HallTime, time_text }
import ../../share/plan { Plan, Section }
import ../../share/reservation { Noise }
import ../../share/rooms
import ../../src/calendar { Entry }
import ./diagram { Diagram }
import ./noise { NoiseBadge, NoiseIcon }

pub view FloorAt(plan: Plan, entries: [Entry], moment: HallTime) {
  live present = entries.filter(entry => entry.reservation.slot.covers(moment))

  <div class="card stack">
    <div class="row">
      <h2>"The floor at {time_text(moment.minute)}"</h2>
      <div class="row end">
        for level in Noise.all { <NoiseBadge noise={level}/> }
      </div>
    </div>
    <Diagram
      plan={plan}
      frame={plan.outline()}
      in_use={@present.map(entry => entry.reservation)}
      style.--tallest="19rem"
    >
      view label(section) {
        if @present.first_where(entry => entry.reservation.room.has(section.id)) is some(entry) {
          <Occupant plan={plan} section={section} entry={entry}/>
        } else {
          <span class="tile"><small>{section.name}</small><small>"Free"</small></span>
        }
      }
    </Diagram>
  </div>
}

// A joined room's title is written once, in its widest section.
view Occupant(plan: Plan, section: Section, entry: Entry) {
  live booked = entry.reservation
  live has_title = rooms.sections(plan, @booked.room).max_by(it => it.area.width)?.id == section.id

  <a
    class="tile"
    href="/bookings/{entry.id}"
    data-tip="{entry.title}, {@booked.slot.hours_text()}, {entry.leader}"
  >
    <small>{section.name}</small>
    if @has_title {
      <strong>{entry.title}</strong>
      <small class="detail"><NoiseIcon noise={@booked.noise}/>{@booked.slot.hours_text()}</small>
    }
  </a>
}
