// The floor at one moment, with who is in each section and which walls are open.
import ../../share/clock { HallTime, time_text }
import ../../share/plan { Plan, Section }
import ../../share/reservation { Noise }
import ../../src/calendar { Entry }
import ./diagram { Diagram }
import ./noise { NoiseBadge, NoiseIcon }

pub view FloorAt(plan: Plan, entries: [Entry], moment: HallTime) {
  live present = entries.filter(entry => entry.reservation.slot.covers(moment))

  <div class="card stack">
    <div class="row">
      <h2>"The floor at {time_text(moment.minute)}"</h2>
      <div class="row end">
        for level in Noise.all { <NoiseBadge noise={level}/> }
      </div>
    </div>
    <Diagram
      plan={plan}
      frame={plan.outline()}
      in_use={@present.map(entry => entry.reservation)}
      style.--tallest="19rem"
    >
      view label(section) {
        if @present.first_where(entry => entry.reservation.room.has(section.id)) is some(entry) {
          <Occupant section={section} entry={entry}/>
        } else {
          <span class="tile"><small>{section.name}</small><small>"Free"</small></span>
        }
      }
    </Diagram>
  </div>
}

view Occupant(section: Section, entry: Entry) {
  <a class="tile" href="/bookings/{entry.id}">
    <small>{section.name}</small>
    <strong>{entry.title}</strong>
    <small class="detail">
      <NoiseIcon noise={entry.reservation.noise}/>{entry.reservation.slot.hours_text()}
    </small>
  </a>
}
