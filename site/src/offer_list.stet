// The rooms that would suit a group, and why the other sections wouldn't.
import calls
import ../../share/plan { Plan }
import ../../share/reservation { Reservation }
import ../../share/rooms
import ../../share/slot { Slot }
import ../../src/offers { Blocked, Search }
import ./diagram { HatchingKey, Thumbnail }

pub view OfferList(plan: Plan, search: Search, on.choose: Reservation, on.retime: Slot) {
  live latest = Server.offers.find(search)
  live shown = calls.keep_previous(@latest)

  need = search.need
  found = @shown.value else return

  <div class="stack offers" aria-busy={@shown.is_stale}>
    if found.refusal is some(refusal) {
      <p class="alert warning" role="status">{refusal}</p>
    } else if found.rooms.is_empty() {
      <NothingFree other_times={found.other_times} on.retime={on.retime(value)}/>
    } else {
      <h2 aria-live="polite">
        "Rooms for {need.people.with_noun("person", "people")} on {need.slot.text()}"
        if search.weeks > 1 { ", for {search.weeks} weeks running" }
      </h2>
      if not found.blocked.is_empty() { <HatchingKey meaning="Ruled out by another booking"/> }
      <ul>
        for room in found.rooms key room.join(" ") {
          <OfferCard
            plan={plan}
            offered={need.in_room(room)}
            blocked={found.blocked}
            disabled={@shown.is_stale}
            on.choose={on.choose(need.in_room(room))}
          />
        }
      </ul>
    }
    if not found.blocked.is_empty() { <RuledOut plan={plan} blocked={found.blocked}/> }
  </div>
}

view OfferCard(plan: Plan, offered: Reservation, blocked: [Blocked], disabled: Bool, on.choose) {
  live name = rooms.name(plan, offered.room)
  live walls = rooms.walls_to_open(plan, offered.room).size

  <li>
    <button
      class="plain card offer"
      aria-label="Choose {@name}"
      disabled={disabled}
      on.click={on.choose()}
    >
      <Thumbnail plan={plan} shown={offered} ruled_out={blocked.map(it => it.section_id)}/>
      <strong class="room">{@name}</strong>
      <small class="muted">
        "Holds {rooms.capacity(plan, offered.room)}"
        if @walls > 0 { ", with {@walls.with_noun("wall", "walls")} open" }
      </small>
      <span class="button small choose">"Choose"</span>
    </button>
  </li>
}

view NothingFree(other_times: [Slot], on.retime: Slot) {
  <div class="empty" role="status">
    if other_times.is_empty() {
      <p>"No room would suit you for that long on this day. Try another."</p>
    } else {
      <p>"No room would suit you then, but one would at another time."</p>
      <div class="row">
        for other in other_times key other.start {
          <button on.click={on.retime(other)}>"Try {other.hours_text()}"</button>
        }
      </div>
    }
  </div>
}

view RuledOut(plan: Plan, blocked: [Blocked]) {
  <h3>"Ruled out"</h3>
  <dl class="facts">
    for section in blocked {
      <dt>{plan.section_name(section.section_id)}</dt>
      <dd>
        match section.clash {
          :same_section => "Taken by {section.title}"
          :noise => "A folding wall away from {section.title}, which is {section.noise.name}"
        }
        <span class="muted">" ({section.slot.text()})"</span>
      </dd>
    }
  </dl>
}
