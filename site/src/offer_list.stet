// The rooms that would suit a group, and why the other sections wouldn't.
import calls
import icons { Icon }
import ../../share/clock { dates_text }
import ../../share/plan { Plan }
import ../../share/reservation { Need }
import ../../share/rooms
import ../../share/slot { Slot }
import ../../share/term { Search }
import ../../src/offers { Blocked, Offer }
import ./diagram { HatchingKey, Thumbnail }

pub view OfferList(plan: Plan, search: Search, on.choose: Offer, on.retime: Slot) {
  live latest = Server.offers.find(search)
  live shown = calls.keep_previous(@latest)
  live is_weekly = search.weeks.size > 1
  live ruled_out = if @is_weekly { "Ruled out on at least one date" } else { "Ruled out" }

  found = @shown.value else return

  <div class="stack offers" aria-busy={@shown.is_stale}>
    if found.refusal is some(refusal) {
      <p class="alert warning" role="status">{refusal}</p>
    } else if found.rooms.is_empty() {
      <NothingFree
        is_weekly={@is_weekly}
        other_times={found.other_times}
        on.retime={on.retime(value)}
      />
    } else {
      <h2 aria-live="polite">{heading(search)}</h2>
      if not found.other_times.is_empty() {
        <div class="stack other-times" role="status">
          <p>"No room is free on every date, but one would be at another time."</p>
          <OtherTimes slots={found.other_times} on.retime={on.retime(value)}/>
        </div>
      }
      if not found.blocked.is_empty() { <HatchingKey meaning="{@ruled_out} by another booking"/> }
      <ul>
        for offer in found.rooms key offer.room.join(" ") {
          <OfferCard
            plan={plan}
            need={search.need}
            offer={offer}
            blocked={found.blocked}
            disabled={@shown.is_stale}
            on.choose={on.choose(offer)}
          />
        }
      </ul>
    }
    if not found.blocked.is_empty() {
      <h3>{@ruled_out}</h3>
      <RuledOut plan={plan} blocked={found.blocked}/>
    }
  </div>
}

fn heading(search: Search) -> Text {
  rooms_for = "Rooms for {search.need.people.with_noun("person", "people")}"
  match search.weeks {
    [only] => "{rooms_for} on {search.need.on(only.date).slot.text()}"
    else => "{rooms_for} on {search.weeks.size} dates, {search.need.slot.hours_text()}"
  }
}

view OfferCard(
  plan: Plan,
  need: Need,
  offer: Offer,
  blocked: [Blocked],
  disabled: Bool,
  on.choose,
) {
  live name = rooms.name(plan, offer.room)
  live walls = rooms.walls_to_open(plan, offer.room).size
  live total = offer.free.size + offer.missed.size
  live dates = if offer.missed.is_empty() {
    "All {@total} dates"
  } else {
    "{offer.free.size} of {@total} dates, missing {dates_text(offer.missed.map(it => it.date))}"
  }

  <li>
    <button
      class="plain card offer"
      class.partial={not offer.missed.is_empty()}
      aria-label="Choose {@name}"
      aria-description={if @total > 1 { @dates }}
      disabled={disabled}
      on.click={on.choose()}
    >
      <Thumbnail
        plan={plan}
        shown={need.in_room(offer.room)}
        ruled_out={blocked.map(it => it.section_id)}
      />
      <strong class="room">{@name}</strong>
      <small class="muted">
        "Holds {rooms.capacity(plan, offer.room)}"
        if @walls > 0 { ", with {@walls.with_noun("wall", "walls")} open" }
      </small>
      if not offer.missed.is_empty() {
        <span class="dates warning"><Icon name={icons.triangle_alert}/>{@dates}</span>
      } else if @total > 1 {
        <span class="dates success"><Icon name={icons.check}/>{@dates}</span>
      }
      <span class="button small choose">"Choose"</span>
    </button>
  </li>
}

view NothingFree(is_weekly: Bool, other_times: [Slot], on.retime: Slot) {
  <div class="empty" role="status">
    if not other_times.is_empty() {
      <p>"No room would suit you then, but one would at another time."</p>
      <OtherTimes slots={other_times} on.retime={on.retime(value)}/>
    } else if is_weekly {
      <p>"No room would suit you then on any of these dates. Try another time or day."</p>
    } else {
      <p>"No room would suit you for that long on this day. Try another."</p>
    }
  </div>
}

view OtherTimes(slots: [Slot], on.retime: Slot) {
  <div class="row">
    for other in slots key other.start {
      <button on.click={on.retime(other)}>"Try {other.hours_text()}"</button>
    }
  </div>
}

view RuledOut(plan: Plan, blocked: [Blocked]) {
  <dl class="facts">
    for section in blocked {
      <dt>{plan.section_name(section.section_id)}</dt>
      <dd>
        match section.clash {
          :same_section => "Taken by {section.title}"
          :noise => "A folding wall away from {section.title}, which is {section.noise.name}"
        }
        <span class="muted">" ({section.slot.text()})"</span>
      </dd>
    }
  </dl>
}
