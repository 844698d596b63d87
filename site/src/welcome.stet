// What a visitor sees: what the app is for, and the sign-in form.
import time { Date }
import ../../share/grid { Area }
import ../../share/plan { Plan, Section }
import ../../share/reservation { Noise, Reservation }
import ../../share/slot { Slot }
import ./diagram { Diagram }
import ./sign_in { SignInForm }

pub view Welcome() {
  <div class="welcome">
    <div class="stack">
      <h1>"The right room, and the right neighbors"</h1>
      <p class="muted">
        "Say when you meet, how many you are and how loud. We'll find a room that fits, folding back a wall if need be, and keep the drums away from the yoga."
      </p>
      <Diagram
        plan={pictured_plan}
        frame={pictured_plan.outline()}
        in_use={pictured_bookings}
        aria-hidden="true"
      >
        view label(section) { <strong class="tile">{section.name}</strong> }
      </Diagram>
    </div>
    <SignInForm/>
  </div>
}

// A visitor may not see the real calendar, so the picture is made up.
const pictured_plan = row_of(["Drums", "Drums", "Crafts", "Yoga"])

const pictured_bookings: List<Reservation> = [
  pictured(["0", "1"], :loud),
  pictured(["2"], :ordinary),
  pictured(["3"], :quiet),
]

fn row_of(names: [Str]) -> Plan {
  var row = Plan {}
  for i, name in names {
    area = Area { column: 2 * i + 1, row: 1, width: 2, depth: 2 }
    row.sections.push(Section { id: "{i}", name, capacity: 20, area })
  }

  row.folding_walls = row.shared_walls()
  row
}

fn pictured(room: [Text], noise: Noise) -> Reservation {
  slot = Slot { date: Date { year: 2027, month: 1, day: 1 }, start: 600, end: 660 }
  Reservation { slot, people: 10, noise, room }
}
