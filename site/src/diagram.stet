// Draws the building from above.
import ../../share/grid { Area, Border }
import ../../share/plan { Plan, Section }
import ../../share/reservation { Reservation }

// `frame` is the part of the grid to show, and `label` draws what's inside a section. The rooms
// that are `in_use` get their noise level's color, and their walls are drawn open. The children go
// on the same grid.
pub view Diagram(
  plan: Plan,
  frame: Area,
  in_use: [Reservation] = [],
  label: view(Section),
  children: view(),
  ...div,
) {
  <div class="diagram" style.--columns={frame.width} style.--rows={frame.depth} ...>
    for section in plan.sections {
      occupant: read Reservation? = in_use.first_where(it => it.room.has(section.id))
      <Placed area={section.area} frame={frame} class="section {occupant?.noise.name else "free"}">
        label(section)
      </Placed>
    }
    for wall in plan.folding_walls key (wall.one, wall.other) {
      border = plan.border(wall) else continue
      <Along border={border} frame={frame}>
        if in_use.first_where(it => wall.is_inside(it.room)) is some(occupant) {
          <span
            class="wall open {occupant.noise.name}"
            role="img"
            aria-label="{plan.wall_name(wall)}: open"
          ></span>
        } else {
          <span class="wall closed" role="img" aria-label="{plan.wall_name(wall)}: closed"></span>
        }
      </Along>
    }
    children()
  </div>
}

// A box that covers an area of a Diagram.
pub view Placed(area: Area, frame: Area, children: view(), ...div) {
  <div
    style.grid-column="{area.column - frame.column + 1} / span {area.width}"
    style.grid-row="{area.row - frame.row + 1} / span {area.depth}"
    ...
  >
    children()
  </div>
}

// A strip that lies along a border in a Diagram.
view Along(border: Border, frame: Area, children: view()) {
  <div
    class={if border.runs_down { "along down" } else { "along across" }}
    style.grid-column-start={border.column - frame.column + 1}
    style.grid-row-start={border.row - frame.row + 1}
    style.--length={border.length}
  >
    children()
  </div>
}

pub view SectionLabel(section: Section) {
  <span class="tile"><strong>{section.name}</strong><small>"Holds {section.capacity}"</small></span>
}

// The building with one room picked out.
pub view RoomDiagram(plan: Plan, shown: Reservation) {
  <Diagram plan={plan} frame={plan.outline()} in_use={[shown]}>
    view label(section) { <SectionLabel section={section}/> }
  </Diagram>
}

// A small one, with just the sections' names. Those that are `ruled_out` are hatched.
pub view Thumbnail(plan: Plan, shown: Reservation, ruled_out: [Text]) {
  <Diagram plan={plan} frame={plan.outline()} in_use={[shown]} class="thumbnail">
    view label(section) {
      <span class="tile" class.hatched={ruled_out.has(section.id)}>{section.name}</span>
    }
  </Diagram>
}

pub view HatchingKey(meaning: Str) {
  <p class="key muted"><span class="hatched" role="img" aria-label="Hatching"></span>{meaning}</p>
}
