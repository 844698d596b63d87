// The whole grid, on which a keeper marks out a section, or picks one to change.
import editing { Draft }
import ../../share/grid { Area }
import ../../share/plan { Plan }
import ./diagram { Diagram, Placed, SectionLabel }

// A mouse can drag from corner to corner, and a finger can tap each of them. With a keyboard, the
// form's fields do the same job.
pub view DrawingBoard(plan: Plan, edit area: Draft<Area>, on.choose: Text) {
  var first_corner: Area? = none
  var is_second_press = false

  fn stretch_to(square: Area) {
    if @first_corner is some(corner) { @area.set(corner.stretched_over(square)) }
  }

  fn press(square: Area) {
    @is_second_press = @first_corner is not none
    if not @is_second_press { @first_corner = square }
    stretch_to(square)
  }

  fn release(square: Area) {
    if @is_second_press or @first_corner != square { @first_corner = none }
  }

  <Diagram plan={plan} frame={grid.whole} class="board" on.mouseleave={@first_corner = none}>
    view label(section) {
      <button
        type="button"
        class="plain choose"
        aria-label="Change {section.name}"
        on.click={on.choose(section.id)}
      >
        <SectionLabel section={section}/>
      </button>
    }
    for i, square in plan.empty_squares() key i {
      <Placed
        area={square}
        frame={grid.whole}
        class="square"
        data-square="{square.column},{square.row}"
        on.pointerdown={press(square)}
        on.pointerenter={stretch_to(square)}
        on.pointerup={release(square)}
      />
    }
    if @area.value() is some(marked) and marked.is_on_grid() {
      <Placed area={marked} frame={grid.whole} class="marked"/>
    }
  </Diagram>
}
