// The whole grid, on which a keeper marks out a section, or picks one to change.
import editing { Draft }
import ../../share/grid { Area }
import ../../share/plan { Plan }
import ./diagram { Diagram, Placed, SectionLabel }

// A mouse can drag from corner to corner, and a finger can tap each of them. With a keyboard, the
// form's fields do the same job.
pub view DrawingBoard(plan: Plan, edit area: Draft<Area>, on.choose: Text) {
  var first_corner: Area? = none
  var is_second_press = false
  var is_outside = false

  // Whether the last press was a mouse's. A finger or a pen that comes down may be about to scroll,
  // so only its click counts.
  var is_mouse = true

  // Scrolling can take the grid from under a mouse that's at rest, so leaving it isn't enough. A
  // tap elsewhere counts as a move there.
  task forget_corner {
    run while @is_outside

    await Window.wait_for(["mousemove"])
    @first_corner = none
  }

  fn stretch_to(square: Area) {
    if @first_corner is some(corner) { @area.set(corner.stretched_over(square)) }
  }

  fn press(square: Area) {
    @is_second_press = @first_corner is not none
    if not @is_second_press { @first_corner = square }
    stretch_to(square)
  }

  fn release(square: Area) {
    if @is_second_press or @first_corner != square { @first_corner = none }
  }

  <Diagram
    plan={plan}
    frame={grid.whole}
    class="board"
    on.mouseenter={@is_outside = false}
    on.mouseleave={@is_outside = true}
  >
    view label(section) {
      <button
        type="button"
        class="plain choose"
        aria-label="Change {section.name}"
        on.click={on.choose(section.id)}
      >
        <SectionLabel section={section}/>
      </button>
    }
    for i, square in plan.empty_squares() key i {
      <Placed
        area={square}
        frame={grid.whole}
        class="square"
        role="presentation"
        data-square="{square.column},{square.row}"
        on.pointerdown={
          @is_mouse = not (event.touch or event.pen)
          if @is_mouse { press(square) }
        }
        on.mousemove={if @is_mouse { stretch_to(square) }}
        on.pointerup={if @is_mouse { release(square) }}
        on.click={
          if not @is_mouse {
            press(square)
            release(square)
          }
        }
      />
    }
    if @area.value() is some(marked) and marked.is_on_grid() {
      <Placed area={marked} frame={grid.whole} class="marked"/>
    }
  </Diagram>
}
