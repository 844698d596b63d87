// The whole grid, on which a keeper marks out a section, or picks one to change.
import editing { Draft }
import ../../share/grid { Area }
import ../../share/plan { Plan }
import ./corners { Marking, Motion, Pointer }
import ./diagram { Diagram, Placed, SectionLabel }

// corners.stet has the rule for marking. With a keyboard, the form's fields do the same job.
pub view DrawingBoard(plan: Plan, edit area: Draft<Area>, on.choose: Text) {
  var marking = Marking.idle
  var pointer = Pointer.mouse  // Only a press says which it is, so this is the last that pressed.
  var is_outside = false

  fn follow(motion: Motion, square: Area) {
    (next, marked) = @marking.after(@pointer, motion, square)
    @marking = next
    if marked is some(changed) { @area.set(changed) }
  }

  // Scrolling can take the grid from under a mouse that's at rest, so leaving it isn't enough. A
  // tap elsewhere counts as a move there.
  task forget_corner {
    run while @is_outside

    await Window.wait_for(["mousemove"])
    @marking = :idle
  }

  <Diagram
    plan={plan}
    frame={grid.whole}
    class="board"
    on.mouseenter={@is_outside = false}
    on.mouseleave={@is_outside = true}
  >
    view label(section) {
      <button
        type="button"
        class="plain choose"
        aria-label="Change {section.name}"
        on.click={on.choose(section.id)}
      >
        <SectionLabel section={section}/>
      </button>
    }
    for i, square in plan.empty_squares() key i {
      <Placed
        area={square}
        frame={grid.whole}
        class="square"
        role="presentation"
        data-square="{square.column},{square.row}"
        on.pointerdown={
          @pointer = if event.touch or event.pen { :finger } else { :mouse }
          follow(:down, square)
        }
        on.mousemove={follow(:move, square)}
        on.pointerup={follow(:up, square)}
        on.click={follow(:click, square)}
      />
    }
    if @area.value() is some(marked) and marked.is_on_grid() {
      <Placed area={marked} frame={grid.whole} class="marked"/>
    }
  </Diagram>
}
