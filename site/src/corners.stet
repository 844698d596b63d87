// The rule for marking out a section on the grid, from one corner to the opposite one.
import ../../share/grid { Area }

// A pen counts as a finger.
pub type Pointer = mouse | finger

pub type Motion = down | move | up | click

// A marking has `begun` once it has its first corner. It's `ending` while a mouse is held down for
// the second.
pub type Marking = idle | begun(Area) | ending(Area)

// Returns the marking after a motion on a square, and any area that the motion marks.
pub fn Marking.after(self, pointer: Pointer, motion: Motion, square: Area) -> (Marking, Area?) {
  match (pointer, motion, self) {
    // A finger that comes down may be about to scroll, so only its click counts.
    (:finger, :click, :idle) => (:begun(square), square)
    (:finger, :click, :begun(first) | :ending(first)) => (:idle, first.stretched_over(square))

    // The area follows a mouse from its first press until it's let go.
    (:mouse, :down, :idle) => (:begun(square), square)
    (:mouse, :move, :begun(first) | :ending(first)) => (self, first.stretched_over(square))

    // If it's let go where it began, that was a click and not a drag, so a second is to come.
    (:mouse, :up, :begun(first)) if first == square => (self, none)
    (:mouse, :down, :begun(first) | :ending(first)) =>
      (:ending(first), first.stretched_over(square))
    (:mouse, :up, _) => (:idle, none)
    else => (self, none)
  }
}
