// The squared paper that the floor plan is drawn on. Columns and rows count from 1.

pub const columns = 16
pub const rows = 10

pub type Across = Int where 1 <= it <= columns, "Choose a number from 1 to 16."
pub type Down = Int where 1 <= it <= rows, "Choose a number from 1 to 10."

// A rectangle of squares, which begins at its top left one.
pub data Area { column: Across, row: Down, width: Across, depth: Down }

pub const whole = Area { column: 1, row: 1, width: columns, depth: rows }

// The first column to the right of the area.
pub fn Area.right(self) -> Int { @column + @width }

// The first row below the area.
pub fn Area.bottom(self) -> Int { @row + @depth }

pub fn Area.is_on_grid(self) -> Bool { @right() <= columns + 1 and @bottom() <= rows + 1 }

pub fn Area.overlaps(self, other: Area) -> Bool {
  @column < other.right()
    and other.column < @right()
    and @row < other.bottom()
    and other.row < @bottom()
}

// The smallest area that covers two which are on the grid.
pub fn Area.stretched_over(self, other: Area) -> Area {
  (column, row) = (min(@column, other.column), min(@row, other.row))
  (right, bottom) = (max(@right(), other.right()), max(@bottom(), other.bottom()))
  Area { column, row, width: right - column, depth: bottom - row }
}

// A line between squares, which runs down or across from the top left corner of one.
pub data Border { column: Int, row: Int, length: Int, runs_down: Bool }

// Where two areas touch. It's none if they're apart, or meet only at a corner.
pub fn Area.border_with(self, other: Area) -> Border? {
  (column, row) = (max(@column, other.column), max(@row, other.row))
  shared_width = min(@right(), other.right()) - column
  shared_depth = min(@bottom(), other.bottom()) - row
  if shared_width == 0 and shared_depth > 0 {
    Border { column, row, length: shared_depth, runs_down: true }
  } else if shared_depth == 0 and shared_width > 0 {
    Border { column, row, length: shared_width, runs_down: false }
  } else {
    none
  }
}
