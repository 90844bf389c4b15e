// How far the sheet is turned about its center. Its cells then lie across the table's, so each is
// matched with the nearest. Both are counted from the sheet's center here.
import math { tau }
import ./grid { Cell, cell }

// A positive turn takes the right toward the baker, which is clockwise from above.
pub type Turn = Int where -180 <= it <= 180

// A place within a cell, in hundredths of a cell from its middle.
pub data Offset { x: Hundredths = 0, y: Hundredths = 0 }
pub type Hundredths = Int where -49 <= it <= 49

// Where a turn takes a line that runs this many cells to the right.
pub const axis_length = 10_000

const axes = List.filled_by(361, index => {
  angle = F64(index - 180) * tau / 360.0
  cell(along_axis(angle.cos()), along_axis(angle.sin()))
})

fn along_axis(share: F64) -> Int { (share * F64(axis_length)).round().to_int_clamped() }

pub fn axis_of(turn: Turn) -> Cell { axes[turn + 180] }

// The cell of the table that's under the middle of a cell of the paper.
pub fn on_table(turn: Turn, at: Cell) -> Cell {
  claim if turn == 0 { result == at }

  axis = axis_of(turn)
  cell(
    nearest(at.x * axis.x - at.y * axis.y, axis_length),
    nearest(at.x * axis.y + at.y * axis.x, axis_length),
  )
}

// The cell of the paper that's over a place on the table. If this went by the middles of cells
// alone, some of the paper would be found twice and some never, and a dusting would lie in a plaid.
pub fn on_paper(turn: Turn, at: Cell, offset: Offset) -> Cell {
  claim if turn == 0 { result == at }

  (axis, x, y) = (axis_of(turn), at.x * 100 + offset.x, at.y * 100 + offset.y)
  cell(
    nearest(x * axis.x + y * axis.y, axis_length * 100),
    nearest(y * axis.x - x * axis.y, axis_length * 100),
  )
}

fn nearest(parts: Int, whole: Int) -> Int { (parts + whole / 2).floor_div(whole) }

// At any turn, the cell of paper that a grain meets is over the grain's own cell, or one that
// touches it.
pub proof fn a_grain_meets_the_paper_over_it(turn: Turn, at: Cell, offset: Offset) {
  require cell(0, 0).steps_to(at) <= 1000
  claim at.steps_to(on_table(turn, on_paper(turn, at, offset))) <= 1
}
