// How far the sheet is turned about its center. Its cells then lie across the table's, so each is
// matched with the nearest. Both are counted from the sheet's center here.
import math { tau }
import ./grid { Cell, cell }

// A positive turn takes the right toward the baker, which is clockwise from above.
pub type Turn = Int where -180 <= it <= 180

// A place within a cell, in hundredths of a cell from its middle.
pub data Offset { x: Hundredths = 0, y: Hundredths = 0 }
pub type Hundredths = Int where -49 <= it <= 49

// Where a turn takes a line that runs this many cells to the right.
pub const axis_length = 10_000

const axes = List.filled_by(361, index => {
  angle = F64(index - 180) * tau / 360.0
  cell(along_axis(angle.cos()), along_axis(angle.sin()))
})

fn along_axis(share: F64) -> Int { (share * F64(axis_length)).round().to_int_clamped() }

pub fn axis_of(turn: Turn) -> Cell {
  // It's neither stretched nor shrunk, and it goes the way that the turn's sign says.
  claim (result.x * result.x + result.y * result.y - axis_length * axis_length).abs() <= 15_000
  claim result.x.abs() + result.y.abs() <= 14_143
  claim (result.y > 0) == (0 < turn < 180)

  axes[turn + 180]
}

// The cell of the table that's under the middle of a cell of the paper.
pub fn on_table(turn: Turn, at: Cell) -> Cell {
  claim if turn == 0 { result == at }

  axis = axis_of(turn)
  cell(
    nearest(at.x * axis.x - at.y * axis.y, axis_length),
    nearest(at.x * axis.y + at.y * axis.x, axis_length),
  )
}

// The cell of the paper that's over a place on the table. If this went by the middles of cells
// alone, some of the paper would be found twice and some never, and a dusting would lie in a plaid.
pub fn on_paper(turn: Turn, at: Cell, offset: Offset) -> Cell {
  claim if turn == 0 { result == at }

  (axis, x, y) = (axis_of(turn), at.x * 100 + offset.x, at.y * 100 + offset.y)
  cell(
    nearest(x * axis.x + y * axis.y, axis_length * 100),
    nearest(y * axis.x - x * axis.y, axis_length * 100),
  )
}

fn nearest(parts: Int, whole: Int) -> Int { (parts + whole / 2).floor_div(whole) }

// Going to the paper and back loses a cell at most, anywhere on the table.
pub proof fn turns_back(turn: Turn, at: Cell, offset: Offset) {
  require cell(0, 0).steps_to(at) <= 1000
  claim at.steps_to(on_table(turn, on_paper(turn, at, offset))) <= 1

  spec axis = axis_of(turn)
  spec found = on_paper(turn, at, offset)
  spec x = at.x * 100 + offset.x
  spec y = at.y * 100 + offset.y
  undoes(axis.x, axis.y, x, y, found.x, found.y)
  undoes(axis.x, -axis.y, y, x, found.y, found.x)
}

// Rotating by an axis undoes rotating against it, but for three quarters of a cell or so.
proof fn undoes(cos: Int, sin: Int, x: Int, y: Int, across: Int, down: Int) {
  spec across_error = across * 1_000_000 - (x * cos + y * sin)
  spec down_error = down * 1_000_000 - (y * cos - x * sin)
  spec stretch = cos * cos + sin * sin - 100_000_000

  require across_error.abs() <= 500_000, down_error.abs() <= 500_000, x.abs() <= 100_049
  require stretch.abs() <= 15_000, cos.abs() + sin.abs() <= 14_143

  claim (across * cos - down * sin - x * 100).abs() <= 8600

  // What's lost comes from the axis's length, and from rounding to a cell of the paper.
  prove (across * cos - down * sin - x * 100) * 1_000_000
    == x * stretch + across_error * cos - down_error * sin
  bounds_product(stretch, 15_000, x)
  bounds_product(across_error, 500_000, cos)
  bounds_product(down_error, 500_000, sin)
}

proof fn bounds_product(number: Int, most: Int, factor: Int) {
  require number.abs() <= most
  claim (number * factor).abs() <= most * factor.abs()
}
