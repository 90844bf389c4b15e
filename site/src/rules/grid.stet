// The kitchen is laid out in square cells, each about a millimeter wide. x runs to the right, and y
// toward the baker. Heights are counted in grains.

pub const grains_per_cell = 8

pub data Cell { x: Int, y: Int }

pub fn cell(x: Int, y: Int) -> Cell { Cell { x, y } }

pub fn Cell.plus(self, other: Cell) -> Cell { cell(@x + other.x, @y + other.y) }

pub fn Cell.minus(self, other: Cell) -> Cell { cell(@x - other.x, @y - other.y) }

pub fn Cell.is_within(self, radius: Int) -> Bool { @x * @x + @y * @y <= radius * radius }

// A step goes to any of the eight cells that touch this one.
pub fn Cell.steps_to(self, to: Cell) -> Int { max((to.x - @x).abs(), (to.y - @y).abs()) }

// The cell that's this many steps along the straight path to another.
pub fn Cell.toward(self, to: Cell, step: Int) -> Cell {
  steps = max(@steps_to(to), 1)
  cell(@x + (to.x - @x) * step / steps, @y + (to.y - @y) * step / steps)
}

// A path runs from one end to the other, skips no cell, and stays within a cell of the true line.
pub proof fn paths_are_straight_and_unbroken(from: Cell, to: Cell, step: Int) {
  require 0 < step <= from.steps_to(to)

  spec steps = from.steps_to(to)
  spec at = from.toward(to, step)
  claim from.toward(to, 0) == from and from.toward(to, steps) == to
  claim from.toward(to, step - 1).steps_to(at) == 1
  claim ((at.x - from.x) * steps - (to.x - from.x) * step).abs() < steps
  claim ((at.y - from.y) * steps - (to.y - from.y) * step).abs() < steps

  moves_one_cell_at_most(to.x - from.x, step, steps)
  moves_one_cell_at_most(to.y - from.y, step, steps)
}

proof fn moves_one_cell_at_most(distance: Int, step: Int, steps: Int) {
  require 0 < step, 0 < steps, distance.abs() <= steps
  claim (distance * step / steps - distance * (step - 1) / steps).abs() <= 1
  claim if distance.abs() == steps {
    (distance * step / steps - distance * (step - 1) / steps).abs() == 1
  }
}

pub table Side | step: Cell {
  left         | cell(-1, 0)
  right        | cell(1, 0)
  far          | cell(0, -1)
  near         | cell(0, 1)
}

// The ways that a grain can slip: to a side, to a corner, or by a knight's move. With only the
// first four, a heap would be a pyramid. `length` is in hundredths of a cell.
pub table Way   | step: Cell   | length: Int {
  left          | cell(-1, 0)  | 100
  right         | cell(1, 0)   | 100
  far           | cell(0, -1)  | 100
  near          | cell(0, 1)   | 100
  far_left      | cell(-1, -1) | 141
  near_right    | cell(1, 1)   | 141
  far_right     | cell(1, -1)  | 141
  near_left     | cell(-1, 1)  | 141
  left_by_far   | cell(-2, -1) | 224
  right_by_near | cell(2, 1)   | 224
  far_by_right  | cell(1, -2)  | 224
  near_by_left  | cell(-1, 2)  | 224
  left_by_near  | cell(-2, 1)  | 224
  right_by_far  | cell(2, -1)  | 224
  far_by_left   | cell(-1, -2) | 224
  near_by_right | cell(1, 2)   | 224
}

// Each length is the true one, to the nearest hundredth.
claim every way: Way {
  spec squared = (way.step.x * way.step.x + way.step.y * way.step.y) * 200 * 200
  (2 * way.length - 1) * (2 * way.length - 1)
    < squared
    < (2 * way.length + 1) * (2 * way.length + 1)
}

// A rectangle of cells, which are numbered row by row.
pub data Grid { left: Int, top: Int, width: Size, height: Size }

pub fn Grid.around(center: Cell, reach: Size) -> Grid {
  Grid { left: center.x - reach, top: center.y - reach, width: 2 * reach, height: 2 * reach }
}

pub fn Grid.size(self) -> Size { @width * @height }

pub fn Grid.has(self, at: Cell) -> Bool {
  @left <= at.x < @left + @width and @top <= at.y < @top + @height
}

// A cell that's outside the grid gets the number of the nearest one inside.
pub fn Grid.index_of(self, at: Cell) -> Size {
  // No two cells of the grid share a number.
  claim if @has(at) { result < @size() and @cell_at(result) == at }

  (at.y - @top).clamp(0, @height - 1) * @width + (at.x - @left).clamp(0, @width - 1)
}

pub fn Grid.cell_at(self, index: Size) -> Cell {
  cell(@left + index % @width, @top + index / @width)
}
