// The kitchen is laid out in square cells, each about a millimeter wide. x runs to the right, and y
// toward the baker. Heights are counted in grains.

pub const grains_per_cell = 8

pub data Cell { x: Int, y: Int }

pub fn cell(x: Int, y: Int) -> Cell { Cell { x, y } }

pub fn Cell.plus(self, other: Cell) -> Cell { cell(@x + other.x, @y + other.y) }

pub fn Cell.minus(self, other: Cell) -> Cell { cell(@x - other.x, @y - other.y) }

pub fn Cell.is_within(self, radius: Int) -> Bool { @x * @x + @y * @y <= radius * radius }

pub table Side | step: Cell {
  left         | cell(-1, 0)
  right        | cell(1, 0)
  far          | cell(0, -1)
  near         | cell(0, 1)
}

// A rectangle of cells, which are numbered row by row.
pub data Grid { left: Int, top: Int, width: Size, height: Size }

pub fn Grid.around(center: Cell, reach: Size) -> Grid {
  Grid { left: center.x - reach, top: center.y - reach, width: 2 * reach, height: 2 * reach }
}

pub fn Grid.size(self) -> Size { @width * @height }

pub fn Grid.has(self, at: Cell) -> Bool {
  @left <= at.x < @left + @width and @top <= at.y < @top + @height
}

// A cell that's outside the grid gets the number of the nearest one inside.
pub fn Grid.index_of(self, at: Cell) -> Size {
  (at.y - @top).clamp(0, @height - 1) * @width + (at.x - @left).clamp(0, @width - 1)
}

pub fn Grid.cell_at(self, index: Size) -> Cell {
  cell(@left + index % @width, @top + index / @width)
}
