// Which way up the paper is seen. A wide window looks across the table, and a tall one along it.
import shading { Vec2, vec2 }
import ../rules/grid { Cell, cell }

pub type Facing = wide | tall

// The place on the paper that's seen this far to the right of its center, and this far below.
pub fn Facing.place_on_paper(self, upright: Vec2) -> Vec2 {
  if self == :wide { upright } else { vec2(upright.y, -upright.x) }
}

// Where a cell of the paper is seen.
pub fn Facing.upright(self, on_paper: Cell) -> Cell {
  if self == :wide { on_paper } else { cell(-on_paper.y, on_paper.x) }
}

// The cell of the paper that's seen there.
pub fn Facing.on_paper(self, seen: Cell) -> Cell {
  claim @upright(result) == seen

  if self == :wide { seen } else { cell(seen.y, -seen.x) }
}
