// The holes of a stencil, apart from any kitchen, and the way up that they're seen on the screen.
import ../rules/grid { Cell, Grid }
import ../rules/stencil { Margin }
import ./cutting { Stroke }
import ./facing { Facing }

// These reach as far on every side, so the stencil's cells fit whichever way up they are.
pub const cells = Grid {
  ..stencil.cells,
  width: stencil.cells.width + 1,
  height: stencil.cells.height + 1,
}

// Each cell has a byte, which is its margin plus 128.
pub type Sheet { pub readonly bytes: List<u8> }
  claim @bytes.size == cells.size()

fn byte_of(margin: Margin) -> u8 { u8(margin.clamp(-128, 127) + 128) }

pub fn Sheet.new(margin_at: fn(Cell) -> Margin) -> Sheet {
  Sheet { bytes: List.filled_by(cells.size(), index => byte_of(margin_at(cells.cell_at(index)))) }
}

pub fn Sheet.margin(self, at: Cell) -> Margin { Margin(@bytes[cells.index_of(at)]) - 128 }

// Shows what the stroke would do to paper that's seen this way up.
pub fn Sheet.cut(edit self, stroke: Stroke, facing: Facing) {
  cutting.follow(stroke, (at, margin) => {
    index = cells.index_of(facing.upright(at))
    @bytes[index] = min(@bytes[index], byte_of(margin))
  })
}
