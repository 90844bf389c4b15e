// The holes of a stencil, apart from any kitchen, and the way up that they're seen on the screen.
import ../rules/grid { Cell, Grid }
import ../rules/stencil { Margin, Stencil }
import ../rules/turning { Turn }
import ./cutting { Stroke }
import ./facing { Facing }

// These reach as far on every side, so the stencil's cells fit whichever way up they are.
pub const cells = Grid {
  ..stencil.cells,
  width: stencil.cells.width + 1,
  height: stencil.cells.height + 1,
}

// Each cell has a byte, which is its margin plus 128.
pub type Sheet { pub readonly bytes: List<u8> }
  claim @bytes.size == cells.size()

// The holes are as they'd be at no turn, since turning them into other cells would change them.
pub data NamedSheet { name: Text, paper: Sheet, turn: Turn = 0 }

fn byte_of(margin: Margin) -> u8 { u8(margin.clamp(-128, 127) + 128) }

pub fn Sheet.new(margin_at: fn(Cell) -> Margin) -> Sheet {
  claim every at: Cell {
    if cells.has(at) { result.is_solid(at) == (margin_at(at) > 0) }
  }

  Sheet { bytes: List.filled_by(cells.size(), index => byte_of(margin_at(cells.cell_at(index)))) }
}

pub fn Sheet.from_bytes(take bytes: List<u8>) -> Sheet? {
  claim if bytes.size == cells.size() { result is some(paper) and paper.bytes == bytes }

  if bytes.size == cells.size() { Sheet { bytes } } else { none }
}

// A copy of a stencil that's seen this way up.
pub fn Sheet.of(paper: Stencil, facing: Facing) -> Sheet {
  claim every seen: Cell {
    result.is_solid(seen) == paper.is_solid(facing.on_paper(seen))
  }

  Sheet(seen => {
    at = facing.on_paper(seen)
    if stencil.cells.has(at) {
      paper.margins[stencil.cells.index_of(at)]
    } else {
      -2 * stencil.margin_per_cell
    }
  })
}

pub spec fn Sheet.is_solid(self, at: Cell) -> Bool { cells.has(at) and @margin(at) > 0 }

pub fn Sheet.margin(self, at: Cell) -> Margin { Margin(@bytes[cells.index_of(at)]) - 128 }

// Shows what the stroke would do to paper that's seen this way up.
pub fn Sheet.cut(edit self, stroke: Stroke, facing: Facing) {
  cutting.follow(stroke, (at, margin) => {
    index = cells.index_of(facing.upright(at))
    @bytes[index] = min(@bytes[index], byte_of(margin))
  })
}
