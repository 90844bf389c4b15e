// Small kitchens whose answers can be worked out by hand.
import math { tau }
import shading { direction }
import ../motion/places { cell_of }
import ./cake { Cake, Crumb }
import ./grid { Cell, Grid, Way }
import ./kitchen { Drift, Hold, Kitchen }
import ./powder { Powder }
import ./stencil { Stencil }

pub const cake_height = 400

// The cake is flat, and moist from 100 cells to the right of its center. The stencil lies on it,
// and has a slot from 10 to 19 cells to the right of the center.
pub fn slotted_kitchen() -> Kitchen {
  Kitchen(
    Cake(at => Crumb { height: cake_height, is_moist: at.x >= cake.center.x + 100 }),
    at => if at.is_within(stencil.radius) and at.x is not 10..=19 { 16 } else { -16 },
    Hold { center: cake.center, height: cake_height },
  )
}

// A cell of the table, counted from the cake's center.
pub fn from_center(x: Int, y: Int) -> Cell { cake.center.plus(Cell { x, y }) }

pub fn pour(edit room: Kitchen, powder: Powder, above: Cell, grains: Int) {
  for _ in 0..grains { expect room.sift(powder, above, Drift {}) }
}

// A heap's shortest reach from the origin, as a share of its longest, over sixteen directions.
pub fn roundness(is_heaped: fn(Cell) -> Bool) -> F32 {
  var shortest: F32 = 1000, longest: F32 = 0
  for turn in 0..16 {
    var reach: F32 = 0
    while is_heaped(cell_of(direction(F32(turn) * tau / 16) * reach)) { reach += 0.5 }
    (shortest, longest) = (min(shortest, reach), max(longest, reach))
  }

  expect shortest > 20
  shortest / longest
}

// The patches of these cells that touch along a side, or at a corner too if that counts.
pub fn patches(
  cells: Grid,
  is_in: fn(Cell) -> Bool,
  corners_count: Bool = false,
) -> List<List<Cell>> {
  steps = Way.all[..if corners_count { 8 } else { 4 }].map(way => way.step)
  var left = List.filled_by(cells.size(), index => is_in(cells.cell_at(index)))
  var found = List<List<Cell>>()
  for index in 0..left.size {
    if not replace(edit left[index], false) { continue }
    var patch: List<Cell> = [cells.cell_at(index)], visited = 0
    while visited < patch.size {
      for step in steps {
        next = patch[visited].plus(step)
        if cells.has(next) and replace(edit left[cells.index_of(next)], false) { patch.push(next) }
      }

      visited += 1
    }

    found.push(patch)
  }

  found
}

// Each hole that's inside the rim.
pub fn holes_in(paper: Stencil) -> List<List<Cell>> {
  patches(stencil.cells, at => at.is_within(140) and not paper.is_solid(at), corners_count: true)
}
