// What powder does when it's left alone: steep piles slip, and fruit dissolves what touches it.
// This only finds the grains that might move. The kitchen decides whether they do.
import ../rules/cake
import ../rules/grid { Cell, Grid, Side }
import ../rules/kitchen { Kitchen, table_cells }
import ../rules/piles { Piles }
import ../rules/powder { Powder }
import ../rules/stencil
import ./dice { Dice }

// Each step looks at one row in this many, which saves time and makes slips slow enough to watch.
pub const row_turns = 3

const least_repose = Powder.all.map(powder => powder.repose).min() else 0

// With this many, a cell of fruit dissolves a grain about every two seconds.
const cells_soaked_each_step = 600

// A pile on the paper can't slip into a hole, so a hole counts as a wall this high.
const wall = 1_000_000

// The cells on either side of the cake's rim, and along the table's edge.
const seams = cells_of(cake.cells).filter(is_at_rim) + border_of(table_cells)

fn cells_of(cells: Grid) -> List<Cell> {
  List.filled_by(cells.size(), index => cells.cell_at(index))
}

fn is_at_rim(at: Cell) -> Bool {
  is_on_cake = cake.covers(at)
  Side.all.any(side => cake.covers(at.plus(side.step)) != is_on_cake)
}

fn border_of(cells: Grid) -> List<Cell> {
  cells_of(Grid { ..cells, height: 1 })
    + cells_of(Grid { ..cells, top: cells.top + cells.height - 1, height: 1 })
    + cells_of(Grid { ..cells, width: 1 })
    + cells_of(Grid { ..cells, left: cells.left + cells.width - 1, width: 1 })
}

pub fn settle(edit room: Kitchen, edit dice: Dice, step: Int) {
  claim room.keeps_gripped_load(old room)

  slip_on_cake(edit room, step)
  slip_on_table(edit room, step)
  slip_at_seams(edit room, step)
  slip_on_stencil(edit room, step)
  for _ in 0..cells_soaked_each_step {
    room.soak(cake.cells.cell_at(dice.below(cake.cells.size())))
  }
}

fn slip_on_cake(edit room: Kitchen, step: Int) {
  // The cake's own slopes can shed a single grain.
  for index in piles_over(0, room.on_cake, cake.cells, step) {
    side = steep_side(
      cake.cells,
      index,
      step,
      at => room.cake.crumbs[at].height + room.on_cake.depth(at),
    ) else continue
    while room.slip(cake.cells.cell_at(index), side) {}
  }
}

fn slip_on_table(edit room: Kitchen, step: Int) {
  for index in piles_over(least_repose, room.on_table, table_cells, step) {
    side = steep_side(table_cells, index, step, at => room.on_table.depth(at)) else continue
    while room.slip(table_cells.cell_at(index), side) {}
  }
}

// For speed, the two loops above each see just one surface, so they misjudge a pile at a seam. Here
// the kitchen is asked about every side.
fn slip_at_seams(edit room: Kitchen, step: Int) {
  for index in step % row_turns..seams.size by row_turns {
    if room.pile(seams[index]).is_empty() { continue }
    for turn in 0..4 {
      while room.slip(seams[index], Side.all[(step + turn) % 4]) {}
    }
  }
}

fn slip_on_stencil(edit room: Kitchen, step: Int) {
  for index in piles_over(least_repose, room.stencil.load, stencil.cells, step) {
    side = steep_side(stencil.cells, index, step, at => if room.stencil.margins[at] > 0 {
      room.stencil.load.depth(at)
    } else {
      wall
    }) else continue

    while room.slip_on_stencil(stencil.cells.cell_at(index), side) {}
  }
}

// The piles in this step's rows that are over a depth, apart from those on the grid's border.
pub fn piles_over(depth: Int, piles: Piles, cells: Grid, step: Int) -> List<Size> {
  var found = List<Size>()
  for row in 1 + step % row_turns..cells.height - 1 by row_turns {
    for index in row * cells.width + 1..(row + 1) * cells.width - 1 {
      if piles.depth(index) > depth { found.push(index) }
    }
  }

  found
}

// The side with the biggest step down, if any powder would slip on it. Ties go to each side in
// turn, so that piles don't creep one way.
fn steep_side(cells: Grid, index: Size, step: Int, level: fn(Int) -> Int) -> Side? {
  var lowest = level(index) - least_repose, steepest: Side? = none
  for turn in 0..4 {
    side = Side.all[(step + turn) % 4]
    beside = level(index + side.step.y * cells.width + side.step.x)
    if beside < lowest { (lowest, steepest) = (beside, side) }
  }

  steepest
}
