// What powder does when it's left alone: steep piles slip, and fruit dissolves what touches it.
// This only finds the grains that might move. The kitchen decides whether they do.
import ../rules/cake
import ../rules/grid { Cell, Grid, Way }
import ../rules/kitchen { Kitchen, table_cells }
import ../rules/piles { Piles }
import ../rules/powder { Powder, deepest_dusting }
import ../rules/stencil
import ./dice { Dice }

// Each step looks at one row in this many, which saves time and makes slips slow enough to watch.
pub const row_turns = 3

const least_repose = Powder.all.map(powder => powder.repose).min() else 0

// With this many, a cell of fruit dissolves a grain about every two seconds.
const cells_soaked_each_step = 600

// A slip goes this many cells at most, so it could leave a grid from a border this wide.
const border = 2

// The cells on either side of the cake's rim, and along the table's edge.
const seams = cells_of(cake.cells).filter(is_at_rim) + border_of(table_cells)

fn cells_of(cells: Grid) -> List<Cell> {
  List.filled_by(cells.size(), index => cells.cell_at(index))
}

fn is_at_rim(at: Cell) -> Bool {
  if at.minus(cake.center).is_within(cake.radius - 3) { return false }
  if not at.minus(cake.center).is_within(cake.radius + 3) { return false }
  is_on_cake = cake.covers(at)
  Way.all.any(way => cake.covers(at.plus(way.step)) != is_on_cake)
}

fn border_of(cells: Grid) -> List<Cell> {
  cells_of(Grid { ..cells, height: border })
    + cells_of(Grid { ..cells, top: cells.top + cells.height - border, height: border })
    + cells_of(Grid { ..cells, width: border })
    + cells_of(Grid { ..cells, left: cells.left + cells.width - border, width: border })
}

pub fn settle(edit room: Kitchen, edit dice: Dice, step: Int) {
  claim room.keeps_gripped_load(old room)

  slip_on_cake(edit room, step)
  slip_on_table(edit room, step)
  slip_at_seams(edit room, step)
  slip_on_stencil(edit room, step)
  for _ in 0..cells_soaked_each_step {
    room.soak(cake.cells.cell_at(dice.below(cake.cells.size())))
  }
}

fn slip_on_cake(edit room: Kitchen, step: Int) {
  // The cake's own slopes can shed a single grain.
  for index in piles_in_turn(0, room.on_cake, cake.cells, step) {
    way = steepest_way(
      room.on_cake,
      cake.cells,
      index,
      step,
      at => room.cake.crumbs[at].height + room.on_cake.depth(at),
      _ => true,
    ) else continue
    while room.slip(cake.cells.cell_at(index), way) {}
  }
}

fn slip_on_table(edit room: Kitchen, step: Int) {
  for index in piles_in_turn(least_repose, room.on_table, table_cells, step) {
    way = steepest_way(
      room.on_table,
      table_cells,
      index,
      step,
      at => room.on_table.depth(at),
      _ => true,
    ) else continue
    while room.slip(table_cells.cell_at(index), way) {}
  }
}

// For speed, the two loops above each see just one surface, so they misjudge a pile at a seam. Here
// the kitchen is asked about every way.
fn slip_at_seams(edit room: Kitchen, step: Int) {
  for index in step % row_turns..seams.size by row_turns {
    depth = room.pile(seams[index]).size
    if depth == 0 { continue }
    ways = ways_to_try(depth)
    for turn in 0..ways {
      while room.slip(seams[index], Way.all[(step + turn) % ways]) {}
    }
  }
}

fn slip_on_stencil(edit room: Kitchen, step: Int) {
  for index in piles_in_turn(least_repose, room.stencil.load, stencil.cells, step) {
    way = steepest_way(
      room.stencil.load,
      stencil.cells,
      index,
      step,
      at => room.stencil.load.depth(at),
      way => room.stencil.is_solid_along(stencil.cells.cell_at(index), way),
    ) else continue
    while room.slip_on_stencil(stencil.cells.cell_at(index), way) {}
  }
}

// The piles in this step's rows that are over a depth, apart from those on the grid's border.
pub fn piles_over(depth: Int, piles: Piles, cells: Grid, step: Int) -> List<Size> {
  var found = List<Size>()
  for row in 1 + step % row_turns..cells.height - border by row_turns {
    if row < border { continue }
    for index in row * cells.width + border..(row + 1) * cells.width - border {
      if piles.depth(index) > depth { found.push(index) }
    }
  }

  found
}

// The rows take their turns there and back, and every other step goes through its piles backward.
// Otherwise a heap would run farther on the side that's looked at last.
fn piles_in_turn(depth: Int, piles: Piles, cells: Grid, step: Int) -> List<Size> {
  lap = step % (2 * row_turns)
  var found = piles_over(depth, piles, cells, min(lap, 2 * row_turns - 1 - lap))
  if step % 2 == 1 { found.reverse() }
  found
}

// A dusting can only take the first four. Either count is a power of two, which is quick to wrap
// at.
fn ways_to_try(depth: Int) -> Int {
  if depth > deepest_dusting { Way.all.size } else { 4 }
}

// The open way that slopes down the most, if any powder would slip on it. Ties go to each way in
// turn, so that piles don't creep.
fn steepest_way(
  piles: Piles,
  cells: Grid,
  index: Size,
  step: Int,
  level: fn(Int) -> Int,
  is_open: fn(Way) -> Bool,
) -> Way? {
  (top, ways) = (level(index), ways_to_try(piles.depth(index)))
  var most = least_repose, over = 100, steepest: Way? = none
  for turn in 0..ways {
    way = Way.all[(step + turn) & (ways - 1)]
    drop = top - level(index + way.step.y * cells.width + way.step.x)
    if drop * over > most * way.length and is_open(way) {
      (most, over, steepest) = (drop, way.length, way)
    }
  }

  steepest
}
