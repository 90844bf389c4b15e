// Where every grain is. Other modules choose which grains to move and when, but they can only move
// them by these methods, so the rules here hold whatever they do.
import ./cake { Cake }
import ./grid { Cell, Grid, cell }
import ./piles { Piles }
import ./powder { Powder, Tally }
import ./stencil { Stencil }

// A kitchen begins with this many grains of each powder.
pub const supply = 2_000_000

pub const table_cells = Grid { left: -384, top: -240, width: 768, height: 480 }

// How the stencil is held. `height` is its center's, in grains, and `tilt` is in degrees.
pub data Hold { center: Cell, height: Int, tilt: Int = 0 }

// Which way a falling grain happens to drift, in thousandths of the farthest that it might.
pub data Drift { x: Int = 0, y: Int = 0 }

pub type Kitchen {
  pub readonly cake: Cake,
  pub readonly stencil: Stencil,
  pub readonly hold: Hold,
  pub readonly in_sieve: Tally,
  pub readonly on_cake: Piles,
  pub readonly on_table: Piles,
  pub readonly dissolved: Tally,
}
  // Every grain is in the sieve, on the stencil, on the cake, on the table or dissolved.
  claim every powder: Powder {
    @in_sieve.of(powder)
        + @stencil.load.tally.of(powder)
        + @on_cake.tally.of(powder)
        + @on_table.tally.of(powder)
        + @dissolved.of(powder)
      == supply
  }
  claim every powder: Powder { @in_sieve.of(powder) >= 0 and @dissolved.of(powder) >= 0 }

pub fn Kitchen.new(take baked: Cake, margin_at: fn(Cell) -> stencil.Margin, hold: Hold) -> Kitchen {
  Kitchen {
    cake: baked,
    stencil: Stencil(margin_at),
    hold,
    in_sieve: Tally(supply),
    on_cake: Piles(cake.cells.size()),
    on_table: Piles(table_cells.size()),
    dissolved: Tally(),
  }
}

pub fn Kitchen.move_stencil(edit self, hold: Hold) { @hold = hold }

// The pile on the cake at this cell, or on the table if the cake isn't there.
pub fn Kitchen.pile(self, at: Cell) -> read List<Powder> {
  if cake.covers(at) { return @on_cake.grains[cake.cells.index_of(at)] }
  @on_table.grains[table_cells.index_of(at)]
}

// The farthest that a grain drifts, in sixteenths of a cell, as it falls through a gap of this many
// grains.
pub fn spread(gap: Int) -> Int { max(gap - 48, 0) * 3 / 8 }

// A higher stencil never gives a sharper print, and once it's clear of the cake, each cell's worth
// of height blurs the print more.
pub proof fn higher_spreads_more(low: Int, high: Int) {
  claim if low <= high { spread(low) <= spread(high) }
  claim if 48 <= low and low + grid.grains_per_cell <= high { spread(low) < spread(high) }
}

// Where a grain comes down if it passes the stencil's height above this cell.
pub fn Kitchen.landing(self, above: Cell, drift: Drift) -> Cell {
  reach = spread(@hold.height - @cake.height_at(above))
  above.plus(cell(nearest_cell(drift.x * reach), nearest_cell(drift.y * reach)))
}

fn nearest_cell(drifted: Int) -> Int { (drifted + 8000).floor_div(16_000) }

fn land(edit on_cake: Piles, edit on_table: Piles, at: Cell, powder: Powder) {
  if cake.covers(at) {
    on_cake.add(cake.cells.index_of(at), powder)
  } else {
    on_table.add(table_cells.index_of(at), powder)
  }
}

// Lets one grain fall from the sieve above a cell, and returns false if that powder has run out.
pub fn Kitchen.sift(edit self, powder: Powder, above: Cell, drift: Drift) -> Bool {
  spec on_paper = above.minus((old @hold).center)
  spec below = old @landing(above, drift)
  claim result == (old @in_sieve.of(powder) > 0)

  // Solid paper stops every grain that lands on it, and nothing else does.
  claim if (old @stencil).is_solid(on_paper) {
    identical(@on_cake, old @on_cake) and identical(@on_table, old @on_table)
  }

  claim if result and (old @stencil).is_solid(on_paper) {
    @stencil.pile(on_paper) == (old @stencil).pile(on_paper) + [powder]
  }

  claim if result and not (old @stencil).is_solid(on_paper) {
    identical(@stencil, old @stencil) and @pile(below) == (old self).pile(below) + [powder]
  }

  if @in_sieve.of(powder) == 0 { return false }
  at = above.minus(@hold.center)
  if @stencil.is_solid(at) {
    @stencil.add(at, powder)
  } else {
    land(edit @on_cake, edit @on_table, @landing(above, drift), powder)
  }

  @in_sieve.add(powder, -1)
  true
}
