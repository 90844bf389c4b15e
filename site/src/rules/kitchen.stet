// Where every grain is. Other modules choose which grains to move and when, but they can only move
// them by these methods, so the rules here hold whatever they do.
import ./cake { Cake }
import ./grid { Cell, Grid, Way, cell }
import ./piles { Piles }
import ./powder { Powder, Tally }
import ./stencil { Stencil }
import ./turning { Offset, Turn }

// A kitchen begins with this many grains of each powder.
pub const supply = 2_000_000

pub const table_cells = Grid { left: -384, top: -240, width: 768, height: 480 }

// How the stencil is held. `height` is its center's, in grains, and `tilt` is in degrees.
pub data Hold { center: Cell, height: Int, tilt: Int = 0, rise: Rise = Rise {} }

// How many grains higher than its center the paper is, at its right edge and at its near one.
pub data Rise { right: Int = 0, near: Int = 0 }

// The paper's height above a cell. Beyond its edges, the slope levels off.
pub fn Hold.height_over(self, at: Cell) -> Int {
  spec offset = at.minus(@center)

  // The paper is flat, to within a grain.
  claim if @center.steps_to(at) <= stencil.radius {
    ((result - @height) * stencil.radius - @rise.right * offset.x - @rise.near * offset.y).abs()
      < stencil.radius
  }

  across = (at.x - @center.x).clamp(-stencil.radius, stencil.radius)
  down = (at.y - @center.y).clamp(-stencil.radius, stencil.radius)
  @height + (@rise.right * across + @rise.near * down) / stencil.radius
}

// Which way a falling grain happens to drift, in thousandths of the farthest that it might.
pub data Drift { x: Thousandths = 0, y: Thousandths = 0 }
pub type Thousandths = Int where -1000 <= it <= 1000

pub type Kitchen {
  pub readonly cake: Cake,
  pub readonly stencil: Stencil,
  pub readonly hold: Hold,
  pub readonly turn: Turn = 0,
  pub readonly in_sieve: Tally,
  pub readonly on_cake: Piles,
  pub readonly on_table: Piles,
  pub readonly dissolved: Tally,
}
  // Every grain is in the sieve, on the stencil, on the cake, on the table or dissolved.
  claim every powder: Powder {
    @in_sieve.of(powder)
        + @stencil.load.tally.of(powder)
        + @on_cake.tally.of(powder)
        + @on_table.tally.of(powder)
        + @dissolved.of(powder)
      == supply
  }
  claim every powder: Powder { @in_sieve.of(powder) >= 0 and @dissolved.of(powder) >= 0 }
  // What's counted on the cake really lies on it, and what's counted on the table doesn't.
  claim @on_cake.grains.size == cake.cells.size() and @on_table.grains.size == table_cells.size()
  claim every at: Cell {
    if cake.covers(at) {
      @on_table.grains[table_cells.index_of(at)].is_empty()
    } else {
      not cake.cells.has(at) or @on_cake.grains[cake.cells.index_of(at)].is_empty()
    }
  }
  // Short of cutting the paper from under it, nothing takes a powder off a stencil that's held
  // within its grip.
  claim every method except [cut, spill] {
    every powder: Powder {
      (old @hold).tilt > powder.grip
        or @stencil.load.tally.of(powder) >= (old @stencil).load.tally.of(powder)
    }
  }
  // Each thing is changed only by the methods that are listed for it, and their own claims say how.
  // So only fruit dissolves a grain, and only a slip, a slide or a cut takes one from its place on
  // the paper.
  claim every method except [soak, change_cake] { identical(@dissolved, old @dissolved) }
  claim every method except [sift, sweep, change_cake] { identical(@in_sieve, old @in_sieve) }
  claim every method except [sift, slip_on_stencil, slide, spill, cut, change_stencil] {
    identical(@stencil, old @stencil)
  }
  claim every method except [cut, change_stencil] { @stencil.margins == (old @stencil).margins }
  claim every method except [sift, slip, slide, spill, cut, soak, change_cake] {
    identical(@on_cake, old @on_cake)
  }
  claim every method except [sift, slip, slide, spill, cut, sweep, change_cake] {
    identical(@on_table, old @on_table)
  }
  claim every method except [move_stencil] { @hold == old @hold }
  claim every method except [turn_stencil, change_stencil] { @turn == old @turn }
  claim every method except [change_cake] { identical(@cake, old @cake) }
  // Only a slip, the fruit or a new cake takes a grain off the cake.
  claim every method except [slip, soak, change_cake] {
    every powder: Powder { @on_cake.tally.of(powder) >= (old @on_cake).tally.of(powder) }
  }
  // What has dissolved never comes back, though it leaves with its cake.
  claim every method except [change_cake] {
    every powder: Powder { @dissolved.of(powder) >= (old @dissolved).of(powder) }
  }

pub fn Kitchen.new(take baked: Cake, margin_at: fn(Cell) -> stencil.Margin, hold: Hold) -> Kitchen {
  claim identical(result.cake, baked) and result.hold == hold and result.turn == 0
  claim every powder: Powder { result.in_sieve.of(powder) == supply }

  Kitchen {
    cake: baked,
    stencil: Stencil(margin_at),
    hold,
    in_sieve: Tally(supply),
    on_cake: Piles(cake.cells.size()),
    on_table: Piles(table_cells.size()),
    dissolved: Tally(),
  }
}

pub fn Kitchen.move_stencil(edit self, hold: Hold) {
  claim @hold == hold

  @hold = hold
}

// The load goes round with the paper.
pub fn Kitchen.turn_stencil(edit self, turn: Turn) {
  claim @turn == turn

  @turn = turn
}

// The cell of the paper that's over this place.
pub fn Kitchen.paper_over(self, at: Cell, offset: Offset) -> Cell {
  claim if @turn == 0 { result == at.minus(@hold.center) }

  turning.on_paper(@turn, at.minus(@hold.center), offset)
}

// The cell of the cake or the table that's under one of the paper's.
pub fn Kitchen.under_paper(self, at: Cell) -> Cell {
  claim if @turn == 0 { result == at.plus(@hold.center) }

  turning.on_table(@turn, at).plus(@hold.center)
}

// At any turn, the print falls under the holes: the cell of paper that stops a grain or lets it by
// is over the grain's own cell, or one that touches it.
pub proof fn grains_meet_the_paper_over_them(room: Kitchen, at: Cell, offset: Offset) {
  require room.hold.center.steps_to(at) <= 1000
  claim at.steps_to(room.under_paper(room.paper_over(at, offset))) <= 1

  turning.turns_back(room.turn, at.minus(room.hold.center), offset)
}

// The pile on the cake at this cell, or on the table if the cake isn't there.
pub fn Kitchen.pile(self, at: Cell) -> read List<Powder> {
  if cake.covers(at) { return @on_cake.grains[cake.cells.index_of(at)] }
  @on_table.grains[table_cells.index_of(at)]
}

// The height of that pile's top.
pub fn Kitchen.level(self, at: Cell) -> Int { @cake.height_at(at) + @pile(at).size }

// No pile on the cake or the table has changed, apart from those at these cells.
spec fn Kitchen.differs_only_at(self, was: Kitchen, cells: [Cell]) -> Bool {
  every other: Cell {
    cells.any(at => table_cells.index_of(at) == table_cells.index_of(other))
      or @pile(other) == was.pile(other)
  }
}

// The paper has lost none of any powder whose grip it's now within.
pub spec fn Kitchen.keeps_gripped_load(self, was: Kitchen) -> Bool {
  every powder: Powder {
    @hold.tilt > powder.grip or @stencil.load.tally.of(powder) >= was.stencil.load.tally.of(powder)
  }
}

// The cake has lost none of any powder.
pub spec fn Kitchen.keeps_print(self, was: Kitchen) -> Bool {
  every powder: Powder { @on_cake.tally.of(powder) >= was.on_cake.tally.of(powder) }
}

// ## Falling

// The farthest that a grain drifts, in sixteenths of a cell, as it falls through a gap of this many
// grains.
pub fn spread(gap: Int) -> Int { max(gap - 88, 0) * 3 / 8 }

// A low stencil gives a sharp print. A higher one never gives a sharper print, and once it's clear
// of the cake, each cell's worth of height blurs the print more.
pub proof fn higher_spreads_more(low: Int, high: Int) {
  claim if low <= 88 { spread(low) == 0 }
  claim if low <= high { spread(low) <= spread(high) }
  claim if 88 <= low and low + grid.grains_per_cell <= high { spread(low) < spread(high) }
}

spec fn Kitchen.gap_above(self, at: Cell) -> Int { @hold.height_over(at) - @cake.height_at(at) }

// Where a grain comes down if it passes the stencil's height above this cell.
pub fn Kitchen.landing(self, above: Cell, drift: Drift) -> Cell {
  spec limit = spread(@gap_above(above))

  // It goes its share of the limit for the gap at this very cell, to the nearest cell.
  claim ((result.x - above.x) * 16_000 - drift.x * limit).abs() <= 8000
  claim ((result.y - above.y) * 16_000 - drift.y * limit).abs() <= 8000

  // No grain strays past that limit.
  claim above.steps_to(result) * 16 <= limit + 8

  reach = spread(@hold.height_over(above) - @cake.height_at(above))
  above.plus(cell(nearest_cell(drift.x * reach), nearest_cell(drift.y * reach)))
}

// The same grain never lands nearer for falling through a wider gap, whether that's because the
// stencil is higher or because the cake is lower there.
pub proof fn wider_gap_lands_no_nearer(
  narrow: Kitchen,
  here: Cell,
  wide: Kitchen,
  there: Cell,
  drift: Drift,
) {
  require narrow.gap_above(here) <= wide.gap_above(there)
  claim here.steps_to(narrow.landing(here, drift)) <= there.steps_to(wide.landing(there, drift))
}

fn nearest_cell(drifted: Int) -> Int { (drifted + 8000).floor_div(16_000) }

fn land(edit on_cake: Piles, edit on_table: Piles, at: Cell, powder: Powder) {
  claim every kind: Powder {
    on_cake.tally.of(kind) + on_table.tally.of(kind)
      == old on_cake.tally.of(kind)
        + old on_table.tally.of(kind)
        + (if kind == powder { 1 } else { 0 })
  }

  if cake.covers(at) {
    on_cake.add(cake.cells.index_of(at), powder)
  } else {
    on_table.add(table_cells.index_of(at), powder)
  }
}

// Lets one grain fall from the sieve above a cell, and returns false if that powder has run out.
pub fn Kitchen.sift(
  edit self,
  powder: Powder,
  above: Cell,
  drift: Drift,
  offset: Offset = Offset {},
) -> Bool {
  spec on_paper = old @paper_over(above, offset)
  spec below = old @landing(above, drift)
  claim result == (old @in_sieve.of(powder) > 0)
  claim if not result { identical(self, old self) }

  // Solid paper stops every grain that lands on it, and nothing else does.
  claim if (old @stencil).is_solid(on_paper) {
    identical(@on_cake, old @on_cake) and identical(@on_table, old @on_table)
  }

  claim if result and (old @stencil).is_solid(on_paper) {
    @stencil.pile(on_paper) == (old @stencil).pile(on_paper) + [powder]
      and @stencil.differs_only_at(old @stencil, [on_paper])
  }

  claim if result and not (old @stencil).is_solid(on_paper) {
    identical(@stencil, old @stencil)
      and @pile(below) == (old self).pile(below) + [powder]
      and @differs_only_at(old self, [below])
  }

  if @in_sieve.of(powder) == 0 { return false }
  at = @paper_over(above, offset)
  if @stencil.is_solid(at) {
    @stencil.add(at, powder)
  } else {
    land(edit @on_cake, edit @on_table, @landing(above, drift), powder)
  }

  @in_sieve.add(powder, -1)
  true
}

// ## Slipping and sliding

// Moves a pile's top grain to a cell nearby, if the step down is too steep for that powder.
pub fn Kitchen.slip(edit self, from: Cell, way: Way) -> Bool {
  spec step_down = old @level(from) - old @level(from.plus(way.step))
  claim result
    == (table_cells.has(from)
      and table_cells.has(from.plus(way.step))
      and (old @pile(from)).last() is some(top)
      and top.slips((old @pile(from)).size, way, step_down))
  claim if not result { identical(self, old self) }
  claim if result and (old @pile(from)).last() is some(top) {
    @pile(from) + [top] == old @pile(from)
      and @pile(from.plus(way.step)) == old @pile(from.plus(way.step)) + [top]
      and @differs_only_at(old self, [from, from.plus(way.step)])
  }

  to = from.plus(way.step)
  if not table_cells.has(from) or not table_cells.has(to) { return false }
  pile = @pile(from)
  powder = pile.last() else return false
  drop = @cake.height_at(from) + pile.size - @level(to)
  if not powder.slips(pile.size, way, drop) { return false }

  _ = if cake.covers(from) {
    @on_cake.take_top(cake.cells.index_of(from))
  } else {
    @on_table.take_top(table_cells.index_of(from))
  }

  land(edit @on_cake, edit @on_table, to, powder)
  true
}

// The same for a pile on the stencil, which spreads over the paper but never leaves it.
pub fn Kitchen.slip_on_stencil(edit self, from: Cell, way: Way) -> Bool {
  spec paper = old @stencil
  spec next = from.plus(way.step)
  claim result
    == (paper.is_solid_along(from, way)
      and paper.pile(from).last() is some(top)
      and top.slips(paper.pile(from).size, way, paper.pile(from).size - paper.pile(next).size))
  claim if result { @stencil.has_shifted(paper, from, next) } else { identical(self, old self) }

  to = from.plus(way.step)
  if not @stencil.is_solid_along(from, way) { return false }
  powder = @stencil.pile(from).last() else return false
  depth = @stencil.pile(from).size
  if not powder.slips(depth, way, depth - @stencil.pile(to).size) { return false }

  @stencil.shift(from, to)
  true
}

// How a slide ended. A grain that fell left the stencil above one cell, and came down on another.
pub type Slide = held | slid | fell(above: Cell, onto: Cell)

// Slides a pile's top grain along the stencil toward a cell. It drops at the first hole or edge.
pub fn Kitchen.slide(edit self, from: Cell, toward: Cell, drift: Drift) -> Slide {
  // A grain slides when the tilt exceeds its grip, and only then.
  claim (result != :held)
    == ((old @stencil).pile(from).last() is some(grain) and (old @hold).tilt > grain.grip)
  claim if result == :held { identical(self, old self) }
  claim if result is :fell(_, onto) and (old @stencil).pile(from).last() is some(grain) {
    @stencil.pile(from) + [grain] == (old @stencil).pile(from)
      and @pile(onto) == (old self).pile(onto) + [grain]
      and @stencil.differs_only_at(old @stencil, [from])
      and @differs_only_at(old self, [onto])
  }

  // It stays on the paper just if its whole path is solid. Otherwise it leaves at the first cell
  // that isn't, and drifts from there as a sifted grain would.
  spec stop = (old @stencil).end_of_slide(from, toward)
  claim if result == :slid {
    stop == toward
      and @stencil.is_solid(toward)
      and @stencil.has_shifted(old @stencil, from, toward)
      and @differs_only_at(old self, [])
  }

  claim if result is :fell(above, onto) {
    not @stencil.is_solid(stop)
      and above == (old self).under_paper(stop)
      and onto == (old self).landing(above, drift)
  }

  powder = @stencil.pile(from).last() else return :held
  if @hold.tilt <= powder.grip { return :held }

  end = @stencil.end_of_slide(from, toward)
  if @stencil.is_solid(end) {
    @stencil.shift(from, end)
    return :slid
  }

  above = @under_paper(end)
  onto = @landing(above, drift)
  @spill(from, onto)
  :fell(above, onto)
}

// Drops the top grain of a pile on the stencil onto the cake or the table.
fn Kitchen.spill(edit self, from: Cell, onto: Cell) {
  claim if (old @stencil).pile(from).last() is some(grain) {
    @stencil.pile(from) + [grain] == (old @stencil).pile(from)
      and @pile(onto) == (old self).pile(onto) + [grain]
  }

  claim @stencil.differs_only_at(old @stencil, [from]) and @differs_only_at(old self, [onto])

  powder = @stencil.take_top(from) else return
  land(edit @on_cake, edit @on_table, onto, powder)
}

// ## Dissolving

// Dissolves the grain that touches the cake at this cell, if there's fruit there.
pub fn Kitchen.soak(edit self, at: Cell) {
  claim if not @cake.is_moist(at) or (old self).pile(at).is_empty() { identical(self, old self) }
  claim @differs_only_at(old self, [at])
  claim if @cake.is_moist(at) and (old self).pile(at).first() is some(lowest) {
    @pile(at) == (old self).pile(at)[1..]
      and @dissolved.of(lowest) == (old @dissolved).of(lowest) + 1
  }

  if not @cake.is_moist(at) { return }
  powder = @on_cake.take_bottom(cake.cells.index_of(at)) else return
  @dissolved.add(powder, 1)
}

// ## Cutting and tidying

// Brings an edge of the paper this close to one of its cells. If that cuts the cell away, its pile
// drops straight down.
pub fn Kitchen.cut(edit self, at: Cell, margin: stencil.Margin) {
  spec was = old self
  spec below = was.under_paper(at)
  claim every other: Cell {
    @stencil.is_solid(other) == (was.stencil.is_solid(other) and (other != at or margin > 0))
  }

  // Paper that stays solid keeps its pile. Otherwise the whole pile lands just below, top first.
  claim if @stencil.is_solid(at) or not was.stencil.is_solid(at) {
    identical(@stencil.load, was.stencil.load) and @differs_only_at(was, [])
  } else {
    @pile(below) == was.pile(below) + was.stencil.pile(at).reversed()
      and @stencil.differs_only_at(was.stencil, [at])
      and @differs_only_at(was, [below])
  }

  if not stencil.cells.has(at) { return }
  onto = @under_paper(at)
  while margin <= 0 and not @stencil.pile(at).is_empty() {
    invariant @pile(below) + @stencil.pile(at).reversed()
      == was.pile(below) + was.stencil.pile(at).reversed()

    @spill(at, onto)
  }

  @stencil.trim(at, margin)
}

// Takes a new sheet of paper, which isn't turned, unless there's still powder on the old one.
pub fn Kitchen.change_stencil(edit self, margin_at: fn(Cell) -> stencil.Margin) -> Bool {
  claim result == every powder: Powder { (old @stencil).load.tally.of(powder) == 0 }
  claim if result { @turn == 0 } else { identical(self, old self) }
  claim if result {
    every at: Cell {
      @stencil.is_solid(at) == (stencil.cells.has(at) and margin_at(at) > 0)
    }
  }

  if Powder.all.any(powder => @stencil.load.tally.of(powder) != 0) { return false }
  (@stencil, @turn) = (Stencil(margin_at), 0)
  true
}

// A new cake starts a new count. The stencil keeps its load, and the rest of the supply is in the
// sieves.
pub fn Kitchen.change_cake(edit self, take baked: Cake) {
  claim identical(@cake, baked)
  claim every powder: Powder {
    @in_sieve.of(powder) == supply - @stencil.load.tally.of(powder)
  }

  var refilled = Tally(supply)
  for powder in Powder.all { refilled.add(powder, -@stencil.load.tally.of(powder)) }
  (@cake, @in_sieve, @dissolved) = (baked, refilled, Tally())
  (@on_cake, @on_table) = (Piles(cake.cells.size()), Piles(table_cells.size()))
}

// Returns a pile on the table to the sieve.
pub fn Kitchen.sweep(edit self, at: Cell) {
  claim if cake.covers(at) {
    @differs_only_at(old self, [])
  } else {
    @pile(at).is_empty() and @differs_only_at(old self, [at])
  }

  claim if not cake.covers(at) {
    every powder: Powder {
      @in_sieve.of(powder)
        == (old @in_sieve).of(powder) + (old self).pile(at).count(grain => grain == powder)
    }
  }

  while @on_table.take_top(table_cells.index_of(at)) is some(powder) {
    invariant every kind: Powder {
      @in_sieve.of(kind) + @on_table.grains[table_cells.index_of(at)].count(grain => grain == kind)
        == (old @in_sieve).of(kind)
          + (old @on_table).grains[table_cells.index_of(at)].count(grain => grain == kind)
    }

    @in_sieve.add(powder, 1)
  }
}
