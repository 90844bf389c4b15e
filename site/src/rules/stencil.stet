// A round sheet of paper with holes in it, and the powder that has gathered on top. Its cells are
// counted from its own center.
import ./grid { Cell, Grid, Way, cell }
import ./piles { Piles }
import ./powder { Powder }

pub const radius = 148
pub const cells = Grid.around(cell(0, 0), radius + 4)

// How far a cell is from the nearest edge of the paper, in sixteenths of a cell. The cell is solid
// if that's above zero. The picture draws smooth edges from these same numbers.
pub type Margin = i32
pub const margin_per_cell = 16

pub type Stencil { pub readonly margins: List<Margin>, pub readonly load: Piles }
  claim @margins.size == cells.size() and @load.grains.size == cells.size()
  // No grain ever lies on a hole.
  claim every at in 0..cells.size() { @margins[at] > 0 or @load.grains[at].is_empty() }

pub fn Stencil.new(margin_at: fn(Cell) -> Margin) -> Stencil {
  claim every powder: Powder { result.load.tally.of(powder) == 0 }

  // The paper is solid just where it was meant to be.
  claim every at: Cell { result.is_solid(at) == (cells.has(at) and margin_at(at) > 0) }

  Stencil {
    margins: List.filled_by(cells.size(), index => margin_at(cells.cell_at(index))),
    load: Piles(cells.size()),
  }
}

pub fn Stencil.is_solid(self, at: Cell) -> Bool {
  cells.has(at) and @margins[cells.index_of(at)] > 0
}

// The paper is whole from this cell to the one that's this way from it.
pub fn Stencil.is_solid_along(self, from: Cell, way: Way) -> Bool {
  // Nothing slips into a hole, or hops over one.
  claim if result {
    every step in 0..=2 {
      step > from.steps_to(from.plus(way.step)) or @is_solid(from.toward(from.plus(way.step), step))
    }
  }

  claim if way is :left | :right | :far | :near {
    result == (@is_solid(from) and @is_solid(from.plus(way.step)))
  }

  (x, y) = (from.x + way.step.x.clamp(-1, 1), from.y + way.step.y.clamp(-1, 1))
  @is_solid(from)
    and @is_solid(from.plus(way.step))
    and @is_solid(cell(x, from.y))
    and @is_solid(cell(from.x, y))
    and @is_solid(cell(x, y))
}

pub fn Stencil.pile(self, at: Cell) -> read List<Powder> { @load.grains[cells.index_of(at)] }

// No pile has changed, apart from those at these cells.
pub spec fn Stencil.differs_only_at(self, was: Stencil, changed: [Cell]) -> Bool {
  every index in 0..cells.size() {
    changed.any(at => cells.index_of(at) == index) or @load.grains[index] == was.load.grains[index]
  }
}

// One grain has gone from the top of a pile to the top of another, or else back where it was.
pub spec fn Stencil.has_shifted(self, was: Stencil, from: Cell, to: Cell) -> Bool {
  top = was.pile(from).last() else return false
  if cells.index_of(from) == cells.index_of(to) { return @differs_only_at(was, []) }
  @pile(from) + [top] == was.pile(from)
    and @pile(to) == was.pile(to) + [top]
    and @differs_only_at(was, [from, to])
}

spec fn Stencil.is_solid_before(self, from: Cell, to: Cell, step: Int) -> Bool {
  every earlier in 1..step { @is_solid(from.toward(to, earlier)) }
}

// The first cell on a straight path that isn't solid, or else the path's end.
pub fn Stencil.end_of_slide(self, from: Cell, to: Cell) -> Cell {
  claim result == to or not @is_solid(result)

  // No hole is jumped: the slide goes as far as the paper is solid, and no farther.
  claim if @is_solid_before(from, to, from.steps_to(to)) { result == to }
  claim every step in 1..from.steps_to(to) {
    if @is_solid_before(from, to, step) and not @is_solid(from.toward(to, step)) {
      result == from.toward(to, step)
    }
  }

  for step in 1..from.steps_to(to) {
    at = from.toward(to, step)
    if not @is_solid(at) { return at }
  }

  to
}

pub fn Stencil.add(edit self, at: Cell, powder: Powder) {
  proved require @is_solid(at)
  claim every kind: Powder {
    @load.tally.of(kind) == (old @load).tally.of(kind) + (if kind == powder { 1 } else { 0 })
  }

  @load.add(cells.index_of(at), powder)
}

pub fn Stencil.take_top(edit self, at: Cell) -> Powder? {
  claim result == (old self).pile(at).last()
  claim every powder: Powder {
    @load.tally.of(powder) == (old @load).tally.of(powder) - (if result == powder { 1 } else { 0 })
  }

  @load.take_top(cells.index_of(at))
}

// Moves a pile's top grain to another part of the paper.
pub fn Stencil.shift(edit self, from: Cell, to: Cell) {
  proved require @is_solid(to)
  claim every powder: Powder { @load.tally.of(powder) == (old @load).tally.of(powder) }

  if @take_top(from) is some(powder) { @add(to, powder) }
}

// Brings an edge of the paper this close to a cell. A cell can't be cut away until it's bare.
pub fn Stencil.trim(edit self, at: Cell, margin: Margin) {
  proved require margin > 0 or @pile(at).is_empty()

  index = cells.index_of(at)
  @margins[index] = min(@margins[index], margin)
}
