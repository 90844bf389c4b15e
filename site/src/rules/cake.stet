// The cake, as the powder meets it: how high each cell is, and which are moist with fruit.
import ./grid { Cell, Grid, cell }

pub const center = cell(-168, 24)
pub const radius = 128
pub const cells = Grid.around(center, radius + 4)

pub fn covers(at: Cell) -> Bool {
  claim if result { cells.has(at) }

  at.minus(center).is_within(radius)
}

// `height` is in grains above the table.
pub data Crumb { height: Int, is_moist: Bool }

pub type Cake { pub readonly crumbs: List<Crumb> } where crumbs.size == cells.size()

pub fn Cake.new(crumb_at: fn(Cell) -> Crumb) -> Cake {
  // Each cell is as high and as moist as it was baked, and the table around is flat and dry.
  claim every at: Cell {
    if covers(at) {
      result.height_at(at) == crumb_at(at).height and result.is_moist(at) == crumb_at(at).is_moist
    } else {
      result.height_at(at) == 0 and not result.is_moist(at)
    }
  }

  Cake { crumbs: List.filled_by(cells.size(), index => crumb_at(cells.cell_at(index))) }
}

// The height of the cake, or of the table where there's no cake.
pub fn Cake.height_at(self, at: Cell) -> Int {
  if covers(at) { @crumbs[cells.index_of(at)].height } else { 0 }
}

pub fn Cake.is_moist(self, at: Cell) -> Bool { covers(at) and @crumbs[cells.index_of(at)].is_moist }
