// The rules count whole cells and grains, while hands and pictures move smoothly, in cells.
import shading { Vec2, round, vec2 }
import ../rules/grid { Cell, cell, grains_per_cell }

pub const steps_per_second = 60
pub const step_seconds: F32 = 1 / F32(steps_per_second)

// Stencils are cut and emptied over a board, beside the cake.
pub const board_center = vec2(176, 24)

pub fn point_of(at: Cell) -> Vec2 { vec2(F32(at.x), F32(at.y)) }

pub fn cell_of(at: Vec2) -> Cell {
  cell(round(at.x).to_int_clamped(), round(at.y).to_int_clamped())
}

pub fn in_grains(height: F32) -> Int { round(height * F32(grains_per_cell)).to_int_clamped() }

pub fn in_cells(grains: Int) -> F32 { F32(grains) / F32(grains_per_cell) }
