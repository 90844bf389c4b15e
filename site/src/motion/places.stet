// The rules count whole cells and grains, while hands and pictures move smoothly, in cells.
import shading { Vec2, round, vec2 }
import ../rules/grid { Cell, cell, grains_per_cell }
import ../rules/turning { Offset, Turn, axis_length }

pub const steps_per_second = 60
pub const step_seconds: F32 = 1 / F32(steps_per_second)

// Stencils are cut and emptied over a board, beside the cake.
pub const board_center = vec2(176, 24)

pub fn point_of(at: Cell) -> Vec2 { vec2(F32(at.x), F32(at.y)) }

pub fn cell_of(at: Vec2) -> Cell {
  cell(round(at.x).to_int_clamped(), round(at.y).to_int_clamped())
}

// Where a place is within its cell.
pub fn offset_of(at: Vec2) -> Offset {
  part = (at - at.map(round)) * 100
  Offset { x: round(part.x).to_int_clamped(-49, 49), y: round(part.y).to_int_clamped(-49, 49) }
}

// Rotating by this takes a place or a direction on the paper to the table.
pub fn to_table(turn: Turn) -> Vec2 { point_of(turning.axis_of(turn)) / F32(axis_length) }

// Rotating by this takes it back.
pub fn to_paper(turn: Turn) -> Vec2 { to_table(-turn) }

pub fn in_grains(height: F32) -> Int { round(height * F32(grains_per_cell)).to_int_clamped() }

pub fn in_cells(grains: Int) -> F32 { F32(grains) / F32(grains_per_cell) }
