// The hand that holds the stencil. It goes smoothly to where it's sent, and the paper droops behind
// it, so a hurried move tilts the paper whether that's wanted or not.
import math { tau }
import shading { Vec2, Vec3, round, smoothstep, vec2 }
import ../baking/bake
import ../rules/kitchen { Hold, Rise }
import ../rules/stencil
import ./places { board_center, cell_of, in_grains, point_of, step_seconds }

pub const highest_raise = 50
pub const steepest_tilt = 26

// This many cells a second tilt the paper by one degree.
const speed_per_degree: F32 = 34

// The stencil's center stays in this rectangle, so that its powder always falls on the table.
const reach = vec2(210, 70)

const paper_radius = F32(stencil.radius)
const touching = bake.radius + paper_radius
const height_on_board: F32 = 4

// `raise` is how far the paper's low edge is above the least height that clears what's below.
// `lean` points downhill, and its length is the tilt in degrees.
pub data Pose { at: Vec2, raise: F32 = 0, lean: Vec2 = Vec2.zero() }

pub type Hand { pub goal: Pose, pub readonly pose: Pose, velocity: Vec2 = Vec2.zero() }

pub fn Hand.new(at: Vec2) -> Hand { Hand { goal: Pose { at }, pose: Pose { at } } }

pub fn within_reach(at: Vec2) -> Vec2 { at.max(reach * -1).min(reach) }

pub fn Hand.step(edit self) {
  wanted = (within_reach(@goal.at) - @pose.at) * 7
  @velocity = @velocity.mix(wanted, 0.4)
  @pose.at += @velocity * step_seconds
  @pose.raise += (@goal.raise - @pose.raise) * 0.07

  lean = @goal.lean - @velocity / speed_per_degree
  limited = lean * (F32(steepest_tilt) / max(lean.length(), F32(steepest_tilt)))
  @pose.lean = @pose.lean.mix(limited, 0.09)
}

pub fn Hand.has_arrived(self) -> Bool {
  (@goal.at - @pose.at).length() < 0.4
    and (@goal.raise - @pose.raise).abs() < 1
    and (@goal.lean - @pose.lean).length() < 1
}

pub fn Pose.tilt(self) -> Int { round(@lean.length()).to_int_clamped() }

// How much the paper rises for each cell across and down the table.
pub fn Pose.slope(self) -> Vec2 {
  @lean.normalize_or_zero() * -(@lean.length() * tau / 360).tan()
}

// The paper climbs as it nears the cake, so that no move can drag it through the fruit.
pub fn Pose.center(self) -> Vec3 {
  over_cake = smoothstep(touching + 60, touching + 2, (@at - bake.center).length())
  lowest = height_on_board + (bake.clearance - height_on_board) * over_cake + @raise
  Vec3.of(point_of(cell_of(@at)), lowest + @slope().length() * paper_radius)
}

// The paper's height above a place on the table, as if it went on forever.
pub fn Pose.height_over(self, at: Vec2) -> F32 { @center().z + @slope().dot(at - @at) }

// The paper is nearer to the cake than to the board.
pub fn Pose.is_over_cake(self) -> Bool {
  (@at - bake.center).length() < (@at - board_center).length()
}

// No part of the paper is above the cake, with some room left for a grain to drift.
pub fn Pose.is_clear_of_cake(self) -> Bool { (@at - bake.center).length() > touching + 20 }

pub fn Pose.hold(self) -> Hold {
  rise = @slope() * paper_radius
  Hold {
    center: cell_of(@at),
    height: in_grains(@center().z),
    tilt: @tilt(),
    rise: Rise { right: in_grains(rise.x), near: in_grains(rise.y) },
  }
}
