// Which way up the paper is seen. A wide window looks across the table, and a tall one along it.
import shading { Vec2, vec2 }

pub type Facing = wide | tall

// The place on the paper that's seen this far to the right of its center, and this far below.
pub fn Facing.place_on_paper(self, upright: Vec2) -> Vec2 {
  if self == :wide { upright } else { vec2(upright.y, -upright.x) }
}
