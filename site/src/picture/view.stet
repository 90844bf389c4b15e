// How the flat table is shown. It's seen from a little in front, so a thing that's held higher is
// drawn farther up the picture. A tall window looks along the table instead of across it.
import shading { Camera2d, Quad, Vec2, Vec3, smoothstep, vec2 }
import ../baking/facing { Facing }

// A step toward the viewer goes this far down the picture, and a step upward goes this far up it.
pub const depth_scale: F32 = 0.8
pub const height_scale: F32 = 0.6

// `right` and `near` are directions on the table, and `pixel` is a pixel's width in cells.
pub data View { camera: Camera2d, right: Vec2, near: Vec2, pixel: F32 }

// Fits the cake, the board and the sieves into a picture of this many pixels.
pub fn View.new(pixels: Vec2) -> View {
  (right, near, middle, needed) = if pixels.x >= pixels.y {
    (vec2(1, 0), vec2(0, 1), vec2(6, -26), vec2(700, 384))
  } else {
    (vec2(0, -1), vec2(1, 0), vec2(22, -30), vec2(410, 630))
  }

  pixel = max(needed.x / pixels.x, needed.y / pixels.y)
  size = pixels * pixel
  View { camera: Camera2d { top_left: middle - size / 2, size }, right, near, pixel }
}

pub fn View.facing(self) -> Facing {
  if @near.y > 0 { :wide } else { :tall }
}

pub fn View.project(self, at: Vec3) -> Vec2 {
  vec2(at.xy().dot(@right), at.xy().dot(@near) * depth_scale - at.z * height_scale)
}

// The place at this height that's drawn at a point of the picture.
pub fn View.unproject(self, seen: Vec2, height: F32) -> Vec2 {
  @right * seen.x + @near * ((seen.y + height * height_scale) / depth_scale)
}

// The point of the picture for a point of the canvas, which runs from (0, 0) to (1, 1).
pub fn View.from_canvas(self, uv: Vec2) -> Vec2 { @camera.top_left + uv * @camera.size }

pub fn View.toward_eye(self) -> Vec3 { Vec3.of(@near * height_scale, depth_scale) }

// The direction that a ball faces, at a point of its picture that's within 1 of its middle.
pub fn View.ball_normal(self, offset: Vec2) -> Vec3 {
  Vec3.of(@right * offset.x + @near * (offset.y * depth_scale), -offset.y * height_scale)
    + @toward_eye() * max(1 - offset.length_squared(), 0).sqrt()
}

pub fn View.square(self, at: Vec3, reach: F32) -> Quad { Quad.square(@project(at), reach) }

// How much of a pixel a shape covers, given how far outside the shape the pixel is.
pub fn View.coverage(self, outside: F32) -> F32 { smoothstep(@pixel, -@pixel, outside) }
