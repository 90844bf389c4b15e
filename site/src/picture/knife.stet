// Draws the craft knife, with its tip on the paper.
import shading { Quad, Rgba, Vec2, abs, black, smoothstep, srgb, vec2, white }
import ./view { View }

const steel = srgb(0xc9d1d8)
const grip_red = srgb(0xc8372d)

const length: F32 = 92
const blade_length: F32 = 20

// The knife leans this way in the picture, and its shadow lies this way.
const lean = vec2(0.5, -0.866)
const shadow_way = vec2(0.98, -0.2)

pub fn quad(tip: Vec2) -> Quad {
  Quad.square(tip + vec2(length, -length) * 0.42, length * 0.6)
}

// `offset` is measured from the tip, in the picture. The color is premultiplied.
pub fn color_at(view: View, offset: Vec2) -> Rgba {
  (along, across) = (offset.dot(lean), offset.cross(lean))
  roundness = 1 - smoothstep(-2, 3.5, -across) * 0.6
  color = if along < blade_length + 12 { steel } else { grip_red }
  gleam = white * (smoothstep(0.9, 0, abs(across - 1.2)) * 0.25)

  blur = 0.6 + offset.length() * 0.05
  shadow = smoothstep(blur, -blur, outside(offset.dot(shadow_way) * 1.3, offset.cross(shadow_way)))
  black.with_alpha(shadow * 0.4)
    .mix((color * roundness + gleam).opaque(), view.coverage(outside(along, across)))
}

fn outside(along: F32, across: F32) -> F32 {
  blade = max(max(-across, across - min(along * 0.3, 3.6)), along - blade_length)
  handle = vec2(along - along.clamp(blade_length + 2, length - 4), across - 0.8).length() - 3.2
  min(blade, handle)
}
