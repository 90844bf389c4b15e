// Draws the fruit on the cake. Each piece is cut out of a square by its shader.
import math { tau }
import shading {
  Rgb, Rgba, Vec2, Vec3, abs, cos, direction, fract, noise, smoothstep, sqrt, srgb, vec2, white,
}
import ../baking/bake { Piece, juice_reach, slice_thickness }
import ./dust { Dust }
import ./light { lit, shadow_slant, shine, upward }
import ./view { View, depth_scale }

const blueberry_skin = srgb(0x1d2450)
const blueberry_bloom = srgb(0x6878ad)
const raspberry_red = srgb(0xe0294d)
const cherry_red = srgb(0xa80d1e)
const orange_flesh = srgb(0xff9416)
const orange_pith = srgb(0xffe0a0)
const orange_peel = srgb(0xe8650c)
const juice = srgb(0xc48f92)

// A raspberry is made of this many beads, in a spiral down from its top.
const beads = 44
const golden_angle: F32 = 2.39996

// The point of a fruit's skin that shows at a pixel. `place` is measured from the fruit's center,
// in radii, and `outside` is how far the pixel is beyond its outline, in cells.
data Skin { color: Rgb, place: Vec3, normal: Vec3, gloss: F32, outside: F32 }

pub fn center_of(piece: Piece) -> Vec3 { Vec3.of(piece.at, piece.base + 1) }

pub fn color_at(piece: Piece, view: View, seen: Vec2, dust: Dust, sun: F32) -> Rgba {
  offset = (seen - view.project(center_of(piece))) / piece.radius
  skin = match piece.fruit {
    :blueberry => blueberry(piece, view, offset)
    :raspberry => raspberry(piece, view, offset)
    :cherry => cherry(piece, view, offset)
    :orange => orange(piece, view, seen)
  }

  sunk = (-0.3 - skin.place.z) * piece.radius * 0.6
  bare = lit(skin.color, skin.normal, sun) * (0.55 + smoothstep(-0.3, 0.3, skin.place.z) * 0.6)
    + shine(view, skin.normal, 50) * (skin.gloss * sun)
  dusted = dust.over(bare, piece.at + skin.place.xy() * piece.radius, skin.normal.xy() * -0.6, sun)
  bare.mix(dusted, smoothstep(0, 0.3, skin.place.z))
    .with_alpha(view.coverage(max(skin.outside, sunk)))
}

// The shadow and the damp ring that a piece leaves on the cake, as a tint.
pub fn stain_at(piece: Piece, view: View, seen: Vec2) -> Rgba {
  offset = view.unproject(seen, piece.base) - piece.at
  tallness = if piece.fruit == :orange { slice_thickness } else { piece.radius * 1.1 }
  shadow = smoothstep(2.5, -2.5, (offset - shadow_slant * tallness).length() - piece.radius)
  damp = smoothstep(1.5, -1, offset.length() - piece.radius - juice_reach * noise(seen * 0.3))
  (white.mix(juice, damp) * (1 - shadow * 0.55)).opaque()
}

fn ball(piece: Piece, view: View, offset: Vec2, color: Rgb, gloss: F32) -> Skin {
  normal = view.ball_normal(offset)
  Skin { color, place: normal, normal, gloss, outside: (offset.length() - 1) * piece.radius }
}

// Which way a piece's stalk end points. Its radius doubles as a random number.
fn stalk_of(piece: Piece) -> Vec3 {
  Vec3.of(direction(piece.radius * 900) * 0.35, 1).normalize_or_zero()
}

fn blueberry(piece: Piece, view: View, offset: Vec2) -> Skin {
  from_stalk = view.ball_normal(offset) - stalk_of(piece)
  crown = from_stalk.length() + cos(from_stalk.y.atan2(from_stalk.x) * 5) * 0.05
  bloom = 0.3 + noise(offset * 2.5 + piece.at) * 0.5 + smoothstep(0.45, 0.3, crown) * 0.3
  color = blueberry_skin.mix(blueberry_bloom, bloom) * (0.15 + smoothstep(0.22, 0.32, crown) * 0.85)
  ball(piece, view, offset, color, 0.12)
}

fn cherry(piece: Piece, view: View, offset: Vec2) -> Skin {
  dimple = smoothstep(0.05, 0.3, (view.ball_normal(offset) - stalk_of(piece)).length())
  ball(
    piece,
    view,
    offset,
    cherry_red * (0.2 + dimple * (0.6 + noise(offset * 2 + piece.at) * 0.4)),
    1,
  )
}

// The pixel shows whichever bead is nearest to the eye.
fn raspberry(piece: Piece, view: View, offset: Vec2) -> Skin {
  bead_radius: F32 = 0.26
  var nearest: F32 = -9, normal = upward, outside = offset.length() - 0.8
  for bead in 0..beads {
    z = 1 - (F32(bead) + 0.5) / F32(beads) * 1.45
    middle = Vec3.of(direction(F32(bead) * golden_angle + piece.at.x) * sqrt(1 - z * z), z) * 0.82
    on_bead = (offset - view.project(middle)) / bead_radius
    outside = min(outside, (on_bead.length() - 1) * bead_radius)
    nearness =
      middle.dot(view.toward_eye()) + sqrt(max(1 - on_bead.length_squared(), 0)) * bead_radius
    if on_bead.length() < 1.2 and nearness > nearest {
      (nearest, normal) = (nearness, view.ball_normal(on_bead))
    }
  }

  color = raspberry_red * (0.35 + max(normal.dot(view.toward_eye()), 0) * 0.65)
  Skin {
    color,
    place: view.ball_normal(offset),
    normal,
    gloss: 0.45,
    outside: outside * piece.radius,
  }
}

fn orange(piece: Piece, view: View, seen: Vec2) -> Skin {
  offset = (view.unproject(seen, piece.base + slice_thickness) - piece.at) / piece.radius
  (distance, segment) = (offset.length(), offset.y.atan2(offset.x) / tau * 9 + piece.radius * 40)
  membrane = (0.5 - abs(fract(segment) - 0.5)) * distance
  pith = max(smoothstep(0.05, 0.015, membrane), smoothstep(0.76, 0.82, distance))
  pulp = noise(vec2(fract(segment) * 6, distance * 4) + piece.at)
  color = (orange_flesh * (0.7 + pulp * 0.4))
    .mix(orange_pith, pith)
    .mix(
      orange_peel * (1 - smoothstep(0.98, 1.03, distance) * 0.5),
      smoothstep(0.86, 0.91, distance),
    )

  underside = (view.unproject(seen, piece.base) - piece.at).length() / piece.radius
  outside = (min(distance, underside) - 1) * piece.radius * depth_scale
  normal = Vec3.of(offset * (pulp - 0.4), 1.6).normalize_or_zero()
  Skin { color, place: Vec3.of(offset, 0.3), normal, gloss: 0.3, outside }
}
