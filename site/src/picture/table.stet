// The painted table, with the cake's plate on the left and a wooden board on the right. To the
// rules, all three are just the table.
import shading { Rgb, Vec2, abs, cos, floor, fract, noise, saturate, smoothstep, srgb, vec2 }
import ../baking/bake
import ../motion/places { board_center }
import ./light { lit, normal_of, shadow_slant, shine, upward }
import ./view { View }

const paint = srgb(0x2b4a58)
const worn_paint = srgb(0x456b78)
const pale_wood = srgb(0xc79a66)
const dark_wood = srgb(0x9c6a3e)
const glaze = srgb(0xb9cdd2)
const pattern_blue = srgb(0x3d6694)

const plank_width: F32 = 96
const plate_radius: F32 = 158
const board_reach: F32 = 157

// The plate and the board are drawn as if they were this thick.
const thickness: F32 = 7

pub fn color_at(view: View, at: Vec2, sun: F32) -> Rgb {
  (outside_plate, outside_board) = (plate_distance(at), board_distance(at))
  if outside_plate < -view.pixel { return plate(view, at, sun) }
  if outside_board < -view.pixel { return board(at, sun) }

  // What shows just in front of each of them is its edge.
  behind = at - view.near * thickness
  beside = behind - shadow_slant * 12
  shadow = smoothstep(13, -6, min(plate_distance(beside), board_distance(beside)))
  (planks(at, sun * (1 - shadow)) * (1 - shadow * 0.45))
    .mix(lit(glaze, upward, sun) * 0.3, view.coverage(plate_distance(behind) + 2))
    .mix(lit(dark_wood, upward, sun) * 0.4, view.coverage(board_distance(behind)))
    .mix(plate(view, at, sun), view.coverage(outside_plate))
    .mix(board(at, sun), view.coverage(outside_board))
}

fn plate_distance(at: Vec2) -> F32 { (at - bake.center).length() - plate_radius }

fn board_distance(at: Vec2) -> F32 {
  corner_radius: F32 = 34
  past = (at - board_center).abs() - (board_reach - corner_radius)
  past.max(Vec2.zero()).length() - corner_radius
}

fn planks(at: Vec2, sun: F32) -> Rgb {
  across = at.y / plank_width + 0.27
  along = at.x + floor(across) * 331
  grain = noise(vec2(along / 110, at.y / 2.6)) * 0.55 + noise(vec2(along / 22, at.y * 1.1)) * 0.25
  wear = noise(vec2(along / 150, at.y / 45))
  gap = smoothstep(1.5, 0.4, (0.5 - abs(fract(across) - 0.5)) * plank_width)
  lit(paint.mix(worn_paint, grain * (0.3 + wear)), upward, sun) * (1 - gap * 0.6)
}

fn board(at: Vec2, sun: F32) -> Rgb {
  strip = floor((at.x - board_center.x) / 45 + 0.5)
  rings = noise(vec2(at.x / 17 + strip * 9, at.y / 170 + strip * 5)) * 7
  grain = abs(fract(rings) - 0.5) * 0.5 + noise(vec2(at.x * 1.1, at.y / 14)) * 0.3
  wood = pale_wood.mix(dark_wood, saturate(grain + fract(strip * 0.37) * 0.4))
  lit(wood, upward, sun) * (1 + smoothstep(-4, -1, board_distance(at)) * 0.18)
}

// The plate's rim rises in flutes, and has a painted band of dots between two lines.
fn plate(view: View, at: Vec2, sun: F32) -> Rgb {
  offset = at - bake.center
  (outward, inset) = (offset.normalize_or_zero(), plate_radius - offset.length())
  angle = offset.y.atan2(offset.x)
  rim = smoothstep(26, 14, inset)
  rise = rim * 0.3 - smoothstep(3, 0, inset) * 0.9
  normal = normal_of(outward * rise + outward.perpendicular() * (cos(angle * 48) * rim * 0.07))

  dot = vec2((fract(angle * 15.279) - 0.5) * 9.8, inset - 9.5).length() - 1.5
  line = abs(abs(inset - 9.5) - 4.5) - 0.5
  color = glaze.mix(pattern_blue, view.coverage(min(dot, line)) * 0.85)
  lit(color, normal, sun) + shine(view, normal, 60) * (0.22 * sun)
}
