// Draws a sieve: a copper hoop with a wooden handle, and a heap of powder on its mesh.
import shading {
  Rgb, Rgba, Vec2, Vec3, abs, cos, exp, noise, saturate, smoothstep, sqrt, srgb, transparent, vec2,
}
import ../motion/sieves { radius }
import ../rules/powder { Powder }
import ./dust { color_of }
import ./light { lit, normal_of, shadow_slant, upward }
import ./view { View, depth_scale, height_scale }

const copper = srgb(0xd98a58)
const steel = srgb(0xb8bec4)
const handle_wood = srgb(0xdfb67c)

const wall_height: F32 = 17
const handle_length: F32 = 40

// The handle points this way in the picture, however the table is turned.
const handle_way = vec2(0.62, -0.785)

pub const extent = radius + handle_length

// `fullness` runs from 0 to 1.
pub data Sieve { powder: Powder, place: Vec3, fullness: F32 }

pub fn Sieve.color_at(self, view: View, seen: Vec2) -> Rgba {
  at_mesh = view.unproject(seen, @place.z) - @place.xy()
  at_rim = view.unproject(seen, @place.z + wall_height) - @place.xy()
  from_middle = seen - view.project(@place)
  rim = lit(copper, normal_of((at_rim.normalize_or_zero()) * (radius - at_rim.length()) * 0.7), 1)
    * 1.5

  var color = handle(view, from_middle)
  color = cover(color, wall(view, from_middle, 1), view.coverage(outside_hoop(from_middle)))
  color = cover(color, @inside(view, at_mesh, from_middle), view.coverage(at_rim.length() - radius))
  cover(color, rim, view.coverage(abs(at_rim.length() - radius) - 1.2))
}

// Lays a color over a premultiplied one.
fn cover(under: Rgba, color: Rgb, coverage: F32) -> Rgba { under.mix(color.opaque(), coverage) }

fn outside_hoop(from_middle: Vec2) -> F32 {
  height = (-from_middle.y).clamp(0, wall_height * height_scale)
  vec2(from_middle.x, (from_middle.y + height) / depth_scale).length() - radius - 0.5
}

// `facing` is 1 for the outside of the near wall, and -1 for the inside of the far one.
fn wall(view: View, from_middle: Vec2, facing: F32) -> Rgb {
  across = (from_middle.x / radius * facing).clamp(-1, 1)
  normal = Vec3.of(view.right * across + view.near * sqrt(1 - across * across), 0.3)
  gleam = exp(-((across + 0.5) * 5).powi(2)) + exp(-((across - 0.6) * 7).powi(2)) * 0.25
  lit(copper, normal, 1) * (0.7 + gleam * 1.5)
}

fn Sieve.inside(self, view: View, at_mesh: Vec2, from_middle: Vec2) -> Rgb {
  wires = cos(at_mesh.x * 2.2) * cos(at_mesh.y * 2.2)
  sun = smoothstep(3, -3, (at_mesh - shadow_slant * wall_height).length() - radius)
  mesh = lit(steel * (0.3 + wires * 0.2), upward, sun)
  empty = wall(view, from_middle, -1).mix(mesh, view.coverage(at_mesh.length() - radius))

  // The heap is lumpy, and shrinks toward the middle of the mesh as it's used.
  on_heap = at_mesh + view.near * (@fullness * 6)
  lumps = noise(on_heap * 0.16 + F32(Int(@powder)) * 7) - 0.5
  edge = sqrt(@fullness) * (radius + 1) * (1 + lumps * 0.12)
  slope = on_heap * (-0.8 / max(edge, 1)) + vec2(lumps, noise(on_heap * 0.45) - 0.5) * 0.45
  heap =
    lit(color_of(@powder), normal_of(slope), 0.5 + sun * 0.5) * (0.95 + noise(on_heap * 1.7) * 0.2)
  empty.mix(heap, smoothstep(0, 1.5, edge - on_heap.length()))
}

fn handle(view: View, from_middle: Vec2) -> Rgba {
  from_rim = from_middle + vec2(0, wall_height * height_scale * 0.8)
  along = from_rim.dot(handle_way).clamp(radius * 0.8, radius + handle_length - 14)
  is_wood = smoothstep(radius + 1, radius + 2, along)
  half_width = 1.6 + is_wood * (1.2 + (along - radius) * 0.07)
  offset = (from_rim - handle_way * along) / half_width
  color = lit(copper.mix(handle_wood, is_wood), view.ball_normal(offset * 0.9), 1)
  cover(transparent, color, view.coverage((offset.length() - 1) * half_width))
}

// The share of the window's light that gets past a sieve to a place below it.
pub fn sun_past(sieve: Vec3, place: Vec3) -> F32 {
  gap = sieve.z + wall_height - place.z
  softness = 4 + max(gap, 0) * 0.14
  outside = (place.xy() - sieve.xy() - shadow_slant * gap).length() - radius
  1 - smoothstep(softness, -softness, outside) * saturate(gap * 0.1) * saturate(1 - gap * 0.005)
}
