// Draws piles of powder on whatever they lie on.
import gpu
import graphics { Frame, Texture }
import shading { Rgb, Rgba, Vec2, black, exp, noise, saturate, sqrt, srgb, transparent, vec2 }
import ../rules/grid { Grid, grains_per_cell }
import ../rules/piles { Piles, depth_in, grain_in, visible_grains }
import ../rules/powder { Powder }
import ./light { lit, normal_of }

const colors: [Rgb; 4] = [srgb(0xf8f5f0), srgb(0xec4f7c), srgb(0x6f3d22), srgb(0x93b548)]

pub fn color_of(powder: Powder) -> Rgb { colors[Int(powder)] }

// Each grain hides this much of what's under it.
const opacity: F32 = 0.36

// A pixel for each cell. Its alpha is the pile's depth, and the rest is its color times that depth,
// so that a bare cell adds no color when it's blended with its neighbors.
pub data Dust { texture: Texture, corner: Vec2, size: Vec2 }

pub fn Dust.new(edit frame: Frame, piles: Piles, cells: Grid) -> Dust {
  (faces, width) = (gpu.Buffer.of(piles.faces), cells.width)
  texture = frame.render_to_texture(
    width,
    cells.height,
    transparent,
    (edit pass) => pass.fill_with_alpha(
      :replace,
      pixel => texel_of(faces.items()[pixel.row() * width + pixel.column()]),
    ),
  )

  Dust {
    texture,
    corner: vec2(F32(cells.left), F32(cells.top)) - 0.5,
    size: vec2(F32(width), F32(cells.height)),
  }
}

// Colors are mixed by their square roots. Otherwise a little sugar would outshine a lot of cocoa.
fn texel_of(face: u32) -> Rgba {
  depth = depth_in(face)
  var color = black, hidden: F32 = 0
  for covered_by in 0..visible_grains {
    if covered_by >= depth { break }
    share = (1 - hidden) * opacity
    color += color_of(grain_in(face, covered_by)).map(sqrt) * share
    hidden += share
  }

  (color * (F32(depth) / max(hidden, opacity))).with_alpha(F32(depth))
}

// The picture goes on past the last cell, and a texture would repeat its edge there.
fn Dust.texel_at(self, at: Vec2) -> Rgba {
  uv = (at - @corner) / @size
  if 0 <= uv.x <= 1 and 0 <= uv.y <= 1 { @texture.sample(uv) } else { transparent }
}

// The color of a surface with this powder on it. `slope` is the surface's own. A surface that's
// turned is still lit from the window's side.
pub fn Dust.over(
  self,
  surface: Rgb,
  at: Vec2,
  slope: Vec2,
  sun: F32,
  to_table: Vec2 = vec2(1, 0),
) -> Rgb {
  here = @texel_at(at)
  if here.a < 0.01 { return surface }

  // A thin dusting breaks up into specks that are smaller than a cell.
  grit = noise(at.rotate(vec2(1.5, 0.8))) - 0.5
  even = 1 - exp(here.a * -0.42)
  cover = saturate(even + grit * even * (1 - even) * 2.6)

  ahead = vec2(@texel_at(at + vec2(1.5, 0)).a, @texel_at(at + vec2(0, 1.5)).a)
  rise = (ahead - here.a) / (2.2 * F32(grains_per_cell))
  root = here.rgb() / here.a
  powder = lit(root * root, normal_of(slope + rise.rotate(to_table)), sun) * (1.04 + grit * 0.1)
  mixed = surface.map(sqrt).mix(powder.map(sqrt), cover)
  mixed * mixed
}
