// Draws the stencil with its load, and the lacy shadow that it casts.
import gpu
import graphics { Frame, Sampler, Texture }
import shading { Quad, Rgba, Vec2, Vec3, log2, noise, rgba, saturate, srgb, transparent, vec2 }
import ../motion/hand { Pose }
import ../motion/places { to_paper, to_table }
import ../rules/stencil { Stencil, cells, margin_per_cell }
import ../rules/turning { Turn }
import ./dust { Dust }
import ./light { lit, normal_of, shadow_slant }
import ./view { View }

const tint = srgb(0xb2b8e6)

const corner = vec2(F32(cells.left), F32(cells.top)) - 0.5
const width = F32(cells.width)

// `shape` has a pixel for each cell. Its red is the margin, and its green says whether it's solid.
// `slope` goes by the table's directions, and the next two rotate between those and the paper's.
pub data Paper {
  center: Vec3,
  slope: Vec2,
  to_table: Vec2,
  to_paper: Vec2,
  shape: Texture,
  opacity: F32,
}

pub fn Paper.new(edit frame: Frame, sheet: Stencil, pose: Pose, turn: Turn, opacity: F32) -> Paper {
  margins = gpu.Buffer.of(sheet.margins)
  shape = frame.render_to_texture(
    cells.width,
    cells.height,
    transparent,
    format: :rg16_float,
    sampler: Sampler { repeats: false, srgb: false },
    draw: (edit pass) => pass.fill_with_alpha(:replace, pixel => {
      margin =
        F32(margins.items()[pixel.row() * cells.width + pixel.column()]) / F32(margin_per_cell)
      rgba(margin, saturate(margin + 0.5), 0, 1)
    }),
  )

  Paper {
    center: pose.center(),
    slope: pose.slope(),
    to_table: to_table(turn),
    to_paper: to_paper(turn),
    shape,
    opacity,
  }
}

pub fn Paper.quad(self, view: View) -> Quad {
  Quad {
    center: view.project(@center - Vec3.of(vec2(0.5, 0.5).rotate(@to_table), 0)),
    across: view.project(@from_center(vec2(1, 0)) * (width / 2)),
    down: view.project(@from_center(vec2(0, 1)) * (width / 2)),
  }
}

fn Paper.from_center(self, on_paper: Vec2) -> Vec3 {
  offset = on_paper.rotate(@to_table)
  Vec3.of(offset, @slope.dot(offset))
}

pub fn Paper.place_of(self, on_paper: Vec2) -> Vec3 { @center + @from_center(on_paper) }

pub fn Paper.place_at(self, uv: Vec2) -> Vec3 { @place_of(corner + uv * width) }

pub fn Paper.color_at(self, view: View, uv: Vec2, load: Dust, sun: F32) -> Rgba {
  at = corner + uv * width
  margin = @shape.sample(uv).r

  // The cut edges that face the window are bright, and the others are dark.
  bevel = margin - @shape.sample(uv - shadow_slant.rotate(@to_paper) * (1.6 / width)).r
  fibers = noise(at * 0.9) * 0.05 + noise(at / 19) * 0.06
  bare = lit(tint * (0.92 + fibers), normal_of(@slope), sun)
  color = load.over(bare, at, @slope, sun, to_table: @to_table)
    * (1 + bevel * saturate(1.3 - margin) * 0.55)
  color.with_alpha(view.coverage(-margin * 1.3) * @opacity)
}

// The share of the window's light that gets past the paper to a place below it. The shadow blurs
// with distance, which a smaller copy of the shape gives for nothing.
pub fn Paper.sun_past(self, place: Vec3) -> F32 {
  offset = place.xy() - @center.xy()
  gap = max(@center.z + @slope.dot(offset) - place.z, 0)
  uv = ((offset - shadow_slant * (gap * 0.6)).rotate(@to_paper) - corner) / width
  within = saturate((0.5 - (uv - 0.5).length()) * width / (3 + gap * 0.15) + 0.4)
  1 - @shape.sample(uv, log2(1 + min(gap, 70) * 0.09)).g * within * @opacity * 0.8
}
