// Draws falling powder as fine streaks, in a faint cloud.
import shading { Quad, Rgba, Vec2, fract, smoothstep, vec2 }
import ../motion/specks { Speck }
import ./dust { color_of }
import ./view { View }

// A speck's starting place doubles as a random number.
fn is_cloud(speck: Speck) -> Bool { fract(speck.from.x * 7.31 + speck.from.z * 3.7) < 0.07 }

pub fn quad(speck: Speck, view: View) -> Quad {
  // Specks that were made in the same step are spread along the way, or they'd fall in rows.
  time = min(speck.progress + fract(speck.from.z * 5.3 + speck.from.y * 3.1) / 16, 1)
  at = view.project(speck.from.mix(speck.to, time * (0.4 + time * 0.6)))
  if is_cloud(speck) { return Quad.square(at, 6 + time * 9) }
  Quad.rectangle(at, vec2(max(0.8, view.pixel * 1.5), 1.5 + time * 3), 0)
}

pub fn color_at(speck: Speck, uv: Vec2) -> Rgba {
  strength: F32 = if is_cloud(speck) { 0.07 } else { 0.75 }
  fade = smoothstep(1, 0.8, speck.progress) * smoothstep(0.55, 0.1, (uv - 0.5).length())
  (color_of(speck.powder) * 0.95).with_alpha(strength * fade)
}
