// Draws the cake: its bumpy top, with the powder on it, and the layers of its side.
import shading { Rgb, Rgba, Vec2, Vec3, abs, noise, saturate, smoothstep, sqrt, srgb, vec2 }
import ../baking/bake { Flavor, center, radius, top_height }
import ./dust { Dust }
import ./light { lit, normal_of, shadow_slant, shine }
import ./view { View, depth_scale, height_scale }

// The top is `crust`, and turns `browned` on its bumps and toward its rim.
pub data Colors { crust: Rgb, browned: Rgb, crumb: Rgb, filling: Rgb }

fn colors(crust: u32, browned: u32, crumb: u32, filling: u32) -> Colors {
  Colors { crust: srgb(crust), browned: srgb(browned), crumb: srgb(crumb), filling: srgb(filling) }
}

pub table colors_of(flavor: Flavor) -> Colors {
  :chocolate  => colors(0x4e2a1b, 0x351a12, 0x5a3220, 0xe9a0ae)
  :sponge     => colors(0xe0a04c, 0xb86a26, 0xf0cc7e, 0xfff3da)
  :fudge      => colors(0x3c2119, 0x27140f, 0x4a281b, 0xf0a13c)
  :cheesecake => colors(0xf3d596, 0xd9993f, 0xfae8b9, 0xb3304e)
  :velvet     => colors(0x8e1c24, 0x62121a, 0xa8242c, 0xfff3e2)
}

pub data Look { colors: Colors, bumps: Vec2 }

// The place on the cake's top that's drawn at a point of the picture.
pub fn Look.place_at(self, view: View, seen: Vec2) -> Vec3 {
  height = top_height(@bumps, view.unproject(seen, bake.height))
  Vec3.of(view.unproject(seen, height), height)
}

pub fn Look.color_at(self, view: View, seen: Vec2, dust: Dust, sun: F32) -> Rgba {
  at = @place_at(view, seen).xy()
  on_top = view.coverage((at - center).length() - radius)
  if on_top == 1 { return @top(view, at, dust, sun).opaque() }

  side = @side(view, seen)
  color = side.rgb().mix(@top(view, at, dust, sun), on_top / max(max(side.a, on_top), 0.001))
  color.with_alpha(max(side.a, on_top))
}

fn Look.top(self, view: View, at: Vec2, dust: Dust, sun: F32) -> Rgb {
  height = top_height(@bumps, at)
  slope = vec2(top_height(@bumps, at + vec2(1, 0)), top_height(@bumps, at + vec2(0, 1))) - height
  pores = crumbs(at)
  texture = vec2(crumbs(at + vec2(0.5, 0)), crumbs(at + vec2(0, 0.5))) - pores
  normal = normal_of(slope * 1.3 + texture * 0.9)

  toward_rim = smoothstep(radius * 0.6, radius, (at - center).length())
  browning = saturate((height - bake.height) * 0.14 + toward_rim * 0.75 + (0.6 - pores) * 0.5)
  crust = lit(@colors.crust.mix(@colors.browned, browning), normal, sun)
  dust.over(crust + shine(view, normal, 22) * (0.035 * sun), at, slope * 1.3, sun)
}

fn crumbs(at: Vec2) -> F32 {
  noise(at.rotate(vec2(0.22, 0.13))) * 0.6 + noise(at.rotate(vec2(0.3, -0.6))) * 0.4
}

fn Look.side(self, view: View, seen: Vec2) -> Rgba {
  offset = seen - view.project(Vec3.of(center, 0))
  nearness = sqrt(max(radius * radius - offset.x * offset.x, 0))
  height = (nearness * depth_scale - offset.y) / height_scale
  outward = (view.right * offset.x + view.near * nearness) / radius
  around = offset.x.atan2(nearness + 0.001) * radius

  // Two wavering bands of filling bulge out between three layers of crumb.
  wavering = height + noise(vec2(around / 13, height / 9)) * 2.6
  from_filling = abs(wavering - 23) - 7.5
  is_filling = view.coverage((abs(from_filling) - 2.3) * 0.6)
  pores = crumbs(vec2(around, height * 0.8) * 1.5)
  crumb = (@colors.crumb * (0.5 + smoothstep(0.1, 0.55, pores) * 0.5)).mix(
    @colors.browned,
    smoothstep(36, 42, wavering),
  )
  bulge = (abs(wavering - 23) - 7.5) * (if wavering > 23 { 0.16 } else { -0.16 }) * is_filling
  normal = Vec3.of(outward, 0.5 + bulge).normalize_or_zero()
  color =
    lit(crumb.mix(@colors.filling, is_filling), normal, 1) * (0.65 + smoothstep(0, 9, height) * 0.6)

  outside = max(abs(offset.x) - radius, max(-height, height - bake.height - 4) * height_scale)
  color.with_alpha(
    view.coverage(outside) * smoothstep(-2, 0, nearness * 0.2 + bake.height - 5 - height)
  )
}

// The share of the window's light that gets past the cake to a place on the table.
pub fn sun_past(at: Vec2) -> F32 {
  reach = shadow_slant * bake.height
  along = saturate((at - center).dot(reach) / reach.length_squared())
  softness = 3 + along * 8
  smoothstep(-softness, softness, (at - center - reach * along).length() - radius - 2)
}
