// Everything is lit by one window, on the left, and by the pale room around it.
import shading { Rgb, Vec2, Vec3, rgb, saturate, vec2, vec3 }
import ./view { View }

const toward_window = vec3(-0.58, -0.2, 0.79)
const daylight = rgb(0.88, 0.8, 0.68)
const room_light = rgb(0.3, 0.32, 0.38)

// A shadow falls this far from its owner for each cell of height.
pub const shadow_slant = vec2(0.42, 0.17)

pub const upward = vec3(0, 0, 1)

// `sun` is the share of the window's light that gets here.
pub fn lit(color: Rgb, normal: Vec3, sun: F32) -> Rgb {
  facing = saturate(normal.dot(toward_window) * 0.95 + 0.08)
  color * (daylight * (facing * sun) + room_light * (0.8 + normal.z * 0.2))
}

// The window's reflection in a wet or polished surface.
pub fn shine(view: View, normal: Vec3, polish: F32) -> Rgb {
  halfway = (toward_window + view.toward_eye()).normalize_or_zero()
  daylight * max(normal.dot(halfway), 0.001).pow(polish)
}

// The normal of a surface that rises by this much for each cell across and down the table.
pub fn normal_of(slope: Vec2) -> Vec3 { Vec3.of(slope * -1, 1).normalize_or_zero() }
