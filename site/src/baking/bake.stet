// A cake as it comes from the oven. The rules and the picture both take its shape from here.
import math { tau }
import shading { Vec2, direction, noise, smoothstep, sqrt, vec2 }
import ../motion/dice { Dice }
import ../motion/places { in_grains, point_of }
import ../rules/cake { Cake, Crumb }

pub const center = point_of(cake.center)
pub const radius = F32(cake.radius)

// The top is about this high, and no fruit stands higher than `clearance`.
pub const height: F32 = 46
pub const clearance: F32 = 61

// Juice wets the cake for this far around each fruit.
pub const juice_reach: F32 = 2.5

pub table Flavor | title: Str          | fruits: [Fruit; 2] {
  chocolate      | "chocolate torte"   | [:raspberry, :blueberry]
  sponge         | "honey sponge"      | [:cherry, :blueberry]
  fudge          | "orange fudge cake" | [:orange, :cherry]
  cheesecake     | "baked cheesecake"  | [:raspberry, :blueberry]
  velvet         | "red velvet cake"   | [:orange, :blueberry]
}

pub fn Flavor.next(self) -> Flavor { Flavor.all[(Int(self) + 1) % Flavor.all.size] }

// An orange is a flat slice, and the others are balls that are half sunk in the cake.
pub table Fruit | radius: F32 {
  blueberry     | 6.5
  raspberry     | 9.5
  cherry        | 8.5
  orange        | 15
}

pub const slice_thickness: F32 = 3

// `base` is the height of the cake under the fruit.
pub data Piece { fruit: Fruit, at: Vec2, base: F32, radius: F32 }

// `bumps` chooses the part of an endless bumpy surface that this cake has.
pub data Bake { flavor: Flavor, bumps: Vec2, pieces: List<Piece> = [] }

// The fruit goes in clusters around the rim, with a large piece and some small ones in each.
pub fn Bake.new(flavor: Flavor, clusters: Int, edit dice: Dice) -> Bake {
  var bake = Bake { flavor, bumps: vec2(dice.between(0, 900), dice.between(0, 900)) }
  [large, small] = flavor.fruits
  for cluster in 0..clusters {
    angle = (F32(cluster) + 0.5) * tau / F32(clusters)
    bake.add_piece(large, angle, dice.between(0, 2), edit dice)
    for side in [-1, 1] {
      if dice.chance(0.25) { continue }
      apart = (large.radius + small.radius + 1) / 112
      bake.add_piece(small, angle + F32(side) * apart, dice.between(0, 5), edit dice)
    }
  }

  bake
}

fn Bake.add_piece(edit self, fruit: Fruit, angle: F32, inset: F32, edit dice: Dice) {
  at = center + direction(angle) * (radius - 8 - fruit.radius - inset)
  size = fruit.radius * dice.between(0.9, 1.05)
  @pieces.push(Piece { fruit, at, base: top_height(@bumps, at), radius: size })
}

// The height of the cake itself, which rounds off at the rim.
pub fn top_height(bumps: Vec2, at: Vec2) -> F32 {
  swell = noise((at + bumps) / 33) * 4.4 + noise((at - bumps).rotate(vec2(0.06, 0.05))) * 1.8
  height - 2.6 + swell - smoothstep(radius - 9, radius + 3, (at - center).length()) * 5
}

fn Piece.height_at(self, at: Vec2) -> F32 {
  room_above = @radius * @radius - (at - @at).length_squared()
  if room_above <= 0 { return 0 }
  @base + (if @fruit == :orange { slice_thickness } else { sqrt(room_above) })
}

pub fn Bake.cake(self) -> Cake {
  Cake(cell => {
    at = point_of(cell)
    if not cake.covers(cell) { return Crumb { height: 0, is_moist: false } }

    var top = top_height(@bumps, at), is_moist = false
    for piece in @pieces {
      if (at - piece.at).length_squared() > (piece.radius + juice_reach).powi(2) { continue }
      (top, is_moist) = (max(top, piece.height_at(at)), true)
    }

    Crumb { height: in_grains(top), is_moist }
  })
}
