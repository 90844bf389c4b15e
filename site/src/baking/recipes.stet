// The baker's plans: which stencils and powders go on each cake, and in what order.
import ../motion/dice { Dice }
import ../motion/hand { Pose }
import ../rules/powder { Powder }
import ./bake { Flavor }
import ./chores { Chore, Zone, careful_tilt }
import ./lace { Pattern }

pub const whole = Zone { from: 0, to: 126 }
const middle = Zone { from: 0, to: 68 }
const border = Zone { from: 72, to: 126 }

// A stencil that's let go this near the cake's center is lined up with it. Farther off it stays
// where it is, for an offset print, unless it's beyond the second distance.
const snap_distance: F32 = 12
const widest_offset: F32 = 70

// The first cake's stencil is already cut, so that there's a print to see within seconds.
pub fn opening() -> List<Chore> {
  [
    :admire(0.8),
    :lay(bake.center, 0),
    :sift(:sugar, Zone { from: 0, to: 84 }),
    :sift(:raspberry, Zone { from: 90, to: 126 }),
  ]
    + take_off(careful_tilt)
    + [:admire(4)]
}

pub fn take_off(tilt: F32) -> List<Chore> { [:lift(tilt), :carry_off, :tip] }

pub fn set_down(held: Pose, raise: F32) -> List<Chore> {
  if not held.is_over_cake() { return [:carry_off, :tip] }
  offset = (held.at - bake.center).length()
  [:lay(if snap_distance < offset < widest_offset { held.at } else { bake.center }, raise)]
}

pub fn new_stencil(pattern: Pattern, folds: Int, edit dice: Dice) -> List<Chore> {
  [:fetch_paper, :cut(pattern, lace.design(pattern, folds, edit dice))]
}

pub fn pick_folds(edit dice: Dice) -> Int { dice.pick([6, 7, 8]) }

pub fn new_cake(flavor: Flavor, folds: Int) -> List<Chore> { [:sweep, :serve(flavor, folds)] }

// Broad shapes in two colors go on first, and then fine lace in whichever shows best on this cake.
// The fine patterns take turns, so that no two cakes in a row have the same one.
pub fn decorate(flavor: Flavor, folds: Int, turn: Size, edit dice: Dice) -> List<Chore> {
  (inner, outer, finish) = dice.pick(palettes(flavor))
  broad = dice.pick([Pattern.blossom, :blossom, :pinwheel, :hearts])
  fine = [Pattern.doily, :wreath, :doily, :snowflake][turn % 4]
  raise: F32 = if dice.chance(0.4) { dice.between(30, 45) } else { 0 }
  new_stencil(broad, folds, edit dice)
    + [:lay(bake.center, raise), :sift(inner, middle), :sift(outer, border)]
    + take_off(tilt_for(min(inner.grip, outer.grip), slips: turn % 5 == 2))
    + new_stencil(fine, folds, edit dice)
    + [:lay(bake.center, 0), :sift(finish, whole)]
    + take_off(tilt_for(finish.grip, slips: turn % 3 == 0))
    + [:admire(6)]
}

table palettes(flavor: Flavor) -> List<(Powder, Powder, Powder)> {
  :chocolate or :fudge => [(:raspberry, :matcha, :sugar), (:matcha, :raspberry, :sugar)]
  :sponge              => [(:sugar, :raspberry, :cocoa), (:raspberry, :cocoa, :sugar)]
  :cheesecake          => [(:raspberry, :matcha, :cocoa), (:matcha, :raspberry, :cocoa)]
  :velvet              => [(:raspberry, :matcha, :sugar), (:cocoa, :raspberry, :sugar)]
}

// Now and then the baker's hand slips. That goes by turns and not by luck, so that anyone who
// watches for a few minutes sees a landslide.
fn tilt_for(grip: Int, slips: Bool = false) -> F32 {
  if slips { F32(grip) + 3 } else { careful_tilt }
}
