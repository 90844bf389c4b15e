// The things that the baker knows how to do. A chore is worked at once a step, until it's done.
import math { tau }
import shading { Vec2, direction, mix, sqrt, vec2 }
import ../motion/hand { Pose, steepest_tilt }
import ../motion/places { board_center, step_seconds }
import ../motion/sieves { grains_each_step }
import ../rules/kitchen { table_cells }
import ../rules/powder { Powder }
import ../world { World }
import ./bake { Flavor }
import ./cutting { Stroke }
import ./facing { Facing }
import ./lace { Pattern }
import ./message { Message }
import ./sheet { NamedSheet }

// The part of the cake between two distances from its center.
pub data Zone { from: F32, to: F32 }

pub type Chore =
  | fetch_paper
  | fetch_kept(NamedSheet, Facing)
  | keep(Facing)
  | cut(Pattern, List<Stroke>)
  | write(Message, List<Stroke>)
  | lay(at: Vec2, raise: F32)
  | sift(Powder, Zone)
  | lift(tilt: F32)
  | carry_off
  | tip
  | admire(seconds: F32)
  | sweep
  | serve(Flavor, folds: Int)

// No powder slides at this tilt, or at this speed in cells a second.
pub const careful_tilt: F32 = 5
const careful_speed: F32 = 180

pub const carrying_raise: F32 = 14

// Paper is tilted toward the baker, who can then see what's on it.
pub const downhill = vec2(0.6, 0.8)

// The sieve goes round in a spiral with this gap between turns, and leaves this many grains a cell.
const spiral_gap: F32 = 22
const dusting_depth: F32 = 8.5

// Words have many more strokes than lace, so they're cut several at once, in this many turns at
// most.
const writing_turns = 100

pub fn Chore.title(self, world: World) -> Text {
  match self {
    :fetch_paper => "Taking a new sheet"
    :fetch_kept(_, _) => "Taking a stencil from the drawer"
    :keep(_) => "Keeping the stencil"
    :cut(pattern, _) => "Cutting a stencil: {pattern.title.lower_ascii()}"
    :write(_, _) => "Cutting a stencil: words"
    :lay(_, raise) if raise > 20 => "Holding the stencil high, for a soft print"
    :lay(_, _) => "Laying the stencil on the cake"
    :sift(powder, _) => "Sifting {powder.title.lower_ascii()}"
    :lift(tilt) if tilt > careful_tilt => "Lifting the stencil, a little too steeply"
    :lift(_) | :carry_off => "Lifting the stencil away"
    :tip => "Tipping out the stencil"
    :admire(_) => "Admiring the {world.bake.flavor.title}"
    :sweep => "Sweeping the table into the sieves"
    :serve(flavor, _) => "Fetching a fresh {flavor.title}"
  }
}

pub fn Chore.handles_paper(self) -> Bool {
  match self {
    :fetch_paper | :fetch_kept(_, _) | :cut(_, _) | :write(_, _) => true
    :lay(_, _) | :lift(_) | :carry_off | :tip => true
    :keep(_) | :sift(_, _) | :admire(_) | :sweep | :serve(_, _) => false
  }
}

// Once it's done, the paper is at rest on the cake or the board.
pub fn Chore.puts_paper_down(self) -> Bool { self is :lay(_, _) | :tip }

// `step` counts from 0 for each chore. Returns true once the chore is done.
pub fn Chore.work(self, edit world: World, step: Int) -> Bool {
  // Paper is down only once it's at rest, and a laying leaves it level at its own place and height.
  claim if result and @puts_paper_down() { world.hand.has_arrived() }
  claim if result and self is :lay(at, raise) { identical(world.hand.goal, Pose { at, raise }) }

  seconds = F32(step) * step_seconds
  match self {
    :fetch_paper => clear_paper(edit world) and world.take_new_sheet()
    :fetch_kept(kept, facing) => clear_paper(edit world) and world.take_kept_sheet(kept, facing)
    :keep(facing) => {
      world.keep_sheet(facing)
      true
    }
    :cut(pattern, strokes) => cut(edit world, pattern.sheet_name(), strokes, step)
    :write(message, strokes) =>
      cut(edit world, message.title(), strokes, step, at_once: strokes.size.ceil_div(writing_turns))
    :lay(at, raise) => carry(edit world, Pose { at, raise })
    :sift(powder, zone) => sift(edit world, powder, zone, step)
    :lift(tilt) => lift(edit world, tilt, seconds)
    :carry_off => carry(edit world, Pose { at: board_center })
    :tip => tip(edit world)
    :admire(time) => seconds > time
    :sweep => sweep(edit world, step)
    :serve(flavor, folds) => serve(edit world, flavor, folds, step)
  }
}

// The old sheet fades away, but only once it's bare.
fn clear_paper(edit world: World) -> Bool {
  if not tip(edit world) { return false }
  world.paper_away.is_wanted = true
  if world.paper_away.amount < 1 { return false }
  world.paper_away.is_wanted = false
  true
}

fn cut(edit world: World, name: Str, strokes: [Stroke], step: Int, at_once: Int = 1) -> Bool {
  pause = 20
  if step < pause { return false }
  if step == pause { world.sheet_name = name }
  first = (step - pause) / 2 * at_once
  if first >= strokes.size {
    world.put_knife_down()
    return true
  }

  if step % 2 == 1 { return false }
  for stroke in strokes[first..min(first + at_once, strokes.size)] { world.cut(stroke) }
  false
}

fn carry(edit world: World, to: Pose) -> Bool {
  edit goal = world.hand.goal
  way = to.at - goal.at
  speed = if world.room.stencil.load.tally.total() > 0 {
    careful_speed
  } else {
    careful_speed * 1.6
  }

  if way.length() > speed * step_seconds {
    at = goal.at + way.normalize_or_zero() * (speed * step_seconds)
    goal = Pose { at, raise: max(to.raise, carrying_raise) }
    return false
  }

  goal = to
  world.hand.has_arrived()
}

// The spiral sweeps the same area in each step, so the powder falls evenly.
fn sift(edit world: World, powder: Powder, zone: Zone, step: Int) -> Bool {
  steps_to_fetch = 24
  area = tau / 2 * (zone.to.powi(2) - zone.from.powi(2))
  progress = F32(max(step - steps_to_fetch, 0) * grains_each_step) / (area * dusting_depth)
  if progress >= 1 {
    world.sieves.put_down()
    return true
  }

  distance = sqrt(mix(zone.from.powi(2), zone.to.powi(2), progress))
  world.sieves.chosen = powder

  // The sieve lags behind its aim and cuts inside a tight turn, so it's aimed a little wide.
  wide = vec2(distance, 21).length()
  world.sieves.aim = bake.center + direction(distance / spiral_gap * tau) * wide
  world.sieves.is_shaking = step >= steps_to_fetch
  false
}

fn lift(edit world: World, tilt: F32, seconds: F32) -> Bool {
  if not world.hand.pose.is_over_cake() { return true }
  world.hand.goal.raise = max(world.hand.goal.raise, carrying_raise)
  world.hand.goal.lean = if 0.4 < seconds < 1.3 { downhill * tilt } else { Vec2.zero() }
  seconds > 1.6
}

// The tilt grows slowly, so that each powder can be seen to let go in its turn.
fn tip(edit world: World) -> Bool {
  tilt = min(max(world.hand.goal.lean.length(), careful_tilt) + 0.16, F32(steepest_tilt))
  world.hand.goal = if world.room.stencil.load.tally.total() > 0 {
    Pose { at: board_center - downhill * 12, raise: 12, lean: downhill * tilt }
  } else {
    Pose { at: board_center }
  }

  world.hand.goal.raise == 0 and world.hand.has_arrived()
}

fn sweep(edit world: World, step: Int) -> Bool {
  columns_each_step = 6
  first = step * columns_each_step

  // Each stroke overlaps the last, since tall piles slip back into what's just been swept.
  for column in max(first - 3, 0)..min(first + columns_each_step, table_cells.width) {
    world.sweep_column(table_cells.left + column)
  }

  first + columns_each_step >= table_cells.width
}

// The old cake is lifted out of sight, and the new one comes down in its place.
fn serve(edit world: World, flavor: Flavor, folds: Int, step: Int) -> Bool {
  if step == 0 { world.cake_away.is_wanted = true }
  if world.cake_away.is_wanted and world.cake_away.amount == 1 {
    world.bring_cake(flavor, folds)
    world.cake_away.is_wanted = false
  }

  not world.cake_away.is_wanted and world.cake_away.amount == 0
}
