// What the pointer does with each tool.
import shading { Vec2, Vec3, mix }
import ./baking/bake
import ./baking/baker { Baker }
import ./baking/chores { carrying_raise }
import ./baking/cutting { Nick, Stroke }
import ./motion/hand { Pose, within_reach }
import ./motion/places { to_paper }
import ./motion/sieves
import ./picture/view { View }
import ./rules/powder { Powder }
import ./rules/stencil
import ./world { World }

pub type Tool = sieve(Powder) | knife | hand

const paper_radius = F32(stencil.radius)

// Even the quickest tap shakes the sieve for this many steps, which gives it time to arrive.
const shortest_shake = 16

// A moving knife cuts a narrow slit, and one that's held still opens a round hole.
const slit_radius: F32 = 2
const largest_hole: F32 = 13
const widening_each_step: F32 = 0.1

// Paper that's held by its very edge sags by this many degrees.
const sag: F32 = 3

// `seen` is where the paper was grabbed, in the picture, and `at` is where the paper was then.
type Grasp = nothing | shaking | cutting(Nick) | carrying(seen: Vec2, at: Vec2)

// `powder` is the last one that was chosen, even if another tool has been taken since.
// `is_repeating` says whether the knife's cuts are mirrored and repeated.
// `pointer` is a point of the picture.
// A press last had the sieve over `spot`. After a tap it shakes there for `shakes_left` more steps.
pub type Visitor {
  pub readonly tool: Tool = :sieve(:sugar),
  pub readonly powder: Powder = :sugar,
  pub is_repeating: Bool = true,
  pointer: Vec2? = none,
  grasp: Grasp = :nothing,
  spot: Vec2 = Vec2.zero(),
  shakes_left: Int = 0,
}

pub fn Visitor.new() -> Visitor { Visitor {} }

pub spec fn Visitor.is_pressing(self) -> Bool { @grasp is not :nothing }

pub fn Visitor.is_carrying(self) -> Bool { @grasp is :carrying(_, _) }

pub fn Visitor.choose(edit self, tool: Tool) {
  @tool = tool
  if tool is :sieve(powder) { @powder = powder }
}

// What's held follows at once, since it may be let go before the next step.
pub fn Visitor.point(edit self, edit world: World, view: View, place: Vec2?) {
  @pointer = place
  seen = place else return
  match @grasp {
    :cutting(_) => @cut_to(edit world, knife_under(world, view, seen))
    :carrying(grabbed, at) =>
      world.hand.goal.at = within_reach(at + view.unproject(seen - grabbed, 0))
    :shaking => @spot = place_under(world, view, seen)
    :nothing => {}
  }
}

pub fn Visitor.press(edit self, edit world: World, edit baker: Baker, view: View) {
  seen = @pointer else return
  if sieve_under(world, view, seen) is some(powder) {
    @choose(:sieve(powder))
    return
  }

  if baker.is_on_duty { baker.stop(edit world) }
  if @tool is :sieve(_) {
    if baker.is_sifting() { baker.stop(edit world) }
    (@grasp, @spot, @shakes_left) = (:shaking, place_under(world, view, seen), shortest_shake)
    world.sieves.start_at(@spot)
    return
  }

  paper = world.hand.pose
  from_center = paper_under(paper, view, seen) else return
  baker.stop(edit world)
  if @tool == :knife {
    on_paper = knife_under(world, view, seen)
    @grasp = :cutting(Nick { at: on_paper, radius: slit_radius })
    @cut_to(edit world, on_paper)
  } else {
    @grasp = :carrying(seen, paper.at)
    world.hand.goal = Pose {
      at: paper.at,
      raise: max(F32(baker.height), carrying_raise),
      lean: from_center * (-sag / paper_radius),
    }
  }
}

pub fn Visitor.release(edit self, edit world: World, edit baker: Baker) {
  match replace(edit @grasp, :nothing) {
    :cutting(_) => world.put_knife_down()
    :carrying(_, _) => baker.set_down(edit world)
    :shaking | :nothing => {}
  }
}

// Lets go at once, so that the baker can take over.
pub fn Visitor.let_go(edit self, edit world: World, edit baker: Baker) {
  @release(edit world, edit baker)
  @shakes_left = 0
}

pub fn Visitor.step(edit self, edit world: World, baker: Baker, view: View) {
  if baker.is_on_duty { return }
  if not baker.is_sifting() { @hold_sieve(edit world, view) }
  if baker.is_busy() { return }

  seen = @pointer else {
    world.put_knife_down()
    return
  }

  match @grasp {
    :cutting(_) => @cut_to(edit world, knife_under(world, view, seen), widening: widening_each_step)
    :carrying(_, _) => {}
    else => world.knife = if @tool == :knife {
      paper_under(world.hand.pose, view, seen).map(_ => knife_under(world, view, seen))
    } else {
      none
    }
  }
}

fn Visitor.hold_sieve(edit self, edit world: World, view: View) {
  @shakes_left = max(@shakes_left - 1, 0)
  world.sieves.put_down()
  :sieve(powder) = @tool else return
  if world.cake_away.amount > 0 { return }

  world.sieves.chosen = powder
  world.sieves.is_shaking = @grasp == :shaking or @shakes_left > 0
  if @pointer is some(seen) and @grasp == :shaking {
    @spot = place_under(world, view, seen)
    world.sieves.aim = @spot
  } else if @shakes_left > 0 {
    world.sieves.aim = @spot
  } else if @pointer is some(seen) and sieve_under(world, view, seen) is none {
    world.sieves.aim = place_under(world, view, seen)
  }
}

fn Visitor.cut_to(edit self, edit world: World, at: Vec2, widening: F32 = 0) {
  :cutting(from) = @grasp else return
  moved = (at - from.at).length()
  radius = mix(min(from.radius + widening, largest_hole), slit_radius, min(moved * 0.1, 1))
  to = Nick { at, radius }
  repeats = if @is_repeating { world.folds } else { 1 }
  world.cut(Stroke { from, to, repeats, is_mirrored: @is_repeating })
  @grasp = :cutting(to)
}

// The sieve whose resting place is drawn at this point, unless the paper hides it.
fn sieve_under(world: World, view: View, seen: Vec2) -> Powder? {
  if paper_under(world.hand.pose, view, seen) is not none { return none }
  Powder.all.first_where(
    powder => (view.unproject(seen, 10) - sieves.resting_place(powder).xy()).length()
      < sieves.radius + 6
  )
}

// Where the line of sight meets the paper's plane, measured from the paper's center. Each guess at
// the height gives a better guess at the place.
fn plane_under(paper: Pose, view: View, seen: Vec2) -> Vec2 {
  var at = paper.at
  for _ in 0..6 { at = view.unproject(seen, paper.height_over(at)) }
  at - paper.at
}

fn paper_under(paper: Pose, view: View, seen: Vec2) -> Vec2? {
  at = plane_under(paper, view, seen)
  if at.length() <= paper_radius { at } else { none }
}

// The knife goes by the paper's own cells, which turn with it.
fn knife_under(world: World, view: View, seen: Vec2) -> Vec2 {
  plane_under(world.hand.pose, view, seen).rotate(to_paper(world.room.turn))
}

// The place on the paper, the cake or the table that's drawn at this point.
fn place_under(world: World, view: View, seen: Vec2) -> Vec2 {
  if paper_under(world.hand.pose, view, seen) is some(at) { return world.hand.pose.at + at }
  on_cake = view.unproject(seen, bake.height)
  if (on_cake - bake.center).length() <= bake.radius { on_cake } else { view.unproject(seen, 0) }
}
