// The baker works through a list of chores. On duty, there's always another cake to decorate. Off
// duty, the baker only runs the visitor's errands, one after another.
import shading { Vec2, round }
import ../rules/powder { Powder }
import ../world { World }
import ./bake { Flavor }
import ./chores { Chore, careful_tilt }
import ./facing { Facing }
import ./lace { Pattern }
import ./recipes
import ./sheet { NamedSheet }
import ./words { Words }

// An errand, as it was meant when it was asked for. Its chores aren't planned until its turn comes,
// since they depend on the cake and the height at that time.
pub type Job =
  | dust(Powder)
  | lay_on
  | lift_off
  | new_stencil(Pattern)
  | write(Words, Facing)
  | keep
  | reuse(NamedSheet)
  | sweep
  | new_cake

// `height` is the visitor's choice of how high the paper is laid.
// `steps` is how long the first of the chores has taken so far.
// `has_laid_paper` lasts from when a baker on duty has laid it until the lift begins.
// `is_paper_loose` lasts from when the paper leaves the visitor's hand until it's been set down.
pub type Baker {
  pub readonly is_on_duty: Bool,
  pub readonly waiting: List<Job> = [],
  pub readonly height: Int = 0,
  chores: List<Chore>,
  steps: Int = 0,
  has_laid_paper: Bool = false,
  is_paper_loose: Bool = false,
  cakes_planned: Size = 0,
}
  claim if @is_on_duty { @waiting.is_empty() } else { not @has_laid_paper }
  // Off duty, paper is only ever laid at the chosen height.
  claim @is_on_duty or lays_only_at(@chores, @height)
  // While the paper is loose, the only errand that can be under way is setting it down.
  claim if @is_paper_loose and not @is_on_duty {
    if @chores.last() is some(last) { last.puts_paper_down() } else { @waiting.is_empty() }
  }
  claim every method except [step] { @is_paper_loose or not old @is_paper_loose }

pub spec fn lays_only_at(plan: [Chore], height: Int) -> Bool {
  every chore in plan {
    if chore is :lay(_, raise) { identical(raise, F32(height)) }
  }
}

// The baker is on duty, or a new cake has been asked for and is still owed.
pub spec fn Baker.may_take_cake(self) -> Bool {
  @is_on_duty or @waiting.has(:new_cake) or @chores.any(chore => chore is :serve(_, _))
}

pub spec fn Baker.is_idle(self) -> Bool {
  not @is_on_duty and @chores.is_empty() and @waiting.is_empty()
}

// The same chores are in hand and just as far along, though the height of a laying may differ.
pub spec fn Baker.has_same_chores(self, was: Baker) -> Bool {
  @is_on_duty == was.is_on_duty
    and @steps == was.steps
    and @chores.size == was.chores.size
    and every index, chore in was.chores {
      if chore is :lay(at, _) {
        @chores[index] is :lay(now_at, _) and identical(now_at, at)
      } else {
        identical(@chores[index], chore)
      }
    }
}

pub fn Baker.new(edit world: World) -> Baker {
  for stroke in lace.design(:doily, world.folds, edit world.dice) { world.cut(stroke) }
  world.put_knife_down()
  world.sheet_name = Pattern.doily.sheet_name()
  Baker { is_on_duty: true, chores: recipes.opening() }
}

pub fn Baker.step(edit self, edit world: World) {
  // An errand's chores are done in order, and each is left only once it's finished.
  claim if not old @is_on_duty {
    if Chore.work returned true {
      identical(@chores, (old @chores)[1..])
    } else {
      identical(@chores, old @chores)
    }
  }

  // Paper stops being loose only when it's at rest.
  claim if old @is_paper_loose and not @is_paper_loose { world.hand.has_arrived() }

  if @chores.is_empty() and @is_on_duty { @chores = @next_cake(edit world) }
  if @chores.is_empty() { return }

  // If a change of cake was called off, the next chore waits for the cake to come back down.
  if @steps == 0 and world.cake_away.amount > 0 { return }

  if @chores[0].handles_paper() { @has_laid_paper = false }
  if @chores[0].work(edit world, @steps) {
    done = @chores.remove(0)
    if done is :lay(_, _) { @has_laid_paper = @is_on_duty }
    if done.puts_paper_down() { @is_paper_loose = false }
    @steps = 0
  } else {
    @steps += 1
  }
}

pub fn Baker.is_busy(self) -> Bool { not @chores.is_empty() }

pub fn Baker.is_on_errand(self) -> Bool { @is_busy() and not @is_on_duty }

pub fn Baker.has_paper_on_errand(self) -> Bool { @is_on_errand() and @chores[0].handles_paper() }

pub fn Baker.is_sifting(self) -> Bool { @is_busy() and @chores[0] is :sift(_, _) }

// What the baker is doing, if anything.
pub fn Baker.doing(self, world: World) -> Text? {
  if @chores.is_empty() { none } else { @chores[0].title(world) }
}

// Where the paper will be once all the errands are done.
pub fn Baker.leaves_paper_on_cake(self, world: World) -> Bool {
  for job in reverse @waiting {
    match job {
      :lift_off | :new_stencil(:blank) | :new_cake => return false
      :lay_on | :new_stencil(_) | :write(_, _) | :reuse(_) => return true
      :dust(_) | :keep | :sweep => {}
    }
  }

  if @is_on_errand() and @chores.last_where(chore => chore.handles_paper()) is some(last) {
    return last is :lay(_, _)
  }

  world.hand.goal.is_over_cake()
}

fn Baker.next_cake(edit self, edit world: World) -> List<Chore> {
  (flavor, folds) = (world.bake.flavor.next(), recipes.pick_folds(edit world.dice))
  recipes.take_off(careful_tilt)
    + recipes.new_cake(flavor, folds)
    + @decorate(edit world, flavor, folds)
}

fn Baker.decorate(edit self, edit world: World, flavor: Flavor, folds: Int) -> List<Chore> {
  @cakes_planned += 1
  recipes.decorate(flavor, folds, @cakes_planned, edit world.dice)
}

// A job waits for the errands before it, but takes over from a baker who's on duty.
pub fn Baker.add_job(edit self, edit world: World, job: Job) {
  if @is_on_duty { @stop(edit world) }

  // If the setting down of carried paper was called off, that's done first.
  if @is_paper_loose and not @is_busy() { @set_down(edit world) }
  @waiting.push(job)
}

// Takes the paper from where the visitor's hand has left it.
pub fn Baker.set_down(edit self, edit world: World) {
  @stop(edit world)
  (@chores, @is_paper_loose) = (recipes.set_down(world.hand.goal, F32(@height)), true)
}

// The job whose turn has come, if there is one.
pub fn Baker.next_job(self) -> Job? {
  if @is_busy() { none } else { @waiting.first() }
}

pub fn Baker.begin_next_job(edit self, edit world: World, take plan: List<Chore>) {
  // No errand begins until paper that has left the hand is down.
  proved require not @is_paper_loose
  proved require lays_only_at(plan, @height)

  world.put_knife_down()
  _ = @waiting.remove(0)
  @chores = plan
}

// Changes the height at which errands lay the paper, even the one that's in hand.
pub fn Baker.lay_at(edit self, height: Int) {
  @height = height
  @chores = @chores.map(chore => if chore is :lay(at, _) { :lay(at, F32(height)) } else { chore })
}

// Drops whatever is in hand and all that's waiting, and goes off duty.
pub fn Baker.stop(edit self, edit world: World) {
  world.put_knife_down()
  @hand_over_paper(edit world)
  if @is_busy() {
    world.sieves.put_down()
    world.hand.goal.lean = Vec2.zero()
    (world.paper_away.is_wanted, world.cake_away.is_wanted) = (false, false)
  }

  (@is_on_duty, @waiting, @chores, @steps) = (false, [], [], 0)
}

// The height of paper that the baker has laid becomes the visitor's choice. Paper that's only on
// its way down will still come to rest on the cake, so it goes to the height that's chosen.
fn Baker.hand_over_paper(edit self, edit world: World) {
  edit goal = world.hand.goal
  if @has_laid_paper { @height = round(goal.raise).to_int_clamped() }
  is_coming_down = @chores.first() is some(:lay(at, _)) and goal.at == at
  if replace(edit @has_laid_paper, false) or is_coming_down { goal.raise = F32(@height) }
}

// The baker takes up the cake that's there if it's still bare, and otherwise fetches another.
pub fn Baker.resume(edit self, edit world: World) {
  (flavor, folds) = (world.bake.flavor, world.folds)
  var plan = List<Chore>()
  if world.room.on_cake.tally.total() == 0 {
    plan = recipes.take_off(careful_tilt) + @decorate(edit world, flavor, folds)
  }

  @stop(edit world)
  world.sieves.put_down()
  (@is_on_duty, @chores) = (true, plan)
}
