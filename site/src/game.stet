// The world, with the baker and the visitor who share it. The page sends requests here.
import shading { Vec2, vec2 }
import ./baking/bake
import ./baking/baker { Baker, Job }
import ./baking/chores { Chore, careful_tilt, downhill }
import ./baking/lace { Pattern }
import ./baking/recipes
import ./baking/sheet { NamedSheet }
import ./baking/words { Words }
import ./picture/view { View }
import ./rules/kitchen { Kitchen }
import ./rules/turning { Turn }
import ./visitor { Tool, Visitor }
import ./world { World }

// A pointer's place runs from (0, 0) to (1, 1) across the canvas, whose size is in pixels.
pub type Request =
  | resize(Vec2)
  | point(Vec2?)
  | press
  | release
  | choose(Tool)
  | toggle_repeat
  | hold_at_height(Int)
  | hold_at_tilt(Int)
  | turn_to(Turn)
  | run(Errand)
  | toggle_baker

// A kept sheet comes with the errand that asks for it, so the drawer can lose it meanwhile.
pub type Errand =
  | dust_all_over
  | lift_or_lay
  | new_stencil(Pattern)
  | write(Words)
  | keep
  | reuse(NamedSheet)
  | sweep
  | new_cake

pub type Game {
  pub world: World,
  pub readonly baker: Baker,
  pub readonly visitor: Visitor = Visitor(),
  pub readonly view: View = View(vec2(1600, 900)),
}
  // No errand is under way while the visitor carries the paper, so setting it down spoils none.
  claim not @visitor.is_carrying() or @baker.is_idle()
  // The cake is never changed unless the baker has leave to, which only a request can give.
  claim every pub method {
    old @baker.may_take_cake() or Kitchen.change_cake never called
  }
  claim every pub method except [handle] {
    old @baker.may_take_cake() or not @baker.may_take_cake()
  }

pub fn Game.new(seed: u32) -> Game {
  var first = World(seed)
  opener = Baker(edit first)
  Game { world: first, baker: opener }
}

pub fn Game.step(edit self) {
  // Errands leave the line from its front, one at a time, to be begun once the baker is free.
  claim before Game.chores_for(game, job) {
    job == (old @baker).waiting.first() and not game.baker.is_busy()
  }

  claim if Game.chores_for called {
    identical(@baker.waiting, (old @baker).waiting[1..])
  } else {
    identical(@baker.waiting, (old @baker).waiting)
  }

  @baker.step(edit @world)
  @visitor.step(edit @world, @baker, @view)
  @world.step()
  @begin_next_job()
}

pub fn Game.handle(edit self, request: Request) {
  // Only a press or the baker's button calls off an errand. A new one joins the end of the line.
  claim if (old @baker).is_on_errand() and request is not :press | :toggle_baker {
    @baker.has_same_chores(old @baker)
      and if request is :run(errand) {
        identical(@baker.waiting, (old @baker).waiting + [(old self).job_for(errand)])
      } else {
        identical(@baker.waiting, (old @baker).waiting)
      }
  }

  // Only asking for a new cake, or putting the baker on duty, gives leave to take the cake.
  claim if @baker.may_take_cake() {
    old @baker.may_take_cake() or request is :run(:new_cake) | :toggle_baker
  }

  // Only the slider turns the paper. It does so at once, unless an errand is handling it.
  claim if request is :turn_to(turn) and not old @baker.has_paper_on_errand() {
    @world.room.turn == turn and not @baker.is_on_duty
  } else {
    @world.room.turn == old @world.room.turn
  }

  // A slider leaves the paper in the hand. Paper that's let go is set down as an errand.
  claim if old @visitor.is_carrying() {
    if request is :hold_at_height(_) | :hold_at_tilt(_) | :turn_to(_) {
      @visitor.is_carrying()
    } else {
      @visitor.is_carrying() or @baker.is_on_errand() or request is :press | :toggle_baker
    }
  }

  // No press outlasts a turn of the picture, and no other change of size disturbs one.
  claim if request is :resize(_) {
    if @view.facing() == old @view.facing() {
      identical(@visitor, old @visitor)
    } else {
      not @visitor.is_pressing()
    }
  } else {
    identical(@view, old @view)
  }

  match request {
    :resize(pixels) => @resize(View(pixels))
    :point(place) => @visitor.point(edit @world, @view, place.map(uv => @view.from_canvas(uv)))
    :press => @visitor.press(edit @world, edit @baker, @view)
    :release => @visitor.release(edit @world, edit @baker)
    :choose(tool) => @visitor.choose(tool)
    :toggle_repeat => @visitor.is_repeating = not @visitor.is_repeating
    :hold_at_height(height) => @hold_at_height(height)
    :hold_at_tilt(tilt) => @hold_at_tilt(F32(tilt))
    :turn_to(turn) => @turn_to(turn)
    :run(errand) => @run(errand)
    :toggle_baker => {
      was_on_duty = @baker.is_on_duty
      @call_off()
      if not was_on_duty { @baker.resume(edit @world) }
    }
  }
}

// A turn puts another part of the table under a pointer that hasn't moved.
fn Game.resize(edit self, resized: View) {
  if resized.facing() != @view.facing() { @visitor.release(edit @world, edit @baker) }
  @view = resized
}

fn Game.hold_at_height(edit self, height: Int) {
  @take_over()
  @baker.lay_at(height)
  if @baker.has_paper_on_errand() or @visitor.is_carrying() { return }
  @world.hand.goal.raise = F32(height)
}

fn Game.hold_at_tilt(edit self, tilt: F32) {
  @take_over()
  if not @baker.has_paper_on_errand() { @world.hand.goal.lean = downhill * tilt }
}

fn Game.turn_to(edit self, turn: Turn) {
  @take_over()
  if not @baker.has_paper_on_errand() { @world.turn_paper(turn) }
}

// A slider disturbs neither an errand nor paper that's in the hand.
fn Game.take_over(edit self) {
  if not @baker.is_on_errand() and not @visitor.is_carrying() { @call_off() }
}

// Stops whatever the baker or the pointer is doing.
fn Game.call_off(edit self) {
  @visitor.let_go(edit @world, edit @baker)
  @baker.stop(edit @world)
}

fn Game.run(edit self, errand: Errand) {
  @visitor.let_go(edit @world, edit @baker)
  if errand == :new_stencil(:blank) { @visitor.choose(:knife) }
  @baker.add_job(edit @world, @job_for(errand))
  @begin_next_job()
}

fn Game.job_for(self, errand: Errand) -> Job {
  claim errand != :dust_all_over or result == :dust(@visitor.powder)

  match errand {
    :dust_all_over => :dust(@visitor.powder)
    :lift_or_lay => if @baker.leaves_paper_on_cake(@world) { :lift_off } else { :lay_on }
    :new_stencil(pattern) => :new_stencil(pattern)
    :write(words) => :write(words, @view.facing())
    :keep => :keep
    :reuse(kept) => :reuse(kept)
    :sweep => :sweep
    :new_cake => :new_cake
  }
}

fn Game.begin_next_job(edit self) {
  job = @baker.next_job() else return
  if job is :dust(_) { @visitor.let_go(edit @world, edit @baker) }
  plan = @chores_for(job)
  @baker.begin_next_job(edit @world, plan)
}

fn Game.chores_for(edit self, job: Job) -> List<Chore> {
  claim result.any(chore => chore is :serve(_, _)) == (job == :new_cake)

  // Only a dusting sifts, and in its own powder. Paper is only laid at the chosen height.
  claim result.any(chore => chore is :sift(_, _)) == (job is :dust(_))
  claim every chore in result {
    if chore is :sift(powder, _) { job == :dust(powder) }
  }

  claim baker.lays_only_at(result, @baker.height)

  // Keeping doesn't handle the paper, and only the sheet that was asked for comes from the drawer.
  claim if job == :keep { result is [:keep(_)] }
  claim result.any(chore => chore is :fetch_kept(_, _)) == (job is :reuse(_))
  claim every chore in result {
    if chore is :fetch_kept(kept, _) { job == :reuse(kept) }
  }

  take_off = recipes.take_off(careful_tilt)
  lay: List<Chore> = [:lay(bake.center, F32(@baker.height))]
  match job {
    :dust(powder) => [:sift(powder, recipes.whole)]
    :lay_on => lay
    :lift_off => take_off
    :new_stencil(:blank) => take_off + [:fetch_paper]
    :new_stencil(pattern) =>
      take_off + recipes.new_stencil(pattern, @world.folds, edit @world.dice) + lay
    :write(words, facing) =>
      take_off + [:fetch_paper, :write(words.message, words.strokes(facing, @world.folds))] + lay
    :keep => [:keep(@view.facing())]
    :reuse(kept) => take_off + [:fetch_kept(kept, @view.facing())] + lay
    :sweep => [:sweep]
    :new_cake =>
      take_off + recipes.new_cake(@world.bake.flavor.next(), recipes.pick_folds(edit @world.dice))
  }
}
