// The world, with the baker and the visitor who share it. The page sends requests here.
import shading { Vec2, vec2 }
import ./baking/baker { Baker }
import ./baking/chores { Chore, careful_tilt, downhill }
import ./baking/lace { Pattern }
import ./baking/recipes
import ./picture/view { View }
import ./visitor { Tool, Visitor }
import ./world { World }

// A pointer's place runs from (0, 0) to (1, 1) across the canvas.
pub type Request =
  | point(Vec2?)
  | press
  | release
  | choose(Tool)
  | hold_at_height(Int)
  | hold_at_tilt(Int)
  | run(Errand)
  | toggle_baker

pub type Errand = dust_all_over | lift_or_lay | new_stencil(Pattern) | sweep | new_cake

pub type Game {
  pub world: World,
  pub readonly baker: Baker,
  pub readonly visitor: Visitor = Visitor(),
  pub view: View = View(vec2(1600, 900)),
}

pub fn Game.new(seed: u32) -> Game {
  var first = World(seed)
  opener = Baker(edit first)
  Game { world: first, baker: opener }
}

pub fn Game.step(edit self) {
  @baker.step(edit @world)
  @visitor.step(edit @world, @baker, @view)
  @world.step()
}

pub fn Game.handle(edit self, request: Request) {
  match request {
    :point(place) => @visitor.point(edit @world, @view, place.map(uv => @view.from_canvas(uv)))
    :press => @visitor.press(edit @world, edit @baker, @view)
    :release => @visitor.release(edit @world, edit @baker)
    :choose(tool) => @visitor.tool = tool
    :hold_at_height(raise) => {
      @ask([])
      (@visitor.raise, @world.hand.goal.raise) = (F32(raise), F32(raise))
    }
    :hold_at_tilt(tilt) => {
      @ask([])
      @world.hand.goal.lean = downhill * F32(tilt)
    }
    :run(errand) => @ask(@chores_for(errand))
    :toggle_baker => {
      was_on_duty = @baker.is_on_duty
      @ask([])
      if not was_on_duty { @baker.resume(edit @world) }
    }
  }
}

fn Game.ask(edit self, take errands: List<Chore>) {
  @visitor.let_go(edit @world, edit @baker)
  @baker.ask(edit @world, errands)
}

fn Game.chores_for(edit self, errand: Errand) -> List<Chore> {
  take_off = recipes.take_off(careful_tilt)
  lay: List<Chore> = [:lay(@visitor.raise)]
  match errand {
    :dust_all_over => [
      :sift(
        if @visitor.tool is :sieve(powder) { powder } else { @world.sieves.chosen },
        recipes.whole,
      ),
    ]
    :lift_or_lay => if @world.hand.pose.is_over_cake() { take_off } else { lay }
    :new_stencil(:blank) => {
      @visitor.tool = :knife
      take_off + [:fetch_paper]
    }
    :new_stencil(pattern) =>
      take_off + recipes.new_stencil(pattern, @world.folds, edit @world.dice) + lay
    :sweep => [:sweep]
    :new_cake =>
      take_off + recipes.new_cake(@world.bake.flavor.next(), recipes.pick_folds(edit @world.dice))
  }
}
