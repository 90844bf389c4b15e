import math { tau }
import shading { Vec3, direction, floor, vec3 }
import ./baking/message { Message }
import ./baking/sheet { Sheet }
import ./motion/dice { Dice }
import ./motion/hand { Pose }
import ./motion/places { board_center, cell_of, point_of }
import ./page/readout { Readout }
import ./rules/grid { Cell, Grid, cell }
import ./rules/kitchen { Hold, supply, table_cells }
import ./rules/piles { Piles }
import ./rules/powder { Powder }
import ./rules/samples { holes_in, patches, roundness }
import ./rules/stencil

fn Game.run_for(edit self, steps: Int) {
  for _ in 0..steps { @step() }
}

fn Game.point_at(edit self, place: Vec3) {
  camera = @view.camera
  @handle(:point((@view.project(place) - camera.top_left) / camera.size))
}

// Each errand has 25 seconds.
fn Game.finish(edit self, errands: Int = 1) {
  for _ in 0..1500 * errands {
    if @baker.is_busy() { @step() }
  }

  expect not @baker.is_busy()
}

fn Game.run_errand(edit self, errand: Errand) {
  @handle(:run(errand))
  @finish()
}

// The doily is on the cake, with a spot of sugar at its center.
fn loaded() -> Game {
  var game = Game(1)
  game.run_errand(:lift_or_lay)
  game.point_at(vec3(-168, 24, 61))
  game.handle(:press)
  game.run_for(40)
  game.handle(:release)
  game
}

fn Game.drag_to_board(edit self, steps: Int) {
  @handle(:choose(:hand))
  @handle(:press)
  for step in 1..=steps {
    @point_at(vec3(-168 + 344 * F32(step) / F32(steps), 24, 61))
    @step()
  }

  @handle(:release)
  @run_for(240)
}

test "a tap takes over from the baker, and drops a puff of powder under the pointer" {
  var game = Game(1)
  game.view = View(each(vec2(1600, 900), vec2(400, 800)))
  game.handle(:choose(:sieve(:matcha)))
  game.point_at(vec3(-220, 70, 46))
  for request in [Request.press, :release, :point(none)] { game.handle(request) }
  game.run_for(120)

  expect not game.baker.is_on_duty and game.world.sieves.aim is none
  expect 5000 < game.world.room.on_cake.tally.of(:matcha) < 20_000
  expect not game.world.room.pile(cell(-220, 70)).is_empty()
}

test "touching the cake with the knife takes over from the baker" {
  var game = Game(1)
  game.handle(:choose(:knife))
  game.point_at(vec3(-168, 24, 46))
  game.handle(:press)
  expect not game.baker.is_on_duty
}

test "a touch anywhere on the cake takes over, with any tool, wherever the paper is" {
  (tool, seconds) = (each(Tool.knife, :hand, :sieve(:cocoa)), each(0, 1, 2, 3))
  var game = Game(1), luck = Dice(u32(seconds))
  game.handle(:choose(tool))
  game.run_for(seconds * 60)
  game.point_at(Vec3.of(vec2(-168, 24) + luck.scatter() * 128, 46))
  game.handle(:press)
  expect not game.baker.is_on_duty and not game.baker.is_busy()
}

test "pressing a sieve on the table picks it up, and spills nothing" {
  var game = Game(1)
  game.point_at(vec3(210, -180, 10))
  game.handle(:press)
  game.run_for(30)
  expect game.visitor.tool == :sieve(:cocoa) and game.world.room.in_sieve.total() == 4 * supply
}

test "the knife cuts the far edge of tilted paper, and doesn't pick up the sieve behind it" {
  var game = ready_to_cut()
  game.handle(:hold_at_tilt(20))
  game.run_for(120)
  far_edge = board_center + vec2(-43, -120)
  game.point_at(Vec3.of(far_edge, game.world.hand.pose.height_over(far_edge)))
  game.handle(:press)
  expect game.visitor.tool == :knife and not game.world.room.stencil.is_solid(cell(-43, -120))
}

test "a press on any part of the paper keeps the tool that's in hand, however the paper is held" {
  var game = Game(1), luck = Dice(1)
  game.view = View(each(vec2(1600, 900), vec2(400, 800)))
  game.handle(:choose(:hand))
  for _ in 0..40 {
    // The baker may still be setting the paper down, and the sliders don't stop that.
    game.call_off()
    game.handle(:hold_at_height(luck.below(51)))
    game.handle(:hold_at_tilt(luck.below(27)))
    game.world.hand.goal.at = vec2(luck.between(-210, 210), luck.between(-70, 70))
    game.run_for(30)
    paper = game.world.hand.pose
    for _ in 0..50 {
      at = paper.at + luck.scatter().normalize_or_zero() * luck.between(0, 140)
      game.point_at(Vec3.of(at, paper.height_over(at)))
      for request in [Request.press, :release] { game.handle(request) }
      expect game.visitor.tool == :hand
    }
  }
}

test "a slow drag is crisp and a snatch is a landslide, and either way the paper is tipped out" {
  is_slow = each(true, false)
  var game = loaded()
  game.drag_to_board(if is_slow { 130 } else { 25 })
  verdict = game.world.take_verdict()
  expect if is_slow { verdict == some(:crisp) } else { verdict is some(:landslide(_)) }
  expect game.world.room.stencil.load.tally.total() == 0
}

test "a stencil that's let go a little off center stays there, and one that's nearly centered lines up" {
  (dragged, rests_at) = each((30, -138), (8, -168), (120, -168))
  var game = loaded()
  game.handle(:choose(:hand))
  game.handle(:press)
  game.point_at(vec3(-168 + F32(dragged), 24, 61))
  game.run_for(30)
  game.handle(:release)
  game.run_for(120)
  expect game.world.room.hold.center == cell(rests_at, 24) and game.world.room.hold.tilt == 0
}

test "the knife cuts where it's dragged, even on tilted paper, and the cut is repeated" {
  var game = Game(1)
  game.run_errand(:new_stencil(:blank))
  game.handle(:hold_at_tilt(each(0, 20)))
  game.run_for(90)
  for x in 40..80 by 4 {
    at = board_center + vec2(F32(x), 0)
    game.point_at(Vec3.of(at, game.world.hand.pose.height_over(at)))
    if x == 40 { game.handle(:press) }
    game.step()
  }

  paper = game.world.room.stencil
  expect not paper.is_solid(cell(60, 0)) and not paper.is_solid(cell(-30, 52))
  expect paper.is_solid(cell(60, 5)) and paper.is_solid(cell(34, 0)) and paper.is_solid(cell(82, 0))
}

// Blank paper lies on the board, and the knife is in hand.
fn ready_to_cut() -> Game {
  var game = Game(1)
  game.run_errand(:new_stencil(:blank))
  game.run_for(60)
  game
}

fn Game.point_on_board(edit self, at: Vec2) { @point_at(Vec3.of(board_center + at, 4)) }

test "a cut goes all the way to where the knife is let go, even within the same frame" {
  var game = ready_to_cut()
  game.point_on_board(vec2(40, 0))
  game.handle(:press)
  game.step()
  game.point_on_board(vec2(80, 0))
  game.handle(:release)
  game.step()
  expect not game.world.room.stencil.is_solid(cell(78, 0))
}

test "a knife that's held still makes one round hole with Repeat off, and twelve with it on" {
  var game = ready_to_cut()
  is_repeating = each(false, true)
  if not is_repeating { game.handle(:toggle_repeat) }
  game.point_on_board(vec2(97, 26))
  game.handle(:press)
  game.run_for(60)
  game.handle(:release)

  holes = holes_in(game.world.room.stencil)
  expect holes.size == if is_repeating { 12 } else { 1 }
  hole = holes.first_where(cells => cells.has(cell(97, 26))) else panic("no hole under the knife")
  expect hole.size > 190 and hole.all(at => at.minus(cell(97, 26)).is_within(9))
}

test "with Repeat off, a scrap still drops out, and only there" {
  var game = ready_to_cut()
  game.handle(:toggle_repeat)
  game.point_on_board(vec2(40, 10))
  game.handle(:press)
  for at in [vec2(80, 10), vec2(60, 50), vec2(40, 10)] { game.point_on_board(at) }
  game.handle(:release)
  paper = game.world.room.stencil
  expect not paper.is_solid(cell(60, 24)) and holes_in(paper).size == 1
}

test "Repeat doesn't change the baker's cutting, or take over from the baker" {
  var game = Game(1), undisturbed = Game(1)
  game.handle(:toggle_repeat)
  expect game.baker.is_on_duty
  game.run_errand(:new_stencil(:hearts))
  undisturbed.run_errand(:new_stencil(:hearts))
  is_cut_alike = game.world.room.stencil.margins == undisturbed.world.room.stencil.margins
  expect is_cut_alike
}

test "a stencil that's flicked to the board goes there" {
  var game = loaded()
  for request in [Request.choose(:hand), :press] { game.handle(request) }
  game.step()
  game.point_at(vec3(176, 24, 61))
  game.handle(:release)
  game.run_for(600)
  expect game.world.room.hold.center == cell(176, 24)
}

test "a cut follows the whole of the pointer's path, however its moves fall among the steps" {
  var game = ready_to_cut(), luck = Dice(u32(each(1..=12)))
  path = List.filled_by(5, _ => luck.scatter() * 120)
  for index, at in path {
    game.point_on_board(at)
    if index == 0 { game.handle(:press) }
    game.run_for(luck.below(2))
  }

  game.handle(:release)
  for index in 1..path.size {
    for part in 0..=20 {
      at = path[index - 1].mix(path[index], F32(part) / 20)
      expect not game.world.room.stencil.is_solid(cell_of(at))
    }
  }
}

test "a stencil rests where it's let go, however the pointer's moves fall among the steps" {
  var game = loaded(), luck = Dice(u32(each(1..=8)))
  for request in [Request.choose(:hand), :press] { game.handle(request) }
  end = cell(-168 + 15 + luck.below(30), 24 - luck.below(30))
  for at in [point_of(end) + luck.scatter() * 60, point_of(end)] {
    game.point_at(Vec3.of(at, 61))
    game.run_for(luck.below(2))
  }

  game.handle(:release)
  game.run_for(120)
  expect game.world.room.hold.center == end
}

test "the knife is put down when a key sends the baker to lay the stencil" {
  var game = ready_to_cut()
  game.point_on_board(vec2(40, 0))
  game.step()
  expect game.world.knife is not none

  game.handle(:run(:lift_or_lay))
  game.run_for(30)
  expect game.world.knife is none
}

test "whatever the baker is asked to do, the knife is out only while the baker cuts" {
  var game = ready_to_cut()
  game.point_on_board(vec2(40, 0))
  if each(true, false) { game.handle(:press) }
  game.step()
  game.handle(
    each(
      Request.toggle_baker,
      :run(:dust_all_over),
      :run(:lift_or_lay),
      :run(:new_stencil(:hearts)),
      :run(:sweep),
      :run(:new_cake),
    )
  )

  for _ in 0..60 {
    game.step()
    doing = game.baker.doing(game.world) else break
    expect game.world.knife is none or doing.starts_with("Cutting")
  }
}

test "the tilt that's asked for is the one that the rules see" {
  var game = loaded()
  load = game.world.room.stencil.load.tally.total()
  game.handle(:hold_at_tilt(7))
  game.run_for(120)
  expect game.world.room.hold.tilt == 7 and game.world.room.stencil.load.tally.total() == load

  game.handle(:hold_at_tilt(12))
  game.run_for(120)
  expect game.world.room.stencil.load.tally.total() < load
}

test "the height that's asked for is the one that the rules see" {
  var game = loaded()
  raise = each(0, 20, 50)
  game.handle(:hold_at_height(raise))
  game.run_for(180)

  // The paper rests 61 cells up, and a cell is 8 grains high.
  expect game.world.room.hold == Hold { center: cell(-168, 24), height: (61 + raise) * 8 }
}

test "powder that's sifted onto the paper while a new cake is on its way stays there" {
  var game = Game(1)
  game.handle(:run(:new_cake))
  game.run_for(20)
  game.point_at(vec3(176, 24, 4))
  game.handle(:press)
  game.run_for(40)
  game.handle(:release)
  load = game.world.room.stencil.load.tally.of(:sugar)
  expect load > 10_000 and game.world.bake.flavor == :chocolate

  game.run_for(300)
  room = game.world.room
  expect game.world.bake.flavor == :sponge and not game.baker.is_busy()
  expect room.stencil.load.tally.of(:sugar) == load and room.in_sieve.of(:sugar) == supply - load
}

test "no powder gathers on a sheet that has faded away to be changed" {
  var game = Game(1)
  game.point_at(vec3(176, 24, 4))
  game.handle(:run(:new_stencil(:wreath)))
  while game.world.paper_away.amount == 0 { game.step() }
  game.handle(:press)
  game.run_for(120)
  expect game.world.room.stencil.load.tally.total() > 0 and game.world.paper_away.amount == 0
}

test "a cake that's still in the air is dusted once it's down, and just as thickly" {
  var game = Game(1), undisturbed = Game(1)
  game.handle(:run(:new_cake))
  while game.world.cake_away.amount < 0.95 { game.step() }

  // Starting and stopping the baker calls the new cake off.
  for _ in 0..each(0, 2) { game.handle(:toggle_baker) }
  game.handle(:run(:dust_all_over))
  while game.world.cake_away.amount > 0.05 { game.step() }
  expect game.world.room.on_cake.tally.total() == 0

  game.run_for(600)
  undisturbed.run_errand(:dust_all_over)
  expect game.world.room.in_sieve == undisturbed.world.room.in_sieve
}

fn grains_in(heaps: Piles) -> Int { heaps.grains.sum(pile => pile.size) }

test "whatever the visitor does in the middle of whatever the baker does, every grain can be found" {
  set_time_limit(5m)
  var game = Game(1), luck = Dice(u32(each(1..4)))
  for _ in 0..150 {
    game.handle(:point(vec2(luck.between(-0.2, 1.2), luck.between(-0.2, 1.2))))
    game.handle(luck.pick([
      Request.press,
      :press,
      :press,
      :release,
      :release,
      :point(none),
      :toggle_baker,
      :toggle_repeat,
      :choose(luck.pick([Tool.knife, :hand, :sieve(:sugar), :sieve(:matcha)])),
      :hold_at_tilt(luck.below(27)),
      :hold_at_height(luck.below(51)),
      :turn_to(luck.below(361) - 180),
      :run(luck.pick([
        Errand.dust_all_over,
        :lift_or_lay,
        :sweep,
        :new_cake,
        :new_stencil(:wreath),
        writing("Ana"),
        :keep,
      ])),
    ]))
    game.run_for(luck.below(25))
  }

  room = game.world.room
  found = grains_in(room.on_cake) + grains_in(room.on_table) + grains_in(room.stencil.load)
  expect found > 0 and found + room.in_sieve.total() + room.dissolved.total() == 4 * supply

  // Nothing has been left stuck, either.
  game.handle(:run(:new_cake))
  game.finish(errands: game.baker.waiting.size + 1)
  expect game.world.room.in_sieve.total() == 4 * supply
}

// ## Errands

// The baker has stopped, the first cake is bare, and the doily is on the board.
fn stopped() -> Game {
  var game = Game(1)
  game.handle(:toggle_baker)
  game
}

test "a dusting that's asked for while the doily is being laid waits for it, and so does a lift" {
  set_time_limit(120s)
  var game = stopped()
  for errand in [Errand.lift_or_lay, :dust_all_over, :lift_or_lay] {
    game.handle(:run(errand))
    game.run_for(20)
  }

  game.finish(errands: 3)
  room = game.world.room
  expect 90_000 <= room.on_cake.tally.total() <= 110_000
  expect game.world.take_verdict() == some(:crisp)
  expect room.hold.center == cell(176, 24) and room.stencil.load.tally.total() == 0
}

test "dustings that wait use the powders that were chosen for them, in order" {
  set_time_limit(120s)
  var game = stopped()
  for request in [
    Request.run(:lift_or_lay),
    :run(:dust_all_over),
    :choose(:sieve(:cocoa)),
    :run(:dust_all_over),
    :choose(:sieve(:matcha)),
  ] {
    game.handle(request)
    game.run_for(10)
  }

  while game.baker.is_busy() and game.world.room.in_sieve.of(:cocoa) == supply { game.step() }
  expect supply - game.world.room.in_sieve.of(:sugar) == 424_800

  game.finish()
  sifted = Powder.all.map(powder => supply - game.world.room.in_sieve.of(powder))
  expect sifted == [424_800, 0, 424_800, 0]
}

fn any_tool(edit luck: Dice) -> Tool {
  luck.pick(Powder.all.map(powder => Tool.sieve(powder)) + [:knife, :hand])
}

fn any_errand(edit luck: Dice) -> Errand {
  luck.pick([
    Errand.dust_all_over,
    :dust_all_over,
    :lift_or_lay,
    :lift_or_lay,
    :new_stencil(:blank),
    :new_stencil(luck.pick(Pattern.all)),
    writing(luck.pick(["Ana", "Bob\n80"])),
    :keep,
    :reuse(NamedSheet {
      name: "Stripes",
      paper: Sheet(at => if at.x % 9 == 5 or not at.is_within(145) { -9 } else { 9 }),
    }),
    :sweep,
    :new_cake,
  ])
}

test "errands that are asked for in a rush leave each grain where a patient visitor's would" {
  set_time_limit(5m)
  var hasty = stopped(), patient = stopped(), luck = Dice(u32(each(1..=6)))
  errands = 5
  for _ in 0..errands {
    (tool, errand) = (any_tool(edit luck), any_errand(edit luck))
    patient.handle(:choose(tool))
    patient.run_errand(errand)

    for request in [Request.choose(tool), :run(errand)] { hasty.handle(request) }
    expect Readout.of(hasty).will_be_on_cake == patient.world.hand.pose.is_over_cake()
    hasty.run_for(luck.below(20))
  }

  hasty.finish(errands: errands)
  expect Readout.of(hasty) == Readout.of(patient)
  is_the_same_kitchen = hasty.world.room == patient.world.room
  has_kept_the_same = hasty.world.take_copies() == patient.world.take_copies()
  expect is_the_same_kitchen and has_kept_the_same
}

test "a press that calls off a dusting drops the errands behind it" {
  set_time_limit(120s)
  var game = stopped()
  for errand in [Errand.lift_or_lay, :dust_all_over, :new_cake] { game.handle(:run(errand)) }
  while not game.baker.is_sifting() { game.step() }
  game.run_for(60)
  tool = each(Tool.hand, :knife, :sieve(:cocoa))
  game.point_at(vec3(-168, 24, 61))
  for request in [Request.choose(tool), :press, :release] { game.handle(request) }
  expect game.baker.waiting.is_empty()

  sugar = game.world.room.in_sieve.of(:sugar)
  game.run_for(if tool == :hand { 3600 } else { 600 })
  expect sugar < supply and game.world.room.in_sieve.of(:sugar) == sugar
  expect game.world.bake.flavor == :chocolate and game.world.room.on_cake.tally.total() > 0
}

test "putting the baker on duty drops the errands that are waiting" {
  var game = stopped()
  for errand in [Errand.lift_or_lay, :dust_all_over, :new_cake] { game.handle(:run(errand)) }
  game.handle(:toggle_baker)
  expect game.baker.is_on_duty and game.baker.waiting.is_empty()
}

test "a press that calls nothing off leaves the errands waiting" {
  var game = stopped()
  for errand in [Errand.lift_or_lay, :dust_all_over, :new_cake] { game.handle(:run(errand)) }
  game.point_at(vec3(-168, 24, 46))
  tool = each(Tool.hand, :knife, :sieve(:cocoa))
  for request in [Request.choose(tool), :press, :release] { game.handle(request) }
  expect game.baker.is_busy() and game.baker.waiting == [:dust(:sugar), :new_cake]
}

test "an errand or a slider takes over at once from a baker who's on duty" {
  var game = Game(1)
  game.run_for(each(0, 70, 200))
  expect Readout.of(game).can_tilt
  request = each(Request.run(:sweep), :hold_at_height(30), :hold_at_tilt(9), :turn_to(-20))
  game.handle(request)
  expect not game.baker.is_on_duty and game.baker.waiting.is_empty()
  expect match request {
    :hold_at_height(_) => not game.baker.is_busy() and game.world.hand.goal.raise == 30
    :hold_at_tilt(_) => not game.baker.is_busy() and game.world.hand.goal.tilt() == 9
    :turn_to(_) => not game.baker.is_busy() and game.world.room.turn == -20
    else => game.baker.doing(game.world) == "Sweeping the table into the sieves"
  }
}

test "an errand that's asked for with the paper in hand waits for it to be set down" {
  var game = stopped()
  game.point_at(vec3(176, 24, 4))
  for request in [Request.choose(:hand), :press] { game.handle(request) }
  game.point_at(vec3(-80, 24, 4))
  game.run_for(60)
  game.handle(:run(:dust_all_over))
  while not game.baker.is_sifting() { game.step() }
  expect game.world.room.hold.center == cell(-168, 24)
}

test "moving Height while hearts are being cut leaves them whole, and lays them at that height" {
  set_time_limit(120s)
  var game = stopped(), undisturbed = stopped()
  undisturbed.run_errand(:new_stencil(:hearts))
  game.handle(:run(:new_stencil(:hearts)))
  game.run_for(60)
  game.handle(:hold_at_height(30))
  game.finish()
  game.run_for(120)

  is_whole = game.world.room.stencil.margins == undisturbed.world.room.stencil.margins
  expect is_whole
  expect game.world.room.hold == Hold { center: cell(-168, 24), height: (61 + 30) * 8 }
  expect Readout.of(game).height == 30
}

// This goes by what the status says.
fn Game.is_handling_paper(self) -> Bool {
  doing = @baker.doing(@world) else return false
  not ["Sifting", "Sweeping", "Fetching a fresh"].any(start => doing.starts_with(start))
}

test "every errand is done whole, however the sliders are moved during it" {
  set_time_limit(5m)
  var game = if each(true, false) { loaded() } else { stopped() }
  errand = each(Errand.dust_all_over, :lift_or_lay, :new_stencil(:wreath), :sweep, :new_cake)
  var undisturbed = copy game, luck = Dice(1), other_luck = Dice(2)
  undisturbed.run_errand(errand)

  game.handle(:run(errand))
  for _ in 0..1500 {
    if not game.baker.is_busy() { break }
    if luck.chance(0.1) {
      (was, is_handling_paper) = (game.world.hand.goal, game.is_handling_paper())
      (height, tilt) = (luck.below(51), luck.below(8))
      (turn, turn_was) = (other_luck.below(361) - 180, game.world.room.turn)
      for request in [Request.hold_at_height(height), :hold_at_tilt(tilt), :turn_to(turn)] {
        game.handle(request)
      }

      expect game.world.room.turn == if is_handling_paper { turn_was } else { turn }
      (goal, shown) = (game.world.hand.goal, Readout.of(game))
      expect game.baker.is_busy() and shown.height == height and shown.can_tilt != is_handling_paper
      expect if is_handling_paper {
        goal == was
      } else {
        goal.raise == F32(height) and goal.tilt() == tilt
      }
    }

    game.step()
  }

  (room, wanted) = (game.world.room, undisturbed.world.room)
  is_cut_alike = room.stencil.margins == wanted.stencil.margins
  expect not game.baker.is_busy() and is_cut_alike and room.hold.center == wanted.hold.center
  expect room.in_sieve == wanted.in_sieve
    and game.world.bake.flavor == undisturbed.world.bake.flavor
}

test "a height that's set during a lift stays on the slider, and the paper is next laid at it" {
  var game = loaded()
  game.handle(:run(:lift_or_lay))
  game.run_for(30)
  game.handle(:hold_at_height(30))
  game.finish()
  expect game.world.hand.goal.raise == 0 and Readout.of(game).height == 30

  game.run_errand(:lift_or_lay)
  expect game.world.hand.goal.raise == 30
}

// ## Presses

// The middle of each cell of the cake or the table that has powder on it.
fn Game.dusted_places(self) -> List<Vec2> {
  List
    .filled_by(table_cells.size(), index => table_cells.cell_at(index))
    .filter(at => not @world.room.pile(at).is_empty())
    .map(at => point_of(at))
}

test "a press with no hover before it drops all its powder near its spot" {
  var game = stopped()
  spot = vec2(-168 - 32, 24)
  game.point_at(Vec3.of(spot, 46))
  game.handle(:press)
  game.run_for(each(60, 0))
  for request in [Request.release, :point(none)] { game.handle(request) }
  game.run_for(60)

  dusted = game.dusted_places()
  expect not dusted.is_empty()
  expect dusted.count(at => (at - spot).length() > 45) == 0
}

fn any_spot_on_cake(edit luck: Dice) -> Vec2 { vec2(-168, 24) + luck.scatter() * 80 }

// Takes some steps, and expects all that's sifted in them to fall near the spot.
fn Game.run_sifting_at(edit self, spot: Vec2, steps: Int) {
  for _ in 0..steps {
    left = @world.room.in_sieve.total()
    @step()
    if @world.room.in_sieve.total() == left { continue }

    // Grains fall up to 35 from the middle of the sieve.
    expect (@world.sieves.places[Int(@world.sieves.chosen)].xy() - spot).length() < 10
  }
}

test "every press sifts at its own spot and nowhere else, wherever the sieves were before" {
  set_time_limit(120s)
  var game = stopped(), luck = Dice(u32(each(1..=4)))
  game.view = View(each(vec2(1600, 900), vec2(400, 800)))
  for _ in 0..20 {
    (spot, left) = (any_spot_on_cake(edit luck), game.world.room.in_sieve.total())
    game.point_at(Vec3.of(spot, 46))
    game.handle(:press)

    // It's a tap, or else it's held, and another powder may be taken meanwhile.
    for _ in 0..luck.below(3) {
      game.run_sifting_at(spot, 12)
      game.handle(:choose(:sieve(luck.pick(Powder.all))))
    }

    // A finger leaves, and a mouse moves on. The next press may come before the puff is over.
    game.handle(:release)
    game.handle(:point(if luck.chance(0.5) { vec2(luck.roll(), luck.roll()) } else { none }))
    game.run_sifting_at(spot, 9 + luck.below(20))
    expect game.world.room.in_sieve.total() < left
  }
}

test "a drag leaves an unbroken band from where it began, however quick it is" {
  var game = stopped(), luck = Dice(u32(each(1..=3)))
  (steps, way) = (each(1, 6, 15, 60), luck.scatter().normalize_or_zero() * 90)
  (from, to) = (vec2(-168, 24) - way, vec2(-168, 24) + way)
  game.point_at(Vec3.of(from, 46))
  game.handle(:press)
  for step in 1..=steps {
    game.step()
    game.point_at(Vec3.of(from.mix(to, F32(step) / F32(steps)), 46))
  }

  for request in [Request.release, :point(none)] { game.handle(request) }
  game.run_for(60)
  dusted = game.dusted_places()

  // The sieve trails a quick pointer, so the band may stop 20 short of where that let go.
  for part in 0..=32 {
    expect dusted.any(at => (at - from.mix(to, F32(part) / 36)).length() < 3)
  }

  expect dusted.all(at => (at - from).cross(way).abs() / 90 < 45)
}

test "a dusting whose turn comes during a press takes the sieve, and nothing follows it" {
  var game = stopped()
  for errand in [Errand.sweep, :dust_all_over] { game.handle(:run(errand)) }
  game.run_for(120)
  game.point_at(vec3(-200, 24, 46))
  for request in [Request.choose(:sieve(:cocoa)), :press] { game.handle(request) }
  if each(true, false) { game.handle(:release) }
  while game.baker.is_busy() and not game.baker.is_sifting() { game.step() }
  cocoa = game.world.room.in_sieve.of(:cocoa)
  game.finish()
  game.run_for(30)
  expect game.world.room.in_sieve.of(:cocoa) == cocoa
  expect game.world.room.in_sieve.of(:sugar) == supply - 424_800
}

test "with any tool, turning the picture is just like letting go first, whatever the pointer does next" {
  set_time_limit(120s)
  var game = loaded(), luck = Dice(u32(each(1..=2)))
  (from, to) = each((vec2(1180, 750), vec2(820, 980)), (vec2(799, 800), vec2(800, 800)))
  for request in [Request.resize(from), :choose(each(Tool.knife, :hand, :sieve(:cocoa)))] {
    game.handle(request)
  }

  for index in 0..2 {
    game.point_at(Vec3.of(any_spot_on_cake(edit luck), 61))
    if index == 0 { game.handle(:press) }
    game.run_for(luck.below(12))
  }

  var careful = copy game
  careful.handle(:release)
  for request in [Request.resize(to), :point(vec2(luck.roll(), luck.roll())), :release] {
    game.handle(request)
    careful.handle(request)
    game.run_for(20)
    careful.run_for(20)
  }

  is_the_same_game = game == careful
  expect is_the_same_game
}

test "a press goes on through any other change of size" {
  var game = stopped()
  (from, to) = each((vec2(1600, 700), vec2(800, 800)), (vec2(799, 800), vec2(390, 800)))
  game.handle(:resize(from))
  game.point_at(vec3(-168, 24, 46))
  for request in [Request.press, :resize(to)] { game.handle(request) }
  game.run_for(60)
  expect game.world.sieves.is_sifting()
}

test "a sieve that's held still for half a minute builds a round heap" {
  set_time_limit(120s)
  var game = stopped()
  game.point_at(vec3(-168, 24, 46))
  game.handle(:press)
  game.run_for(30 * 60)
  game.handle(:release)
  game.run_for(10 * 60)
  expect roundness(at => game.world.room.pile(at.plus(cell(-168, 24))).size > 0) >= 0.85
}

// ## What each errand does

test "sweeping and a new stencil leave the same cake, with its print on it" {
  set_time_limit(120s)
  var game = stopped()
  for errand in [Errand.lift_or_lay, :dust_all_over] { game.run_errand(errand) }
  game.run_for(120)
  (baked, printed) = (copy game.world.bake, game.world.room.on_cake.tally.total())

  // These are clear of the fruit and the rim.
  middle = Grid.around(cell(-168, 24), 60)
  places = List.filled_by(middle.size(), index => middle.cell_at(index))
  print = places.map(at => game.world.room.pile(at).size)
  for errand in [Errand.sweep, :new_stencil(:hearts)] {
    game.run_errand(errand)
    room = game.world.room
    expect game.world.bake == baked and room.on_cake.tally.total() > printed * 9 / 10
    is_unchanged = places.map(at => room.pile(at).size) == print
    expect is_unchanged
  }
}

test "a dusting sifts the powder that was chosen last, and no other" {
  var game = stopped()
  chosen = each(Powder.all)
  game.handle(:choose(:sieve(chosen)))
  if chosen == :cocoa { game.handle(:choose(:hand)) }
  game.run_errand(:dust_all_over)
  for powder in Powder.all {
    expect supply - game.world.room.in_sieve.of(powder)
      == if powder == chosen { 424_800 } else { 0 }
  }
}

test "a stencil is laid at the height that was chosen beforehand" {
  var game = stopped()
  raise = each(0, 30)
  game.handle(:hold_at_height(raise))
  game.run_for(120)
  game.run_errand(each(Errand.lift_or_lay, :new_stencil(:blossom)))
  game.run_for(120)
  expect game.world.room.hold == Hold { center: cell(-168, 24), height: (61 + raise) * 8 }
}

// ## Words

fn writing(typed: Str, has_border: Bool = true) -> Errand {
  :write(Words { message: Message.read(typed) catch _ { panic("not a message") }, has_border })
}

// The depth of powder on the cake, at a place that's measured from its center.
fn Game.depth_at(self, at: Cell) -> Int { @world.room.pile(at.plus(cell(-168, 24))).size }

test "a message is printed cleanly, clear of the fruit, and upright in either window" {
  set_time_limit(120s)
  var game = stopped()
  game.view = View(each(vec2(1280, 800), vec2(390, 800)))
  for errand in [writing("Happy\nbirthday\nAna", has_border: false), :dust_all_over, :lift_or_lay] {
    game.handle(:run(errand))
  }

  // It goes by the window in which it was asked for.
  seen_in = replace(edit game.view, View(vec2(900, 900)))
  game.finish(errands: 3)
  expect game.world.take_verdict() == some(:crisp) and game.world.room.dissolved.total() == 0
  holes = holes_in(game.world.room.stencil).flat_map(hole => hole)
  expect holes.all(at => at.is_within(82))
  expect holes.count(at => game.depth_at(at) > 0) > holes.size * 99 / 100

  // On the screen, HAPPY is above and is wider than ANA, and the foot of BIRTHDAY's B is farther
  // out than its Y's.
  seen = holes.map(at => seen_in.project(Vec3.of(point_of(at), 0)))
  expect seen.any(at => at.y < -15 and at.x < -50) and not seen.any(at => at.y > 15 and at.x < -50)
  expect seen.any(at => at.x < -75 and at.y > 5) and not seen.any(at => at.x > 75 and at.y > 5)
}

test "all eight middles of BOB 80 stay paper, and leave bare spots on the cake" {
  set_time_limit(120s)
  var game = stopped()
  for errand in [writing("BOB 80"), :dust_all_over, :lift_or_lay] { game.run_errand(errand) }

  // With its bridges' gaps closed, each middle is a patch of its own.
  paper = game.world.room.stencil
  middles = patches(Grid.around(cell(0, 0), 60 + 24), at => {
    at.is_within(84) and [-1, 0, 1].all(x => paper.is_solid(at.plus(cell(x, 0))))
  }).filter(patch => patch.size < 1000 and patch.size > 20)

  expect middles.size == 8
  expect middles.all(middle => middle.count(at => game.depth_at(at) == 0) > middle.size * 3 / 4)
}

// ## Keeping

fn Game.keep(edit self) -> NamedSheet {
  @run_errand(:keep)
  [kept] = @world.take_copies() else panic("not one copy")
  kept
}

fn Game.knife_hole(edit self, at: Vec2) {
  paper = @world.hand.pose
  @point_at(Vec3.of(paper.at + at, paper.height_over(paper.at + at)))
  for request in [Request.choose(:knife), :press, :release] { @handle(request) }
  expect not @world.room.stencil.is_solid(cell_of(at))
}

// Each cell that isn't paper, counted toward the right of the screen and down it.
fn Game.holes_on_screen(self) -> Set<Cell> {
  Set.of(holes_in(@world.room.stencil).flat_map(hole => hole.map(on_paper => {
    at = turned(point_of(on_paper), @world.room.turn)
    cell_of(vec2(at.dot(@view.right), at.dot(@view.near)))
  })))
}

test "two names are layered and the first is kept, without waiting for any errand" {
  set_time_limit(120s)
  var game = stopped(), ana = stopped(), ben = stopped()
  ana.run_errand(writing("ANA"))
  ben.run_errand(writing("BEN"))
  for errand in [writing("ANA"), :dust_all_over, :keep, writing("BEN")] {
    game.handle(:run(errand))
  }

  for request in [Request.choose(:sieve(:cocoa)), :run(:dust_all_over), :run(:lift_or_lay)] {
    game.handle(request)
  }

  game.finish(errands: 6)
  for (holes, powder) in [
    (ana.holes_on_screen(), Powder.sugar),
    (ben.holes_on_screen(), Powder.cocoa),
  ] {
    middle = Grid.around(cell(0, 0), 60)
    var agreeing = 0
    for index in 0..middle.size() {
      at = middle.cell_at(index)
      grains = game.world.room.pile(at.plus(cell(-168, 24))).count(grain => grain == powder)
      if holes.has(at) == (grains >= 3) { agreeing += 1 }
    }

    expect agreeing > middle.size() * 97 / 100
  }

  [kept] = game.world.take_copies() else panic("not one copy")
  is_whole = kept.paper == Sheet.of(ana.world.room.stencil, :wide)
  expect kept.name == "ANA" and is_whole
}

test "a kept stencil comes back bare and the same way up, without what was cut later" {
  set_time_limit(120s)
  windows = [vec2(1280, 800), vec2(390, 800)]
  var game = stopped(), later = stopped()
  (game.view, later.view) = (View(each(windows)), View(each(windows)))
  for errand in [writing("ANA"), :dust_all_over] { game.run_errand(errand) }
  game.run_for(120)
  (was, holes) = (copy game.world.room, game.holes_on_screen())
  kept = game.keep()
  has_stayed_put = game.world.room.stencil == was.stencil and game.world.room.hold == was.hold
  expect has_stayed_put and was.stencil.load.tally.total() > 100_000
  game.knife_hole(vec2(-50, 50))

  for errand in [Errand.new_cake, :dust_all_over, :reuse(kept)] { later.run_errand(errand) }
  has_the_same_holes = later.holes_on_screen() == holes
  expect has_the_same_holes and later.world.room.stencil.load.tally.total() == 0
  expect later.world.room.hold.center == cell(-168, 24) and later.keep().name == "ANA"

  // Its edges are just as smooth, too.
  has_the_same_edges = later.world.room.stencil.margins == was.stencil.margins
  expect has_the_same_edges == (later.view == game.view)
}

test "a sheet is named for what was cut in it" {
  var game = stopped()
  expect game.keep().name == "My doily"
  for (errand, name) in [
    (writing("Jo's\n40th"), "JO'S 40TH"),
    (:new_stencil(:blank), "My own design"),
    (:new_stencil(:hearts), "My hearts"),
  ] {
    game.run_errand(errand)
    expect game.keep().name == name
  }
}

// ## Turning

// Blank paper lies on the board, and the knife cuts only where it is.
fn ready_for_one_cut() -> Game {
  var game = ready_to_cut()
  game.handle(:toggle_repeat)
  game
}

fn Game.hold_knife(edit self, at: Vec2) {
  @point_on_board(at)
  @handle(:press)
  @run_for(60)
  @handle(:release)
}

// Lays the sheet, dusts it and lifts it.
fn Game.print(edit self) {
  for errand in [Errand.lift_or_lay, :dust_all_over, :lift_or_lay] { @run_errand(errand) }
  expect @world.take_verdict() == some(:crisp)
}

fn middle_of(cells: [Cell]) -> Vec2 {
  point_of(cell(cells.sum(at => at.x), cells.sum(at => at.y))) / F32(cells.size)
}

fn turned(at: Vec2, degrees: Int) -> Vec2 { at.rotate(direction(F32(degrees) * tau / 360)) }

test "a hole that's cut to the right prints one round spot, where the turn has taken it" {
  set_time_limit(120s)
  (turn, wanted) = each((90, vec2(0, 60)), (-30, vec2(52, -30)))
  var game = ready_for_one_cut()
  game.hold_knife(vec2(60, 0))
  game.handle(:turn_to(turn))
  game.print()

  [spot] = patches(
    Grid.around(cell(0, 0), 130),
    at => at.is_within(128) and game.depth_at(at) > 0,
    corners_count: true,
  ) else panic("not one spot")
  expect (middle_of(spot) - wanted).length() < 0.5
  expect spot.size > 190 and spot.all(at => (point_of(at) - wanted).length() < 10.5)
}

// Where a powder lies on the cake, inside the ring of fruit, once that's been turned by this much.
fn Game.grains_of(self, powder: Powder, turn: Int = 0) -> List<Vec2> {
  middle = Grid.around(cell(0, 0), 95)
  List
    .filled_by(middle.size(), index => middle.cell_at(index))
    .filter(at => at.is_within(95))
    .flat_map(
      at => @world.room.pile(at.plus(cell(-168, 24)))
        .filter(grain => grain == powder)
        .map(_ => turned(point_of(at), turn))
    )
}

// The thousandths of these places that are within this reach of a hole's edge as it's drawn, which
// is by blending the margins of the cells around. Those tell nothing beyond 2.
fn Game.share_by_holes(self, places: [Vec2], reach: F32) -> Int {
  near = places.count(place => {
    margin = [cell(0, 0), cell(1, 0), cell(0, 1), cell(1, 1)].sum(corner => {
      at = cell_of(place.map(floor)).plus(corner)
      weight = vec2(1, 1) - (place - point_of(at)).abs()
      F32(@world.room.stencil.margins[stencil.cells.index_of(at)]) * weight.x * weight.y
    })

    margin <= reach * F32(stencil.margin_per_cell)
  })

  near * 1000 / places.size
}

test "a second color through the turned doily is the first one turned, and is as crisp" {
  set_time_limit(240s)
  var game = stopped()
  game.print()
  sugar = game.grains_of(:sugar)
  for request in [Request.turn_to(15), :choose(:sieve(:raspberry))] { game.handle(request) }
  game.print()

  raspberry = game.grains_of(:raspberry, turn: -15)
  expect (raspberry.size - sugar.size).abs() < sugar.size / 50
  expect game.share_by_holes(sugar, 1.5) >= 995 and game.share_by_holes(raspberry, 1.5) >= 995
  expect game.share_by_holes(game.grains_of(:raspberry), 1.5) < 800

  // The cake's cells no longer line up with the paper's, which costs a small part of a millimeter.
  expect game.share_by_holes(raspberry, 0.75) >= game.share_by_holes(sugar, 0.5)
}

test "a hole opens under the knife on turned paper, and turns back with it" {
  var game = ready_for_one_cut()
  game.handle(:turn_to(40))
  game.hold_knife(vec2(60, 0))
  game.step()
  [hole] = holes_in(game.world.room.stencil) else panic("not one hole")
  expect (middle_of(hole.map(at => game.world.room.under_paper(at))) - vec2(176 + 60, 24)).length()
    < 0.5
  expect game.world.knife is some(tip) and (tip - middle_of(hole)).length() < 0.5

  game.handle(:turn_to(0))
  expect (
    middle_of(hole.map(at => game.world.room.under_paper(at))) - vec2(176 + 46, 24 - 39)
  ).length() < 1
}

test "at any turn, tilt and window, the knife cuts along the path that it's dragged on" {
  var game = ready_for_one_cut(), luck = Dice(u32(each(1..=4)))
  game.view = View(each(vec2(1280, 800), vec2(390, 800)))
  turn = luck.below(361) - 180
  for request in [Request.turn_to(turn), :hold_at_tilt(luck.below(27))] { game.handle(request) }
  game.run_for(90)
  path = [vec2(30, -90), vec2(100, 20)]
  for index, at in path {
    game.point_at(Vec3.of(board_center + at, game.world.hand.pose.height_over(board_center + at)))
    if index == 0 { game.handle(:press) }
    game.step()
  }

  [slit] = holes_in(game.world.room.stencil) else panic("not one slit")
  expect path.all(at => slit.has(cell_of(turned(at, -turn))))
  expect (turned(middle_of(slit), turn) - vec2(65, -35)).length() < 1
}

test "turned paper leans as it would unturned, by the slider or in the hand" {
  requests = each([Request.hold_at_tilt(20), :release], [Request.choose(:hand), :press])
  holds = [0, 90, -135].map(turn => {
    var game = stopped()
    game.handle(:turn_to(turn))
    game.point_on_board(vec2(130, 0))
    for request in requests { game.handle(request) }
    game.run_for(90)
    game.world.room.hold
  })

  expect holds[0].tilt >= 3 and holds.all(hold => hold == holds[0])
}

test "the sheet keeps its turn until it's changed, and a new one starts unturned" {
  set_time_limit(240s)
  var game = loaded()
  game.handle(:turn_to(45))
  game.drag_to_board(130)
  for errand in [Errand.lift_or_lay, :lift_or_lay, :new_cake, :sweep, :keep] {
    game.run_errand(errand)
    expect game.world.room.turn == 45
  }

  game.run_errand(each(Errand.new_stencil(:hearts), :new_stencil(:blank), writing("Ana")))
  expect game.world.room.turn == 0
}

test "a baker who's put on duty changes a turned sheet for one that isn't, and never turns it" {
  set_time_limit(120s)
  var game = stopped()
  for request in [Request.turn_to(45), :toggle_baker] { game.handle(request) }
  for _ in 0..900 {
    game.step()
    expect game.world.room.turn == if game.world.sheet_name == "My doily" { 45 } else { 0 }
  }

  expect game.world.room.turn == 0 and game.world.room.on_cake.tally.total() > 0
}

test "a sheet that's kept at a slant comes back at it, in either window, whatever the turn by then" {
  set_time_limit(120s)
  windows = [vec2(1280, 800), vec2(390, 800)]
  var game = stopped()
  game.view = View(each(windows))
  game.run_errand(writing("ANA"))
  turn = each(0, -25)
  game.handle(:turn_to(turn))
  (holes, kept) = (game.holes_on_screen(), game.keep())

  game.handle(:turn_to(70))
  game.view = View(each(windows))
  game.run_errand(:reuse(kept))
  has_the_same_holes = game.holes_on_screen() == holes
  expect has_the_same_holes and Readout.of(game).turn == turn
}

// The figures are those that the program gave before it had a Turn slider.
test "if Turn is never touched, each grain lands where it always did" {
  set_time_limit(120s)
  var game = Game(1)
  game.run_for(1200)
  for errand in [writing("Ana"), :dust_all_over] { game.run_errand(errand) }
  game.knife_hole(vec2(-50, 50))
  game.handle(:hold_at_tilt(12))
  game.run_for(120)

  room = game.world.room
  sums = [room.on_cake, room.on_table, room.stencil.load].map(piles => {
    var sum: u32 = 0
    for face in piles.faces { sum = sum *% 31 +% face }
    sum
  })

  expect sums == [3_744_185_609, 1_836_034_986, 2_564_685_824]
}

// ## Verdicts

fn Game.load(self) -> Int { @world.room.stencil.load.tally.total() }

// Holds the knife for two seconds, 18 to the right of the laid paper's center and 10 nearer.
fn Game.knife_laid_paper(edit self) {
  @point_at(vec3(-168 + 18, 24 + 10, 61))
  for request in [Request.choose(:knife), :press] { @handle(request) }
  @run_for(120)
  @handle(:release)
}

test "what the knife drops from a dusted doily is that lift's landslide" {
  set_time_limit(120s)
  var game = stopped()
  for errand in [Errand.lift_or_lay, :dust_all_over] { game.run_errand(errand) }
  load = game.load()
  game.knife_laid_paper()
  lost = load - game.load()
  game.run_errand(:lift_or_lay)
  expect 12_000 < lost < 16_000
  expect game.world.take_verdict() == some(:landslide(lost))
}

test "a cut in a bare doily doesn't spoil its lift" {
  set_time_limit(120s)
  var game = stopped()
  game.run_errand(:lift_or_lay)
  game.knife_laid_paper()
  game.handle(:choose(:sieve(:sugar)))
  for errand in [Errand.dust_all_over, :lift_or_lay] { game.run_errand(errand) }
  expect game.world.take_verdict() == some(:crisp)
}

// ## Height

fn Game.run_until(edit self, status: Str) {
  while not Readout.of(self).status.starts_with(status) { @step() }
}

// The paper comes to rest this high over the cake's center.
fn Game.expect_laid_at(edit self, height: Int) {
  @run_for(120)
  expect @world.room.hold == Hold { center: cell(-168, 24), height: (61 + height) * 8 }
}

test "taking over paper that the baker has laid low makes +0 the choice, and hearts are laid at it" {
  set_time_limit(120s)
  var game = stopped()
  for request in [Request.hold_at_height(50), :toggle_baker] { game.handle(request) }
  while not game.baker.is_sifting() or Readout.of(game).height > 0 { game.step() }
  game.handle(:toggle_baker)
  expect Readout.of(game).height == 0

  game.run_errand(:new_stencil(:hearts))
  game.expect_laid_at(0)
  expect Readout.of(game).height == 0
}

test "stopping the baker just after a stencil leaves the board leaves the last choice standing" {
  var game = stopped()
  for request in [Request.hold_at_height(20), :toggle_baker] { game.handle(request) }
  while game.world.room.hold.center.x > 170 { game.step() }
  game.handle(:toggle_baker)
  expect Readout.of(game).height == 20 and not Readout.of(game).will_be_on_cake

  game.run_errand(:lift_or_lay)
  game.expect_laid_at(20)
}

// The baker is on duty, has cut a stencil, and is about to lay it. Height was last set to 25.
fn about_to_lay(is_high: Bool) -> Game {
  var game = stopped()
  game.world.dice = Dice(if is_high { 3 } else { 1 })
  for request in [Request.hold_at_height(25), :toggle_baker] { game.handle(request) }
  game.run_until(if is_high { "Holding" } else { "Laying" })
  game
}

fn Game.tap_paper(edit self, tool: Tool) {
  @point_at(@world.hand.pose.center())
  for request in [Request.choose(tool), :press, :release] { @handle(request) }
}

test "however and whenever the baker is stopped, Height shows how the paper is next laid" {
  set_time_limit(5m)
  var watched = about_to_lay(each(false, true))
  way = each([Request.toggle_baker], [Request.turn_to(0)], [Request.run(:keep)], [Request.press])
  watched.handle(:choose(:knife))
  watched.point_at(vec3(-340, 190, 0))
  for (status, steps) in [("", 10), ("", 50), ("Sifting", 0), ("Lifting", 30), ("Tipping", 0)] {
    watched.run_until(status)
    watched.run_for(steps)
    wanted = if status == "Sifting" { Readout.of(watched).height } else { 25 }
    var game = copy watched
    for request in way { game.handle(request) }
    game.finish()
    expect not game.baker.is_on_duty and Readout.of(game).height == wanted

    // A hand lays paper that's still on the cake, so that it needn't be tipped out first.
    if Readout.of(game).will_be_on_cake {
      game.tap_paper(:hand)
    } else {
      game.handle(:run(:lift_or_lay))
    }

    game.finish()
    game.run_for(60)
    expect game.world.room.hold.height == (61 + wanted) * 8 and Readout.of(game).height == wanted
  }
}

test "paper that the baker was lowering, or had yet to lift, rests at the height that's shown" {
  set_time_limit(120s)
  var game = about_to_lay(each(false, true))
  is_laid = each(false, true)
  while game.world.hand.goal.at != bake.center { game.step() }
  wanted = if is_laid { Readout.of(game).height } else { 25 }
  if is_laid { game.run_until("Lifting") }
  game.handle(:toggle_baker)
  expect Readout.of(game).height == wanted
  game.expect_laid_at(wanted)
}

// ## Carrying

// Moves the pointer in a straight line, and takes a step after each part of the way.
fn Game.drag(edit self, from: Vec3, to: Vec3, steps: Int) {
  for step in 1..=steps {
    @point_at(from.mix(to, F32(step) / F32(steps)))
    @step()
  }
}

test "a slider leaves a dusted doily in the hand, and it ends bare on the board" {
  set_time_limit(120s)
  (request, turn, height) = each((Request.turn_to(20), 20, 0), (Request.hold_at_height(20), 0, 20))
  var game = stopped()
  for errand in [Errand.lift_or_lay, :dust_all_over] { game.run_errand(errand) }
  (from, halfway, to) = (vec3(-168, 24, 61), vec3(4, 24, 61), vec3(176, 24, 61))
  game.point_at(from)
  for press in [Request.choose(:hand), :press] { game.handle(press) }
  game.drag(from, halfway, 70)
  game.handle(request)
  expect game.world.room.turn == turn
  game.drag(halfway, to, 70)
  expect game.world.room.hold.center.x > 140

  game.handle(:release)
  game.finish()
  game.run_for(60)
  expect game.world.take_verdict() == some(:crisp) and game.load() == 0
  expect game.world.room.hold == Hold { center: cell(176, 24), height: 4 * 8 }
  expect Readout.of(game).turn == turn and Readout.of(game).height == height
}

test "a dusting waits for paper that's let go off center, which stays there" {
  var game = stopped()
  game.point_on_board(Vec2.zero())
  for request in [Request.choose(:hand), :press] { game.handle(request) }
  game.drag(vec3(176, 24, 4), vec3(-168 + 30, 24, 4), 12)
  for request in [Request.release, :run(:dust_all_over)] { game.handle(request) }
  expect Readout.of(game).waiting == 1 and Readout.of(game).will_be_on_cake

  while game.world.room.in_sieve.of(:sugar) == supply { game.step() }
  hold = game.world.room.hold
  expect hold.center == cell(-168 + 30, 24) and hold.tilt == 0 and (hold.height + 4) / 8 == 61
}

// The paper is at rest and level, on the cake at the height that's shown or bare on the board.
fn Game.is_paper_down(self) -> Bool {
  goal = @world.hand.goal
  @world.hand.has_arrived()
    and if goal.is_over_cake() {
      (goal.at - bake.center).length() < 70
        and goal == Pose { at: goal.at, raise: F32(Readout.of(self).height) }
    } else {
      goal == Pose { at: board_center } and @load() == 0
    }
}

test "paper follows the hand whatever the sliders do, and however it leaves, it's down before an errand" {
  set_time_limit(5m)
  var game = loaded(), luck = Dice(u32(each(1..=2)))
  for leaving in 0..15 {
    (from, at) = (game.world.hand.pose.center(), game.world.hand.pose.at)
    end = luck.pick([bake.center, bake.center, vec2(0, 24)]) + luck.scatter() * 45
    game.point_at(from)
    for request in [Request.choose(:hand), :press] { game.handle(request) }
    for part in 1..=4 {
      (raise, tilt, turn) = (game.world.hand.goal.raise, luck.below(8), luck.below(361) - 180)
      for request in [Request.hold_at_height(luck.below(51)), :hold_at_tilt(tilt), :turn_to(turn)] {
        game.handle(request)
      }

      game.point_at(Vec3.of(from.xy() + (end - at) * F32(part) / 4, from.z))
      game.run_for(luck.below(10))
      goal = game.world.hand.goal
      expect (goal.at - at.mix(end, F32(part) / 4)).length() < 0.1 and goal.raise == raise
      expect goal.tilt() == tilt and game.world.room.turn == turn
    }

    // The last two ways call off the setting down.
    match leaving % 5 {
      0 => {}
      1 => game.handle(:release)
      2 => game.handle(
        :resize(if game.view.facing() == :wide { vec2(390, 800) } else { vec2(900, 800) })
      )
      3 => {
        game.handle(:release)
        game.run_for(luck.below(30))
        game.tap_paper(:knife)
      }
      else => {
        game.handle(:toggle_baker)
        game.run_for(luck.below(30))
        game.handle(:toggle_baker)
      }
    }

    game.handle(:run(:keep))
    game.handle(:hold_at_height(luck.below(51)))
    while game.world.take_copies().is_empty() { game.step() }
    expect game.is_paper_down()
  }
}
