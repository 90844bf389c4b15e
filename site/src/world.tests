import shading { vec2 }
import ./baking/cutting { Nick }
import ./motion/hand { Pose }
import ./rules/cake
import ./rules/grid { Cell }
import ./rules/kitchen { Drift }
import ./rules/samples { pour }

fn World.run_for(edit self, steps: Int) {
  for _ in 0..steps { @step() }
}

// Blank paper is held here, with a patch of sugar at its center.
fn loaded_at(at: Vec2) -> World {
  var world = World(1)
  world.hand = Hand(at)
  world.step()
  for y in -5..5 {
    pour(edit world.room, :sugar, world.room.hold.center.plus(cell(0, y)), 5)
  }

  world
}

fn dusted_cells(room: Kitchen) -> List<Cell> {
  List
    .filled_by(table_cells.size(), index => table_cells.cell_at(index))
    .filter(at => not room.pile(at).is_empty())
}

test "a load runs off the side of the paper that's drawn lowest, and specks show it falling" {
  var world = loaded_at(board_center), most_specks = 0
  world.turn_paper(each(0, 90, -135))
  world.hand.goal.lean = each(vec2(26, 0), vec2(-26, 0), vec2(0, 26), vec2(0, -26))
  for _ in 0..300 {
    world.step()
    most_specks = max(most_specks, world.specks.under_paper.size)
  }

  paper = world.hand.pose
  expect world.room.on_table.tally.total() == 50 and most_specks > 0
  for at in dusted_cells(world.room) {
    expect paper.height_over(point_of(at)) < paper.center().z - 50
  }
}

test "a verdict counts the grains that slid onto the cake, and not those that missed it" {
  var world = loaded_at(bake.center)
  for x in 10..14 {
    for y in -30..0 { world.room.cut(cell(x, y), 0) }
  }

  world.hand.goal.lean = vec2(16, 0)
  world.run_for(400)
  (on_cake, on_table) = (world.room.on_cake.tally.total(), world.room.on_table.tally.total())
  expect on_cake > 0 and on_table > 0 and on_cake + on_table == 50

  world.hand.goal = Pose { at: board_center }
  world.run_for(120)
  expect world.take_verdict() == some(:landslide(on_cake))

  // The next lift starts afresh, and bare paper gets no verdict.
  for at in [bake.center, board_center] {
    world.hand.goal = Pose { at }
    world.run_for(120)
  }

  expect world.take_verdict() is none
}

test "a verdict counts what any cut or scrap drops on the cake, and not what it drops beside it" {
  (off_center, is_scrap) = (each(0, 125, 140), each(false, true))
  var world = loaded_at(bake.center + vec2(F32(off_center), 0))

  // The knife goes through the patch of sugar, or all the way around it.
  path: List<Vec2> = if is_scrap {
    [vec2(-9, -12), vec2(9, -12), vec2(9, 12), vec2(-9, 12), vec2(-9, -12)]
  } else {
    [vec2(0, -2), vec2(0, 0)]
  }

  for index in 1..path.size {
    (from, to) = (Nick { at: path[index - 1], radius: 2 }, Nick { at: path[index], radius: 2 })
    world.cut(Stroke { from, to, repeats: 1, is_mirrored: false })
  }

  world.put_knife_down()
  (on_cake, on_table) = (world.room.on_cake.tally.total(), world.room.on_table.tally.total())
  expect on_cake + on_table == if is_scrap { 50 } else { 35 }
  expect (on_cake > 0) == (off_center < 128)

  // It's carried so slowly that nothing slides.
  while not world.hand.pose.is_clear_of_cake() {
    world.hand.goal.at.x += 2
    world.step()
  }

  expect world.take_verdict()
    == if on_cake > 0 { some(:landslide(on_cake)) } else if is_scrap { none } else { some(:crisp) }
}

test "as time passes, a tower slumps in any row, and fruit dissolves what lies on it" {
  var world = World(1)
  (tower, berry) = (cell(-168, each(20..23)), places.cell_of(world.bake.pieces[0].at))
  pour(edit world.room, :cocoa, tower, 100)
  pour(edit world.room, :sugar, berry, 1)
  world.run_for(1200)
  expect world.room.pile(tower).size < 25 and world.room.on_cake.tally.of(:cocoa) == 100
  expect world.room.dissolved.of(:sugar) == 1
}

test "a tilted stencil prints more sharply by its low edge than by its high one" {
  var world = World(1)
  world.hand = Hand(bake.center)
  world.hand.goal.lean = vec2(20, 0)
  world.run_for(120)
  for x in [-90, 90] {
    world.room.cut(cell(x, 0), 0)
    expect world.room.sift(:sugar, cake.center.plus(cell(x, 0)), Drift { y: 1000 })
  }

  // The holes are about 102 and 36 cells above the cake.
  expect dusted_cells(world.room).map(at => at.minus(cake.center)) == [cell(90, 5), cell(-90, 17)]
}
