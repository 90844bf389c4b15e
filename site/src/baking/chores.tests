import ../motion/places { cell_of }
import ../rules/grid { Grid }
import ../rules/kitchen { supply }

fn finish(edit world: World, chores: [Chore]) {
  for chore in chores {
    var step = 0
    while not chore.work(edit world, step) {
      world.step()
      step += 1
      expect step < 1200
    }
  }
}

// The middle of a blossom has been dusted with sugar.
fn dusted() -> World {
  var world = World(1)
  petals = lace.design(:blossom, 6, edit world.dice)
  finish(edit world, [
    :cut(:blossom, petals),
    :lay(bake.center, 0),
    :sift(:sugar, Zone { from: 0, to: 60 }),
  ])
  world
}

test "a careful lift leaves a crisp print, and carries the whole load away" {
  var world = dusted()
  load = world.room.stencil.load.tally.total()
  finish(edit world, [:lift(careful_tilt), :carry_off])
  expect load > 30_000 and world.room.stencil.load.tally.total() == load
  expect world.take_verdict() == some(:crisp) and world.take_verdict() is none
}

test "a steep lift is a landslide, and the verdict counts its grains" {
  var world = dusted()
  load = world.room.stencil.load.tally.total()
  finish(edit world, [:lift(10), :carry_off])
  lost = load - world.room.stencil.load.tally.total()
  expect 1000 < lost < load / 2 and world.take_verdict() == some(:landslide(lost))
}

test "the spiral dusts its zone evenly" {
  var world = World(1)
  finish(edit world, [:lay(bake.center, 0), :sift(:cocoa, Zone { from: 0, to: 120 })])
  for distance in 0..100 by 10 {
    patch = Grid.around(cell_of(direction(F32(distance)) * F32(distance)), 5)
    grains = List.filled_by(100, k => world.room.stencil.pile(patch.cell_at(k)).size).sum()
    expect 600 < grains < 1300
  }
}

test "a new sheet waits for the old one's load to be tipped out, which sweeping then returns" {
  var world = dusted()
  load = world.room.stencil.load.tally.total()
  finish(edit world, [:carry_off, :fetch_paper])
  expect world.room.on_table.tally.total() == load
    and world.room.stencil.is_solid(cell_of(vec2(30, 0)))

  finish(edit world, [:sweep])
  expect world.room.on_table.tally.total() == 0
  expect world.room.in_sieve.of(:sugar) == supply - world.room.on_cake.tally.total()
}

test "a new cake is bare, and the stencil keeps its holes" {
  var world = dusted()
  finish(edit world, [:carry_off, :tip, :serve(:sponge, 8)])
  expect world.bake.flavor == :sponge and world.room.in_sieve.of(:sugar) == supply
  expect not world.room.stencil.is_solid(cell_of(vec2(30, 0)))
}
