import ../rules/grid { Grid, cell }
import ../rules/kitchen { Hold, supply }
import ../rules/samples { cake_height, from_center, slotted_kitchen }
import ../rules/turning

// Shakes cocoa over the slot for a second, with the paper this many grains above the cake.
fn sifted(gap: Int, turn: turning.Turn = 0) -> Kitchen {
  var room = slotted_kitchen(), dice = Dice(1), sieves = Sieves(), falling = Specks {}
  room.move_stencil(Hold { ..room.hold, height: cake_height + gap })
  room.turn_stencil(turn)
  paper = Pose { at: bake.center }
  (sieves.chosen, sieves.aim, sieves.is_shaking) = (:cocoa, bake.center + vec2(15, 0), true)
  for step in 0..60 {
    sieves.move(paper, step)
    sieves.sift(edit room, edit dice, edit falling, paper)
  }

  room
}

fn dusted_width(room: Kitchen) -> Int {
  List.filled_by(100, x => room.pile(from_center(x - 35, 0)).size).count(depth => depth > 0)
}

test "a low stencil prints its slot exactly, and a high one spreads it" {
  expect dusted_width(sifted(0)) == 10
  expect 22 <= dusted_width(sifted(500)) <= 32
}

test "turned paper is dusted evenly, with no cell left bare or given double" {
  (room, patch) = (sifted(0, turn: each(15, 45)), Grid.around(cell(2, -8), 6))
  depths = List.filled_by(patch.size(), index => room.stencil.pile(patch.cell_at(index)).size)
  mean = depths.sum() / depths.size
  expect mean > 20 and depths.all(depth => mean / 3 < depth < mean * 2)
}

test "a sieve drops only its own powder, and leaves no trail on its way over" {
  room = sifted(0)
  expect room.in_sieve.of(:cocoa) < supply - 50 * grains_each_step
  expect room.in_sieve.of(:sugar) == supply and room.on_table.tally.total() == 0
}

test "a sieve that's put down goes home" {
  var sieves = Sieves()
  sieves.aim = bake.center
  for step in 0..200 {
    if step == 50 { sieves.put_down() }
    sieves.move(Pose { at: bake.center }, step)
  }

  expect (sieves.places[0] - resting_place(:sugar)).length() < 0.5
}
