import shading { vec3 }
import ../baking/bake
import ../rules/kitchen { Hold }
import ../rules/samples { cake_height, from_center, slotted_kitchen }

// One grain is sifted this far to the right of the center. The cake is 50 up and the paper 93, and
// over that gap the grain drifts 6 cells.
fn sifted_at(x: Int, turn: turning.Turn = 0) -> Specks {
  var room = slotted_kitchen(), specks = Specks {}
  room.turn_stencil(turn)
  room.move_stencil(Hold { ..room.hold, height: cake_height + 344 })
  paper = Pose { at: bake.center, raise: 32 }
  specks.add_sifted(room, paper, :cocoa, vec3(0, 0, 200), from_center(x, 0), Drift { y: 1000 })
  specks
}

test "a speck stops at solid paper" {
  specks = sifted_at(9)
  expect specks.over_paper.map(speck => speck.to) == [vec3(-159, 24, 93)]
  expect specks.under_paper.is_empty()
}

test "a speck goes on under a hole, to where its grain landed, and then it's gone" {
  var specks = sifted_at(10)
  expect specks.over_paper.map(speck => speck.to) == [vec3(-158, 24, 93)]
  expect specks.under_paper
    == [Speck { powder: :cocoa, from: vec3(-158, 24, 93), to: vec3(-158, 30, 50) }]

  for _ in 0..15 { specks.step() }
  expect specks.under_paper.size == 1
  specks.step()
  expect specks == Specks {}
}

test "specks go through the holes of turned paper where they are now" {
  expect sifted_at(15, turn: 180).under_paper.is_empty()
  expect sifted_at(-15, turn: 180).under_paper.map(speck => speck.to) == [vec3(-183, 30, 50)]
}
