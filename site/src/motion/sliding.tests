import ../rules/kitchen { Hold }
import ../rules/samples { from_center, pour, slotted_kitchen }

// Sugar lies on the far half of the paper and matcha on the near half, to the left of the slot.
fn tilted(tilt: Int, downhill: Vec2) -> (Kitchen, Int) {
  var room = slotted_kitchen(), dice = Dice(1), fallen = 0
  for x in -20..0 {
    for y in 20..70 {
      pour(edit room, :sugar, from_center(x, -y), 2)
      pour(edit room, :matcha, from_center(x, y), 2)
    }
  }

  room.move_stencil(Hold { ..room.hold, tilt })
  for step in 0..300 { fallen += slide(edit room, edit dice, downhill, step).size }
  (room, fallen)
}

test "nothing slides at sugar's grip" { expect tilted(7, vec2(1, 0)).1 == 0 }

test "between two powders' grips, only the looser one slides" {
  (room, fallen) = tilted(16, vec2(1, 0))
  expect fallen == 2000 and room.on_cake.tally.of(:sugar) == 2000
  expect room.stencil.load.tally.of(:matcha) == 2000
}

test "a little past the grip, only some patches give way" {
  expect 0 < tilted(11, vec2(1, 0)).1 < 1500
}

test "the load runs downhill, which here is away from the slot and over the paper's edge" {
  (room, fallen) = tilted(26, vec2(-1, 0))
  expect fallen == 4000 and room.on_table.tally.total() == 4000
}
