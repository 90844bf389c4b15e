import ../rules/kitchen { Hold }
import ../rules/samples { cake_height, from_center, pour, slotted_kitchen }

// Sugar lies on the far half of the paper and matcha on the near half, to the left of the slot.
fn tilted(tilt: Int, downhill: Vec2) -> (Kitchen, Int) {
  var room = slotted_kitchen(), dice = Dice(1), fallen = 0
  for x in -20..0 {
    for y in 20..70 {
      pour(edit room, :sugar, from_center(x, -y), 2)
      pour(edit room, :matcha, from_center(x, y), 2)
    }
  }

  room.move_stencil(Hold { ..room.hold, tilt })
  for step in 0..300 { fallen += slide(edit room, edit dice, downhill, step).size }
  (room, fallen)
}

test "nothing slides at sugar's grip" { expect tilted(7, vec2(1, 0)).1 == 0 }

test "between two powders' grips, only the looser one slides" {
  (room, fallen) = tilted(16, vec2(1, 0))
  expect fallen == 2000 and room.on_cake.tally.of(:sugar) == 2000
  expect room.stencil.load.tally.of(:matcha) == 2000
}

test "a little past the grip, only some patches give way" {
  expect 0 < tilted(11, vec2(1, 0)).1 < 1500
}

test "the load runs downhill, which here is away from the slot and over the paper's edge" {
  (room, fallen) = tilted(26, vec2(-1, 0))
  expect fallen == 4000 and room.on_table.tally.total() == 4000
}

// Slides sugar into the slot from this many grains above the cake, and counts the columns it dusts.
fn landslide_width(gap: Int) -> Int {
  var room = slotted_kitchen(), dice = Dice(1), columns = Set<Int>()
  for y in -25..25 { pour(edit room, :sugar, from_center(9, y), 40) }
  room.move_stencil(Hold { ..room.hold, height: cake_height + gap, tilt: 26 })
  for step in 0..100 {
    for fall in slide(edit room, edit dice, vec2(1, 0), step) { columns.add(fall.onto.x) }
  }

  columns.size
}

// A gap of 500 grains lets a grain drift nearly 10 cells each way.
test "a landslide from a low stencil lands in a line, and one from a high stencil spreads" {
  expect landslide_width(0) == 1
  expect 17 <= landslide_width(500) <= 21
}
