import ./cake { Crumb }
import ./samples { cake_height, from_center, pour, slotted_kitchen }

test "a grain stops on the paper, or falls past it to the cake or the table" {
  var room = slotted_kitchen()
  pour(edit room, :sugar, from_center(9, 0), 1)
  pour(edit room, :cocoa, from_center(10, 0), 2)
  pour(edit room, :matcha, from_center(10, 140), 3)
  pour(edit room, :matcha, from_center(200, 0), 4)

  expect room.stencil.pile(cell(9, 0)) == [:sugar] and room.pile(from_center(9, 0)).is_empty()
  expect room.pile(from_center(10, 0)) == [:cocoa, :cocoa]
  expect room.on_cake.tally.total() == 2 and room.on_table.tally.of(:matcha) == 7
  expect room.in_sieve.of(:matcha) == supply - 7
}

test "the holes move with the stencil" {
  var room = slotted_kitchen()
  room.move_stencil(Hold { center: from_center(-10, 5), height: cake_height })
  pour(edit room, :sugar, from_center(0, 0), 1)
  pour(edit room, :sugar, from_center(10, 0), 1)
  expect room.pile(from_center(0, 0)) == [:sugar] and room.stencil.pile(cell(20, -5)) == [:sugar]
}

test "the holes and the load turn with the stencil, about its own center" {
  var room = slotted_kitchen()
  room.move_stencil(Hold { center: from_center(-10, 5), height: cake_height })
  pour(edit room, :cocoa, from_center(20, 5), 1)
  room.turn_stencil(90)
  for at in [from_center(-10, 20), from_center(5, 5), from_center(-10, 35)] {
    pour(edit room, :sugar, at, 1)
  }

  expect room.pile(from_center(-10, 20)) == [:sugar] and room.on_cake.tally.total() == 1
  expect room.stencil.pile(cell(0, -15)) == [:sugar]
  expect room.stencil.pile(cell(30, 0)) == [:cocoa, :sugar]
}

test "a grain that slides or is cut off turned paper falls from where the paper is" {
  var room = slotted_kitchen()
  pour(edit room, :sugar, from_center(0, 0), 1)
  pour(edit room, :cocoa, from_center(60, 0), 1)
  room.turn_stencil(-30)
  room.cut(cell(60, 0), 0)
  expect room.pile(from_center(52, -30)) == [:cocoa]

  room.move_stencil(Hold { ..room.hold, tilt: 30 })
  slot = from_center(9, -5)
  expect room.slide(cell(0, 0), cell(40, 0), Drift {}) == :fell(slot, slot)
}

test "a grain drifts only as far as the stencil's height allows" {
  var room = slotted_kitchen()
  (slot, drift) = (from_center(15, 0), Drift { x: 1000, y: -500 })
  expect room.landing(slot, drift) == slot

  room.move_stencil(Hold { center: cake.center, height: cake_height + 88 + 256 })
  expect room.landing(slot, drift) == from_center(21, -3)
}

test "under one stencil, a grain drifts least over a bump, and most over the table" {
  bump = from_center(30, 0)
  room = Kitchen(
    Cake(at => Crumb { height: if at == bump { 528 } else { 400 }, is_moist: false }),
    _ => -16,
    Hold { center: cake.center, height: 744 },
  )

  // The gaps are 216, 344 and 744 grains.
  (x, drifted) = each((30, 3), (31, 6), (140, 15))
  expect room.landing(from_center(x, 0), Drift { y: 1000 }) == from_center(x, drifted)
}

test "an empty sieve gives nothing, and the others are still full" {
  var room = slotted_kitchen()
  pour(edit room, :sugar, from_center(15, 0), supply)
  expect not room.sift(:sugar, from_center(15, 0), Drift {})
  expect room.sift(:cocoa, from_center(15, 0), Drift {})
}

test "a pile slips until its step is no taller than its powder can stand" {
  (powder, left_standing) = each((Powder.sugar, 12), (Powder.matcha, 14))
  var room = slotted_kitchen()
  pour(edit room, powder, from_center(15, 0), 20)
  while room.slip(from_center(15, 0), :near) {}

  expect room.pile(from_center(15, 0)).size == left_standing
  expect room.pile(from_center(15, 1)).size == 20 - left_standing
}

test "a grain slips over the cake's rim to the table, and doesn't climb back" {
  var room = slotted_kitchen()
  pour(edit room, :sugar, from_center(10, 127), 1)
  expect room.slip(from_center(10, 127), :near) and room.on_table.tally.total() == 1
  expect not room.slip(from_center(10, 128), :far)
}

test "a steep pile spreads over the paper, but not into a hole" {
  var room = slotted_kitchen()
  pour(edit room, :sugar, from_center(9, 0), 50)
  expect not room.slip_on_stencil(cell(9, 0), :right)
  while room.slip_on_stencil(cell(9, 0), :left) {}

  expect room.stencil.pile(cell(9, 0)).size == 27 and room.stencil.pile(cell(8, 0)).size == 23
}

test "a pile on the paper stands at its powder's steepest step, and one grain more slips" {
  powder = each(Powder.all)
  var room = slotted_kitchen()
  pour(edit room, powder, from_center(0, 0), powder.repose)
  expect Way.all.all(way => not room.slip_on_stencil(cell(0, 0), way))

  pour(edit room, powder, from_center(0, 0), 1)
  expect room.slip_on_stencil(cell(0, 0), :far) and room.stencil.pile(cell(0, -1)) == [powder]
}

test "a heap stands a taller step the farther away its foot is, and one grain more slips" {
  (way, tallest) = each((Way.left, 5), (Way.far_left, 7), (Way.left_by_far, 11))
  var room = slotted_kitchen()
  pour(edit room, :sugar, from_center(0, 0), 40)
  pour(edit room, :sugar, from_center(way.step.x, way.step.y), 40 - tallest)
  expect not room.slip_on_stencil(cell(0, 0), way)

  pour(edit room, :sugar, from_center(0, 0), 1)
  expect room.slip_on_stencil(cell(0, 0), way)
}

test "a dusting only slips to a side, so it doesn't blur a print" {
  var room = slotted_kitchen()
  pour(edit room, :sugar, from_center(15, 0), 24)
  expect Way.all[4..].all(way => not room.slip(from_center(15, 0), way))

  pour(edit room, :sugar, from_center(15, 0), 1)
  expect room.slip(from_center(15, 0), :near_right)
}

test "a heap on the paper doesn't hop over the thinnest slit" {
  var room = slotted_kitchen()
  for y in -9..=9 { room.cut(cell(1, y), 0) }
  pour(edit room, :sugar, from_center(0, 0), 500)
  expect Way.all.all(way => room.slip_on_stencil(cell(0, 0), way) == (way.step.x <= 0))
}

test "a grain holds at its grip, and one degree more slides it" {
  powder = each(Powder.all)
  var room = slotted_kitchen()
  pour(edit room, powder, from_center(0, 0), 1)
  room.move_stencil(Hold { ..room.hold, tilt: powder.grip })
  expect room.slide(cell(0, 0), cell(5, 0), Drift {}) == :held

  room.move_stencil(Hold { ..room.hold, tilt: powder.grip + 1 })
  expect room.slide(cell(0, 0), cell(5, 0), Drift {}) == :slid
  expect room.stencil.pile(cell(5, 0)) == [powder]
}

test "a sliding grain can't jump a hole" {
  var room = slotted_kitchen()
  pour(edit room, :sugar, from_center(0, 0), 1)
  room.move_stencil(Hold { ..room.hold, tilt: 30 })
  slot = from_center(10, 0)
  expect room.slide(cell(0, 0), cell(40, 0), Drift {}) == :fell(slot, slot)
  expect room.pile(slot) == [:sugar]
}

test "a sliding grain drops into a hole of one cell, however near and in whichever direction" {
  (way, distance) = (each(cell(1, 0), cell(-1, 0), cell(0, 1), cell(-1, -1)), each(1, 2, 6))
  (start, hole) = (cell(-30, 0), cell(-30 + way.x * distance, way.y * distance))
  var room = slotted_kitchen()
  room.cut(hole, 0)
  pour(edit room, :sugar, from_center(-30, 0), 1)
  room.move_stencil(Hold { ..room.hold, tilt: 30 })

  below = from_center(hole.x, hole.y)
  expect room.slide(start, start.plus(cell(way.x * 6, way.y * 6)), Drift {}) == :fell(below, below)
}

test "fruit dissolves the lowest grain, and dry cake dissolves nothing" {
  var room = slotted_kitchen()
  room.move_stencil(Hold { center: cell(200, 0), height: 0 })
  for at in [from_center(99, 0), from_center(100, 0)] {
    pour(edit room, :cocoa, at, 1)
    pour(edit room, :sugar, at, 1)
    room.soak(at)
  }

  expect room.pile(from_center(99, 0)) == [:cocoa, :sugar]
  expect room.pile(from_center(100, 0)) == [:sugar] and room.dissolved.of(:cocoa) == 1
}

test "cutting under a pile drops it, and cutting beside it doesn't" {
  var room = slotted_kitchen()
  pour(edit room, :sugar, from_center(0, 0), 3)
  room.cut(cell(0, 0), 1)
  expect room.stencil.is_solid(cell(0, 0)) and room.on_cake.tally.total() == 0

  room.cut(cell(0, 0), 0)
  room.cut(cell(0, 0), 16)
  expect not room.stencil.is_solid(cell(0, 0)) and room.pile(from_center(0, 0)).size == 3
}

test "a pile that's cut free drops straight down, top first, however high the stencil is" {
  var room = slotted_kitchen()
  room.move_stencil(Hold { center: from_center(5, 0), height: cake_height + 500 })
  pour(edit room, :sugar, from_center(0, 0), 2)
  pour(edit room, :cocoa, from_center(0, 0), 1)
  room.cut(cell(-5, 0), 0)
  expect room.pile(from_center(0, 0)) == [:cocoa, :sugar, :sugar]
}

test "a stencil can't be thrown away with powder on it" {
  var room = slotted_kitchen()
  expect room.change_stencil(_ => 16) and room.stencil.is_solid(cell(15, 0))
  pour(edit room, :sugar, from_center(0, 0), 1)
  expect not room.change_stencil(_ => -16) and room.stencil.pile(cell(0, 0)) == [:sugar]
}

test "a new cake clears the cake, the table and what's dissolved, but not the paper" {
  var room = slotted_kitchen()
  for x in [0, 15, 200] { pour(edit room, :cocoa, from_center(x, 0), 5) }
  room.cut(cell(100, 0), 0)
  pour(edit room, :sugar, from_center(100, 0), 1)
  room.soak(from_center(100, 0))
  expect room.dissolved.total() == 1

  room.change_cake(Cake(_ => Crumb { height: 300, is_moist: false }))
  expect room.level(from_center(15, 0)) == 300 and room.level(from_center(200, 0)) == 0
  expect room.stencil.pile(cell(0, 0)).size == 5 and room.in_sieve.of(:cocoa) == supply - 5
  expect room.dissolved.total() == 0 and room.in_sieve.of(:sugar) == supply
}

test "sweeping returns the table's powder to the sieve, and leaves the cake's" {
  var room = slotted_kitchen()
  for at in [from_center(15, 0), from_center(200, 0)] {
    pour(edit room, :cocoa, at, 5)
    room.sweep(at)
  }

  expect room.in_sieve.of(:cocoa) == supply - 5 and room.on_cake.tally.total() == 5
}
