import ./samples { cake_height, from_center, pour, slotted_kitchen }

test "a grain stops on the paper, or falls past it to the cake or the table" {
  var room = slotted_kitchen()
  pour(edit room, :sugar, from_center(9, 0), 1)
  pour(edit room, :cocoa, from_center(10, 0), 2)
  pour(edit room, :matcha, from_center(10, 140), 3)
  pour(edit room, :matcha, from_center(200, 0), 4)

  expect room.stencil.pile(cell(9, 0)) == [:sugar] and room.pile(from_center(9, 0)).is_empty()
  expect room.pile(from_center(10, 0)) == [:cocoa, :cocoa]
  expect room.on_cake.tally.total() == 2 and room.on_table.tally.of(:matcha) == 7
  expect room.in_sieve.of(:matcha) == supply - 7
}

test "the holes move with the stencil" {
  var room = slotted_kitchen()
  room.move_stencil(Hold { center: from_center(-10, 5), height: cake_height })
  pour(edit room, :sugar, from_center(0, 0), 1)
  pour(edit room, :sugar, from_center(10, 0), 1)
  expect room.pile(from_center(0, 0)) == [:sugar] and room.stencil.pile(cell(20, -5)) == [:sugar]
}

test "a grain drifts only as far as the stencil's height allows" {
  var room = slotted_kitchen()
  (slot, drift) = (from_center(15, 0), Drift { x: 1000, y: -500 })
  expect room.landing(slot, drift) == slot

  room.move_stencil(Hold { center: cake.center, height: cake_height + 48 + 256 })
  expect room.landing(slot, drift) == from_center(21, -3)
}

test "an empty sieve gives nothing, and the others are still full" {
  var room = slotted_kitchen()
  pour(edit room, :sugar, from_center(15, 0), supply)
  expect not room.sift(:sugar, from_center(15, 0), Drift {})
  expect room.sift(:cocoa, from_center(15, 0), Drift {})
}
