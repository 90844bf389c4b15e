import ../rules/grid { cell }
import ../rules/samples { from_center, pour, slotted_kitchen }

fn settle_for(edit room: Kitchen, steps: Int) {
  var dice = Dice(1)
  for step in 0..steps { settle(edit room, edit dice, step) }
}

test "a tower slumps into a heap that's nowhere too steep, on the cake or the table" {
  at = each(from_center(15, 0), from_center(250, 0))
  var room = slotted_kitchen()
  pour(edit room, :sugar, at, 500)
  settle_for(edit room, 200)

  expect 15 < room.pile(at).size < 35
  for index in 0..400 {
    near = Grid.around(at, 10).cell_at(index)
    expect Side.all.all(side => room.level(near) - room.level(near.plus(side.step)) <= 5)
  }
}

test "a tower beside a hole slumps, and stays on the paper" {
  var room = slotted_kitchen()
  pour(edit room, :sugar, from_center(9, 0), 500)
  settle_for(edit room, 200)
  expect room.stencil.pile(cell(9, 0)).size < 45 and room.stencil.load.tally.total() == 500
}

test "fruit takes seconds to dissolve a dusting, and the rest of the cake keeps its own" {
  var room = slotted_kitchen()
  expect room.change_stencil(_ => -16)
  for x in 80..120 { pour(edit room, :cocoa, from_center(x, 0), 3) }

  settle_for(edit room, 60)
  expect 0 < room.dissolved.total() < 30
  settle_for(edit room, 1800)
  expect room.dissolved.total() == 60 and room.on_cake.tally.total() == 60
}
