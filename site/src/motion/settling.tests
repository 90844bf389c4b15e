import ../rules/cake { Cake, Crumb }
import ../rules/grid { Side, cell }
import ../rules/kitchen { Hold }
import ../rules/samples { from_center, pour, roundness, slotted_kitchen }
import ./places { cell_of }

fn settle_for(edit room: Kitchen, steps: Int) {
  var dice = Dice(1)
  for step in 0..steps { settle(edit room, edit dice, step) }
}

test "a tower slumps into a heap that's nowhere too steep, on the cake or the table" {
  at = each(from_center(15, 0), from_center(250, 0))
  var room = slotted_kitchen()
  pour(edit room, :sugar, at, 500)
  settle_for(edit room, 200)

  expect 15 < room.pile(at).size < 35
  for index in 0..400 {
    near = Grid.around(at, 10).cell_at(index)
    expect Side.all.all(side => room.level(near) - room.level(near.plus(side.step)) <= 5)
  }
}

// The cells near this one whose top grain stands above too tall a step.
fn too_steep(room: Kitchen, around: Cell) -> List<Cell> {
  cells_of(Grid.around(around, 30)).filter(at => {
    top = room.pile(at).last() else return false
    ways = if room.pile(at).size > 24 { Way.all[..] } else { Way.all[..4] }
    table_cells.has(at) and ways.any(way => {
      next = at.plus(way.step)
      table_cells.has(next) and (room.level(at) - room.level(next)) * 100 > top.repose * way.length
    })
  })
}

// It has no paper, and its cake is bumpy and dry.
fn bumpy_kitchen(cake_height: Int) -> Kitchen {
  Kitchen(
    Cake(at => Crumb { height: cake_height + (at.x * at.y).floor_mod(7), is_moist: false }),
    _ => -16,
    Hold { center: cake.center, height: 0 },
  )
}

test "a tower slumps on either side of the cake's rim, even where the heap outgrows the cake" {
  at = each(from_center(129, 0), from_center(-91, 91), from_center(0, -127))
  var room = bumpy_kitchen(each(10, 400))
  for powder in [Powder.matcha, :sugar] { pour(edit room, powder, at, 400) }
  settle_for(edit room, 400)
  expect too_steep(room, at) == []
}

test "a tower slumps at the table's edge" {
  at = each(cell(383, 0), cell(-384, -100), cell(300, 239), cell(-384, -240), cell(383, 239))
  var room = bumpy_kitchen(400)
  pour(edit room, :cocoa, at, 500)
  settle_for(edit room, 400)
  expect too_steep(room, at) == []
}

test "a heap of any powder is round, on the cake, the table or the paper" {
  set_time_limit(120s)
  (powder, surface) = (each(Powder.all), each("cake", "table", "paper"))
  var room = slotted_kitchen(), dice = Dice(1)
  expect room.change_stencil(_ => if surface == "paper" { 16 } else { -16 })
  center = from_center(if surface == "table" { 250 } else { 0 }, 0)
  for step in 0..700 {
    for _ in 0..if step < 500 { 400 } else { 0 } {
      pour(edit room, powder, center.plus(cell_of(dice.scatter() * 8)), 1)
    }

    settle(edit room, edit dice, step)
  }

  expect roundness(at => if surface == "paper" {
    room.stencil.pile(at).size > 0
  } else {
    room.pile(center.plus(at)).size > 0
  }) >= 0.85
}

test "a tower beside a hole slumps, and stays on the paper" {
  var room = slotted_kitchen()
  pour(edit room, :sugar, from_center(9, 0), 500)
  settle_for(edit room, 200)
  expect room.stencil.pile(cell(9, 0)).size < 45 and room.stencil.load.tally.total() == 500
}

test "towers on the paper end up nowhere too steep, wherever its holes are" {
  var room = slotted_kitchen(), dice = Dice(u32(each(1..=8)))
  patch = Grid.around(cell(0, 0), 8)
  for _ in 0..60 { room.cut(patch.cell_at(dice.below(patch.size())), 0) }
  for _ in 0..6 {
    at = patch.cell_at(dice.below(patch.size()))
    pour(edit room, dice.pick(Powder.all), from_center(at.x, at.y), 60)
  }

  load = room.stencil.load.tally.total()
  settle_for(edit room, 150)
  paper = room.stencil
  expect paper.load.tally.total() == load
  for at in cells_of(Grid.around(cell(0, 0), 20)) {
    top = paper.pile(at).last() else continue
    for next in Side.all.map(side => at.plus(side.step)).filter(next => paper.is_solid(next)) {
      expect paper.pile(at).size - paper.pile(next).size <= top.repose
    }
  }
}

test "every part of the fruit dissolves its dusting in the end" {
  var room = slotted_kitchen()
  expect room.change_stencil(_ => -16)
  room.change_cake(Cake(_ => Crumb { height: 0, is_moist: true }))
  for at in cells_of(cake.cells).filter(cake.covers) { pour(edit room, :sugar, at, 1) }

  settle_for(edit room, 2000)
  expect room.on_cake.tally.total() == 0 and room.on_table.tally.total() == 0
}

test "fruit takes seconds to dissolve a dusting, and the rest of the cake keeps its own" {
  var room = slotted_kitchen()
  expect room.change_stencil(_ => -16)
  for x in 80..120 { pour(edit room, :cocoa, from_center(x, 0), 3) }

  settle_for(edit room, 60)
  expect 0 < room.dissolved.total() < 30
  settle_for(edit room, 1800)
  expect room.dissolved.total() == 60 and room.on_cake.tally.total() == 60
}
