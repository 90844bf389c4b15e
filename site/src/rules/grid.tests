const small = Grid { left: -2, top: 5, width: 4, height: 3 }

test "each cell has a number of its own" {
  index = each(0..12)
  expect small.has(small.cell_at(index)) and small.index_of(small.cell_at(index)) == index
}

expect small.cell_at(6) == cell(0, 6)
expect small.index_of(cell(99, -99)) == 3 and not small.has(cell(2, 5))

expect List.filled_by(6, step => cell(1, 1).toward(cell(-4, 3), step))
  == [cell(1, 1), cell(0, 1), cell(-1, 1), cell(-2, 2), cell(-3, 2), cell(-4, 3)]

expect cell(-3, 4).is_within(5) and not cell(4, -4).is_within(5)
expect Side.all.map(side => side.step) == [cell(-1, 0), cell(1, 0), cell(0, -1), cell(0, 1)]
