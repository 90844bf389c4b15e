expect on_table(90, cell(60, 0)) == cell(0, 60) and on_table(-30, cell(60, 0)) == cell(52, -30)
expect on_table(180, cell(7, -3)) == cell(-7, 3) and on_table(-180, cell(7, -3)) == cell(-7, 3)
expect on_paper(40, cell(60, 0), Offset {}) == cell(46, -39)

test "at every turn, a cell is matched with the one that's nearest to where it really is" {
  turn = each(-180..=180)
  angle = F64(turn) * tau / 360.0
  for at in [cell(148, 0), cell(-90, 117), cell(-3, -148), cell(1, 1)] {
    (distance, bearing) = (F64(at.x * at.x + at.y * at.y).sqrt(), F64(at.y).atan2(F64(at.x)))
    for (found, turned) in [
      (on_table(turn, at), bearing + angle),
      (on_paper(turn, at, Offset {}), bearing - angle),
    ] {
      expect (F64(found.x) - distance * turned.cos()).abs() < 0.52
      expect (F64(found.y) - distance * turned.sin()).abs() < 0.52
    }
  }
}

test "each cell of turned paper covers as much of the table as any other" {
  turn = each(1, 15, 45, -120)
  var covered = Map<Cell, Int>()
  for y in -150..150 {
    for x in -150..150 {
      offset = Offset { x: x.floor_mod(10) * 10 - 45, y: y.floor_mod(10) * 10 - 45 }
      found = on_paper(turn, cell(x.floor_div(10), y.floor_div(10)), offset)
      covered.get_or_insert(found, 0) += 1
    }
  }

  shares = covered.filter((at, _) => at.is_within(10))
  expect shares.size == 317 and shares.all((_, share) => 85 <= share <= 115)
}
