import ../rules/samples { from_center, pour, slotted_kitchen }

fn blank_kitchen() -> Kitchen {
  var room = slotted_kitchen()
  expect room.change_stencil(blank_margin)
  room
}

fn slit(from: Vec2, to: Vec2, repeats: Int) -> Stroke {
  Stroke { from: Nick { at: from, radius: 2.5 }, to: Nick { at: to, radius: 2.5 }, repeats }
}

test "a cut is mirrored, and repeated around the center" {
  var room = blank_kitchen()
  cut(edit room, slit(vec2(50, 10), vec2(70, 10), 4))
  for at in [cell(60, 10), cell(60, -12), cell(-10, 72), cell(-48, 10), cell(10, -60)] {
    expect not room.stencil.is_solid(at)
  }

  for at in [cell(60, 0), cell(60, 13), cell(73, 10), cell(40, 40)] {
    expect room.stencil.is_solid(at)
  }
}

test "the knife can't cut through the rim" {
  var room = blank_kitchen()
  cut(edit room, slit(vec2(100, 0), vec2(900, 0), 8))
  drop_scraps(edit room)
  expect not room.stencil.is_solid(cell(137, 0))
  expect room.stencil.is_solid(cell(140, 0)) and room.stencil.is_solid(cell(0, 0))
}

test "a scrap drops out with its powder once it's cut free, and not before" {
  var room = blank_kitchen()
  pour(edit room, :cocoa, from_center(0, 0), 4)
  cut(edit room, slit(vec2(20, 20), vec2(20, 8), 4))
  drop_scraps(edit room)
  expect room.stencil.pile(cell(0, 0)).size == 4

  cut(edit room, slit(vec2(20, 8), vec2(20, 0), 4))
  drop_scraps(edit room)
  expect not room.stencil.is_solid(cell(0, 0)) and room.pile(from_center(0, 0)).size == 4
  expect room.stencil.is_solid(cell(23, 0))
}
