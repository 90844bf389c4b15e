import ../motion/places { cell_of }

test "a cake is bumpy, its fruit is moist, and a stencil can clear it all" {
  var dice = Dice(u32(each(1..4)))
  bake = Bake(each(Flavor.all), 6, edit dice)
  baked = bake.cake()
  expect baked.crumbs.all(crumb => crumb.height < in_grains(clearance))

  across = List.filled_by(160, x => baked.height_at(cell_of(center + vec2(F32(x - 80), 0))))
  expect (across.max() else 0) - (across.min() else 0) > 8

  expect bake.pieces.size >= 6 and not baked.is_moist(cake.center)
  for piece in bake.pieces {
    expect baked.is_moist(cell_of(piece.at))
    expect baked.height_at(cell_of(piece.at)) > in_grains(piece.base + 2)
  }
}
