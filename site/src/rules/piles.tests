test "a pile keeps its grains in the order that they fell" {
  var piles = Piles(3)
  piles.add(1, :cocoa)
  piles.add(1, :raspberry)
  piles.add(1, :sugar)
  expect piles.depth(1) == 3 and piles.depth(0) == 0 and piles.tally.total() == 3

  expect piles.take_top(1) == some(:sugar)
  expect piles.take_bottom(1) == some(:cocoa)
  expect piles.grains[1] == [:raspberry]
  expect piles.take_top(0) is none and piles.take_bottom(2) is none
}

test "a face has a pile's depth and its top eight grains" {
  var piles = Piles(1)
  piles.add(0, :matcha)
  for _ in 0..7 { piles.add(0, :sugar) }
  expect piles.faces[0] == 0x8_c000

  piles.add(0, :cocoa)
  expect piles.faces[0] == 0x9_0002
  expect grain_in(piles.faces[0], 0) == :cocoa and grain_in(piles.faces[0], 1) == :sugar
}
