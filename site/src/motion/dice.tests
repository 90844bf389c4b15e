test "rolls cover their whole range evenly" (seed: u32) {
  var dice = Dice(seed), counts = [0; 4]
  for _ in 0..4000 { counts[dice.below(4)] += 1 }
  expect counts.all(count => 850 < count < 1150)
}

test "a scatter stays within 1 of the origin" (seed: u32) {
  var dice = Dice(seed)
  for _ in 0..100 { expect dice.scatter().length() <= 1.0001 }
}
