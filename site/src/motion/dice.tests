test "rolls cover their whole range evenly" (seed: u32) {
  var dice = Dice(seed), counts = [0; 4]
  for _ in 0..4000 { counts[dice.below(4)] += 1 }
  expect counts.all(count => 850 < count < 1150)
}

test "a scatter stays within 1 of the origin" (seed: u32) {
  var dice = Dice(seed)
  for _ in 0..100 { expect dice.scatter().length() <= 1.0001 }
}

test "drifts go every way alike, and some go nearly as far as they may" (seed: u32) {
  var dice = Dice(seed), quarters = [0; 4], farthest = 0
  for _ in 0..4000 {
    drift = dice.drift()
    quarters[(if drift.x < 0 { 1 } else { 0 }) + (if drift.y < 0 { 2 } else { 0 })] += 1
    farthest = max(farthest, min(drift.x.abs(), drift.y.abs()))
  }

  // Along a diagonal, the farthest is 707 each way.
  expect quarters.all(count => 850 < count < 1150) and 600 < farthest <= 707
}
