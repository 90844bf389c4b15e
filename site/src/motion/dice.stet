// Random numbers that a seed repeats. std's generator works in 64 bits, which is slow in a page,
// and this one is rolled several times for each grain.
import math { tau }
import shading { Vec2, direction, sqrt }
import ../rules/kitchen { Drift }

pub type Dice { state: u32 }

// A xorshift generator never leaves zero, so the state starts odd.
pub fn Dice.new(seed: u32) -> Dice { Dice { state: ((seed +% 1) *% 0x9e37_79b9) | 1 } }

// A number that's at least 0 and less than 1.
pub fn Dice.roll(edit self) -> F32 {
  @state ^= @state <<% 13
  @state ^= @state >> 17
  @state ^= @state <<% 5
  F32(@state >> 8) / 16_777_216
}

pub fn Dice.below(edit self, count: Int) -> Int {
  (@roll() * F32(count)).to_int_clamped(0, count - 1)
}

pub fn Dice.between(edit self, low: F32, high: F32) -> F32 { low + @roll() * (high - low) }

pub fn Dice.chance(edit self, probability: F32) -> Bool { @roll() < probability }

pub fn Dice.pick<T: Copy>(edit self, choices: [T]) -> T { choices[@below(choices.size)] }

// A point within 1 of the origin. They thin out smoothly from the middle to the edge.
pub fn Dice.scatter(edit self) -> Vec2 {
  distance = sqrt(1 - sqrt(1 - @roll()))
  direction(@roll() * tau) * distance
}

pub fn Dice.drift(edit self) -> Drift {
  offset = @scatter() * 1000
  Drift { x: offset.x.to_int_clamped(-1000, 1000), y: offset.y.to_int_clamped(-1000, 1000) }
}
