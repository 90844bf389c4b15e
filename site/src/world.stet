// The kitchen, and all that moves in it.
import ./baking/bake { Bake }
import ./motion/dice { Dice }
import ./motion/settling
import ./rules/cake
import ./rules/kitchen { Hold, Kitchen }

pub const steps_per_second = 60

pub type World { pub readonly room: Kitchen, pub readonly bake: Bake, dice: Dice, steps: Int = 0 }

pub fn World.new(seed: u32) -> World {
  var dice = Dice(seed)
  bake = Bake(:chocolate, 6, edit dice)
  World { room: Kitchen(bake.cake(), _ => -1, Hold { center: cake.center, height: 0 }), bake, dice }
}

pub fn World.step(edit self) {
  @steps += 1
  settling.settle(edit @room, edit @dice, @steps)
}
