// The kitchen, and all that moves in it.
import ./baking/bake { Bake }
import ./baking/cutting
import ./motion/dice { Dice }
import ./motion/hand { Hand }
import ./motion/places { board_center }
import ./motion/settling
import ./motion/sliding
import ./rules/kitchen { Kitchen }

pub type World {
  pub readonly room: Kitchen,
  pub readonly bake: Bake,
  pub hand: Hand,
  dice: Dice,
  steps: Int = 0,
}

pub fn World.new(seed: u32) -> World {
  var dice = Dice(seed)
  (bake, hand) = (Bake(:chocolate, 6, edit dice), Hand(board_center))
  World { room: Kitchen(bake.cake(), cutting.blank_margin, hand.pose.hold()), bake, hand, dice }
}

pub fn World.step(edit self) {
  @steps += 1
  @hand.step()
  @room.move_stencil(@hand.pose.hold())
  _ = sliding.slide(edit @room, edit @dice, @hand.pose.lean.normalize_or_zero(), @steps)
  settling.settle(edit @room, edit @dice, @steps)
}
