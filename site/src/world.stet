// The kitchen, and all that moves in it.
import ./baking/bake { Bake }
import ./baking/cutting
import ./motion/dice { Dice }
import ./motion/hand { Hand }
import ./motion/places { board_center }
import ./motion/settling
import ./motion/sieves { Sieves }
import ./motion/sliding
import ./motion/specks { Specks }
import ./rules/kitchen { Kitchen }

pub type World {
  pub readonly room: Kitchen,
  pub readonly bake: Bake,
  pub hand: Hand,
  pub sieves: Sieves = Sieves(),
  pub readonly specks: Specks = Specks {},
  dice: Dice,
  steps: Int = 0,
}

pub fn World.new(seed: u32) -> World {
  var dice = Dice(seed)
  (bake, hand) = (Bake(:chocolate, 6, edit dice), Hand(board_center))
  World { room: Kitchen(bake.cake(), cutting.blank_margin, hand.pose.hold()), bake, hand, dice }
}

pub fn World.step(edit self) {
  @steps += 1
  @hand.step()
  @room.move_stencil(@hand.pose.hold())
  @specks.step()
  @sieves.move(@hand.pose, @steps)
  @sieves.sift(edit @room, edit @dice, edit @specks, @hand.pose)
  @slide()
  settling.settle(edit @room, edit @dice, @steps)
}

fn World.slide(edit self) {
  paper = @hand.pose
  fallen = sliding.slide(edit @room, edit @dice, paper.lean.normalize_or_zero(), @steps)
  for index in 0..fallen.size by 8 + fallen.size / 250 {
    fall = fallen[index]
    @specks.add_dropped(@room, paper, fall.powder, fall.above, fall.onto)
  }
}
