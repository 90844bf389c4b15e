import shading { direction }
import ../rules/kitchen { Drift, spread }
import ../rules/samples { slotted_kitchen }
import ./dice { Dice }

// Carries the stencil from the cake to the board, and returns its steepest tilt on the way.
fn steepest_at_speed(cells_per_second: F32) -> Int {
  var hand = Hand(bake.center), steepest = 0
  for _ in 0..300 {
    hand.goal.at.x = min(hand.goal.at.x + cells_per_second * step_seconds, board_center.x)
    hand.step()
    steepest = max(steepest, hand.pose.hold().tilt)
  }

  expect hand.has_arrived() and not hand.pose.is_over_cake() and hand.pose.tilt() == 0
  steepest
}

test "a slow carry stays within every powder's grip, and a snatch exceeds them all" {
  expect steepest_at_speed(170) == 5
  expect steepest_at_speed(3000) > 16
}

test "however it's moved, the paper clears the fruit and stays over the table" (
  moves: List<(i8, i8, u8)>,
) {
  var hand = Hand(board_center)
  for (x, y, steps) in moves {
    hand.goal.at = vec2(F32(x), F32(y)) * 5
    for _ in 0..steps % 40 {
      hand.step()
      pose = hand.pose
      low_edge = pose.height_over(pose.at + pose.lean.normalize_or_zero() * paper_radius)
      is_clear_of_cake = (pose.at - bake.center).length() > bake.radius + paper_radius
      expect low_edge > (if is_clear_of_cake { 3.9 } else { bake.clearance - 0.1 })
      expect pose.at.x.abs() + paper_radius < 384 and pose.at.y.abs() + paper_radius < 240
    }
  }
}

test "however the paper is held, a grain drifts by the gap that's drawn at its own cell" {
  var room = slotted_kitchen(), dice = Dice(1)
  for _ in 0..5000 {
    pose = Pose {
      at: within_reach(dice.scatter() * 250),
      raise: dice.between(0, F32(highest_raise)),
      lean: direction(dice.roll() * tau) * dice.between(0, F32(steepest_tilt)),
    }

    room.move_stencil(pose.hold())
    above = cell_of(pose.at + direction(dice.roll() * tau) * dice.between(0, paper_radius))
    gap = in_grains(pose.height_over(point_of(above))) - room.cake.height_at(above)
    drifted = above.steps_to(room.landing(above, Drift { x: 1000 }))

    // In sixteenths of a cell: half a cell for landing on one, and a little for rounding the pose.
    expect (drifted * 16 - spread(gap)).abs() <= 8 + 2
  }
}
