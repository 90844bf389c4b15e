// The kitchen, and all that moves in it. The baker and the visitor both work through this.
import shading { Vec2, Vec3 }
import ./baking/bake { Bake, Flavor }
import ./baking/cutting { Stroke }
import ./baking/facing { Facing }
import ./baking/sheet { NamedSheet, Sheet }
import ./motion/absence { Absence }
import ./motion/dice { Dice }
import ./motion/hand { Hand }
import ./motion/places { board_center, point_of, to_paper }
import ./motion/settling
import ./motion/sieves { Sieves }
import ./motion/sliding
import ./motion/specks { Speck, Specks }
import ./rules/grid { Cell, cell }
import ./rules/kitchen { Kitchen, table_cells }
import ./rules/powder { Powder }
import ./rules/stencil
import ./rules/turning { Turn }

const blank_name = "My own design"

// `folds` is how many times the design on this cake repeats. `knife` is a place on the paper.
// `spilled` counts the grains that have gone from the paper to the cake since it came over it.
// `copies` are the sheets that have been kept, until the page takes them for its drawer.
pub type World {
  pub readonly room: Kitchen,
  pub readonly bake: Bake,
  pub readonly folds: Int,
  pub sheet_name: Text = blank_name,
  pub hand: Hand,
  pub sieves: Sieves = Sieves(),
  pub knife: Vec2? = none,
  pub paper_away: Absence = Absence(0.3),
  pub cake_away: Absence = Absence(0.9),
  pub readonly specks: Specks = Specks {},
  pub dice: Dice,
  spilled: Int = 0,
  verdict: Verdict? = none,
  copies: List<NamedSheet> = [],
  steps: Int = 0,
}
  // Only the knife takes a powder off paper that's left within its grip.
  claim every method except [cut, put_knife_down] { @room.keeps_gripped_load(old @room) }
  // A sheet keeps its turn however it's moved, and whatever becomes of the cake.
  claim every method except [turn_paper, take_new_sheet, take_kept_sheet] {
    @room.turn == old @room.turn
  }
  // Whatever drops from the paper to the cake is counted toward the verdict, grain for grain.
  claim every method except [step, move_paper, bring_cake] {
    @spilled - old @spilled == @room.on_cake.tally.total() - old @room.on_cake.tally.total()
  }
  claim every method except [step, move_paper] { @spilled >= old @spilled }
  claim every method except [step, move_paper, take_verdict] { @verdict == old @verdict }

// How the lifting of a loaded stencil turned out.
pub type Verdict = crisp | landslide(grains: Int)

// It begins with a chocolate cake, and blank paper on the board.
pub fn World.new(seed: u32) -> World {
  var dice = Dice(seed)
  folds = 6
  (baked, holder) = (Bake(:chocolate, folds, edit dice), Hand(board_center))
  room = Kitchen(baked.cake(), cutting.blank_margin, holder.pose.hold())
  World { room, bake: baked, folds, hand: holder, dice }
}

pub fn World.step(edit self) {
  spec was_over = not old @hand.pose.is_clear_of_cake()

  // The rules see the paper where the hand has it.
  claim @room.hold == @hand.pose.hold()

  // Powder can't land on a thing that isn't there, whoever is shaking the sieve.
  claim if @paper_away.amount > 0 or @cake_away.amount > 0 { @room.in_sieve == old @room.in_sieve }

  // A step takes grains off the paper only where they're counted.
  claim never uses Kitchen.cut
  claim never uses Kitchen.slide except [World.slide]

  // The count starts afresh only as the paper comes or goes, and it decides the verdict.
  claim was_over == @hand.pose.is_clear_of_cake() or @spilled >= old @spilled
  claim if not was_over or not @hand.pose.is_clear_of_cake() {
    @verdict == old @verdict
  } else if old @spilled > 0 {
    @verdict == some(:landslide(old @spilled))
  }

  @steps += 1
  @paper_away.step()
  @cake_away.step()
  @specks.step()
  @move_paper()
  if @paper_away.amount > 0 or @cake_away.amount > 0 { @sieves.is_shaking = false }
  @sieves.move(@hand.pose, @steps)
  @sieves.sift(edit @room, edit @dice, edit @specks, @hand.pose)
  @slide()
  settling.settle(edit @room, edit @dice, @steps)
}

fn World.move_paper(edit self) {
  was_clear = @hand.pose.is_clear_of_cake()
  @hand.step()
  @room.move_stencil(@hand.pose.hold())
  if was_clear == @hand.pose.is_clear_of_cake() { return }

  spilled = replace(edit @spilled, 0)
  if was_clear { return }
  if spilled > 0 {
    @verdict = :landslide(spilled)
  } else if @room.stencil.load.tally.total() > 0 {
    @verdict = :crisp
  }
}

fn World.slide(edit self) {
  paper = @hand.pose
  downhill = paper.lean.normalize_or_zero().rotate(to_paper(@room.turn))
  on_cake = @grains_on_cake()
  fallen = sliding.slide(edit @room, edit @dice, downhill, @steps)
  @spilled += @grains_on_cake() - on_cake
  for index in 0..fallen.size by 8 + fallen.size / 250 {
    fall = fallen[index]
    @specks.add_dropped(@room, paper, fall.powder, fall.above, fall.onto)
  }
}

fn World.grains_on_cake(self) -> Int { @room.on_cake.tally.total() }

// Each verdict is given once.
pub fn World.take_verdict(edit self) -> Verdict? { @verdict.take() }

pub fn World.turn_paper(edit self, turn: Turn) { @room.turn_stencil(turn) }

pub fn World.cut(edit self, stroke: Stroke) {
  @knife = stroke.to.at
  on_cake = @grains_on_cake()
  cutting.cut(edit @room, stroke)
  @spilled += @grains_on_cake() - on_cake
}

pub fn World.put_knife_down(edit self) {
  if @knife.take() is none { return }
  on_cake = @grains_on_cake()
  cutting.drop_scraps(edit @room)
  @spilled += @grains_on_cake() - on_cake
}

// Returns false if there's still powder on the old sheet.
pub fn World.take_new_sheet(edit self) -> Bool {
  claim @room.turn == if result { 0 } else { old @room.turn }

  if not @room.change_stencil(cutting.blank_margin) { return false }
  @sheet_name = blank_name
  true
}

// The same for a sheet that was kept, which is put the way up that it was.
pub fn World.take_kept_sheet(edit self, kept: NamedSheet, facing: Facing) -> Bool {
  // It has just the holes and the turn that it had, and it's bare.
  claim result == every powder: Powder { (old @room).stencil.load.tally.of(powder) == 0 }
  claim @room.turn == if result { kept.turn } else { old @room.turn }
  claim if result {
    every at: Cell {
      if stencil.cells.has(at) {
        @room.stencil.is_solid(at) == kept.paper.is_solid(facing.upright(at))
      }
    }
  }

  claim if result {
    every powder: Powder { @room.stencil.load.tally.of(powder) == 0 }
  }

  if not @room.change_stencil(at => kept.paper.margin(facing.upright(at))) { return false }
  @room.turn_stencil(kept.turn)
  @sheet_name = kept.name
  true
}

pub fn World.keep_sheet(edit self, facing: Facing) {
  // It copies just the holes and the turn that there are, and moves neither the paper nor any
  // grain.
  claim identical(@room, old @room) and identical(@hand, old @hand)
  claim @copies.last() is some(kept) and kept.turn == @room.turn and every seen: Cell {
    kept.paper.is_solid(seen) == @room.stencil.is_solid(facing.on_paper(seen))
  }

  paper = Sheet.of(@room.stencil, facing)
  @copies.push(NamedSheet { name: @sheet_name, paper, turn: @room.turn })
}

// Each copy is given once.
pub fn World.take_copies(edit self) -> List<NamedSheet> { replace(edit @copies, []) }

// A few specks fly home, to show where the powder goes.
pub fn World.sweep_column(edit self, x: Int) {
  for y in table_cells.top..table_cells.top + table_cells.height {
    at = cell(x, y)
    powder = @room.on_table.grains[table_cells.index_of(at)].last() else continue
    @room.sweep(at)
    if @dice.chance(0.06) {
      to = @sieves.places[Int(powder)] + Vec3.of(@dice.scatter() * 20, 14)
      @specks.over_paper.push(Speck { powder, from: Vec3.of(point_of(at), 0), to })
    }
  }
}

pub fn World.bring_cake(edit self, flavor: Flavor, folds: Int) {
  (@bake, @folds) = (Bake(flavor, folds, edit @dice), folds)
  @room.change_cake(@bake.cake())
}
