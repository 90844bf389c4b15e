// All that the page says in words and numbers, as one plain value.
import shading { round }
import ../baking/facing { Facing }
import ../game { Game }
import ../rules/kitchen { Kitchen }
import ../rules/powder { Tally }
import ../rules/turning { Turn }
import ../visitor { Tool }
import ../world { Verdict }

pub table Whereabouts | title: Str {
  sieves              | "In the sieves"
  stencil             | "On the stencil"
  cake                | "On the cake"
  table               | "On the table"
  dissolved           | "Dissolved"
}

// `waiting` counts the errands that haven't begun, and `grains` has a count for each of the
// Whereabouts. The stencil is tilted by `tilt` just now, and is on its way to `wanted_tilt`.
// It can be turned whenever it can be tilted.
pub data Readout {
  status: Text = "Warming the oven",
  waiting: Int = 0,
  grains: List<Int> = [0, 0, 0, 0, 0],
  tool: Tool = :sieve(:sugar),
  is_repeating: Bool = true,
  is_baker_on_duty: Bool = true,
  will_be_on_cake: Bool = false,
  height: Int = 0,
  tilt: Int = 0,
  wanted_tilt: Int = 0,
  turn: Turn = 0,
  can_tilt: Bool = true,
  facing: Facing = :wide,
  folds: Int = 6,
}

pub fn Readout.of(game: Game) -> Readout {
  (room, holder) = (game.world.room, game.world.hand)
  Readout {
    status: game.baker.doing(game.world) else hint(game.visitor.tool, room),
    waiting: game.baker.waiting.size,
    grains: ledger(room),
    tool: game.visitor.tool,
    is_repeating: game.visitor.is_repeating,
    is_baker_on_duty: game.baker.is_on_duty,
    will_be_on_cake: game.baker.leaves_paper_on_cake(game.world),
    height: height_to_show(game),
    tilt: room.hold.tilt,
    wanted_tilt: holder.goal.tilt(),
    turn: room.turn,
    can_tilt: not game.baker.has_paper_on_errand(),
    facing: game.view.facing(),
    folds: game.world.folds,
  }
}

fn height_to_show(game: Game) -> Int {
  // Unless the baker is on duty, it's the height at which errands lay the paper.
  claim game.baker.is_on_duty or result == game.baker.height

  if not game.baker.is_on_duty { return game.baker.height }
  round(game.world.hand.goal.raise).to_int_clamped()
}

fn ledger(room: Kitchen) -> List<Int> {
  // The counts that are shown leave out no grain, and count none twice.
  claim result.sum() == 4 * kitchen.supply

  Whereabouts.all.map(place => tally_of(room, place).total())
}

fn tally_of(room: Kitchen, place: Whereabouts) -> Tally {
  match place {
    :sieves => room.in_sieve
    :stencil => room.stencil.load.tally
    :cake => room.on_cake.tally
    :table => room.on_table.tally
    :dissolved => room.dissolved
  }
}

fn hint(tool: Tool, room: Kitchen) -> Text {
  match tool {
    :sieve(powder) if room.in_sieve.of(powder) == 0 =>
      "That sieve is empty. Sweep the table, or fetch a new cake"
    :sieve(powder) => "Press and move to sift {powder.title.lower_ascii()}"
    :knife => "Drag on the paper to cut it, or hold still for a round hole"
    :hand => "Drag the stencil. Go gently, or its load will slide"
  }
}

pub fn words_for(verdict: Verdict) -> Text {
  match verdict {
    :crisp => "A clean lift! Not a grain slid onto the cake."
    :landslide(grains) => "A landslide! {grains.with_noun("grain", "grains")} slid onto the cake."
  }
}
