// Designs whole stencils, as bands of motifs. No two rolls of the dice give quite the same one.
import ../motion/dice { Dice }
import ./cutting { Stroke }
import ./motifs { Band, Motif, strokes_of }

pub table Pattern | title: Str {
  doily           | "Doily"
  snowflake       | "Snowflake"
  wreath          | "Wreath"
  hearts          | "Hearts"
  blossom         | "Blossom"
  pinwheel        | "Pinwheel"
  blank           | "Blank paper"
}

// What a sheet with this pattern is called, if it's kept.
pub fn Pattern.sheet_name(self) -> Text { "My {@title.lower_ascii()}" }

// Stencils that have the same number of `folds` line up when their prints are layered.
pub fn design(pattern: Pattern, folds: Int, edit dice: Dice) -> List<Stroke> {
  bands = match pattern {
    :doily => doily(folds, edit dice)
    :snowflake => snowflake(folds, edit dice)
    :wreath => wreath(folds, edit dice)
    :hearts => hearts(folds, edit dice)
    :blossom => blossom(folds, edit dice)
    :pinwheel => pinwheel(folds, edit dice)
    :blank => return []
  }

  with_eyelets(bands)
}

// A ring of lace that leaves the middle free for words. It's always the same, so that it can be
// shown before it's cut.
pub fn border(folds: Int) -> List<Stroke> {
  with_eyelets([
    ring(:beads, 88, 92.2, folds * 10),
    ring(:fans, 96, 120, folds * 2),
    ring(:hearts, 116, 128, folds * 2, shift: 0.5),
  ])
}

fn with_eyelets(bands: List<Ring>) -> List<Stroke> {
  eyelets = ring(:beads, 132, 137, 48, shift: 0.5)
  (bands + [eyelets]).flat_map(((motif, band)) => strokes_of(motif, band))
}

type Ring = (Motif, Band)

fn ring(motif: Motif, inner: F32, outer: F32, repeats: Int, shift: F32 = 0) -> Ring {
  (motif, Band { inner, outer, repeats, shift })
}

// A thin ring of beads or dashes, which separates two wide bands.
fn trim(at: F32, folds: Int, edit dice: Dice) -> Ring {
  per_fold = (at * 0.8 / F32(folds)).to_int_clamped(2, 99)
  if dice.chance(0.6) { return ring(:beads, at - 2.1, at + 2.1, folds * per_fold) }
  ring(:dashes, at - 1.3, at + 1.3, folds * 2)
}

fn eye() -> Ring { ring(:beads, -4.5, 4.5, 1) }

fn doily(folds: Int, edit dice: Dice) -> List<Ring> {
  (first, second) = (dice.between(32, 40), dice.between(76, 84))
  middle = dice.pick([Motif.scrolls, :fans, :sprigs, :scrolls])
  [
    eye(),
    ring(:petals, 7, first - 5, folds),
    trim(first, folds, edit dice),
    ring(middle, first + 5, second - 5, if middle == :sprigs { folds * 2 } else { folds }),
    trim(second, folds, edit dice),
    ring(dice.pick([Motif.arches, :fans, :scrolls]), second + 5, 114, folds * 2),
    trim(120, folds, edit dice),
  ]
}

fn snowflake(folds: Int, edit dice: Dice) -> List<Ring> {
  [
    eye(),
    ring(:beads, 15, 21, folds, shift: 0.5),
    ring(:frost, 10, dice.between(112, 122), folds),
    ring(dice.pick([Motif.sprigs, :hearts]), 92, 120, folds, shift: 0.5),
  ]
}

fn wreath(folds: Int, edit dice: Dice) -> List<Ring> {
  inner = dice.between(66, 72)
  [
    eye(),
    ring(:sprigs, 12, inner - 14, folds),
    trim(inner - 7, folds, edit dice),
    ring(:vine, inner, inner + 34, folds * 4),
    trim(inner + 41, folds, edit dice),
  ]
}

fn hearts(folds: Int, edit dice: Dice) -> List<Ring> {
  [
    eye(),
    ring(:hearts, 12, 40, folds),
    ring(:hearts, 42, 76, folds, shift: 0.5),
    trim(83, folds, edit dice),
    ring(:hearts, 90, 110, folds * 3),
    trim(118, folds, edit dice),
  ]
}

fn blossom(folds: Int, edit dice: Dice) -> List<Ring> {
  middle = dice.between(62, 76)
  [eye(), ring(:petals, 7, middle, folds), ring(:petals, middle + 3, 122, folds * 2, shift: 0.5)]
}

fn pinwheel(folds: Int, edit dice: Dice) -> List<Ring> {
  [
    eye(),
    ring(:blades, 9, dice.between(108, 114), folds + dice.below(2) * folds),
    trim(120, folds, edit dice),
  ]
}
