// The four powders. Each grain is one of these, and never becomes another.
import ./grid { Way }

// `grip` is the steepest tilt, in degrees, at which a powder stays put on paper. `repose` is the
// tallest step, in grains, that it can stand in between one cell and the next.
pub table Powder | title: Str  | grip: Int | repose: Int {
  sugar          | "Sugar"     | 7         | 5
  raspberry      | "Raspberry" | 10        | 6
  cocoa          | "Cocoa"     | 13        | 7
  matcha         | "Matcha"    | 16        | 8
}

// A pile that's deeper than this is a heap. One dusting is thinner.
pub const deepest_dusting = 24

// Whether this grain slips off a pile of this depth, to a place that's lower by `drop` grains. A
// heap stands at the same slope every way, so it's round. A dusting only slips to a side, so it's
// crisp.
pub fn Powder.slips(self, depth: Int, way: Way, drop: Int) -> Bool {
  claim if way is :left | :right | :far | :near {
    result == (drop > @repose)
  } else {
    result == (depth > deepest_dusting and drop * 100 > @repose * way.length)
  }

  // No grain slips uphill, or leaves a step that it could slip back down.
  claim if result { drop >= 2 }

  (way.length == 100 or depth > deepest_dusting) and drop * 100 > @repose * way.length
}

// A number of grains of each powder.
pub type Tally { counts: [Int; 4] }

pub fn Tally.new(each: Int = 0) -> Tally { Tally { counts: [each; 4] } }

pub fn Tally.of(self, powder: Powder) -> Int { @counts[Int(powder)] }

pub fn Tally.total(self) -> Int { @counts.sum() }

pub fn Tally.add(edit self, powder: Powder, grains: Int) { @counts[Int(powder)] += grains }
