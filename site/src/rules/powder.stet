// The four powders. Each grain is one of these, and never becomes another.

// `grip` is the steepest tilt, in degrees, at which a powder stays put on paper. `repose` is the
// tallest step, in grains, that it can stand in between one cell and the next.
pub table Powder | title: Str  | grip: Int | repose: Int {
  sugar          | "Sugar"     | 7         | 5
  raspberry      | "Raspberry" | 10        | 6
  cocoa          | "Cocoa"     | 13        | 7
  matcha         | "Matcha"    | 16        | 8
}

// A number of grains of each powder.
pub type Tally { counts: [Int; 4] }

pub fn Tally.new(each: Int = 0) -> Tally { Tally { counts: [each; 4] } }

pub fn Tally.of(self, powder: Powder) -> Int { @counts[Int(powder)] }

pub fn Tally.total(self) -> Int { @counts.sum() }

pub fn Tally.add(edit self, powder: Powder, grains: Int) { @counts[Int(powder)] += grains }
