// How far a thing has gone out of sight, from 0 to 1. It goes while that's wanted, and otherwise it
// comes back.
import shading { saturate }
import ./places { step_seconds }

pub type Absence { pub is_wanted: Bool, pub readonly amount: F32, seconds: F32 }

// `seconds` is how long it takes to go or to return.
pub fn Absence.new(seconds: F32) -> Absence { Absence { is_wanted: false, amount: 0, seconds } }

pub fn Absence.step(edit self) {
  change = step_seconds / @seconds
  @amount = saturate(@amount + (if @is_wanted { change } else { -change }))
}
