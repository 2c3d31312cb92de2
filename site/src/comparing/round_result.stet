// One recipe's result in one round of a comparison.
import ../rules/pace { steps_per_second }

// A round waits this many seconds for a dressing to separate.
pub const time_limit = 180

pub type TimeInLimit = Int where 0 <= it < time_limit * steps_per_second

// Only `separated` is a final time, which is in steps.
pub type RoundResult = unblended | separated(TimeInLimit) | out_of_time

// The whole seconds that are shown, which are all that results are compared by.
pub fn RoundResult.seconds(self) -> Int {
  claim if self is :separated(steps) { 60 * result <= steps < 60 * (result + 1) }
  claim if self == :unblended { result == 0 }

  // Running out of time is longer than any time, and ties with itself.
  claim if self == :out_of_time { result == 180 } else { 0 <= result < 180 }

  match self {
    :unblended => 0
    :separated(steps) => steps / steps_per_second
    :out_of_time => time_limit
  }
}
