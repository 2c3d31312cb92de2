// Random numbers, by a 32-bit xorshift. A jar needs a million of them a second, and the standard
// generator's 64-bit arithmetic is too slow for that in a browser.

pub type Dice { state: u32 }

// A state of zero would never change, so the low bit is set.
pub fn Dice.new(seed: u32) -> Dice { Dice { state: ((seed +% 1) *% 2_654_435_761) | 1 } }

// 30 random bits.
fn Dice.roll(edit self) -> u32 {
  var bits = @state
  bits = bits ^ (bits <<% 13)
  bits = bits ^ (bits >> 17)
  @state = bits ^ (bits <<% 5)
  @state >> 2
}

pub fn Dice.below(edit self, limit: u16) -> u16 { u16(@roll() % limit) }

// A number that's at least 0 and less than 1.
pub fn Dice.fraction(edit self) -> F64 { F64(@roll()) / 1_073_741_824.0 }

pub fn Dice.chance(edit self, probability: F64) -> Bool { @fraction() < probability }

test "each face comes up about as often as the others" (seed: u32) {
  var dice = Dice(seed), tally = [0; 8]
  for _ in 0..8000 { tally[dice.below(8)] += 1 }
  expect tally.all(count => 800 < count < 1200)
}
