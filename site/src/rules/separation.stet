// When a dressing counts as separated. This sees the sizes of its droplets and nothing else, so the
// recipe and the clock can't sway it.

// A dressing has separated when one pool holds this much of its oil.
pub const pooled_percent = 60

pub fn is_separated(sizes: [u16]) -> Bool {
  spec all_oil = sizes.sum(size => Int(size))
  claim result == any size in sizes { size > 0 and 100 * size >= 60 * all_oil }

  // A single layer is never called blended, and droplets are never called separated while most of
  // the oil is outside each of them.
  claim if all_oil > 0 and any size in sizes { size == all_oil } { result }
  claim if every size in sizes { size <= all_oil - size } { not result }

  oil = sizes.sum(size => Int(size))
  sizes.any(size => size > 0 and 100 * Int(size) >= pooled_percent * oil)
}

expect is_separated([20, 60, 20])
expect not is_separated([20, 59, 21])
expect not is_separated([500, 500])
expect not is_separated([])
expect not is_separated([0, 0])
