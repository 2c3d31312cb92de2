// When a dressing counts as separated. This sees the sizes of its droplets and nothing else, so the
// recipe and the clock can't sway it.

// A dressing has separated when pools hold this much of its oil.
pub const pooled_percent = 60

// A pool is a droplet that has at least a quarter of the oil.
pub fn is_pool(size: u16, oil: Int) -> Bool { 4 * Int(size) >= oil }

pub fn is_separated(sizes: [u16]) -> Bool {
  spec all_oil = sizes.sum(size => Int(size))
  spec in_pools = sizes.sum(size => if 4 * size >= all_oil { Int(size) } else { 0 })

  claim result == (all_oil > 0 and 100 * in_pools >= 60 * all_oil)

  // Oil that's in one or two pieces is never called blended, and small droplets are never called
  // separated.
  claim if all_oil > 0 and sizes.size <= 2 { result }
  claim if every size in sizes { 4 * size < all_oil } { not result }

  oil = sizes.sum(size => Int(size))
  pooled = sizes.sum(size => if is_pool(size, oil) { Int(size) } else { 0 })
  oil > 0 and 100 * pooled >= pooled_percent * oil
}

expect is_separated([20, 60, 20])
expect not is_separated([20, 59, 21])
expect is_separated([25, 20, 35, 20])
expect not is_separated([24, 20, 36, 20])
expect is_separated([500, 500])
expect not is_separated([])
expect not is_separated([0, 0])
