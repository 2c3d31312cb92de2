// A fast current tears pieces off the edges of droplets.
import shading { vec2 }
import ./current { Current }
import ./dice { Dice }
import ../rules/census { Census, fresh_droplet }
import ../rules/dressing { Dressing }
import ../rules/grid { Place }

const tries_per_step = 90

// Nothing tears in a current that's slower than this many cells a step.
const gentle_speed = 0.3

pub fn tear(edit mix: Dressing, census: Census, flow: Current, edit dice: Dice) {
  claim mix.amounts == old mix.amounts

  for _ in 0..tries_per_step {
    at: Place = dice.below(grid.cell_count)
    if not mix.is_border(at) { continue }
    size = census.size_of(mix.contents[at]) else continue
    speed = flow.velocity_at(vec2(F32(grid.column_of(at)), F32(grid.row_of(at)))).length()
    radius_squared = 10 + dice.below(24)
    if size > 3 * radius_squared and dice.chance((F64(speed) - gentle_speed) * 2) {
      tear_off(edit mix, at, radius_squared)
    }
  }
}

// The part of a droplet that's within a circle becomes a droplet of its own.
fn tear_off(edit mix: Dressing, center: Place, radius_squared: u16) {
  claim mix.amounts == old mix.amounts

  parent = mix.contents[center]
  (column, row) = (grid.column_of(center), grid.row_of(center))
  for y in max(row - 5, 0)..min(row + 6, grid.rows) {
    for x in max(column - 5, 0)..min(column + 6, grid.columns) {
      (at, dx, dy) = (grid.place(x, y), x - column, y - row)
      if mix.contents[at] == parent and dx * dx + dy * dy <= radius_squared {
        mix.assign(at, fresh_droplet(center))
      }
    }
  }
}
