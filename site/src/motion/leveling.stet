// Closes the gaps in a dressing, so that it fills its jar from the bottom as if it had been poured.
// Cells move sideways only as far as a level surface needs, which keeps the droplets together.
import ../rules/dressing { Dressing }
import ../rules/grid { Column, Place, Step, columns, rows }

// Each column in turn trades with those to its right until it has its share, and then sinks.
pub fn close_gaps(edit mix: Dressing) {
  claim mix.amounts == old mix.amounts

  for x in 0..columns {
    share = (mix.amounts.liquid() - x).ceil_div(columns)
    surplus = cells_in(mix, x) - share
    for _ in 0..surplus.abs() { trade_with_nearest(edit mix, x, is_giving: surplus > 0) }
    sink(edit mix, x)
  }
}

fn cells_in(mix: Dressing, x: Column) -> Int {
  var count = 0
  for y in 0..rows { count += Int(mix.has_liquid(grid.place(x, y))) }
  count
}

// The column pushes a cell along its row toward the nearest gap, or draws in the nearest cell.
fn trade_with_nearest(edit mix: Dressing, x: Column, is_giving: Bool = false) {
  claim mix.amounts == old mix.amounts

  for other in x + 1..columns {
    for y in reverse 0..rows {
      (here, there) = (grid.place(x, y), grid.place(other, y))
      if mix.has_liquid(here) == is_giving and mix.has_liquid(there) != is_giving {
        return pass(edit mix, there, here, grid.left)
      }
    }
  }

  panic("a column is off its share, so one to its right must be off the other way")
}

fn sink(edit mix: Dressing, x: Column) {
  claim mix.amounts == old mix.amounts

  var floor = grid.place(x, 0)
  for y in 0..rows {
    if not mix.has_liquid(grid.place(x, y)) { continue }
    pass(edit mix, grid.place(x, y), floor, grid.down)
    floor += grid.up
  }
}

// A cell passes along a line of gaps, or a gap along a line of cells.
fn pass(edit mix: Dressing, from: Place, to: Place, step: Step) {
  claim mix.amounts == old mix.amounts

  var at = from
  while at != to {
    mix.fill_gap(at, at + step)
    at += step
  }
}
