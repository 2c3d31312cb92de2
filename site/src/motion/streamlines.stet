// Carries cells along with a current, by swaps alone.
//
// Round the stream function down to a whole number at each corner of each cell. Wherever it steps
// up by one there's a contour, which runs through a closed ring of cells. Turning every ring by one
// cell moves the liquid fastest where the contours are closest, just as the current does.
import ./current { Current }
import ../rules/dressing { Dressing }
import ../rules/grid { Place, Step, cell_count }

// A cell's sides in clockwise order, and the corner at which each one starts. A corner has the
// place of the cell that's above it and to its right.
type Side = Int where 0 <= it < 4

const left_side: Side = 0
const exits: [Step; 4] = [grid.left, grid.up, grid.right, grid.down]
const corners: [Step; 4] = [0, grid.up, grid.up + grid.right, grid.right]

// `phase` runs from 0 to 1 and shifts the contours. It should differ from step to step, so that a
// slow current moves each cell now and then, and not a few of them always.
pub fn carry(edit mix: Dressing, flow: Current, phase: F32) {
  claim mix.amounts == old mix.amounts

  levels = corner_levels(flow, phase)

  // Each cell has a bit for each contour through its left side whose ring has been turned.
  var turned = List.filled(cell_count, u16(0))
  for at in 0..cell_count - grid.width {
    for level in levels[at]..levels[at + grid.up] {
      if turned[at] & bit(level) == 0 { turn_ring(edit mix, levels, level, at, edit turned) }
    }
  }
}

fn bit(level: i16) -> u16 { 1 << (level & 15) }

fn corner_levels(flow: Current, phase: F32) -> List<i16> {
  // The level is 0 all along the glass and the surface, so no contour leads out of the liquid.
  claim every at, level in result {
    level == 0 or (0 < grid.column_of(at) < grid.columns and 0 < grid.row_of(at) < flow.depth)
  }

  var levels = List.filled(cell_count, i16(0))
  for y in 1..flow.depth {
    streams = flow.stream_along(y)
    for x in 1..grid.columns {
      level = (streams[x] + phase).floor()
      levels[grid.place(x, y)] = i16(level.to_int_clamped(-1000, 1000))
    }
  }

  levels
}

// One cell swaps its way upstream around the ring, which moves each of the others downstream.
fn turn_ring(edit mix: Dressing, levels: [i16], level: i16, start: Place, edit turned: [u16]) {
  claim mix.amounts == old mix.amounts

  var at = start, side = left_side
  loop {
    if side == left_side { turned[at] |= bit(level) }
    next: Place = at + exits[side]
    side = next_side(levels, level, next, side)
    if next == start and side == left_side { return }
    mix.swap(at, next)
    at = next
  }
}

// The side by which a contour leaves a cell. Where two cross one cell, both turn right, so every
// contour comes back to where it began.
fn next_side(levels: [i16], level: i16, at: Place, heading: Side) -> Side {
  right_turn = (heading + 1) % 4
  if is_exit(levels, level, at, right_turn) { return right_turn }
  if is_exit(levels, level, at, heading) { heading } else { (heading + 3) % 4 }
}

fn is_exit(levels: [i16], level: i16, at: Place, side: Side) -> Bool {
  levels[at + corners[side]] <= level < levels[at + corners[(side + 1) % 4]]
}
