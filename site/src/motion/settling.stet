// Cells swap places to be near their own kind, and oil prefers to be higher. That's what rounds the
// droplets off and floats them.
//
// Single swaps would take minutes to round a large droplet. So a cell on a border considers a whole
// line of them, which carries it to the next border.
import ./dice { Dice }
import ../rules/census { Census }
import ../rules/dressing { Content, Dressing, is_oil, nothing, vinegar }
import ../rules/grid { Place, Step }

// A cell of oil likes its own droplet's company, and being higher. It shuns other droplets a
// little, which keeps a film of vinegar between them. Chance may add or take as much as `jostling`.
const liking = 5
const shunning = 2
const gain_per_row = 0.45
const jostling = 45.0

const longest_line = 50

// A droplet of this many cells is a layer. It spreads along the glass, and vinegar has to sink
// through it a little at a time.
const layer_size = 1600
const deepest_dive = 6

// A cell would go to `to`, and the oil that moves would be better off by `gain`.
type Move { to: Place, gain: F64 }

// Gives each cell on either side of a border two chances to move, on average.
pub fn settle(edit mix: Dressing, census: Census, edit dice: Dice) {
  claim mix.amounts == old mix.amounts

  restless = restless_cells(mix)
  for _ in 0..2 * restless.size {
    from = restless[dice.below(u16(restless.size))]
    step = grid.around[dice.below(8)]
    move = consider(mix, census, from, step) else continue
    if move.gain > jostling * (dice.fraction() - dice.fraction()) { mix.slide(from, move.to, step) }
  }
}

// The cells of liquid that have something else beside them.
fn restless_cells(mix: Dressing) -> List<Place> {
  var places = List<Place>()
  for at in grid.width..grid.cell_count - grid.width {
    content = mix.contents[at]
    if content != nothing and grid.sides.any(side => mix.contents[at + side] != content) {
      places.push(at)
    }
  }

  places
}

fn consider(mix: Dressing, census: Census, from: Place, step: Step) -> Move? {
  (content, ahead) = (mix.contents[from], mix.contents[from + step])
  if ahead == nothing or ahead == content { return none }
  if content == vinegar {
    pass_through_oil(mix, census, from, step)
  } else {
    pass_out_of_droplet(mix, census, from, step)
  }
}

// Vinegar passes through each droplet in its way, which gains a cell on the near side and loses one
// on the far side.
fn pass_through_oil(mix: Dressing, census: Census, from: Place, step: Step) -> Move? {
  var to = from, gain = 0.0, length: u16 = 0
  while is_oil(mix.contents[to + step]) {
    droplet = mix.contents[to + step]
    across = run_length(mix, to + step, step)
    length += across
    if length > longest_line { return none }
    if across > deepest_dive and step.abs() > 1 and is_layer(census, droplet) { return none }

    far_side: Place = to + step * across
    gain += gain_of_moving(mix, census, far_side, to)
    to = far_side
  }

  Move { to, gain }
}

// Oil swaps with a single cell of something else. It only goes farther to cross a gap in its own
// droplet, or between a layer and the surface, since it would otherwise leak from one droplet to
// the next.
fn pass_out_of_droplet(mix: Dressing, census: Census, from: Place, step: Step) -> Move? {
  across = run_length(mix, from + step, step)
  to: Place = from + step * across
  (droplet, beyond) = (mix.contents[from], mix.contents[to + step])
  is_own_gap =
    beyond == droplet or (beyond == nothing and step == grid.up and is_layer(census, droplet))
  if across > 1 and (across > longest_line or not is_own_gap) { return none }

  others_gain = if is_oil(mix.contents[to]) { gain_of_moving(mix, census, to, from) } else { 0.0 }
  Move { to, gain: gain_of_moving(mix, census, from, to) + others_gain }
}

// How many cells in a line hold the same as the first. It stops counting once the line is too long.
fn run_length(mix: Dressing, first: Place, step: Step) -> u16 {
  var length: u16 = 1
  while length <= longest_line and mix.contents[first + step * length] == mix.contents[first] {
    length += 1
  }

  length
}

// How much better off the oil at `from` would be at `to`.
fn gain_of_moving(mix: Dressing, census: Census, from: Place, to: Place) -> F64 {
  droplet = mix.contents[from]
  likes_glass = is_layer(census, droplet)
  (dx, dy) = (grid.column_of(to) - grid.column_of(from), grid.row_of(to) - grid.row_of(from))

  // The cell is still at `from`, and mustn't count as its own company.
  there = company(mix, to, droplet, likes_glass) - liking * i16(weight(i32(dx * dx + dy * dy)))
  F64(there - company(mix, from, droplet, likes_glass)) + gain_per_row * F64(dy)
}

fn is_layer(census: Census, droplet: Content) -> Bool {
  census.size_of(droplet) is some(size) and size >= layer_size
}

// A cell feels a whole disc around it. If it felt only its neighbors, droplets would be square.
table weight(distance_squared: i32) -> u8 {
  1..=2  => 3
  3..=5  => 2
  6..=10 => 1
  else   => 0
}

// The disc's weights. Its seven rows are padded to eight cells, so that each is one vector.
const disc: List<i16> = List.filled_by(7 * 8, k => {
  (dx, dy) = (k % 8 - 3, k / 8 - 3)
  i16(weight(i32(dx * dx + dy * dy)))
})

// How much a cell of this droplet would like its surroundings at a place. Most of the program's
// time is spent here, so it has no branches.
fn company(mix: Dressing, at: Place, droplet: Content, likes_glass: Bool) -> i16 {
  friend = if likes_glass { nothing } else { droplet }
  var sums: [i16; 8] = [0; 8]
  for row in 0..7 {
    start = at + (row - 3) * grid.width - 3
    cells = mix.contents[start..start + 8]
    for k in 0..8 {
      is_kin = i16(cells[k] == droplet) | i16(cells[k] == friend)
      is_stranger = i16(is_oil(cells[k])) & (1 - is_kin)
      sums[k] = sums[k] +% disc[row * 8 + k] *% (is_kin * liking - is_stranger * shunning)
    }
  }

  var total: i16 = 0
  for sum in sums { total = total +% sum }
  total
}
