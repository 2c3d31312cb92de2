// What each cell of a jar holds. Other modules can only change a Dressing through these methods, so
// its rules hold whatever they do.
import ./grid { Place, cell_count }

// A cell holds nothing, vinegar or oil. Every number from `first_droplet` up is oil, and says which
// droplet the cell belongs to. So two droplets can be pressed together and still be two.
pub type Content = u16

pub const nothing: Content = 0
pub const vinegar: Content = 1
pub const first_droplet: Content = 2

pub fn is_oil(content: Content) -> Bool { content >= first_droplet }

// One cell's stretch of border has room for this many grains of mustard.
pub const full_coat = 4

pub type Coat = u8 where it <= full_coat

// Oil and vinegar are counted in cells, and mustard in grains.
pub data Amounts { oil: Size = 0, vinegar: Size = 0, mustard: Size = 0 }

pub fn Amounts.liquid(self) -> Int { @oil + @vinegar }

pub fn Amounts.fit_in(self, limit: Amounts) -> Bool {
  @oil <= limit.oil and @vinegar <= limit.vinegar and @mustard <= limit.mustard
}

// A grain of mustard is either in a cell's coat, or `loose` in its liquid. `amounts` is all that
// has been put in and not taken out.
pub type Dressing {
  pub readonly contents: List<Content>,
  pub readonly coats: List<Coat>,
  pub readonly loose: List<u16>,
  pub readonly amounts: Amounts = Amounts {},
}
  claim @contents.size == cell_count and @coats.size == cell_count and @loose.size == cell_count
  // The cells always hold exactly what was put in and not taken out.
  claim @contents.count(is_oil) == @amounts.oil
  claim @contents.count(content => content == vinegar) == @amounts.vinegar
  claim @coats.sum(coat => Int(coat)) + @loose.sum(grains => Int(grains)) == @amounts.mustard
  // No stretch of border has a coat of more than four grains.
  claim every coat in @coats { coat <= 4 }
  // Only oil is ever coated, and no mustard strays out of the liquid.
  claim every at in 0..cell_count { @coats[at] == 0 or is_oil(@contents[at]) }
  claim every at in 0..cell_count { @loose[at] == 0 or @contents[at] != nothing }

pub fn Dressing.new() -> Dressing {
  claim result.amounts == Amounts {}

  Dressing {
    contents: List.filled(cell_count, nothing),
    coats: List.filled(cell_count, 0),
    loose: List.filled(cell_count, 0),
  }
}

pub fn Dressing.has_liquid(self, at: Place) -> Bool { @contents[at] != nothing }

// Whether the cell is oil that lies against vinegar or against another droplet.
pub fn Dressing.is_border(self, at: Place) -> Bool {
  droplet = @contents[at]
  is_oil(droplet)
    and (@has_other(at + grid.left, droplet)
      or @has_other(at + grid.right, droplet)
      or @has_other(at + grid.up, droplet)
      or @has_other(at + grid.down, droplet))
}

fn Dressing.has_other(self, at: Place, droplet: Content) -> Bool {
  @contents[at] != droplet and @has_liquid(at)
}

// ## Putting things in

pub fn Dressing.add_liquid(edit self, at: Place, liquid: Content) {
  require liquid != nothing and not @has_liquid(at)
  claim @amounts.oil == old @amounts.oil + Int(is_oil(liquid))
  claim @amounts.vinegar == old @amounts.vinegar + Int(liquid == vinegar)
  claim @amounts.mustard == old @amounts.mustard

  @contents[at] = liquid
  if liquid == vinegar { @amounts.vinegar += 1 } else { @amounts.oil += 1 }
}

pub fn Dressing.add_grain(edit self, at: Place) {
  require @has_liquid(at)
  claim @amounts.mustard == old @amounts.mustard + 1
  claim @amounts.oil == old @amounts.oil and @amounts.vinegar == old @amounts.vinegar

  @loose[at] += 1
  @amounts.mustard += 1
}

// ## Taking them out

// The cell's mustard has to go first.
pub fn Dressing.remove_liquid(edit self, at: Place) {
  require @has_liquid(at) and @coats[at] == 0 and @loose[at] == 0
  claim @amounts.oil == old @amounts.oil - Int(is_oil(old @contents[at]))
  claim @amounts.vinegar == old @amounts.vinegar - Int(old @contents[at] == vinegar)
  claim @amounts.mustard == old @amounts.mustard

  if @contents[at] == vinegar { @amounts.vinegar -= 1 } else { @amounts.oil -= 1 }
  @contents[at] = nothing
}

pub fn Dressing.remove_grains(edit self, at: Place, grains: u16) {
  require grains <= @loose[at]
  claim @amounts == Amounts { ..old @amounts, mustard: @amounts.mustard }
  claim @amounts.mustard == old @amounts.mustard - grains

  @loose[at] -= grains
  @amounts.mustard -= grains
}

// ## Moving them about

pub fn Dressing.swap(edit self, a: Place, b: Place) {
  require @has_liquid(a) and @has_liquid(b)
  claim @amounts == old @amounts

  @trade(a, b)
}

// One of these cells is a gap, and the liquid in the other runs into it.
pub fn Dressing.fill_gap(edit self, a: Place, b: Place) {
  require @has_liquid(a) != @has_liquid(b)
  claim @amounts == old @amounts

  @trade(a, b)
}

// Two neighbors trade places, each with its mustard. This is the only way that liquid ever moves.
fn Dressing.trade(edit self, a: Place, b: Place) {
  require grid.are_neighbors(a, b)
  claim @amounts == old @amounts

  @contents.swap(a, b)
  @coats.swap(a, b)
  @loose.swap(a, b)
}

// One cell swaps its way along a straight line, so those that it passes each slide back by one.
pub fn Dressing.slide(edit self, from: Place, to: Place, step: grid.Step) {
  claim @amounts == old @amounts

  var at = from
  while at != to {
    @swap(at, at + step)
    at += step
  }
}

// Makes a cell of oil part of another droplet.
pub fn Dressing.assign(edit self, at: Place, droplet: Content) {
  require is_oil(@contents[at]) and is_oil(droplet)
  claim @amounts == old @amounts

  @contents[at] = droplet
}

pub fn Dressing.move_grains(edit self, from: Place, to: Place, grains: u16) {
  require grains <= @loose[from] and @has_liquid(to)
  claim @amounts == old @amounts

  @loose[from] -= grains
  @loose[to] += grains
}

// Coats a border with as many of the loose grains in `from` as it has room for.
pub fn Dressing.coat(edit self, border: Place, from: Place) {
  require @is_border(border)
  claim @amounts == old @amounts
  claim @coats[border] == min(full_coat, old @coats[border] + old @loose[from])

  grains = min(@loose[from], u16(full_coat - @coats[border]))
  @loose[from] -= grains
  @coats[border] += u8(grains)
}

// Lets some of a cell's coat come loose.
pub fn Dressing.shed(edit self, at: Place, grains: Coat) {
  require grains <= @coats[at]
  claim @amounts == old @amounts

  @coats[at] -= grains
  @loose[at] += grains
}
