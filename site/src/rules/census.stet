// Finding the droplets in a dressing, and measuring them.
import ./dressing { Content, Dressing, first_droplet, full_coat, is_oil }
import ./grid { Place, cell_count }
import ./separation

// Each list has an item for each droplet, in the order of their numbers: the cells that it has,
// those of them that are on its border, and the grains that coat those.
pub type Census { pub readonly sizes: List<u16>, borders: List<u16>, coatings: List<u16> }

pub spec fn Census.oil(self) -> Int { @sizes.sum(size => Int(size)) }

// The sizes cover all the oil, and each is the number of cells that carry that droplet's number.
pub spec fn Census.describes(self, mix: Dressing) -> Bool {
  @oil() == mix.amounts.oil and every k, size in @sizes { size == cells_of(k, mix.contents) }
}

spec fn cells_of(index: Int, contents: [Content]) -> Int {
  contents.count(content => content == first_droplet + index)
}

// Numbers the droplets afresh, so that the pieces of one that has broken count separately.
pub fn Census.of(edit mix: Dressing) -> Census {
  claim mix.amounts == old mix.amounts and mix.coats == old mix.coats and mix.loose == old mix.loose

  // Every cell of oil is counted once.
  claim result.sizes.sum(size => Int(size)) == mix.amounts.oil
  claim result.describes(mix)

  count = renumber(edit mix)
  zeros = List.filled(count, u16(0))
  var sizes = zeros, borders = zeros, coatings = zeros
  for at, content in mix.contents {
    invariant sizes.sum(size => Int(size)) == mix.contents[..at].count(is_oil)
    invariant every k, size in sizes { size == cells_of(k, mix.contents[..at]) }

    if not is_oil(content) { continue }
    index = content - first_droplet
    sizes[index] += 1
    if mix.is_border(at) {
      borders[index] += 1
      coatings[index] += mix.coats[at]
    }
  }

  Census { sizes, borders, coatings }
}

// Returns how many droplets there are.
fn renumber(edit mix: Dressing) -> u16 {
  claim mix.amounts == old mix.amounts and mix.coats == old mix.coats and mix.loose == old mix.loose

  var seen = List.filled(cell_count, false), count: u16 = 0
  for start in 0..cell_count {
    if seen[start] or not is_oil(mix.contents[start]) { continue }
    for at in gather(mix, start, edit seen) { mix.assign(at, first_droplet + count) }
    count += 1
  }

  count
}

// The cells of a droplet that are connected to `start`, by their sides or their corners.
pub fn gather(mix: Dressing, start: Place, edit seen: [Bool]) -> List<Place> {
  droplet = mix.contents[start]
  var found: List<Place> = [start], explored: Size = 0
  seen[start] = true
  while explored < found.size {
    for step in grid.around {
      next: Place = found[explored] + step
      if mix.contents[next] != droplet or seen[next] { continue }
      seen[next] = true
      found.push(next)
    }

    explored += 1
  }

  found
}

// A number for a droplet that's born at this place. No census ever gives out one so high.
pub fn fresh_droplet(at: Place) -> Content { Content(first_droplet + cell_count + at) }

pub fn Census.is_separated(self) -> Bool {
  claim result == separation.is_separated(@sizes)

  separation.is_separated(@sizes)
}

// This is none for a droplet that was born after the census.
pub fn Census.size_of(self, droplet: Content) -> u16? { @sizes.get(droplet - first_droplet) }

// How much of a droplet's border is coated, from 0 to 1.
pub fn Census.coverage_of(self, droplet: Content) -> F64 {
  coverage(@coatings[droplet - first_droplet], @borders[droplet - first_droplet])
}

// How much of all the borders is coated, from 0 to 1.
pub fn Census.total_coverage(self) -> F64 {
  coverage(@coatings.sum(grains => Int(grains)), @borders.sum(cells => Int(cells)))
}

fn coverage(grains: Int, border: Int) -> F64 {
  if border == 0 { 0 } else { F64(grains) / F64(border * full_coat) }
}
