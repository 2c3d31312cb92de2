// Takes some of one ingredient out of a dressing, and disturbs the rest as little as it can.
import ./leveling
import ../recipe { Ingredient }
import ../rules/dressing { Content, Dressing, first_droplet, is_oil, vinegar }
import ../rules/grid { Place, cell_count }

// `amount` is in cells or grains.
pub fn take_out(edit mix: Dressing, ingredient: Ingredient, amount: Size) {
  if ingredient == :mustard { return take_mustard(edit mix, amount) }

  mustard = mix.amounts.mustard
  lowest = skim(edit mix, ingredient, amount)
  leveling.close_gaps(edit mix)

  // The mustard that those cells held is left behind, in the row below them.
  row = max(grid.row_of(lowest) - 1, 0)
  for k in 0..mustard - mix.amounts.mustard { mix.add_grain(grid.place(k % grid.columns, row)) }

  // With no vinegar, there's nothing to keep droplets apart.
  if mix.amounts.vinegar > 0 { return }
  for at in 0..cell_count {
    if is_oil(mix.contents[at]) { mix.assign(at, first_droplet) }
  }
}

fn is_made_of(content: Content, liquid: Ingredient) -> Bool {
  if liquid == :oil { is_oil(content) } else { content == vinegar }
}

// Empties the highest cells of a liquid, mustard and all. Returns the place of the lowest of them.
fn skim(edit mix: Dressing, liquid: Ingredient, cells: Size) -> Place {
  var at: Place = cell_count - 1, left = cells
  while left > 0 {
    at -= 1
    if not is_made_of(mix.contents[at], liquid) { continue }
    mix.shed(at, mix.coats[at])
    mix.remove_grains(at, mix.loose[at])
    mix.remove_liquid(at)
    left -= 1
  }

  at
}

// Loose grains go first, and then coats. Both are thinned evenly, so no droplet is singled out.
fn take_mustard(edit mix: Dressing, grains: Size) {
  require grains <= mix.amounts.mustard

  from_loose = min(grains, mix.loose.sum(held => Int(held)))
  for at, share in shares(mix.loose, from_loose) { mix.remove_grains(at, share) }
  for at, share in shares(mix.coats.map(coat => u16(coat)), grains - from_loose) {
    mix.shed(at, u8(share))
    mix.remove_grains(at, share)
  }
}

// What each heap gives toward `wanted`, in proportion to its size.
fn shares(heaps: [u16], wanted: Size) -> List<u16> {
  if wanted == 0 { return List.filled(heaps.size, 0) }
  whole = heaps.sum(heap => Int(heap))
  var parts = List<u16>(), carry = 0
  for heap in heaps {
    due = wanted * heap + carry
    parts.push(u16(due / whole))
    carry = due % whole
  }

  parts
}

expect shares([4, 0, 2, 1, 1, 8], 8) == [2, 0, 1, 0, 1, 4]
