// Takes some of one ingredient out of a dressing, and disturbs the rest as little as it can.
import ./leveling
import ./pouring { lacking }
import ../recipe { Ingredient }
import ../rules/dressing { Content, Dressing, first_droplet, is_oil, vinegar }
import ../rules/grid { cell_count }

// `amount` is in cells or grains.
pub fn take_out(edit mix: Dressing, ingredient: Ingredient, amount: Size) {
  // Exactly that much leaves, and nothing else.
  claim every one: Ingredient {
    lacking(mix.amounts, old mix.amounts, one) == if one == ingredient { amount } else { 0 }
  }

  claim if ingredient == :mustard {
    mix.coats == old mix.coats or mix.loose.sum(held => Int(held)) == 0
  }

  if ingredient == :mustard { return take_mustard(edit mix, amount) }

  mustard = mix.amounts.mustard
  lowest = skim(edit mix, ingredient, amount)
  leveling.close_gaps(edit mix)

  // The mustard that those cells held is left behind, in the row below them.
  for k in 0..mustard - mix.amounts.mustard {
    mix.add_grain(grid.place(k % grid.columns, max(grid.row_of(lowest) - 1, 0)))
  }

  // With no vinegar, there's nothing to keep droplets apart.
  if mix.amounts.vinegar > 0 { return }
  for at in 0..cell_count {
    if is_oil(mix.contents[at]) { mix.assign(at, first_droplet) }
  }
}

fn is_made_of(content: Content, liquid: Ingredient) -> Bool {
  if liquid == :oil { is_oil(content) } else { content == vinegar }
}

// Empties the highest cells of a liquid, mustard and all. Returns the place of the lowest of them.
fn skim(edit mix: Dressing, liquid: Ingredient, cells: Size) -> Size {
  require liquid != :mustard
  claim mix.amounts.oil == old mix.amounts.oil - if liquid == :oil { cells } else { 0 }
  claim mix.amounts.vinegar == old mix.amounts.vinegar - if liquid == :oil { 0 } else { cells }
  claim mix.amounts.mustard <= old mix.amounts.mustard

  // All of that liquid has gone from there up, and no other cell has been touched.
  claim every at, content in old mix.contents {
    is_taken = at >= result and is_made_of(content, liquid)
    mix.contents[at] == if is_taken { dressing.nothing } else { content }
  }

  var at = cell_count, left = cells
  while left > 0 {
    invariant mix.amounts.liquid() == old mix.amounts.liquid() - (cells - left)
    invariant every other, content in old mix.contents {
      is_taken = other >= at and is_made_of(content, liquid)
      mix.contents[other] == if is_taken { dressing.nothing } else { content }
    }

    at -= 1
    if not is_made_of(mix.contents[at], liquid) { continue }
    mix.shed(at, mix.coats[at])
    mix.remove_grains(at, mix.loose[at])
    mix.remove_liquid(at)
    left -= 1
  }

  at
}

// Loose grains go first, and then coats. Both are thinned evenly, so no droplet is singled out.
fn take_mustard(edit mix: Dressing, grains: Size) {
  require grains <= mix.amounts.mustard
  claim mix.amounts.mustard == old mix.amounts.mustard - grains
  claim mix.amounts.oil == old mix.amounts.oil and mix.amounts.vinegar == old mix.amounts.vinegar
  claim mix.contents == old mix.contents

  // No coat loses a grain while any is left loose.
  claim mix.coats == old mix.coats or mix.loose.sum(held => Int(held)) == 0

  from_loose = min(grains, mix.loose.sum(held => Int(held)))
  for at, share in shares(mix.loose, from_loose) { mix.remove_grains(at, share) }
  for at, share in shares(mix.coats.map(coat => u16(coat)), grains - from_loose) {
    mix.shed(at, u8(share))
    mix.remove_grains(at, share)
  }
}

// What each heap gives toward `wanted`, in proportion to its size.
fn shares(heaps: [u16], wanted: Size) -> List<u16> {
  require wanted <= heaps.sum(heap => Int(heap))
  claim result.size == heaps.size and result.sum(part => Int(part)) == wanted

  if wanted == 0 { return List.filled(heaps.size, 0) }
  whole = heaps.sum(heap => Int(heap))
  var parts = List<u16>(), carry = 0
  for k, heap in heaps {
    invariant 0 <= carry < whole
    invariant parts.sum(part => Int(part)) * whole + carry
      == wanted * heaps[..k].sum(one => Int(one))

    due = wanted * heap + carry
    parts.push(u16(due / whole))
    carry = due % whole
  }

  parts
}

expect shares([4, 0, 2, 1, 1, 8], 8) == [2, 0, 1, 0, 1, 4]
