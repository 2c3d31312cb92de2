// Takes some of one ingredient out of a dressing, and disturbs the rest as little as it can.
import ../rules/dressing { Dressing }

// Loose grains go first, and then coats. Both are thinned evenly, so no droplet is singled out.
pub fn take_mustard(edit mix: Dressing, grains: Size) {
  require grains <= mix.amounts.mustard

  from_loose = min(grains, mix.loose.sum(held => Int(held)))
  for at, share in shares(mix.loose, from_loose) { mix.remove_grains(at, share) }
  for at, share in shares(mix.coats.map(coat => u16(coat)), grains - from_loose) {
    mix.shed(at, u8(share))
    mix.remove_grains(at, share)
  }
}

// What each heap gives toward `wanted`, in proportion to its size.
fn shares(heaps: [u16], wanted: Size) -> List<u16> {
  if wanted == 0 { return List.filled(heaps.size, 0) }
  whole = heaps.sum(heap => Int(heap))
  var parts = List<u16>(), carry = 0
  for heap in heaps {
    due = wanted * heap + carry
    parts.push(u16(due / whole))
    carry = due % whole
  }

  parts
}

expect shares([4, 0, 2, 1, 1, 8], 8) == [2, 0, 1, 0, 1, 4]
