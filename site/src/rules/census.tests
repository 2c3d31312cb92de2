import ./dressing { vinegar }
import ./samples { painted }

test "the pieces of a broken droplet are measured separately" {
  var mix = painted(5, (x, _) => if x < 3 or 10 <= x < 12 { first_droplet } else { vinegar })
  census = Census.of(edit mix)
  expect census.sizes == [15, 10]
  expect census.size_of(mix.contents[grid.place(10, 0)]) == 10
  expect census.is_separated()
}

test "droplets that are pressed together are still two" {
  var mix = painted(5, (x, _) => if x < 44 { first_droplet + 1 } else { first_droplet })
  census = Census.of(edit mix)
  expect census.sizes == [220, 220]
}

test "oil in many stripes hasn't separated" {
  var mix = painted(5, (x, _) => if x % 8 < 4 { first_droplet } else { vinegar })
  expect not Census.of(edit mix).is_separated()
}

test "coverage is the share of the border's room that's taken" {
  var mix = painted(4, (x, _) => if x < 3 or x > 80 { first_droplet } else { vinegar })
  for _ in 0..4 { mix.add_grain(grid.place(3, 0)) }
  mix.coat(grid.place(2, 0), grid.place(3, 0))
  census = Census.of(edit mix)
  expect census.coverage_of(first_droplet) == 0.25 and census.coverage_of(first_droplet + 1) == 0.0
  expect census.total_coverage() == 0.125
}

test "mustard that's heaped on one stretch of border covers only that stretch" {
  var mix = painted(4, (x, _) => if x < 3 { first_droplet } else { vinegar })
  at = grid.place(2, 0)
  for _ in 0..100 { mix.add_grain(at) }
  mix.coat(at, at)
  expect Census.of(edit mix).coverage_of(first_droplet) == 0.25
}

// The sizes of the droplets in a patch of 6 by 6 cells, found by passing the lowest index around.
fn slow_sizes(patch: [Content]) -> List<Int> {
  var groups = List.filled_by(36, k => k)
  for _ in 0..36 {
    for a in 0..36 {
      for b in 0..36 {
        do_touch = (a % 6 - b % 6).abs() <= 1 and (a / 6 - b / 6).abs() <= 1
        if do_touch and patch[a] == patch[b] { groups[a] = min(groups[a], groups[b]) }
      }
    }
  }

  leaders = List.filled_by(36, k => k).filter(k => groups[k] == k and patch[k] != vinegar)
  leaders.map(leader => groups.count(group => group == leader))
}

test "the census agrees with a slow count" (choices: [u8; 36]) {
  patch = choices.map(choice => vinegar + choice % 3)
  var mix = painted(6, (x, y) => if x < 6 { patch[y * 6 + x] } else { vinegar })
  expect Census.of(edit mix).sizes.map(size => Int(size)) == slow_sizes(patch)
}
