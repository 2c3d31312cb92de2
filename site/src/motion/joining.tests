import ../rules/dressing { first_droplet, full_coat }
import ../rules/samples { oil_places, painted }

// Two square droplets of 100 cells, side by side.
fn pair(gap: Int) -> Dressing {
  painted(10, (x, _) => {
    if x < 10 { first_droplet } else if 10 <= x - gap < 20 { first_droplet + 1 } else { vinegar }
  })
}

fn sizes_after(edit mix: Dressing, tries: Int, calm: F64 = 1) -> List<u16> {
  var dice = Dice(1)
  for _ in 0..tries {
    census = Census.of(edit mix)
    burst_films(edit mix, census, calm, edit dice)
  }

  Census.of(edit mix).sizes
}

test "bare droplets join across a thin film" {
  var mix = pair(each(0..=3))
  expect sizes_after(edit mix, 60) == [200]
}

test "droplets that are farther apart don't" {
  var mix = pair(4)
  expect sizes_after(edit mix, 60) == [100, 100]
}

test "nor do those that are being whisked" {
  var mix = pair(1)
  expect sizes_after(edit mix, 60, calm: 0) == [100, 100]
}

test "a coat of mustard holds droplets apart" {
  var mix = pair(1)
  for at in oil_places(mix).filter(at => mix.is_border(at)) {
    for _ in 0..full_coat { mix.add_grain(at) }
    mix.coat(at, at)
  }

  expect sizes_after(edit mix, 60) == [100, 100]
}

fn tries_to_join(take mix: Dressing, seed: u32) -> Int {
  var dice = Dice(seed)
  for tries in 0..1000 {
    census = Census.of(edit mix)
    expect census.total_coverage() == 0.0
    if census.sizes == [200] { return tries }
    burst_films(edit mix, census, 1, edit dice)
  }

  panic("the droplets are being held apart, though they have no coat")
}

test "loose mustard in a film neither coats its droplets nor delays their joining" (seed: u32) {
  var heaped = pair(1)
  for y in 0..10 {
    for x in 9..=11 {
      for _ in 0..100 { heaped.add_grain(grid.place(x, y)) }
    }
  }

  expect tries_to_join(heaped, seed) == tries_to_join(pair(1), seed)
}
