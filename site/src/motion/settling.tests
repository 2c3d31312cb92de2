import ../rules/dressing { first_droplet }
import ../rules/samples { border_length, oil_center, painted }

fn rest(edit mix: Dressing, sweeps: Int) {
  var dice = Dice(1)
  census = Census.of(edit mix)
  for _ in 0..sweeps { settle(edit mix, census, edit dice) }
}

// A streak of oil, 6 cells wide and 30 high, near the bottom of a jar.
fn streak() -> Dressing {
  painted(80, (x, y) => if 40 <= x < 46 and 5 <= y < 35 { first_droplet } else { vinegar })
}

test "a streak of oil rounds off into one droplet" {
  var mix = streak()
  expect border_length(mix) == 68
  rest(edit mix, 400)

  // A circle of 180 cells has about 42 on its border.
  expect border_length(mix) <= 46
  expect Census.of(edit mix).sizes == [180]
}

test "a droplet floats upward" {
  var mix = streak()
  rest(edit mix, 1500)
  (x, y) = oil_center(mix)
  expect y > 30 and 35 < x < 50
}

test "layers that have settled stay as they are" {
  var mix = painted(80, (_, y) => if y < 40 { vinegar } else { first_droplet })
  rest(edit mix, 400)
  expect Census.of(edit mix).sizes == [3520] and oil_center(mix).1 == 59
}
