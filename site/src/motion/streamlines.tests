import shading { fract, vec2 }
import ./current { Stir }
import ../rules/dressing { first_droplet, vinegar }
import ../rules/samples { oil_center, painted }

fn blob() -> Dressing {
  painted(80, (x, y) => if 38 <= x < 50 and 24 <= y < 36 { first_droplet } else { vinegar })
}

fn drift(edit mix: Dressing, steps: Int, stir: Stir?) {
  var flow = Current()
  for step in 0..steps {
    if stir is some(push) { flow.stir(push) }
    flow.step(mix)
    carry(edit mix, flow, fract(F32(step) * 0.618))
  }
}

test "oil goes the way that it's stirred" {
  way = each(-1, 1)
  var mix = blob()
  drift(edit mix, 30, Stir { at: vec2(44, 30), radius: 16, velocity: vec2(F32(way) * 0.6, 0) })
  (x, y) = oil_center(mix)
  expect 8 <= (x - 43) * way <= 18 and 26 <= y <= 33
}

test "a blob of oil makes a current that lifts it" {
  var mix = blob()
  drift(edit mix, 200, none)
  (x, y) = oil_center(mix)
  expect y > 34 and 41 <= x <= 46
}

test "level layers make no current" {
  var mix = painted(80, (_, y) => if y < 41 { vinegar } else { first_droplet })
  before = copy mix.contents
  drift(edit mix, 30, none)
  expect mix.contents == before
}

test "a current dies down after the level has dropped" {
  var flow = Current()
  (deep, shallow) = (painted(80, (_, _) => vinegar), painted(40, (_, _) => vinegar))
  for _ in 0..30 {
    flow.stir(Stir { at: vec2(44, 50), radius: 16, velocity: vec2(2, 0) })
    flow.step(deep)
  }

  expect flow.stream_along(36).any(value => value.abs() > 5)
  for _ in 0..600 { flow.step(shallow) }
  expect flow.stream_along(36).all(value => value.abs() < 0.01)
}
