import shading { vec2 }
import ./current { Current, Stir }
import ./joining
import ./settling
import ./streamlines
import ./tearing
import ../rules/census { Census }
import ../rules/dressing { first_droplet }
import ../rules/samples { oil_places, painted }

// Two layers, with 88 cells of border, after mustard has spread from one of the rows.
fn steeped(grains: Int, row: Int) -> Dressing {
  var mix = painted(12, (_, y) => if y < 6 { vinegar } else { first_droplet }), dice = Dice(1)
  for k in 0..grains { mix.add_grain(grid.place(k % grid.columns, row)) }
  for _ in 0..1200 { spread(edit mix, edit dice) }
  mix
}

fn grains_on_border(mix: Dressing) -> Int {
  mix.coats[grid.place(0, 6)..grid.place(grid.columns, 6)].sum(coat => Int(coat))
}

test "a little mustard all finds the border, from the vinegar or from the oil" {
  expect grains_on_border(steeped(100, each(0, 11))) == 100
}

test "a lot of mustard fills the border, and the rest stays loose" {
  mix = steeped(1000, 0)
  expect grains_on_border(mix) == 352
  expect mix.loose.sum(grains => Int(grains)) == 648
}

// The claims limit a cell's coat, but not the grains that lie loose in it.
test "a full border that never moves passes the rest on to the vinegar, wherever it came from" {
  mix = steeped(each(500, 1000, 3000), each(0, 6, 11))
  for y in 6..12 {
    expect mix.loose[grid.place(0, y)..grid.place(grid.columns, y)].all(grains => grains == 0)
  }

  expect grains_on_border(mix) == 352
}

test "a border that disappears lets go of its coat" {
  var mix = painted(2, (_, y) => first_droplet + u16(y)), dice = Dice(1)
  at = grid.place(5, 0)
  mix.add_grain(at)
  mix.coat(at, at)
  for x in 0..grid.columns { mix.assign(grid.place(x, 1), first_droplet) }
  spread(edit mix, edit dice)
  expect mix.coats.all(coat => coat == 0)
}

type Side = Int where 2 <= it <= 12
type Gap = Int where 0 <= it <= 3

// Square droplets in rows, with a coat on about this share of their borders.
fn squares(side: Side, gap: Gap, coated: F64, edit dice: Dice) -> Dressing {
  pitch = side + gap
  var mix = painted(24, (x, y) => {
    is_oil = x % pitch < side and y % pitch < side
    if is_oil { first_droplet + u16(y / pitch * grid.columns + x / pitch) } else { vinegar }
  })

  for at in oil_places(mix) {
    if not (mix.is_border(at) and dice.chance(coated)) { continue }
    for _ in 0..=dice.below(4) { mix.add_grain(at) }
    mix.coat(at, at)
  }

  mix
}

// All that a jar's step does to its cells, but for `spread`, which would turn loose grains into
// coats. The result has the cells' contents and coats after each round, and the census of them.
fn history(take mix: Dressing, seed: u32) -> List<(List<u16>, List<dressing.Coat>, Census)> {
  var dice = Dice(seed), flow = Current(), census = Census.of(edit mix)
  var rounds = List<(List<u16>, List<dressing.Coat>, Census)>()
  for round in 0..8 {
    joining.burst_films(edit mix, census, 1, edit dice)
    if round >= 4 {
      flow.stir(Stir { at: vec2(44, 12), radius: 16, velocity: vec2(6, 0) })
    }

    flow.step(mix)
    streamlines.carry(edit mix, flow, 0.5)
    tearing.tear(edit mix, census, flow, edit dice)
    settling.settle(edit mix, census, edit dice)
    census = Census.of(edit mix)
    rounds.push((mix.contents, mix.coats, census))
  }

  rounds
}

test "loose mustard makes no difference to how droplets join, move, tear or are measured" (
  side: Side,
  gap: Gap,
  coated: u8,
  most_loose: u8,
  seed: u32,
) {
  set_time_limit(5m)
  var dice = Dice(seed)
  plain = squares(side, gap, F64(coated) / 255, edit dice)
  var heaped = copy plain
  for k in 0..plain.amounts.liquid() {
    for _ in 0..dice.below(u16(most_loose) + 2) { heaped.add_grain(grid.nth_place(k)) }
  }

  is_unaffected = history(heaped, seed) == history(plain, seed)
  expect is_unaffected
}
