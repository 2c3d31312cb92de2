import ../rules/dressing { first_droplet }
import ../rules/samples { painted }

// Two layers, with 88 cells of border, after mustard has spread from one of the rows.
fn steeped(grains: Int, row: Int) -> Dressing {
  var mix = painted(12, (_, y) => if y < 6 { vinegar } else { first_droplet }), dice = Dice(1)
  for k in 0..grains { mix.add_grain(grid.place(k % grid.columns, row)) }
  for _ in 0..1200 { spread(edit mix, edit dice) }
  mix
}

fn grains_on_border(mix: Dressing) -> Int {
  mix.coats[grid.place(0, 6)..grid.place(grid.columns, 6)].sum(coat => Int(coat))
}

test "a little mustard all finds the border, from the vinegar or from the oil" {
  expect grains_on_border(steeped(100, each(0, 11))) == 100
}

test "a lot of mustard fills the border, and the rest stays loose" {
  mix = steeped(1000, 0)
  expect grains_on_border(mix) == 352
  expect mix.loose.sum(grains => Int(grains)) == 648
}

// The claims limit a cell's coat, but not the grains that lie loose in it.
test "a full border passes the rest on to the vinegar, wherever it came from" {
  mix = steeped(each(500, 1000, 3000), each(0, 6, 11))
  for y in 6..12 {
    expect mix.loose[grid.place(0, y)..grid.place(grid.columns, y)].all(grains => grains == 0)
  }

  expect grains_on_border(mix) == 352
}

test "a border that disappears lets go of its coat" {
  var mix = painted(2, (_, y) => first_droplet + u16(y)), dice = Dice(1)
  at = grid.place(5, 0)
  mix.add_grain(at)
  mix.coat(at, at)
  for x in 0..grid.columns { mix.assign(grid.place(x, 1), first_droplet) }
  spread(edit mix, edit dice)
  expect mix.coats.all(coat => coat == 0)
}
