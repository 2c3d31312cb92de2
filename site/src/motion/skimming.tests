import ../rules/dressing { first_droplet, vinegar }
import ../rules/grid
import ../rules/samples { counted, painted }

// Each of the border's 88 cells has a full coat, and six loose grains in the vinegar below it.
fn coated_layers() -> Dressing {
  var mix = painted(4, (_, y) => if y < 2 { vinegar } else { first_droplet })
  for x in 0..grid.columns {
    for _ in 0..10 { mix.add_grain(grid.place(x, 1)) }
    mix.coat(grid.place(x, 2), grid.place(x, 1))
  }

  mix
}

test "mustard is taken evenly, from the loose grains first and then from coats" {
  (each_cell, loose, coat) = each((0, 6, 4), (2, 4, 4), (6, 0, 4), (7, 0, 3), (10, 0, 0))
  var mix = coated_layers()
  take_mustard(edit mix, 88 * each_cell)
  for x in 0..grid.columns {
    expect mix.loose[grid.place(x, 1)] == loose and mix.coats[grid.place(x, 2)] == coat
  }

  expect mix.contents == coated_layers().contents
}

test "exactly the grains that are asked for are taken" (wanted: u16) {
  var mix = coated_layers()
  take_mustard(edit mix, wanted % 881)
  expect counted(mix).mustard == 880 - wanted % 881
}
