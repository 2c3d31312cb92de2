import ./samples { counted, painted }

fn layers() -> Dressing {
  painted(4, (_, y) => if y < 2 { vinegar } else { first_droplet })
}

test "only oil that touches another liquid is a border" {
  var mix = layers()
  expect [0, 1, 2, 3].map(y => mix.is_border(grid.place(0, y))) == [false, false, true, false]

  mix.assign(grid.place(1, 3), first_droplet + 1)
  expect mix.is_border(grid.place(0, 3))
}

test "a border takes four grains, and leaves the rest loose" {
  var mix = layers()
  (below, border) = (grid.place(9, 1), grid.place(9, 2))
  for _ in 0..7 { mix.add_grain(below) }
  mix.coat(border, below)
  mix.coat(border, below)
  expect mix.coats[border] == 4 and mix.loose[below] == 3
  expect counted(mix) == Amounts { oil: 176, vinegar: 176, mustard: 7 }
}

test "a cell that slides takes its mustard along, and the others close up behind it" {
  var mix = layers()
  mix.add_grain(grid.place(9, 0))
  mix.slide(grid.place(9, 0), grid.place(9, 3), grid.up)
  expect [0, 1, 2, 3].map(y => is_oil(mix.contents[grid.place(9, y)])) == [false, true, true, false]
  expect mix.loose[grid.place(9, 3)] == 1
}
