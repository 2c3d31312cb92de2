import ./dice { Dice }
import ../rules/census { Census }
import ../rules/dressing { Amounts }
import ../rules/samples { counted, painted }

// Each of the border's 88 cells has a full coat, and six loose grains in the vinegar below it.
fn coated_layers() -> Dressing {
  var mix = painted(4, (_, y) => if y < 2 { vinegar } else { first_droplet })
  for x in 0..grid.columns {
    for _ in 0..10 { mix.add_grain(grid.place(x, 1)) }
    mix.coat(grid.place(x, 2), grid.place(x, 1))
  }

  mix
}

test "mustard is taken evenly, from the loose grains first and then from coats" {
  (each_cell, loose, coat) = each((0, 6, 4), (2, 4, 4), (6, 0, 4), (7, 0, 3), (10, 0, 0))
  var mix = coated_layers()
  take_mustard(edit mix, 88 * each_cell)
  for x in 0..grid.columns {
    expect mix.loose[grid.place(x, 1)] == loose and mix.coats[grid.place(x, 2)] == coat
  }

  expect mix.contents == coated_layers().contents
}

test "exactly the grains that are asked for are taken" (wanted: u16) {
  var mix = coated_layers()
  take_mustard(edit mix, wanted % 881)
  expect counted(mix).mustard == 880 - wanted % 881
}

test "layers stay layers, and their mustard stays in the jar" {
  (liquid, vinegar_rows) = each((Ingredient.oil, 2), (Ingredient.vinegar, 1))
  var mix = coated_layers()
  take_out(edit mix, liquid, 88)
  expect mix.contents
    == painted(3, (_, y) => if y < vinegar_rows { vinegar } else { first_droplet }).contents
  expect counted(mix).mustard == 880
}

test "a coat outlasts the oil that it was on, and oil sinks to the bottom of a jar without vinegar" {
  (liquid, left) = each((Ingredient.oil, vinegar), (Ingredient.vinegar, first_droplet))
  var mix = coated_layers()
  take_out(edit mix, liquid, 176)
  expect mix.contents == painted(2, (_, _) => left).contents and counted(mix).mustard == 880
}

// Round droplets of 69 cells, in a grid of eight by four.
fn polka_dots() -> Dressing {
  painted(44, (x, y) => {
    (dx, dy) = (x % 11 - 5, y % 11 - 5)
    if dx * dx + dy * dy <= 20 { first_droplet + u16(x / 11 + 8 * (y / 11)) } else { vinegar }
  })
}

test "droplets stay whole as the vinegar goes from around them, until there's none" {
  (cells, sizes) = each((1056, List.filled(32, u16(69))), (1664, List.filled(1, u16(2208))))
  var mix = polka_dots()
  take_out(edit mix, :vinegar, cells)
  expect Census.of(edit mix).sizes == sizes
}

test "the oil that's taken is the highest droplets, and the others don't move" {
  var mix = polka_dots()
  take_out(edit mix, :oil, 8 * 69)
  below = grid.place(0, 33)
  expect mix.contents[..below] == polka_dots().contents[..below]
  expect not mix.contents[below..].any(is_oil)
}

// Vinegar and three droplets, strewn at random, with a grain of mustard in every cell.
fn jumble(cells: Size, vinegar_share: u8, seed: u32) -> Dressing {
  var mix = Dressing(), dice = Dice(seed)
  for k in 0..cells {
    content = if dice.below(255) < vinegar_share { vinegar } else { first_droplet + dice.below(3) }
    mix.add_liquid(grid.nth_place(k), content)
    mix.add_grain(grid.nth_place(k))
  }

  mix
}

test "any jumble loses just its highest cells of a liquid, and then lies level" (
  cells: u16,
  wanted: u16,
  vinegar_share: u8,
  takes_oil: Bool,
  seed: u32,
) {
  set_time_limit(10m)
  total = 88 + Int(cells) % (119 * 88 + 1)
  before = jumble(total, vinegar_share, seed)
  held = before.contents.filter(content => content != dressing.nothing)

  // A jar always keeps a row of liquid for its mustard.
  amount = min(Int(wanted) % 1057, min(held.count(one => is_oil(one) == takes_oil), total - 88))
  var kept = copy held, lowest = total
  for _ in 0..amount {
    lowest = kept.find_last_where(one => is_oil(one) == takes_oil) else panic("there's none left")
    _ = kept.remove(lowest)
  }

  var mix = copy before
  take_out(edit mix, if takes_oil { :oil } else { :vinegar }, amount)
  oil = kept.count(is_oil)
  expect counted(mix) == Amounts { oil, vinegar: kept.size - oil, mustard: total }

  left = List.filled_by(kept.size, k => mix.contents[grid.nth_place(k)])
  if oil == kept.size {
    expect left.all(content => content == first_droplet)
  } else {
    expect left.sorted() == kept.sorted()
    expect left[..lowest / 88 * 88] == held[..lowest / 88 * 88]
  }
}
