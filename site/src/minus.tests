// Taking a spoonful back out of a jar.
import shading { vec2 }
import ./cook {
  add_spoonfuls, card, card_says, cells_in, counted_in, is_stopped, kitchen_with, opening_race, run,
  run_until,
}
import ./kitchen { Hand, Kitchen }
import ./page/wording
import ./recipe { Ingredient, Recipe, Spoons }
import ./rules/grid
import ./rules/pace { steps_per_second }
import ./rules/whisking { Kind }
import ./snapshot { Cell }

const two_seconds = 2 * steps_per_second

// The liquid in some of the first jar's rows.
fn in_rows(kitchen: Kitchen, from: Int, to: Int) -> List<Cell> {
  cells_in(kitchen, 0)[grid.place(0, from)..grid.place(0, to)].filter(cell => cell.has_liquid())
}

// The first jar has been poured full of this recipe, and the others are empty.
fn made(oil: Spoons, vinegar: Spoons, mustard: Spoons) -> Kitchen {
  var kitchen = kitchen_with([])
  add_spoonfuls(edit kitchen, 0, Recipe { oil, vinegar, mustard })
  run(edit kitchen, 100 * (Int(oil) + vinegar + mustard))
  kitchen
}

fn whisk_and_rest(edit kitchen: Kitchen, seconds: Int) {
  kitchen.obey(:whisk(0))
  run_until(edit kitchen, now => card(now, 0).stopwatch == :running(seconds * steps_per_second))
}

test "a separated jar loses a spoonful from its layer of oil, and is then a new recipe" {
  set_time_limit(10m)
  var kitchen = opening_race([0, 2])
  run_until(edit kitchen, now => is_stopped(now, 0))
  expect card_says(kitchen, 0) == "Separated after, 0:13" and kitchen.snapshots()[0].depth == 96

  layers = in_rows(kitchen, 0, 72).map(cell => cell.is_oil())
  kitchen.obey(:take_out(0, :oil))
  expect in_rows(kitchen, 0, 72).map(cell => cell.is_oil()) == layers
  expect card(kitchen, 0).recipe == Recipe { oil: 3, vinegar: 4, mustard: 0 }
  run(edit kitchen, two_seconds)
  expect wording.clock(card(kitchen, 0)) == "not timed"
  expect counted_in(kitchen, 0) == (3168, 4224, 0) and kitchen.snapshots()[0].depth == 84
  (upper, lower) = (in_rows(kitchen, 48, 84), in_rows(kitchen, 0, 48))
  expect upper.count(cell => cell.is_oil()) > 3 * lower.count(cell => cell.is_oil())

  run_until(edit kitchen, now => is_stopped(now, 2))
  expect card_says(kitchen, 2) == "Separated after, 0:43"
  expect card_says(kitchen, 0) == "Separated, not timed"

  kitchen.obey(:whisk(0))
  run_until(edit kitchen, now => is_stopped(now, 0))
  rows = kitchen.notebook_entries().filter(row => row.recipe.mustard == 0)
  expect rows.map(row => (Int(row.recipe.oil), row.kind, row.tries))
    == [(4, Kind.standard, 1), (3, Kind.standard, 1)]
}

test "a spoonful that's still to come is called off" {
  set_time_limit(5m)
  var kitchen = kitchen_with([])
  for _ in 0..3 { kitchen.obey(:add(0, :oil)) }
  run(edit kitchen, each(0, 20))
  expect counted_in(kitchen, 0) == (0, 0, 0)
  kitchen.obey(:take_out(0, :oil))
  for _ in 0..5 * steps_per_second {
    kitchen.step(none)
    expect counted_in(kitchen, 0).0 <= 2112
  }

  expect counted_in(kitchen, 0) == (2112, 0, 0) and kitchen.snapshots()[0].stream is none
}

test "of a spoonful that has half landed, only that half comes out" {
  set_time_limit(5m)
  (spoons, heading) = each((0, "Empty"), (2, "Needs vinegar"))
  var kitchen = made(spoons, 0, 0)
  kitchen.obey(:add(0, :oil))
  run_until(edit kitchen, now => counted_in(now, 0).0 >= 1056 * spoons + 528)
  kitchen.obey(:take_out(0, :oil))
  expect counted_in(kitchen, 0) == (1056 * spoons, 0, 0) and kitchen.snapshots()[0].stream is none
  run(edit kitchen, two_seconds)
  expect counted_in(kitchen, 0) == (1056 * spoons, 0, 0)
    and wording.heading(card(kitchen, 0)) == heading
}

test "a blended jar stays blended, but isn't timed, and has room again" {
  set_time_limit(5m)
  var kitchen = made(1, 9, 0)
  whisk_and_rest(edit kitchen, 2)
  expect [Ingredient.oil, :vinegar].all(one => card(kitchen, 0).recipe.with_more(one) is none)

  kitchen.obey(:take_out(0, :vinegar))
  run(edit kitchen, two_seconds)
  expect counted_in(kitchen, 0) == (1056, 8448, 0) and card_says(kitchen, 0) == "Blended, not timed"
  expect card(kitchen, 0).sizes.size >= 24
  expect [Ingredient.oil, :vinegar].all(one => card(kitchen, 0).recipe.with_more(one) is not none)

  // It's next whisked by the automatic round.
  run(edit kitchen, 22 * steps_per_second)
  expect card(kitchen, 0).stopwatch == :unset and kitchen.notebook_entries() == []
  run(edit kitchen, 3 * steps_per_second)
  expect card(kitchen, 0).stopwatch == :running(0)
}

test "crowded droplets neither shatter nor run together when the vinegar around them goes" {
  set_time_limit(5m)
  var kitchen = made(4, 4, 4)
  whisk_and_rest(edit kitchen, 10)
  before = card(kitchen, 0).sizes
  kitchen.obey(:take_out(0, :vinegar))
  after = card(kitchen, 0).sizes
  expect after.size >= before.size and after[0] <= before[0]
  expect after.filter(size => size < 9).sum(size => Int(size)) < 4224 / 25

  run(edit kitchen, two_seconds)
  expect 4 * card(kitchen, 0).sizes.size > 3 * before.size
    and counted_in(kitchen, 0) == (4224, 3168, 6400)
}

test "loose mustard goes first, and then the coats" {
  set_time_limit(5m)
  var kitchen = made(1, 1, 6)
  whisk_and_rest(edit kitchen, 10)
  coats = cells_in(kitchen, 0).map(cell => cell.coat())
  kitchen.obey(:take_out(0, :mustard))
  expect cells_in(kitchen, 0).map(cell => cell.coat()) == coats and card(kitchen, 0).coverage > 0.5
  run(edit kitchen, two_seconds)
  expect counted_in(kitchen, 0) == (1056, 1056, 8000)

  for _ in 0..5 { kitchen.obey(:take_out(0, :mustard)) }
  expect card(kitchen, 0).coverage == 0 and card(kitchen, 0).recipe.with_less(:mustard) is none
  run(edit kitchen, two_seconds)
  expect counted_in(kitchen, 0) == (1056, 1056, 0)
}

test "the last liquid can't be taken from under mustard, or anything from nothing" {
  set_time_limit(5m)
  var kitchen = made(1, 0, 1)
  before = (kitchen.cells(), kitchen.readings())
  for one in [Ingredient.oil, :vinegar] { kitchen.obey(:take_out(0, one)) }
  for one in Ingredient.all { kitchen.obey(:take_out(1, one)) }
  expect (kitchen.cells(), kitchen.readings()) == before

  for one in [Ingredient.mustard, :oil] { kitchen.obey(:take_out(0, one)) }
  expect counted_in(kitchen, 0) == (0, 0, 0) and wording.heading(card(kitchen, 0)) == "Empty"
}

test "oil rests on the bottom once the vinegar has gone, and is one droplet" {
  set_time_limit(5m)
  var kitchen = made(2, 2, 0)
  if each(false, true) { whisk_and_rest(edit kitchen, 1) }
  for _ in 0..2 { kitchen.obey(:take_out(0, :vinegar)) }
  run(edit kitchen, two_seconds)
  expect counted_in(kitchen, 0) == (2112, 0, 0) and in_rows(kitchen, 0, 24).size == 2112
  expect card_says(kitchen, 0) == "Needs vinegar, not timed" and card(kitchen, 0).sizes == [2112]
}

test "mustard isn't lost when its liquid goes before the next has landed" {
  set_time_limit(5m)
  (first, next) = each((Ingredient.oil, Ingredient.vinegar), (Ingredient.vinegar, Ingredient.oil))
  var kitchen = kitchen_with([])
  for one in [first, :mustard] { kitchen.obey(:add(0, one)) }

  // The mustard has yet to fall, is falling, has partly landed, or is all in.
  run(edit kitchen, each(50, 95, 150, 240))
  grains = counted_in(kitchen, 0).2
  kitchen.obey(:add(0, next))
  kitchen.obey(:take_out(0, first))
  expect counted_in(kitchen, 0) == if next == :oil { (90, 0, grains) } else { (0, 90, grains) }

  run(edit kitchen, 2 * two_seconds)
  expect counted_in(kitchen, 0) == if next == :oil { (1056, 0, 1600) } else { (0, 1056, 1600) }
}

test "a minus spoils a routine, unless it's refused or comes before the call" {
  set_time_limit(5m)
  (ingredient, delay, kind) = each(
    (Ingredient.oil, 60, Kind.custom),
    (Ingredient.mustard, 60, Kind.standard),
    (Ingredient.oil, 0, Kind.standard),
  )

  var kitchen = made(2, 1, 0)
  if delay > 0 { kitchen.obey(:whisk(0)) }
  run(edit kitchen, delay)
  kitchen.obey(:take_out(0, ingredient))
  if delay == 0 { kitchen.obey(:whisk(0)) }
  run_until(edit kitchen, now => is_stopped(now, 0))
  expect kitchen.notebook_entries().map(row => (row.recipe, row.kind))
    == [(card(kitchen, 0).recipe, kind)]
}

// Jar 4 has had three strokes by hand and then a rest, 160 steps in all, and isn't yet blended.
fn about_to_blend() -> Kitchen {
  var kitchen = kitchen_with([3])
  for x in [16, 72, 16] {
    run(edit kitchen, 12, hand: Hand { jar: 3, at: vec2(F32(x), 40) })
  }

  while kitchen.steps_taken() < 160 {
    kitchen.step(none)
    expect card(kitchen, 3).is_separated()
  }

  kitchen
}

test "a blend that follows a stir starts a Custom clock, unless a minus comes between them" {
  set_time_limit(5m)
  has_minus = each(false, true)
  var kitchen = about_to_blend()
  if has_minus { kitchen.obey(:take_out(3, :mustard)) }
  run_until(edit kitchen, now => not card(now, 3).is_separated())
  expect kitchen.steps_taken() == 165
  if has_minus {
    run(edit kitchen, 10 * steps_per_second)
    expect wording.clock(card(kitchen, 3)) == "not timed" and kitchen.notebook_entries() == []
  } else {
    expect card(kitchen, 3).stopwatch == :running(0) and card(kitchen, 3).is_custom
  }
}
