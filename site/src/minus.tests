// Taking a spoonful back out of a jar.
import ./jar { steps_per_second }
import ./kitchen { Kitchen, jar_count }
import ./page/wording
import ./reading { Reading }
import ./recipe { Ingredient, Recipe }
import ./rules/dressing { vinegar }
import ./rules/grid
import ./rules/whisking { Kind }
import ./snapshot { Cell }

const two_seconds = 2 * steps_per_second

fn run(edit kitchen: Kitchen, steps: Int) {
  for _ in 0..steps { kitchen.step(none) }
}

fn run_until(edit kitchen: Kitchen, is_done: fn(Kitchen) -> Bool) {
  for _ in 0..120 * steps_per_second {
    if is_done(kitchen) { return }
    kitchen.step(none)
  }

  panic("that didn't happen in two minutes")
}

// These helpers are all about the first jar.
fn card(kitchen: Kitchen) -> Reading { kitchen.readings()[0] }

fn heading(reading: Reading) -> Text { "{wording.verdict(reading)}, {wording.clock(reading)}" }

fn cells(kitchen: Kitchen) -> List<Cell> {
  kitchen.cells()[..grid.cell_count].map(bits => Cell { bits })
}

fn in_rows(kitchen: Kitchen, from: Int, to: Int) -> List<Cell> {
  cells(kitchen)[grid.place(0, from)..grid.place(0, to)].filter(cell => cell.has_liquid())
}

fn counted(kitchen: Kitchen) -> (Int, Int, F32) {
  all = cells(kitchen)
  (
    all.count(cell => cell.is_oil()),
    all.count(cell => cell.content() == vinegar),
    all.sum(cell => cell.coat() + cell.loose()),
  )
}

// The first jar has been poured full of this recipe, and the others are empty.
fn made(oil_spoons: Int, vinegar_spoons: Int, mustard_spoons: Int) -> Kitchen {
  var kitchen = Kitchen()
  for jar in 0..jar_count { kitchen.obey(:empty(jar)) }
  for _ in 0..oil_spoons { kitchen.obey(:add(0, :oil)) }
  for _ in 0..vinegar_spoons { kitchen.obey(:add(0, :vinegar)) }
  for _ in 0..mustard_spoons { kitchen.obey(:add(0, :mustard)) }
  run(edit kitchen, 100 * (oil_spoons + vinegar_spoons + mustard_spoons))
  kitchen
}

fn whisk_and_rest(edit kitchen: Kitchen, seconds: Int) {
  kitchen.obey(:whisk(0))
  run_until(edit kitchen, now => card(now).stopwatch == :running(seconds * steps_per_second))
}

test "a separated jar loses a spoonful from its layer of oil, and is then a new recipe" {
  set_time_limit(10m)
  var kitchen = Kitchen()
  kitchen.obey(:whisk_all)
  for jar in [1, 3] { kitchen.obey(:empty(jar)) }
  run_until(edit kitchen, now => card(now).stopwatch is :stopped(_))
  expect heading(card(kitchen)) == "Separated after, 0:13" and kitchen.snapshots()[0].depth == 96

  layers = in_rows(kitchen, 0, 72).map(cell => cell.is_oil())
  kitchen.obey(:take_out(0, :oil))
  expect in_rows(kitchen, 0, 72).map(cell => cell.is_oil()) == layers
  expect card(kitchen).recipe == Recipe { oil: 3, vinegar: 4, mustard: 0 }
  run(edit kitchen, two_seconds)
  expect wording.clock(card(kitchen)) == "not timed"
  expect counted(kitchen) == (3168, 4224, 0) and kitchen.snapshots()[0].depth == 84
  (upper, lower) = (in_rows(kitchen, 48, 84), in_rows(kitchen, 0, 48))
  expect upper.count(cell => cell.is_oil()) > 3 * lower.count(cell => cell.is_oil())

  run_until(edit kitchen, now => now.readings()[2].stopwatch is :stopped(_))
  expect heading(kitchen.readings()[2]) == "Separated after, 0:43"
  expect heading(card(kitchen)) == "Separated, not timed"

  kitchen.obey(:whisk(0))
  run_until(edit kitchen, now => card(now).stopwatch is :stopped(_))
  rows = kitchen.results().filter(row => row.recipe.mustard == 0)
  expect rows.map(row => (Int(row.recipe.oil), row.kind, row.tries))
    == [(4, Kind.standard, 1), (3, Kind.standard, 1)]
}

test "a spoonful that's still to come is called off" {
  set_time_limit(5m)
  var kitchen = made(0, 0, 0)
  for _ in 0..3 { kitchen.obey(:add(0, :oil)) }
  run(edit kitchen, each(0, 20))
  expect counted(kitchen) == (0, 0, 0)
  kitchen.obey(:take_out(0, :oil))
  for _ in 0..5 * steps_per_second {
    kitchen.step(none)
    expect counted(kitchen).0 <= 2112
  }

  expect counted(kitchen) == (2112, 0, 0) and kitchen.snapshots()[0].stream is none
}

test "of a spoonful that has half landed, only that half comes out" {
  set_time_limit(5m)
  (spoons, verdict) = each((0, "Empty"), (2, "Needs vinegar"))
  var kitchen = made(spoons, 0, 0)
  kitchen.obey(:add(0, :oil))
  run_until(edit kitchen, now => counted(now).0 >= 1056 * spoons + 528)
  kitchen.obey(:take_out(0, :oil))
  expect counted(kitchen) == (1056 * spoons, 0, 0) and kitchen.snapshots()[0].stream is none
  run(edit kitchen, two_seconds)
  expect counted(kitchen) == (1056 * spoons, 0, 0) and wording.verdict(card(kitchen)) == verdict
}

test "a blended jar stays blended, but isn't timed, and has room again" {
  set_time_limit(5m)
  var kitchen = made(1, 9, 0)
  whisk_and_rest(edit kitchen, 2)
  expect [Ingredient.oil, :vinegar].all(one => card(kitchen).recipe.with_more(one) is none)

  kitchen.obey(:take_out(0, :vinegar))
  run(edit kitchen, two_seconds)
  expect counted(kitchen) == (1056, 8448, 0) and heading(card(kitchen)) == "Blended, not timed"
  expect card(kitchen).sizes.size >= 24
  expect [Ingredient.oil, :vinegar].all(one => card(kitchen).recipe.with_more(one) is not none)

  // It's next whisked by the automatic round.
  run(edit kitchen, 22 * steps_per_second)
  expect card(kitchen).stopwatch == :unset and kitchen.results() == []
  run(edit kitchen, 3 * steps_per_second)
  expect card(kitchen).stopwatch == :running(0)
}

test "crowded droplets neither shatter nor run together when the vinegar around them goes" {
  set_time_limit(5m)
  var kitchen = made(4, 4, 4)
  whisk_and_rest(edit kitchen, 10)
  before = card(kitchen).sizes
  kitchen.obey(:take_out(0, :vinegar))
  after = card(kitchen).sizes
  expect after.size >= before.size and after[0] <= before[0]
  expect after.filter(size => size < 9).sum(size => Int(size)) < 4224 / 25

  run(edit kitchen, two_seconds)
  expect 4 * card(kitchen).sizes.size > 3 * before.size and counted(kitchen) == (4224, 3168, 6400)
}

test "loose mustard goes first, and then the coats" {
  set_time_limit(5m)
  var kitchen = made(1, 1, 6)
  whisk_and_rest(edit kitchen, 10)
  coats = cells(kitchen).map(cell => cell.coat())
  kitchen.obey(:take_out(0, :mustard))
  expect cells(kitchen).map(cell => cell.coat()) == coats and card(kitchen).coverage > 0.5
  run(edit kitchen, two_seconds)
  expect counted(kitchen) == (1056, 1056, 8000)

  for _ in 0..5 { kitchen.obey(:take_out(0, :mustard)) }
  expect card(kitchen).coverage == 0 and card(kitchen).recipe.with_less(:mustard) is none
  run(edit kitchen, two_seconds)
  expect counted(kitchen) == (1056, 1056, 0)
}

test "the last liquid can't be taken from under mustard, or anything from nothing" {
  set_time_limit(5m)
  var kitchen = made(1, 0, 1)
  before = (kitchen.cells(), kitchen.readings())
  for one in [Ingredient.oil, :vinegar] { kitchen.obey(:take_out(0, one)) }
  for one in Ingredient.all { kitchen.obey(:take_out(1, one)) }
  expect (kitchen.cells(), kitchen.readings()) == before

  for one in [Ingredient.mustard, :oil] { kitchen.obey(:take_out(0, one)) }
  expect counted(kitchen) == (0, 0, 0) and wording.verdict(card(kitchen)) == "Empty"
}

test "oil rests on the bottom once the vinegar has gone, and is one droplet" {
  set_time_limit(5m)
  var kitchen = made(2, 2, 0)
  if each(false, true) { whisk_and_rest(edit kitchen, 1) }
  for _ in 0..2 { kitchen.obey(:take_out(0, :vinegar)) }
  run(edit kitchen, two_seconds)
  expect counted(kitchen) == (2112, 0, 0) and in_rows(kitchen, 0, 24).size == 2112
  expect heading(card(kitchen)) == "Needs vinegar, not timed" and card(kitchen).sizes == [2112]
}

test "mustard isn't lost when its liquid goes before the next has landed" {
  set_time_limit(5m)
  (first, next) = each((Ingredient.oil, Ingredient.vinegar), (Ingredient.vinegar, Ingredient.oil))
  var kitchen = made(0, 0, 0)
  for one in [first, :mustard] { kitchen.obey(:add(0, one)) }

  // The mustard has yet to fall, is falling, has partly landed, or is all in.
  run(edit kitchen, each(50, 95, 150, 240))
  grains = counted(kitchen).2
  kitchen.obey(:add(0, next))
  kitchen.obey(:take_out(0, first))
  expect counted(kitchen) == if next == :oil { (90, 0, grains) } else { (0, 90, grains) }

  run(edit kitchen, 2 * two_seconds)
  expect counted(kitchen) == if next == :oil { (1056, 0, 1600) } else { (0, 1056, 1600) }
}

test "a minus spoils a routine, unless it's refused or comes before the call" {
  set_time_limit(5m)
  (ingredient, delay, kind) = each(
    (Ingredient.oil, 60, Kind.custom),
    (Ingredient.mustard, 60, Kind.standard),
    (Ingredient.oil, 0, Kind.standard),
  )

  var kitchen = made(2, 1, 0)
  if delay > 0 { kitchen.obey(:whisk(0)) }
  run(edit kitchen, delay)
  kitchen.obey(:take_out(0, ingredient))
  if delay == 0 { kitchen.obey(:whisk(0)) }
  run_until(edit kitchen, now => card(now).stopwatch is :stopped(_))
  expect kitchen.results().map(row => (row.recipe, row.kind)) == [(card(kitchen).recipe, kind)]
}
