// Which times are Standard and which are Custom, as the cards and the notebook give them.
import shading { vec2 }
import ./cook {
  card, in_dressing, in_neck, is_stopped, kitchen_with, opening_race, rows_of, run, run_until,
}
import ./kitchen { Hand, Kitchen, kitchen_with_row }
import ./notebook { Entry }
import ./recipe { Recipe }
import ./rules/lineup { JarIndex }
import ./rules/pace { steps_per_second }
import ./rules/whisking { Kind }

fn clock(kitchen: Kitchen, jar: JarIndex) -> Int? { card(kitchen, jar).stopwatch.time() }

fn is_marked(kitchen: Kitchen, jar: JarIndex) -> Bool { card(kitchen, jar).is_custom }

// The card gives this kind at each step that it shows a time. Once the clock stops, the recipe's
// only row has that kind and that time.
fn expect_first_time(edit kitchen: Kitchen, jar: JarIndex, kind: Kind) {
  for _ in 0..200 * steps_per_second {
    reading = card(kitchen, jar)
    expect reading.is_custom == (kind == :custom and reading.stopwatch.time() is not none)
    if reading.stopwatch is :stopped(time) {
      row = Entry { recipe: reading.recipe, kind, tries: 1, latest: time, longest: time }
      expect rows_of(kitchen, reading.recipe) == [row]
      return
    }

    kitchen.step(none)
  }

  panic("it has no final time after 200 seconds")
}

test "a dip makes its own jar's clock Custom, and no other" {
  set_time_limit(5m)
  var kitchen = opening_race([2, 3])
  run_until(edit kitchen, now => clock(now, 2) == 10 * steps_per_second, most_seconds: 60)
  run(edit kitchen, 12, hand: in_dressing(2))
  run(edit kitchen, 6)
  expect clock(kitchen, 2) is some(0..=6) and clock(kitchen, 3) == 618
  expect not is_marked(kitchen, 3)
  expect_first_time(edit kitchen, 2, :custom)
}

test "a routine is only Standard if the last spoonful has landed before it's called" {
  set_time_limit(10m)
  (delay, kind) = each((0, Kind.custom), (2 * steps_per_second, Kind.standard))
  var kitchen = opening_race([2])
  kitchen.obey(:add(2, :mustard))
  run(edit kitchen, delay)
  kitchen.obey(:whisk(2))
  expect_first_time(edit kitchen, 2, kind)
  expect kitchen.notebook_entries()[0].recipe.mustard == 3
}

test "a spoonful that's added during a routine makes it Custom, unless it's refused" {
  set_time_limit(5m)
  var kitchen = opening_race([0])
  kitchen.obey(:add(0, :oil))
  run(edit kitchen, 2 * steps_per_second)

  (is_full, kind) = each((false, Kind.custom), (true, Kind.standard))
  if is_full { kitchen.obey(:add(0, :oil)) }
  run(edit kitchen, 2 * steps_per_second)
  kitchen.obey(:whisk(0))
  run(edit kitchen, 60)
  kitchen.obey(:add(0, :oil))
  expect_first_time(edit kitchen, 0, kind)
}

test "taking hold spoils a routine, but starting it again doesn't" {
  set_time_limit(5m)
  var kitchen = opening_race([0, 1])
  run(edit kitchen, 3 * steps_per_second)
  kitchen.obey(:whisk(1))
  run(edit kitchen, 1, hand: in_dressing(0))
  expect not is_marked(kitchen, 1)
  expect_first_time(edit kitchen, 0, :custom)
  expect_first_time(edit kitchen, 1, :standard)
}

test "a routine isn't over until its whisk has left the dressing" {
  set_time_limit(5m)
  (step, kind) = each((381, Kind.custom), (400, Kind.standard))
  var kitchen = opening_race([0])
  run(edit kitchen, step)
  run(edit kitchen, 1, hand: in_neck(0))
  expect_first_time(edit kitchen, 0, kind)
}

test "a press in the neck leaves a Standard clock alone, even if it cancels a new routine" {
  set_time_limit(5m)
  var kitchen = opening_race([2])
  run_until(edit kitchen, now => clock(now, 2) == 10 * steps_per_second, most_seconds: 60)
  if each(false, true) { kitchen.obey(:whisk(2)) }
  run(edit kitchen, 30, hand: in_neck(2))
  expect clock(kitchen, 2) == 630
  expect_first_time(edit kitchen, 2, :standard)
}

test "a routine that's cut short by another stays Custom, if that one never reaches the dressing" {
  set_time_limit(5m)
  var kitchen = opening_race([0])
  run(edit kitchen, 3 * steps_per_second)
  kitchen.obey(:whisk(0))
  run(edit kitchen, 30, hand: in_neck(0))
  expect_first_time(edit kitchen, 0, :custom)
}

test "a stir that's too light to blend a jar leaves its time Standard" {
  set_time_limit(5m)
  var kitchen = opening_race([0])
  expect_first_time(edit kitchen, 0, :standard)
  (time, rows) = (clock(kitchen, 0), kitchen.notebook_entries())
  run(edit kitchen, 10 * steps_per_second)

  run(edit kitchen, 20, hand: Hand { jar: 0, at: vec2(44, 105) })
  expect card(kitchen, 0).stopwatch is :stirred(_, _)
  run(edit kitchen, 5 * steps_per_second)
  expect card(kitchen, 0).stopwatch is :stopped(_)
  expect clock(kitchen, 0) == time
    and not is_marked(kitchen, 0)
    and kitchen.notebook_entries() == rows
}

test "a Custom final time keeps its mark until a routine replaces it" {
  set_time_limit(5m)
  var kitchen = opening_race([0])
  run(edit kitchen, 3 * steps_per_second)
  run(edit kitchen, 1, hand: in_dressing(0))
  expect_first_time(edit kitchen, 0, :custom)

  time = clock(kitchen, 0)
  kitchen.obey(:whisk(0))
  for _ in 0..8 * steps_per_second {
    kitchen.step(none)
    expect is_marked(kitchen, 0) == (card(kitchen, 0).stopwatch.final_time() == time)
  }

  expect not is_marked(kitchen, 0)
}

test "a Custom clock that stops before a new routine arrives is written down as Custom" {
  set_time_limit(5m)

  // The first of these twins shows when the second will separate.
  var scout = opening_race([0]), kitchen = opening_race([0])
  run(edit scout, 3 * steps_per_second)
  run(edit scout, 1, hand: in_dressing(0))
  expect_first_time(edit scout, 0, :custom)

  run(edit kitchen, 3 * steps_per_second)
  run(edit kitchen, 1, hand: in_dressing(0))
  run(edit kitchen, scout.steps_taken() - kitchen.steps_taken() - 2)
  kitchen.obey(:whisk(0))
  run(edit kitchen, 2)
  expect kitchen.notebook_entries() == scout.notebook_entries() and is_marked(kitchen, 0)
}

test "Whisk all gives a Standard time at any depth" {
  set_time_limit(5m)
  spoons = each(1..=5)
  var kitchen = kitchen_with([])
  for _ in 0..spoons {
    kitchen.obey(:add(0, :vinegar))
    kitchen.obey(:add(0, :oil))
  }

  run(edit kitchen, 3 * spoons * steps_per_second)
  kitchen.obey(:whisk_all)
  expect_first_time(edit kitchen, 0, :standard)
}

// Where a hand is once it has gone this far: down from the neck until it's 26 rows under the
// surface of eight spoonfuls, and then to and fro.
fn along_stir(jar: JarIndex, cells: F32) -> Hand {
  across = ((max(cells - 68, 0) + 75).floor_mod(100) - 50).abs() - 25
  Hand { jar, at: vec2(44 + across, max(138 - cells, 70)) }
}

// The wires reach 18 cells below their middle.
fn is_tip_wet(kitchen: Kitchen, jar: JarIndex) -> Bool {
  seen = kitchen.snapshots()[jar]
  seen.whisk_at.y - 18 <= seen.depth
}

test "a slow stir is Custom from the moment that it wets the whisk, and restarts no clock" {
  set_time_limit(10m)
  cells_a_second: F32 = each(7.5, 1.0)
  var kitchen = opening_race([3])
  run(edit kitchen, 8 * steps_per_second)
  run(edit kitchen, steps_per_second, hand: in_neck(3))
  start = clock(kitchen, 3) else panic("it isn't timed")

  for step in 0..200 * steps_per_second {
    expect is_marked(kitchen, 3) == is_tip_wet(kitchen, 3) and clock(kitchen, 3) == start + step
    kitchen.step(along_stir(3, cells_a_second * F32(step) / steps_per_second))
    if kitchen.notebook_entries() != [] { break }
  }

  expect_first_time(edit kitchen, 3, :custom)
}

test "a whisk that's held in the neck until the jar separates leaves the race as it was" {
  set_time_limit(10m)
  var kitchen = opening_race([0, 1, 2])
  run(edit kitchen, 8 * steps_per_second)
  run(edit kitchen, 13 * steps_per_second, hand: in_neck(0))
  expect kitchen.notebook_entries().size == 1

  run(edit kitchen, 30 * steps_per_second)
  expect kitchen.notebook_entries().map(row => (row.recipe.mustard, row.latest / steps_per_second))
    == [(0, 13), (1, 19), (2, 43)]
  expect kitchen.notebook_entries().all(row => row.kind == :standard)
}

test "a dip after the opening race leaves the race's row as it was" {
  set_time_limit(5m)
  var kitchen = kitchen_with([2])
  kitchen.obey(:whisk_all)
  run_until(edit kitchen, now => is_stopped(now, 2))
  raced = kitchen.notebook_entries()[0]
  expect raced.tries == 1 and raced.latest / steps_per_second == 43

  run(edit kitchen, 30, hand: in_dressing(2))
  run(edit kitchen, 10 * steps_per_second)
  expect kitchen.notebook_entries()[0] == raced
  expect kitchen.notebook_entries().map(entry => entry.kind) == [:standard, :custom]
}

type Meddling = whisk | whisk_all | hold(x: u8, y: u8) | rest
type Meddlings = List<Meddling> where it.size <= 6

// The hand has the last word here, so no routine is ever whole.
test "no whisking that a hand ends adds to a routine's row" (meddlings: Meddlings, last_x: u8) {
  set_time_limit(20m)
  var kitchen = kitchen_with_row(Recipe { oil: 1, vinegar: 1, mustard: 0 }, 600)
  raced = kitchen.notebook_entries()[0]

  for meddling in meddlings + [Meddling.hold(last_x, 0)] {
    if meddling == :whisk { kitchen.obey(:whisk(0)) }
    if meddling == :whisk_all { kitchen.obey(:whisk_all) }
    hand: Hand? = if meddling is :hold(x, y) {
      Hand { jar: 0, at: vec2(F32(x), F32(y)) }
    } else {
      none
    }

    run(edit kitchen, 40, hand: hand)
  }

  run(edit kitchen, 60)
  if card(kitchen, 0).stopwatch is :running(_) {
    run_until(edit kitchen, now => is_stopped(now, 0))
  }

  expect kitchen.notebook_entries()[0] == raced
}
