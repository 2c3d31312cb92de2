// Comparisons in a real kitchen.
import shading { vec2 }
import ./comparing/comparison { Report }
import ./comparing/plan { Choice, Length, Plan }
import ./comparing/round_result { RoundResult }
import ./comparing/verdict { Verdict }
import ./cook {
  card, cells_in, counted_in, is_stopped, kitchen_with, opening_race, rows_of, run, run_until,
}
import ./kitchen { Hand, Kitchen }
import ./notebook { Entry }
import ./page/wording
import ./recipe { Ingredient, Recipe }
import ./rules/lineup { JarIndex, jar_count }
import ./rules/pace { steps_per_second }
import ./rules/whisking { Kind }
import ./snapshot { Cell }

const oily = Recipe { oil: 6, vinegar: 2, mustard: 0 }
const sharp = Recipe { oil: 2, vinegar: 2, mustard: 1 }
const plain = Recipe { oil: 1, vinegar: 1, mustard: 0 }

// The recipes go in the first jars, and the others are left out.
fn plan_for(recipes: [Recipe], length: Length = :short) -> Plan {
  choices = List.filled_by(jar_count, jar => Choice {
    recipe: recipes.get(jar) else plain,
    is_in: jar < recipes.size,
  })

  Plan { choices, length }
}

// The comparison starts two seconds into the opening race.
fn comparing(recipes: [Recipe], kept: [JarIndex] = [0, 1]) -> Kitchen {
  var kitchen = opening_race(kept)
  run(edit kitchen, 2 * steps_per_second)
  kitchen.obey(:compare(plan_for(recipes)))
  kitchen
}

fn shown(kitchen: Kitchen) -> Report { kitchen.report() else panic("nothing has been compared") }

fn finish_comparing(edit kitchen: Kitchen) {
  run_until(edit kitchen, now => shown(now).round is none, most_seconds: 600)
}

fn results(kitchen: Kitchen, jar: JarIndex) -> List<RoundResult> {
  shown(kitchen).table[jar].results
}

fn is_at_rest(kitchen: Kitchen, jar: JarIndex) -> Bool {
  card(kitchen, jar).stopwatch is :running(10..=10_800)
}

test "each round has fresh batches, and the table agrees with the notebook" {
  set_time_limit(20m)
  var kitchen = comparing([oily, sharp], kept: [0, 1, 2]), whisked = List<List<Cell>>()
  for round in 1..=3 {
    run_until(edit kitchen, now => shown(now).round == round)
    expect kitchen.readings()[..2].all(one => one.sizes.size == 1 and one.stopwatch == :unset)
    run_until(edit kitchen, now => is_at_rest(now, 1))
    expect counted_in(kitchen, 0) == (6336, 2112, 0)
    expect counted_in(kitchen, 1) == (2112, 2112, 1600)
    expect not whisked.has(cells_in(kitchen, 1))
    whisked.push(cells_in(kitchen, 1))
  }

  finish_comparing(edit kitchen)
  expect Verdict.of(shown(kitchen).table) == :lasts_longest(sharp)
  for jar, recipe in [oily, sharp] {
    times = results(kitchen, jar).map(one => if one is :separated(time) { Int(time) } else { -1 })
    longest = times.max() else 0
    expect times.size == 3 and not times.has(-1)
    expect rows_of(kitchen, recipe)
      == [Entry { recipe, kind: :standard, tries: 3, latest: times[2], longest }]
  }

  // Of the opening race only jar 3 has a row, and its time is still on its card.
  [third] = rows_of(kitchen, Recipe { oil: 4, vinegar: 4, mustard: 2 }) else panic("it has no row")
  expect kitchen.notebook_entries().size == 3
    and third.tries == 1
    and third.latest / steps_per_second == 43
  expect card(kitchen, 2).stopwatch == :stopped(third.latest)
}

fn meddle(edit kitchen: Kitchen) {
  for jar in 0..2 {
    run(edit kitchen, 20, hand: Hand { jar, at: vec2(44, 24) })
    for ingredient in Ingredient.all { kitchen.obey(:add(jar, ingredient)) }
    kitchen.obey(:take_out(jar, :oil))
    kitchen.obey(:whisk(jar))
    kitchen.obey(:empty(jar))
  }

  kitchen.obey(:compare(plan_for([plain, oily])))
  kitchen.obey(:whisk_all)
  run(edit kitchen, 2 * steps_per_second)
  expect kitchen.snapshots()[2..].all(jar => jar.agitation > 0.5)
  expect kitchen.readings()[2..].all(jar => jar.stopwatch == :running(0))
}

test "nothing that the cook does changes the table, and Whisk all whisks the other jars" {
  set_time_limit(20m)
  var left_alone = comparing([oily, sharp]), kitchen = comparing([oily, sharp], kept: [0, 1, 2, 3])
  run(edit kitchen, 2 * steps_per_second)
  meddle(edit kitchen)
  run_until(edit kitchen, now => card(now, 1).stopwatch == :running(400))
  meddle(edit kitchen)
  for jar in 2..4 { kitchen.obey(:empty(jar)) }

  finish_comparing(edit left_alone)
  finish_comparing(edit kitchen)
  expect shown(kitchen) == shown(left_alone) and results(kitchen, 1).size == 3
}

test "after Stop the unfinished round counts for nobody, and the jars carry on" {
  set_time_limit(20m)
  var kitchen = comparing([oily, sharp])
  run_until(edit kitchen, now => shown(now).round == 2 and is_stopped(now, 0))
  :running(time) = card(kitchen, 1).stopwatch else panic("jar 2 has separated")

  kitchen.obey(:stop)
  stopped = shown(kitchen)
  expect stopped.round is none and not stopped.taking_part.has(true)
  expect stopped.table.map(series => series.results.size) == [1, 1]
  expect Verdict.of(stopped.table) == :too_few_rounds

  kitchen.step(none)
  expect card(kitchen, 1).stopwatch == :running(time + 1)
  run_until(edit kitchen, now => is_stopped(now, 1))
  expect kitchen.notebook_entries().map(row => (row.recipe, row.kind, row.tries))
    == [(oily, Kind.standard, 2), (sharp, Kind.standard, 2)]

  kitchen.obey(:add(0, :mustard))
  kitchen.obey(:empty(1))
  expect kitchen.readings()[..2].map(one => one.recipe.mustard) == [1, 0]
  expect shown(kitchen) == stopped

  // The next Start clears the table, unless it's refused.
  kitchen.obey(:compare(plan_for([plain, plain])))
  expect shown(kitchen) == stopped and card(kitchen, 0).recipe.oil == 6
  kitchen.obey(:compare(plan_for([plain, sharp, oily], length: :long)))
  expect shown(kitchen).table.map(series => series.results.size) == [0, 0, 0]
  expect shown(kitchen).round == 1 and shown(kitchen).rounds == 5
}

test "Stop after four rounds of five gives a verdict, in jars that aren't side by side" {
  set_time_limit(10m)
  mild = Recipe { ..sharp, mustard: 0 }
  left_out = Choice { recipe: plain, is_in: false }
  choices: List<Choice> = [left_out, Choice { recipe: oily }, left_out, Choice { recipe: mild }]
  var kitchen = kitchen_with([])
  kitchen.obey(:compare(Plan { choices, length: :long }))
  run_until(edit kitchen, now => shown(now).round == 5)
  expect kitchen.steps_taken() == 4240

  kitchen.obey(:stop)
  table = shown(kitchen).table
  expect table.map(series => series.results.map(wording.result_of).join(" "))
    == ["0:03 0:05 0:04 0:04", "0:07 0:10 0:05 0:08"]
  expect table.filter_map(series => series.typical()).map(wording.result_of) == ["0:04", "0:07"]

  // The tie at 0:05 leaves it 15 pairs of 16.
  expect Verdict.of(table) == :lasts_longest(mild)
  expect kitchen.notebook_entries().map(row => (row.recipe, row.kind, row.tries))
    == [(oily, Kind.standard, 4), (mild, Kind.standard, 4)]
}

test "studying holds back the next round, and the jars keep their final times" {
  set_time_limit(20m)
  var kitchen = comparing([oily, sharp])
  run_until(edit kitchen, now => is_stopped(now, 0) and is_stopped(now, 1), is_studied: true)
  clocks = kitchen.readings().map(one => one.stopwatch)

  if each(false, true) { run(edit kitchen, 30 * steps_per_second, is_studied: true) }
  run(edit kitchen, 3 * steps_per_second)
  expect shown(kitchen).round == 1 and kitchen.readings().map(one => one.stopwatch) == clocks
  kitchen.step(none)
  expect shown(kitchen).round == 2 and not is_stopped(kitchen, 0) and not is_stopped(kitchen, 1)
}

test "a recipe that outlasts every round has no final time, and its clock runs on" {
  set_time_limit(20m)
  thick = Recipe { oil: 1, vinegar: 1, mustard: 6 }
  var kitchen = comparing([thick, plain])
  finish_comparing(edit kitchen)
  expect results(kitchen, 0) == List.filled(3, :out_of_time)
  expect shown(kitchen).table[0].typical() == :out_of_time
  expect Verdict.of(shown(kitchen).table) == :lasts_longest(thick)

  expect card(kitchen, 0).stopwatch == :running(180 * steps_per_second)
  kitchen.step(none)
  expect card(kitchen, 0).stopwatch == :running(180 * steps_per_second + 1)
  expect not card(kitchen, 0).is_separated() and rows_of(kitchen, thick) == []
}

test "Start drops a spoonful that's still to come, and a whisk that's being held" {
  set_time_limit(5m)
  var kitchen = kitchen_with([0, 1])
  kitchen.obey(:add(0, :oil))
  hand = Hand { jar: 0, at: vec2(44, 20) }
  run(edit kitchen, 40, hand: hand)

  kitchen.obey(:compare(plan_for([plain, sharp])))
  run(edit kitchen, 8 * steps_per_second, hand: hand)
  expect counted_in(kitchen, 0) == (1056, 1056, 0)
  expect is_at_rest(kitchen, 0) and not card(kitchen, 0).is_custom
}

test "a routine outlives Stop, and the automatic round comes back" {
  set_time_limit(5m)
  var kitchen = comparing([plain, oily])
  run(edit kitchen, 2 * steps_per_second)
  kitchen.obey(:stop)
  run_until(edit kitchen, now => is_stopped(now, 0) and is_stopped(now, 1))
  expect kitchen.notebook_entries().map(row => row.kind) == [:standard, :standard]

  run(edit kitchen, 24 * steps_per_second)
  expect is_stopped(kitchen, 0)
  run(edit kitchen, 4 * steps_per_second)
  expect not is_stopped(kitchen, 0) and results(kitchen, 0) == []
}

// These batches waver to "separated" just as the whisk is still for a step, at a turn.
test "nothing is timed or written down until the routines' whisks have left the dressings" {
  set_time_limit(5m)
  (age, mustard) = each((2447, 3), (4667, 1))
  var kitchen = kitchen_with([])
  run(edit kitchen, age)
  kitchen.obey(:compare(plan_for([Recipe { ..plain, mustard }, plain])))

  for _ in 0..380 {
    kitchen.step(none)
    expect kitchen.notebook_entries() == []
    expect kitchen.readings()
      .all(one => not one.is_custom and one.stopwatch.time() is none | some(0))
  }
}
