import shading { vec2 }
import ./rules/samples { counted }
import ./whisk { routine_length }

fn whisked(recipe: Recipe, seed: u32 = 1) -> Jar {
  var jar = Jar(recipe, seed)
  jar.start_whisking()
  for _ in 0..routine_length { jar.step(none) }
  jar
}

// This is none if the dressing is still blended at the limit.
fn seconds_to_separate(edit jar: Jar, limit: Int) -> Int? {
  for second in 0..limit {
    if jar.census.is_separated() { return second }
    for _ in 0..steps_per_second { jar.step(none) }
  }

  none
}

test "whisking breaks two layers into droplets, and loses nothing" {
  recipe = Recipe { oil: 4, vinegar: 3, mustard: 2 }
  expect Jar(recipe, 1).census.sizes == [4224]
  jar = whisked(recipe)
  expect jar.census.sizes.size > 100 and not jar.census.is_separated()
  expect counted(jar.mix) == dressing.Amounts { oil: 4224, vinegar: 3168, mustard: 3200 }
}

test "a plain dressing soon separates, and one with mustard doesn't" {
  set_time_limit(120s)
  var plain = whisked(Recipe { oil: 4, vinegar: 4, mustard: 0 })
  var sharp = whisked(Recipe { oil: 4, vinegar: 4, mustard: 4 })
  expect seconds_to_separate(edit plain, 25) is some(4..=24)
  expect seconds_to_separate(edit sharp, 40) is none
}

test "a jar that has nothing to blend isn't timed" {
  (oil, vinegar_spoons) = each((0, 0), (0, 2), (2, 0))
  expect whisked(Recipe { oil, vinegar: vinegar_spoons, mustard: 0 }).stopwatch == :unset
}

test "one spoonful is all in the jar within two seconds, and the stream then ends" {
  (ingredient, expected) = each(
    (Ingredient.oil, dressing.Amounts { oil: 2112, vinegar: 1056 }),
    (Ingredient.vinegar, dressing.Amounts { oil: 1056, vinegar: 2112 }),
    (Ingredient.mustard, dressing.Amounts { oil: 1056, vinegar: 1056, mustard: 1600 }),
  )

  var jar = Jar(Recipe { oil: 1, vinegar: 1, mustard: 0 }, 1)
  jar.add_spoonful(ingredient)
  run(edit jar, 2 * steps_per_second)
  expect counted(jar.mix) == expected and jar.stream is none
}

test "the sizes trail a spoonful of oil by up to 90 cells, and then catch up" {
  var jar = Jar(Recipe { oil: 4, vinegar: 4, mustard: 0 }, 1), missed = List<Int>()
  jar.add_spoonful(:oil)
  for _ in 0..90 {
    run(edit jar, 1)
    missed.push(counted(jar.mix).oil - jar.census.sizes.sum(size => Int(size)))
  }

  expect missed.max() == 90 and missed.last() == 0
}

test "a hand holds the clock at zero only while it moves the whisk in the dressing" {
  var jar = whisked(Recipe { oil: 2, vinegar: 2, mustard: 2 })
  expect jar.stopwatch == :running(0)

  // It's held still in the liquid, which is 48 cells deep.
  for _ in 0..30 { jar.step(vec2(44, 30)) }
  expect jar.stopwatch is :running(15..=29)

  // It's lifted out, and then waved about in the air.
  for _ in 0..30 { jar.step(vec2(44, 100)) }
  :running(time) = jar.stopwatch else panic("the clock isn't running")
  for k in 0..30 { jar.step(vec2(F32(20 + k % 2 * 40), 100)) }
  expect jar.stopwatch == :running(time + 30)

  for k in 0..30 { jar.step(vec2(F32(20 + k % 2 * 40), 30)) }
  expect jar.stopwatch == :running(0)
}

test "a quick whisk is timed, though the oil only breaks up after the whisk has left" {
  var jar = Jar(Recipe { oil: 4, vinegar: 4, mustard: 4 }, 1)
  for k in 0..30 {
    jar.step(vec2(44 + 28 * (F32(k) / 6).cos(), 55 + 28 * (F32(k) / 6).sin()))
  }

  while jar.is_whisked() { jar.step(none) }
  expect jar.census.is_separated()

  run(edit jar, 2 * steps_per_second)
  expect not jar.census.is_separated()
  expect jar.stopwatch is :running(60..=119)
}

test "a brief stir that takes over a second to blend a jar starts its clock then, as Custom" {
  var jar = Jar(Recipe { oil: 4, vinegar: 4, mustard: 4 }, 648)
  for k in 0..28 {
    jar.step(vec2(44 + 28 * (F32(k) / 6).cos(), jar.depth() * 0.55 + 28 * (F32(k) / 6).sin()))
  }

  while jar.is_whisked() { jar.step(none) }
  run(edit jar, 75)
  expect jar.stopwatch.time() is none
  run(edit jar, 1)
  expect jar.stopwatch == :running(0) and jar.whisking.last == :custom
}

test "oil that's poured into an empty jar is one droplet" {
  var jar = Jar(Recipe { oil: 0, vinegar: 0, mustard: 0 }, 0)
  jar.add_spoonful(:oil)
  run(edit jar, 42)
  expect jar.census.sizes.size == 1
}

// A jar's seed is also its age, and at 86,132,038 steps the current's phase rounds up to 1.
test "a jar that has stood for 16 days carries on" {
  var jar = Jar(Recipe { oil: 1, vinegar: 1, mustard: 0 }, 86_132_030)
  run(edit jar, 20)
  expect counted(jar.mix) == jar.recipe.amounts() and jar.census.is_separated()
}

type Act = add(Ingredient) | take_out(Ingredient) | whisk | hold(x: i8, y: i8) | rest
type Acts = List<Act> where it.size <= 8

// The kitchen steps a jar in the same way.
fn run(edit jar: Jar, steps: Int, hand: Vec2? = none) {
  for _ in 0..steps {
    jar.pour()
    jar.step(hand)
  }
}

fn perform(edit jar: Jar, act: Act) {
  if act is :add(ingredient) { jar.add_spoonful(ingredient) }
  if act is :take_out(ingredient) { jar.take_spoonful(ingredient) }
  if act is :whisk { jar.start_whisking() }
  run(edit jar, 20, hand: if act is :hold(x, y) { vec2(F32(x), F32(y)) } else { none })
}

test "whatever a cook does to an empty jar, its spoonfuls arrive and lie level" (
  acts: Acts,
  seed: u32,
) {
  set_time_limit(10m)
  var jar = Jar(Recipe { oil: 0, vinegar: 0, mustard: 0 }, seed)
  for act in acts { perform(edit jar, act) }

  for _ in 0..2 * acts.size * steps_per_second {
    if jar.mix.amounts != jar.recipe.amounts() { run(edit jar, 1) }
  }

  expect counted(jar.mix) == jar.recipe.amounts()
  for k in 0..jar.mix.amounts.liquid() { expect jar.mix.has_liquid(grid.nth_place(k)) }
}

test "without vinegar, oil has no borders for a whisk to tear or mustard to coat" (
  acts: Acts,
  seed: u32,
) {
  set_time_limit(10m)
  var jar = Jar(Recipe { oil: 0, vinegar: 0, mustard: 0 }, seed)
  jar.add_spoonful(:oil)
  for act in acts.filter(one => one != :add(:vinegar)) {
    perform(edit jar, act)
    expect jar.census.sizes.size <= 1 and jar.mix.coats.all(coat => coat == 0)
  }
}

// A click is a plus or a minus, and then a wait of up to a second.
type Clicks = List<(Bool, Ingredient, u8)> where it.size <= 12

test "quick pluses and minuses in a whisked jar leave exactly its recipe, lying level" (
  clicks: Clicks,
  seed: u32,
) {
  set_time_limit(20m)
  var jar = Jar(Recipe { oil: 1, vinegar: 1, mustard: 1 }, seed)
  jar.start_whisking()
  for (is_plus, ingredient, steps) in clicks {
    if is_plus { jar.add_spoonful(ingredient) } else { jar.take_spoonful(ingredient) }
    expect counted(jar.mix).fit_in(jar.recipe.amounts())
    run(edit jar, steps % 4 * 20)
  }

  for _ in 0..2 * clicks.size * steps_per_second {
    if jar.mix.amounts != jar.recipe.amounts() { run(edit jar, 1) }
  }

  expect counted(jar.mix) == jar.recipe.amounts() and jar.stream is none
  for k in 0..jar.mix.amounts.liquid() { expect jar.mix.has_liquid(grid.nth_place(k)) }
}
