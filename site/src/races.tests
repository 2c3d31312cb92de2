// How recipes compare. Single runs vary, so most of these take the average of several.
import ./cook { card_says, run }
import ./jar { Jar }
import ./kitchen { Kitchen }
import ./recipe { Recipe, Spoons }
import ./rules/pace { steps_per_second }

const runs = 3

// How many seconds a recipe with four spoonfuls of vinegar stays blended, by the jar's own clock.
fn average_time(oil: Spoons, mustard: Spoons) -> F64 {
  recipe = Recipe { oil, vinegar: 4, mustard }
  times = List.filled_by(runs, seed => steps_blended(Jar(recipe, u32(seed))))
  F64(times.sum()) / (runs * steps_per_second)
}

fn steps_blended(take jar: Jar) -> Int {
  jar.start_whisking()
  for _ in 0..300 * steps_per_second {
    jar.step(none)
    if jar.stopwatch is :stopped(time) { return time }
  }

  panic("it has no final time after five minutes")
}

test "each larger dose of mustard keeps a dressing blended much longer, but not forever" {
  set_time_limit(20m)
  times = [0, 1, 2, 4].map(mustard => average_time(4, mustard))
  for k in 1..times.size { expect times[k] > 1.4 * times[k - 1] }

  // These are the times that README.md gives.
  expect 9 < times[0] < 15 and 60 < times[3] < 150
}

test "one spoonful of mustard does less for a dressing, the more oil it has" {
  set_time_limit(20m)

  // More oil separates sooner anyway, so each is measured against its own time with no mustard.
  gains = [2, 4, 6].map(oil => average_time(oil, 1) / average_time(oil, 0))
  for k in 1..gains.size { expect gains[k - 1] > 1.25 * gains[k] }
}

test "a spoonful coats about as much edge however much oil there is, and so a smaller share" {
  set_time_limit(2m)
  oil = each(2, 4, 6)
  var jar = Jar(Recipe { oil, vinegar: 4, mustard: 1 }, 1)
  jar.start_whisking()
  for _ in 0..7 * steps_per_second { jar.step(none) }
  expect 1200 < jar.mix.coats.sum(coat => Int(coat)) <= 1600
  expect 0.4 < jar.census.total_coverage() * F64(oil) < 0.7
}

test "the opening race is finished in the order of the jars' mustard, with README.md's times" {
  set_time_limit(20m)
  var kitchen = Kitchen()
  recipes = [0, 1, 2, 4].map(mustard => Recipe { oil: 4, vinegar: 4, mustard })
  expect kitchen.readings().map(reading => reading.recipe) == recipes

  kitchen.obey(:whisk_all)
  for _ in 0..65 * steps_per_second {
    kitchen.step(none)
    expect not kitchen.readings().any(reading => reading.is_custom)
  }

  expect kitchen.notebook_entries().map(entry => entry.recipe) == recipes[..3]
  expect kitchen.notebook_entries().all(entry => entry.tries == 1 and entry.kind == :standard)
  expect kitchen.readings()[3].stopwatch is :running(_)

  run(edit kitchen, 95 * steps_per_second)
  for jar, time in ["0:13", "0:19", "0:43", "2:28"] {
    expect card_says(kitchen, jar) == "Separated after, {time}"
  }

  expect kitchen.notebook_entries().map(entry => entry.recipe) == recipes
  expect kitchen.notebook_entries().map(entry => entry.latest) == [811, 1140, 2633, 8932]
  expect kitchen.notebook_entries().all(entry => entry.tries == 1 and entry.kind == :standard)
}
