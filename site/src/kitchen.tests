// The kitchen as a whole: pouring, Whisk all, the automatic round and the notebook.
import shading { vec2 }
import ./cook { add_spoonfuls, card_says, counted_in, is_stopped, kitchen_with, run, run_until }

// The first jar holds a fresh batch, and the others are empty.
fn kitchen_of(recipe: Recipe, seed: u32 = 1) -> Kitchen {
  var kitchen = kitchen_with([])
  kitchen.jars[0] = Jar(recipe, seed)
  kitchen
}

// The same, with a Standard time already in the notebook. This is here because it needs the
// kitchen's private fields.
pub fn kitchen_with_row(recipe: Recipe, time: Size) -> Kitchen {
  var kitchen = kitchen_of(recipe)
  kitchen.notebook.record(recipe, :standard, time)
  kitchen
}

fn final_time(kitchen: Kitchen, index: JarIndex) -> Int {
  :stopped(time) = kitchen.jars[index].stopwatch else panic("the clock hasn't stopped")
  time
}

test "spoonfuls arrive in full and in the right jar, even while it's being whisked" {
  set_time_limit(120s)
  var kitchen = kitchen_with([])
  for ingredient in [Ingredient.mustard, :vinegar, :oil, :mustard, :oil] {
    kitchen.obey(:add(2, ingredient))
  }

  kitchen.obey(:whisk_all)
  run(edit kitchen, 400)

  // The first spoonful of mustard was refused, as the jar was dry.
  expect kitchen.jars[2].recipe == Recipe { oil: 2, vinegar: 1, mustard: 1 }
  expect counted_in(kitchen, 2) == (2112, 1056, 1600)
  expect kitchen.jars.map(jar => jar.depth()) == [0, 0, 36, 0]
}

test "wild whisking spills nothing from a jar that's filled to the brim" {
  set_time_limit(120s)
  var kitchen = kitchen_of(Recipe { oil: 4, vinegar: 4, mustard: 5 }, seed: 7)
  for _ in 0..3 {
    for ingredient in Ingredient.all { kitchen.obey(:add(0, ingredient)) }
  }

  // The hand leaps about, and often leaves the jar.
  for k in 0..120 {
    at = vec2(shading.random(k), shading.random(k + 500)) * 200 - 60
    run(edit kitchen, 5, hand: Hand { jar: 0, at })
  }

  expect counted_in(kitchen, 0) == (5280, 5280, 9600)
}

test "the whisks come back to an idle kitchen, but not while a jar is being timed" {
  set_time_limit(120s)
  var kitchen = kitchen_of(Recipe { oil: 3, vinegar: 4, mustard: 3 })
  kitchen.idle_steps = patience - 60
  run(edit kitchen, 59)
  expect kitchen.jars[0].agitation == 0
  run(edit kitchen, 450)
  :running(time) = kitchen.jars[0].stopwatch else panic("the jar wasn't whisked")

  kitchen.idle_steps = patience - 1
  run(edit kitchen, 60)
  expect kitchen.jars[0].stopwatch == :running(time + 60)
}

test "a routine that ends before the pouring gives no time, and the automatic round then does" {
  set_time_limit(5m)
  recipe = Recipe { oil: 5, vinegar: 5, mustard: 0 }
  var kitchen = kitchen_with([])
  add_spoonfuls(edit kitchen, 0, recipe)
  kitchen.obey(:whisk(0))
  run(edit kitchen, 400)
  expect kitchen.jars[0].whisk.is_done(kitchen.jars[0].depth())
  run_until(edit kitchen, now => now.jars[0].stream is none and now.jars[0].depth() == 120)
  expect kitchen.steps_taken() == 639 and card_says(kitchen, 0).ends_with("not timed")

  run_until(edit kitchen, now => now.jars[0].whisk.routine_left > 0)
  expect kitchen.steps_taken() == 639 + 25 * 60 and kitchen.notebook_entries() == []
  run_until(edit kitchen, now => is_stopped(now, 0))
  expect card_says(kitchen, 0) == "Separated after, 0:10"
  expect kitchen.notebook_entries()
    == [Entry { recipe, kind: :standard, tries: 1, latest: 639, longest: 639 }]
}

test "studying holds off an automatic round, and the next is Standard and 25 seconds later" {
  set_time_limit(5m)
  var kitchen = kitchen_of(Recipe { oil: 1, vinegar: 1, mustard: 0 })
  kitchen.idle_steps = patience
  kitchen.step(none, is_studied: true)
  run(edit kitchen, 25 * steps_per_second)
  expect kitchen.jars.all(jar => jar.whisk.routine_left == 0) and kitchen.notebook_entries() == []

  kitchen.step(none)
  expect kitchen.jars.all(jar => jar.whisk.routine_left > 0)
  run_until(edit kitchen, now => is_stopped(now, 0))
  expect kitchen.notebook_entries().map(entry => entry.kind) == [:standard]
}

test "studying changes nothing in pouring, a routine or a clock" {
  set_time_limit(5m)
  var studied = kitchen_with([]), ignored = kitchen_with([])
  for order in [Order.add(0, :vinegar), :add(0, :oil), :whisk(0)] {
    studied.obey(order)
    ignored.obey(order)
  }

  for _ in 0..20 * steps_per_second {
    studied.step(none, is_studied: true)
    ignored.step(none)
    expect studied.readings() == ignored.readings()
  }

  expect studied.notebook_entries().size == 1
    and studied.notebook_entries() == ignored.notebook_entries()
}

test "the notebook has both times of a dead heat, and none from a jar that was disturbed" {
  set_time_limit(120s)
  plain = Recipe { oil: 1, vinegar: 1, mustard: 0 }
  var kitchen = Kitchen { jars: List.filled(jar_count, Jar(plain, 5)) }
  kitchen.obey(:whisk_all)
  run(edit kitchen, 450)
  expect kitchen.jars.all(jar => jar.stopwatch is :running(60..=70))

  kitchen.obey(:add(1, :oil))
  kitchen.obey(:empty(2))
  run(edit kitchen, 900)
  expect kitchen.readings().map(one => one.is_separated()) == [true, true, false, true]

  time = final_time(kitchen, 0)
  expect final_time(kitchen, 3) == time
  expect kitchen.notebook_entries()
    == [Entry { recipe: plain, kind: :standard, tries: 2, latest: time, longest: time }]
}

test "Whisk all gives equally full jars the same strokes, wherever their whisks were" {
  set_time_limit(120s)
  var kitchen = Kitchen {
    jars: List.filled_by(
      jar_count,
      k => Jar(Recipe { oil: k, vinegar: 3 - k, mustard: k }, u32(k)),
    ),
  }

  // One whisk is partway through its routine, and another has just been let go.
  kitchen.obey(:whisk(1))
  run(edit kitchen, 40, hand: Hand { jar: 2, at: vec2(20, 20) })
  expect kitchen.jars.map(jar => jar.agitation > 0) == [false, true, true, false]

  kitchen.obey(:whisk_all)
  var stirred = 0
  for _ in 0..420 {
    kitchen.step(none)
    strokes = kitchen.jars.map(jar => jar.whisk.stir(jar.depth()))
    expect strokes == List.filled(jar_count, strokes[0])
    if strokes[0] is not none { stirred += 1 }
  }

  // They last for a little over six seconds.
  expect 360 < stirred < 390
}
