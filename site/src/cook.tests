// What the kitchen's tests share: setting a kitchen up, letting it run, and looking at its jars.
// Jars are counted from 0 here, as the kitchen counts them.
import shading { vec2 }
import ./kitchen { Hand, Kitchen }
import ./notebook { Entry }
import ./page/wording
import ./reading { Reading }
import ./recipe { Ingredient, Recipe }
import ./rules/dressing { vinegar }
import ./rules/grid
import ./rules/lineup { JarIndex, jar_count }
import ./rules/pace { steps_per_second }
import ./snapshot { Cell }

// ## Setting up

// A fresh kitchen in which no routine has been called. The jars that aren't kept are emptied, which
// makes a test quicker.
pub fn kitchen_with(kept: [JarIndex]) -> Kitchen {
  var kitchen = Kitchen()
  for jar in 0..jar_count {
    if not kept.has(jar) { kitchen.obey(:empty(jar)) }
  }

  kitchen
}

// The same, with the kept jars' routines called, as they are on a fresh page.
pub fn opening_race(kept: [JarIndex]) -> Kitchen {
  var kitchen = kitchen_with(kept)
  for jar in kept { kitchen.obey(:whisk(jar)) }
  kitchen
}

// Presses a plus for each spoonful. None of them has landed yet.
pub fn add_spoonfuls(edit kitchen: Kitchen, jar: JarIndex, recipe: Recipe) {
  for ingredient in Ingredient.all {
    for _ in 0..recipe.spoons(ingredient) { kitchen.obey(:add(jar, ingredient)) }
  }
}

// ## Letting it run

// The middle of a dressing of eight spoonfuls.
pub fn in_dressing(jar: JarIndex) -> Hand { Hand { jar, at: vec2(44, 48) } }

pub fn in_neck(jar: JarIndex) -> Hand { Hand { jar, at: vec2(44, 138) } }

pub fn run(edit kitchen: Kitchen, steps: Int, hand: Hand? = none, is_studied: Bool = false) {
  for _ in 0..steps { kitchen.step(hand, is_studied: is_studied) }
}

pub fn run_until(
  edit kitchen: Kitchen,
  is_done: fn(Kitchen) -> Bool,
  most_seconds: Int = 120,
  is_studied: Bool = false,
) {
  for _ in 0..most_seconds * steps_per_second {
    if is_done(kitchen) { return }
    kitchen.step(none, is_studied: is_studied)
  }

  panic("that didn't happen in {most_seconds} seconds")
}

// ## Looking

pub fn card(kitchen: Kitchen, jar: JarIndex) -> Reading { kitchen.readings()[jar] }

// Such as "Separated after, 0:13".
pub fn card_says(kitchen: Kitchen, jar: JarIndex) -> Text {
  reading = card(kitchen, jar)
  "{wording.heading(reading)}, {wording.clock(reading)}"
}

pub fn is_stopped(kitchen: Kitchen, jar: JarIndex) -> Bool {
  card(kitchen, jar).stopwatch is :stopped(_)
}

// The notebook's rows for one recipe.
pub fn rows_of(kitchen: Kitchen, recipe: Recipe) -> List<Entry> {
  kitchen.notebook_entries().filter(entry => entry.recipe == recipe)
}

pub fn cells_in(kitchen: Kitchen, jar: JarIndex) -> List<Cell> {
  kitchen.cells()[jar * grid.cell_count..(jar + 1) * grid.cell_count].map(bits => Cell { bits })
}

// A jar's cells of oil, its cells of vinegar and its grains of mustard, counted one by one.
pub fn counted_in(kitchen: Kitchen, jar: JarIndex) -> (Int, Int, F32) {
  cells = cells_in(kitchen, jar)
  (
    cells.count(cell => cell.is_oil()),
    cells.count(cell => cell.content() == vinegar),
    cells.sum(cell => cell.coat() + cell.loose()),
  )
}
