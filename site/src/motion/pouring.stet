// A stream that falls into the middle of a jar, and brings it up to its recipe.
import shading { vec2 }
import ./current { Stir }
import ./dice { Dice }
import ../recipe { Ingredient }
import ../rules/census { fresh_droplet }
import ../rules/dressing { Amounts, Dressing, is_oil, vinegar }
import ../rules/grid

pub const column = grid.columns / 2

const half_width = 3
const deepest_plunge = 14
const fall_per_step = 12.0

// The cells or grains that land in each step.
pub const rate = 18

// `head` and `tail` are the heights of its ends.
pub data Stream { ingredient: Ingredient, head: F32 = 330, tail: F32 = 600 }

// A stream of the first thing that the jar lacks.
pub fn next_stream(held: Amounts, wanted: Amounts) -> Stream? {
  Stream { ingredient: try Ingredient.all.first_where(one => lacking(held, wanted, one) > 0) }
}

pub fn lacking(held: Amounts, wanted: Amounts, ingredient: Ingredient) -> Int {
  match ingredient {
    :oil => wanted.oil - held.oil
    :vinegar => wanted.vinegar - held.vinegar
    :mustard => wanted.mustard - held.mustard
  }
}

// The stream a step later, with this much still to come. Its tail lands with the last of that.
pub fn Stream.fallen(self, depth: F32, to_come: Int) -> Stream? {
  if to_come <= 0 { return none }
  head = max(@head - fall_per_step, depth - 1)
  Stream { ..self, head, tail: depth + F32(to_come) / rate * fall_per_step }
}

// The push that a stream gives to the liquid that it lands in.
pub fn plunge(depth: F32) -> Stir {
  Stir { at: vec2(column, depth - 10), radius: 8, velocity: vec2(0, -0.8) }
}

// Adds one step's worth of an ingredient.
pub fn land(edit mix: Dressing, ingredient: Ingredient, wanted: Amounts, edit dice: Dice) {
  claim if (old mix.amounts).fit_in(wanted) { mix.amounts.fit_in(wanted) }
  claim (old mix.amounts).fit_in(mix.amounts)

  // What lands is the ingredient that was poured, and nothing else.
  claim every one: Ingredient {
    owed = lacking(old mix.amounts, wanted, one)
    lacking(mix.amounts, wanted, one)
      == if one == ingredient and owed > 0 { max(owed - rate, 0) } else { owed }
  }

  for landed in 0..rate {
    invariant every one: Ingredient {
      lacking(old mix.amounts, mix.amounts, one) == if one == ingredient { landed } else { 0 }
    }

    invariant landed == 0 or lacking(mix.amounts, wanted, ingredient) >= 0

    if lacking(mix.amounts, wanted, ingredient) <= 0 { return }
    x = column - half_width + Int(dice.below(2 * half_width))
    y = max(mix.amounts.liquid() / grid.columns - 1 - Int(dice.below(deepest_plunge)), 0)
    match ingredient {
      :mustard => mix.add_grain(grid.place(x, y))
      :vinegar => add_cell(edit mix, vinegar, x, y)
      :oil => add_cell(edit mix, droplet_for(mix, x, y), x, y)
    }
  }
}

// Oil becomes part of any oil that it lands in. Until the first row has reached that place, it
// lands beside the row's last cell.
fn droplet_for(mix: Dressing, x: grid.Column, y: grid.Row) -> dressing.Content {
  content = mix.contents[min(grid.place(x, y), grid.nth_place(mix.amounts.liquid()) + grid.left)]
  if is_oil(content) { content } else { fresh_droplet(0) }
}

// A new cell takes the first free place, which keeps the surface level. It then swaps its way to
// where the stream has plunged.
fn add_cell(edit mix: Dressing, liquid: dressing.Content, x: grid.Column, y: grid.Row) {
  free = grid.nth_place(mix.amounts.liquid())
  mix.add_liquid(free, liquid)
  if grid.row_of(free) == 0 { return }

  (below, turn) = (free + grid.down, grid.place(x, grid.row_of(free) - 1))
  mix.swap(free, below)
  mix.slide(below, turn, if turn < below { grid.left } else { grid.right })
  mix.slide(turn, grid.place(x, y), grid.down)
}
