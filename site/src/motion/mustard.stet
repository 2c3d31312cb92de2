// Mustard wanders through the vinegar until it meets a border that has room, and then spreads along
// that border.
import ./dice { Dice }
import ../rules/dressing { Dressing, vinegar }
import ../rules/grid { Place, cell_count }

// Visiting cells in order would sweep the mustard one way, so the visits leap about by this prime.
const leap = 3571

expect cell_count % leap != 0

pub fn spread(edit mix: Dressing, edit dice: Dice) {
  claim mix.amounts == old mix.amounts

  var at: Place = dice.below(cell_count)
  for _ in 0..cell_count {
    at = (at + leap) % cell_count
    if mix.coats[at] == 0 and mix.loose[at] == 0 { continue }

    neighbor: Place = at + grid.around[dice.below(8)]
    if mix.contents[at] == vinegar {
      wander(edit mix, at, neighbor)
    } else if mix.is_border(at) {
      creep(edit mix, at, neighbor)
    } else {
      resurface(edit mix, at, edit dice)
    }
  }
}

fn wander(edit mix: Dressing, at: Place, neighbor: Place) {
  claim mix.amounts == old mix.amounts

  if mix.contents[neighbor] == vinegar {
    mix.move_grains(at, neighbor, larger_half(mix.loose[at]))
  } else if mix.is_border(neighbor) {
    mix.coat(neighbor, at)
  }
}

// A border passes on what it has no room for, and shares its coat with a barer stretch beside it.
fn creep(edit mix: Dressing, at: Place, neighbor: Place) {
  claim mix.amounts == old mix.amounts

  if mix.loose[at] > 0 {
    mix.coat(at, at)
    if mix.contents[neighbor] == vinegar or mix.is_border(neighbor) {
      mix.move_grains(at, neighbor, mix.loose[at])
    }
  } else if mix.contents[neighbor] == mix.contents[at]
      and mix.coats[neighbor] < mix.coats[at]
      and mix.is_border(neighbor) {
    mix.shed(at, 1)
    mix.coat(neighbor, at)
  }
}

// Mustard that has ended up inside a droplet comes loose, and makes for a border. If there's none
// beside it, it slowly sinks.
fn resurface(edit mix: Dressing, at: Place, edit dice: Dice) {
  claim mix.amounts == old mix.amounts

  mix.shed(at, mix.coats[at])
  first = dice.below(8)
  for turn in first..first + 8 {
    neighbor: Place = at + grid.around[turn % 8]
    if mix.is_border(neighbor) { return mix.move_grains(at, neighbor, mix.loose[at]) }
  }

  to: Place = at + (if dice.chance(0.4) { grid.down } else { grid.around[first] })
  if mix.has_liquid(to) { mix.move_grains(at, to, larger_half(mix.loose[at])) }
}

fn larger_half(grains: u16) -> u16 { grains - grains / 2 }
