// Two droplets join when the film between them bursts. The more of their borders the mustard
// covers, the less often that happens.
import ./dice { Dice }
import ../rules/census { Census, gather }
import ../rules/dressing { Content, Dressing, is_oil, vinegar }
import ../rules/grid { Place, Step }

const thickest_film = 3

// The chance that one stretch of film bursts at one try, beside a droplet of the usual size.
const bare_chance = 0.011
const coated_chance = 0.00002
const usual_size = 60.0

// A droplet with fewer cells than this is a speck, which is too small for a coat to protect.
const smallest_droplet = 9
const speck_chance = 0.2

// Tries each stretch of film once. A film needs time to drain, so few burst while `calm` is near 0,
// as it is during whisking.
pub fn burst_films(edit mix: Dressing, census: Census, calm: F64, edit dice: Dice) {
  proved require census.describes(mix)
  claim mix.amounts == old mix.amounts

  for at in 0..grid.cell_count {
    if not mix.is_border(at) { continue }
    for step in grid.sides {
      facing = across_film(mix, at, step) else continue
      if dice.chance(burst_chance(census, mix.contents[at], mix.contents[facing], calm)) {
        join(edit mix, at, facing, step)
        break
      }
    }
  }
}

// The cell of another droplet that faces this one, if there's only a film between them.
fn across_film(mix: Dressing, at: Place, step: Step) -> Place? {
  var facing: Place = at + step
  for _ in 0..thickest_film {
    if mix.contents[facing] == vinegar { facing += step }
  }

  if is_oil(mix.contents[facing]) and mix.contents[facing] != mix.contents[at] {
    facing
  } else {
    none
  }
}

// Each film is seen from both sides, and only the smaller droplet's counts.
fn burst_chance(census: Census, droplet: Content, other: Content, calm: F64) -> F64 {
  (some(size), some(other_size)) = (census.size_of(droplet), census.size_of(other))
    else panic("a droplet is missing from the census")
  if size > other_size { return 0 }
  if size < smallest_droplet { return speck_chance }

  coverage = (census.coverage_of(droplet) + census.coverage_of(other)) / 2

  // A patchy coat does little, and the last grains do the most.
  protection = coverage.pow(1.5)

  // The film beside a small droplet has less far to drain.
  calm * (usual_size / F64(size)).sqrt() * bare_chance
    * (coated_chance / bare_chance).pow(protection)
}

// The droplet reaches through the film, and then becomes part of the one that it touches.
fn join(edit mix: Dressing, at: Place, facing: Place, step: Step) {
  claim mix.amounts == old mix.amounts

  var front = at, back = at
  while mix.contents[back - step] == mix.contents[at] { back -= step }
  while front + step != facing {
    mix.slide(front + step, back, -step)
    front += step
    back += step
  }

  var seen = List.filled(grid.cell_count, false)
  for cell in gather(mix, front, edit seen) { mix.assign(cell, mix.contents[facing]) }
}
