// The measurements of a jar, which its card shows.
import ./jar { Jar }
import ./recipe { Recipe }
import ./rules/stopwatch { Stopwatch }

// `sizes` has the droplets from the largest down.
pub data Reading {
  recipe: Recipe,
  stopwatch: Stopwatch,
  is_separated: Bool,
  sizes: List<u16>,
  coverage: F64,
}

pub fn Reading.of(jar: Jar) -> Reading {
  Reading {
    recipe: jar.recipe,
    stopwatch: jar.stopwatch,
    is_separated: jar.census.is_separated(),
    sizes: jar.census.sizes.sorted().reversed(),
    coverage: jar.census.total_coverage(),
  }
}
