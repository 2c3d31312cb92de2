// The measurements of a jar, which its card shows.
import ./jar { Jar }
import ./recipe { Recipe }
import ./rules/separation
import ./rules/stopwatch { Stopwatch }

// `sizes` has the droplets from the largest down.
pub data Reading { recipe: Recipe, stopwatch: Stopwatch, sizes: List<u16>, coverage: F64 }

pub fn Reading.of(jar: Jar) -> Reading {
  claim result.recipe == jar.recipe and result.stopwatch == jar.stopwatch
  claim result.is_separated() == jar.census.is_separated()
  claim is_permutation(result.sizes, jar.census.sizes)
  claim every k in 1..result.sizes.size { result.sizes[k - 1] >= result.sizes[k] }

  Reading {
    recipe: jar.recipe,
    stopwatch: jar.stopwatch,
    sizes: jar.census.sizes.sorted().reversed(),
    coverage: jar.census.total_coverage(),
  }
}

// A card's verdict comes from the sizes that are drawn beside it, so the two can't disagree.
pub fn Reading.is_separated(self) -> Bool {
  claim result == separation.is_separated(@sizes)

  separation.is_separated(@sizes)
}
