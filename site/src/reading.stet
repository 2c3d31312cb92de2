// The measurements of a jar, which its card shows.
import ./jar { Jar }
import ./recipe { Recipe }
import ./rules/separation
import ./rules/stopwatch { Stopwatch }

// `sizes` has the droplets from the largest down. `is_custom` says whether to mark the clock.
pub data Reading {
  recipe: Recipe,
  stopwatch: Stopwatch,
  is_custom: Bool,
  sizes: List<u16>,
  coverage: F64,
}

pub fn Reading.of(jar: Jar) -> Reading {
  claim result.recipe == jar.recipe and result.stopwatch == jar.stopwatch
  claim result.is_separated() == jar.census.is_separated()
  claim is_permutation(result.sizes, jar.census.sizes)
  claim every k in 1..result.sizes.size { result.sizes[k - 1] >= result.sizes[k] }

  // A final time is marked by the kind that it was written down under, for as long as it shows.
  claim if jar.stopwatch.final_time() is not none {
    result.is_custom == (jar.final_kind == :custom)
  }

  claim if jar.stopwatch is :running(_) {
    result.is_custom == (jar.whisking.last == :custom and not jar.whisking.is_on_course)
  }

  claim if jar.stopwatch.time() is none { not result.is_custom }

  is_custom = match jar.stopwatch {
    :unset | :stirred(none, _) => false
    :running(_) => jar.whisking.last == :custom and not jar.whisking.is_on_course
    :stopped(_) | :stirred(some(_), _) => jar.final_kind == :custom
  }

  Reading {
    recipe: jar.recipe,
    stopwatch: jar.stopwatch,
    is_custom,
    sizes: jar.census.sizes.sorted().reversed(),
    coverage: jar.census.total_coverage(),
  }
}

// A card's heading comes from the sizes that are drawn beside it, so the two can't disagree.
pub fn Reading.is_separated(self) -> Bool {
  claim result == separation.is_separated(@sizes)

  separation.is_separated(@sizes)
}
