import ../recipe { Recipe, Spoons }
import ../rules/stopwatch { Stopwatch }

fn heading(vinegar: Spoons, sizes: [u16], watch: Stopwatch) -> Text {
  shown = Reading {
    recipe: Recipe { oil: 1, vinegar, mustard: 0 },
    stopwatch: watch,
    is_custom: false,
    sizes,
    coverage: 0,
  }

  "{verdict(shown)}, {clock(shown)}"
}

test heading {
  0, [], :unset                           => "Empty, not timed"
  0, [50], :unset                         => "Needs vinegar, not timed"
  1, [], :unset                           => "Needs oil, not timed"
  1, [50], :unset                         => "Separated, not timed"
  1, [10, 10, 10, 10, 10], :running(119)  => "Blended, 0:01"
  1, [50], :stirred(none)                 => "Separated, not timed"
  1, [50], :stirred(3600)                 => "Separated after, 1:00"
  1, [30, 10, 10], :stopped(3600)         => "Separated after, 1:00"
  1, [10, 10, 10, 10, 10], :stopped(3600) => "Blended, 1:00"
}
