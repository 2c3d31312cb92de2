import ../comparing/verdict { Series }
import ../recipe { Recipe, Spoons }
import ../rules/stopwatch { Stopwatch }

fn card_says(vinegar: Spoons, sizes: [u16], watch: Stopwatch) -> Text {
  shown = Reading {
    recipe: Recipe { oil: 1, vinegar, mustard: 0 },
    stopwatch: watch,
    is_custom: false,
    sizes,
    coverage: 0,
  }

  "{heading(shown)}, {clock(shown)}"
}

test card_says {
  0, [], :unset                           => "Empty, not timed"
  0, [50], :unset                         => "Needs vinegar, not timed"
  1, [], :unset                           => "Needs oil, not timed"
  1, [50], :unset                         => "Separated, not timed"
  1, [10, 10, 10, 10, 10], :running(119)  => "Blended, 0:01"
  1, [50], :stirred(none, 0)              => "Separated, not timed"
  1, [50], :stirred(3600, 0)              => "Separated after, 1:00"
  1, [30, 10, 10], :stopped(3600)         => "Separated after, 1:00"
  1, [10, 10, 10, 10, 10], :stopped(3600) => "Blended, 1:00"
}

test result_of {
  :unblended         => "0:00"
  :separated(3839)   => "1:03"
  :separated(10_799) => "2:59"
  :out_of_time       => "over 3:00"
}

fn bracketed(phrase: Phrase) -> Text {
  match phrase {
    :words(text) => text
    :recipe(recipe) => "[{amounts(recipe)}]"
  }
}

// Each recipe has 6 oil and 2 vinegar, and lasts just as long in each of three rounds.
fn announced(round: Int?, seconds: [Int]) -> Text {
  table = List.filled_by(seconds.size, mustard => Series {
    recipe: Recipe { oil: 6, vinegar: 2, mustard },
    results: List.filled(3, :separated(60 * seconds[mustard])),
  })

  phrases = standing(Report { round, rounds: 5, taking_part: [], table })
  phrases.map(bracketed).join("").replace("\u{a0}", " ")
}

expect announced(4, [9, 30]) == "Round 4 of 5"
expect announced(none, [9, 30, 20]) == "[6 oil, 2 vinegar, 1 mustard] lasts longest"

expect announced(none, [9, 30, 30])
  == "Too close to call between [6 oil, 2 vinegar, 1 mustard] and [6 oil, 2 vinegar, 2 mustard]"
