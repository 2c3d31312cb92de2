// How the page puts a jar's measurements, and a comparison, into words.
import ../comparing/comparison { Report }
import ../comparing/plan { Objection }
import ../comparing/round_result { RoundResult }
import ../comparing/verdict { Verdict }
import ../reading { Reading }
import ../recipe { Recipe }
import ../rules/pace { steps_per_second }
import ../rules/separation

pub fn minutes_and_seconds(steps: Int) -> Text {
  seconds = steps / steps_per_second
  "{seconds / 60}:{(seconds % 60).zero_pad(2)}"
}

expect minutes_and_seconds(59) == "0:00"
expect minutes_and_seconds(65 * 60) == "1:05"

// The words beside a card's clock.
pub fn heading(reading: Reading) -> Text {
  spec is_dressing = reading.sizes.size > 0 and reading.recipe.vinegar > 0
  spec says_separated = result == "Separated" or result == "Separated after"

  // Once a jar has both liquids, the sizes alone choose between the two words.
  claim says_separated == (is_dressing and separation.is_separated(reading.sizes))
  claim (result == "Blended") == (is_dressing and not separation.is_separated(reading.sizes))
  claim (result == "Separated after")
    == (says_separated and reading.stopwatch is :stopped(_) | :stirred(some(_), _))

  (has_oil, has_vinegar) = (not reading.sizes.is_empty(), reading.recipe.vinegar > 0)
  if not has_vinegar {
    return if has_oil { "Needs vinegar" } else { "Empty" }
  }

  if not has_oil { return "Needs oil" }
  if not reading.is_separated() { return "Blended" }
  if reading.stopwatch.final_time() is not none { "Separated after" } else { "Separated" }
}

pub fn clock(reading: Reading) -> Text {
  reading.stopwatch.time().map(steps => minutes_and_seconds(steps)) else "not timed"
}

// A line never breaks between an amount and its ingredient.
pub fn amounts(recipe: Recipe) -> Text {
  "{recipe.oil}\u{a0}oil, {recipe.vinegar}\u{a0}vinegar, {recipe.mustard}\u{a0}mustard"
}

pub fn result_of(round_result: RoundResult) -> Text {
  time = minutes_and_seconds(round_result.seconds() * steps_per_second)
  if round_result == :out_of_time { "over {time}" } else { time }
}

pub fn refusal(objection: Objection) -> Text {
  match objection {
    :too_few_jars => "Choose at least two jars."
    :needs_oil(jar) => "Jar {jar + 1} needs oil. Add some, or leave it out."
    :needs_vinegar(jar) => "Jar {jar + 1} needs vinegar. Add some, or leave it out."
    :alike(first, second) =>
      "Jars {first + 1} and {second + 1} are alike. Change one, or leave it out."
  }
}

// Part of a sentence. The page sets a recipe apart from the words around it.
pub type Phrase = words(Text) | recipe(Recipe)

// The round that a comparison has reached, and afterward its verdict.
pub fn standing(report: Report) -> List<Phrase> {
  if report.round is some(round) { return [:words("Round {round} of {report.rounds}")] }
  match Verdict.of(report.table) {
    :too_few_rounds => [:words("No verdict: stopped before three rounds were finished")]
    :lasts_longest(recipe) => [:recipe(recipe), :words(" lasts longest")]
    :too_close(recipes) => {
      var phrases = List<Phrase>()
      for k, recipe in recipes {
        phrases.push(:words(if k == 0 { "Too close to call between " } else { " and " }))
        phrases.push(:recipe(recipe))
      }

      phrases
    }
  }
}
