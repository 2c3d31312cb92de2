// How the page puts a jar's measurements into words.
import ../jar { steps_per_second }
import ../reading { Reading }
import ../rules/separation

pub fn minutes_and_seconds(steps: Int) -> Text {
  seconds = steps / steps_per_second
  "{seconds / 60}:{(seconds % 60).zero_pad(2)}"
}

expect minutes_and_seconds(59) == "0:00"
expect minutes_and_seconds(65 * 60) == "1:05"

pub fn verdict(reading: Reading) -> Text {
  spec is_dressing = reading.sizes.size > 0 and reading.recipe.vinegar > 0
  spec says_separated = result == "Separated" or result == "Separated after"

  // Once a jar has both liquids, the sizes alone choose between the two words.
  claim says_separated == (is_dressing and separation.is_separated(reading.sizes))
  claim (result == "Blended") == (is_dressing and not separation.is_separated(reading.sizes))
  claim (result == "Separated after")
    == (says_separated and reading.stopwatch is :stopped(_) | :stirred(some(_)))

  (has_oil, has_vinegar) = (not reading.sizes.is_empty(), reading.recipe.vinegar > 0)
  if not has_vinegar {
    return if has_oil { "Needs vinegar" } else { "Empty" }
  }

  if not has_oil { return "Needs oil" }
  if not reading.is_separated() { return "Blended" }
  if reading.stopwatch.final_time() is not none { "Separated after" } else { "Separated" }
}

pub fn clock(reading: Reading) -> Text {
  reading.stopwatch.time().map(steps => minutes_and_seconds(steps)) else "not timed"
}
