// Judges recipes by their results. This sees nothing of the jars or the notebook.
import ./outcome { Outcome }
import ../recipe { Recipe }

const least_rounds = 3

// A recipe's result from each finished round, in order.
pub data Series { recipe: Recipe, outcomes: List<Outcome> }

pub type Verdict = too_few_rounds | lasts_longest(Recipe) | too_close(List<Recipe>)

// The middle result, or the shorter of the middle two.
pub fn Series.typical(self) -> Outcome? {
  if @outcomes.is_empty() { return none }
  @outcomes.sorted_by(one => one.seconds())[(@outcomes.size - 1) / 2]
}

fn Series.beats(self, other: Series) -> Bool {
  longer = @outcomes.sum(own => other.outcomes.count(theirs => own.seconds() > theirs.seconds()))
  6 * longer >= 5 * @outcomes.size * other.outcomes.size
}

pub fn Verdict.of(table: [Series]) -> Verdict {
  if table.any(series => series.outcomes.size < least_rounds) { return :too_few_rounds }
  unbeaten = table.filter(series => not table.any(other => other.beats(series)))
  if unbeaten is [only] { return :lasts_longest(only.recipe) }
  :too_close(unbeaten.map(series => series.recipe))
}
