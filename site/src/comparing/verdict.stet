// Judges recipes by their results. This sees nothing of the jars or the notebook.
import ./outcome { Outcome }
import ../recipe { Recipe }

const least_rounds = 3

// A recipe's result from each finished round, in order.
pub data Series { recipe: Recipe, outcomes: List<Outcome> }

pub type Verdict = too_few_rounds | lasts_longest(Recipe) | too_close(List<Recipe>)

// The middle result, or the shorter of the middle two.
pub fn Series.typical(self) -> Outcome? {
  claim (result is none) == @outcomes.is_empty()
  claim if result is some(middle) {
    @outcomes.has(middle)
      and 2 * @outcomes.count(one => one.seconds() < middle.seconds()) < @outcomes.size
      and 2 * @outcomes.count(one => one.seconds() > middle.seconds()) <= @outcomes.size
  }

  if @outcomes.is_empty() { return none }
  @outcomes.sorted_by(one => one.seconds())[(@outcomes.size - 1) / 2]
}

// It's longer in at least five sixths of the pairs, and a tie counts for neither.
spec fn outlasts(winner: Series, loser: Series) -> Bool {
  wins = winner.outcomes.sum(won => loser.outcomes.count(lost => lost.seconds() < won.seconds()))
  6 * wins >= 5 * winner.outcomes.size * loser.outcomes.size
}

fn Series.beats(self, other: Series) -> Bool {
  claim result == outlasts(self, other)

  longer = @outcomes.sum(own => other.outcomes.count(theirs => own.seconds() > theirs.seconds()))
  6 * longer >= 5 * @outcomes.size * other.outcomes.size
}

pub fn Verdict.of(table: [Series]) -> Verdict {
  spec left = table.filter(series => not table.any(other => outlasts(other, series)))

  claim (result == :too_few_rounds) == any series in table { series.outcomes.size < 3 }
  claim if result is :lasts_longest(recipe) { left.size == 1 and left[0].recipe == recipe }
  claim if result is :too_close(recipes) {
    left.size != 1 and recipes == left.map(one => one.recipe)
  }

  if table.any(series => series.outcomes.size < least_rounds) { return :too_few_rounds }
  unbeaten = table.filter(series => not table.any(other => other.beats(series)))
  if unbeaten is [only] { return :lasts_longest(only.recipe) }
  :too_close(unbeaten.map(series => series.recipe))
}
