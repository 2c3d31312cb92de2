// Judges recipes by their results. This sees nothing of the jars or the notebook.
import ./outcome { Outcome }
import ../recipe { Recipe }

const least_rounds = 3

// A recipe's result from each finished round, in order.
pub data Series { recipe: Recipe, outcomes: List<Outcome> }

pub type Verdict = too_few_rounds | lasts_longest(Recipe) | too_close(List<Recipe>)

// The middle result, or the shorter of the middle two.
pub fn Series.typical(self) -> Outcome? {
  claim (result is none) == @outcomes.is_empty()
  claim if result is some(middle) {
    @outcomes.has(middle)
      and 2 * @outcomes.count(one => one.seconds() < middle.seconds()) < @outcomes.size
      and 2 * @outcomes.count(one => one.seconds() > middle.seconds()) <= @outcomes.size
  }

  if @outcomes.is_empty() { return none }
  @outcomes.sorted_by(one => one.seconds())[(@outcomes.size - 1) / 2]
}

// It's longer in at least five sixths of the pairs, and a tie counts for neither.
spec fn outlasts(winner: Series, loser: Series) -> Bool {
  wins = winner.outcomes.sum(won => loser.outcomes.count(lost => lost.seconds() < won.seconds()))
  6 * wins >= 5 * winner.outcomes.size * loser.outcomes.size
}

fn Series.beats(self, other: Series) -> Bool {
  claim result == outlasts(self, other)

  longer = @outcomes.sum(own => other.outcomes.count(theirs => own.seconds() > theirs.seconds()))
  6 * longer >= 5 * @outcomes.size * other.outcomes.size
}

// A recipe is only ever beaten by one whose typical result is longer. So recipes can't beat each
// other in a ring, and one that looks best in the table is never called a loser.
pub proof fn winner_looks_longer(winner: Series, loser: Series) {
  require 3 <= winner.outcomes.size <= 5 and loser.outcomes.size == winner.outcomes.size
  require outlasts(winner, loser)
  claim (winner.typical()?.seconds() else 0) > (loser.typical()?.seconds() else 0)

  // Otherwise its shorter half would gain nothing on the loser's longer half, which is a quarter of
  // the pairs.
  (own, theirs) = (winner.outcomes, loser.outcomes)
  (middle, their_middle) = (winner.typical()?.seconds() else 0, loser.typical()?.seconds() else 0)
  if middle <= their_middle {
    pairs_not_won(own, theirs, middle, their_middle)
    shorter = own.count(one => one.seconds() <= middle)
    longer = theirs.count(one => one.seconds() >= their_middle)
    prove 2 * shorter >= own.size and 2 * longer >= own.size
    prove 4 * shorter * longer >= own.size * own.size
  }
}

proof fn pairs_not_won(own: [Outcome], theirs: [Outcome], low: Int, high: Int) {
  require low <= high
  claim own.sum(won => theirs.count(lost => lost.seconds() < won.seconds()))
      + own.count(one => one.seconds() <= low) * theirs.count(one => one.seconds() >= high)
    <= own.size * theirs.size

  if own.size > 0 { pairs_not_won(own[1..], theirs, low, high) }
}

pub fn Verdict.of(table: [Series]) -> Verdict {
  spec left = table.filter(series => not table.any(other => outlasts(other, series)))

  claim (result == :too_few_rounds) == any series in table { series.outcomes.size < 3 }
  claim if result is :lasts_longest(recipe) { left.size == 1 and left[0].recipe == recipe }
  claim if result is :too_close(recipes) {
    left.size != 1 and recipes == left.map(one => one.recipe)
  }

  if table.any(series => series.outcomes.size < least_rounds) { return :too_few_rounds }
  unbeaten = table.filter(series => not table.any(other => other.beats(series)))
  if unbeaten is [only] { return :lasts_longest(only.recipe) }
  :too_close(unbeaten.map(series => series.recipe))
}
