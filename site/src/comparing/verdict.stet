// Judges recipes by their results. This sees nothing of the jars or the notebook.
import ./round_result { RoundResult }
import ../recipe { Recipe }

const least_rounds = 3

// A recipe's result from each finished round, in order.
pub data Series { recipe: Recipe, results: List<RoundResult> }

pub type Verdict = too_few_rounds | lasts_longest(Recipe) | too_close(List<Recipe>)

// The middle result, or the shorter of the middle two.
pub fn Series.typical(self) -> RoundResult? {
  claim (result is none) == @results.is_empty()
  claim if result is some(middle) {
    @results.has(middle)
      and 2 * @results.count(one => one.seconds() < middle.seconds()) < @results.size
      and 2 * @results.count(one => one.seconds() > middle.seconds()) <= @results.size
  }

  if @results.is_empty() { return none }
  @results.sorted_by(one => one.seconds())[(@results.size - 1) / 2]
}

// It's longer in at least five sixths of the pairs, and a tie counts for neither.
spec fn outlasts(winner: Series, loser: Series) -> Bool {
  wins = winner.results.sum(won => loser.results.count(lost => lost.seconds() < won.seconds()))
  6 * wins >= 5 * winner.results.size * loser.results.size
}

fn Series.beats(self, other: Series) -> Bool {
  claim result == outlasts(self, other)

  longer = @results.sum(own => other.results.count(theirs => own.seconds() > theirs.seconds()))
  6 * longer >= 5 * @results.size * other.results.size
}

// A recipe is only ever beaten by one whose typical result is longer. So recipes can't beat each
// other in a ring, and one that looks best in the table is never called a loser.
pub proof fn winner_looks_longer(winner: Series, loser: Series) {
  require 3 <= winner.results.size <= 5 and loser.results.size == winner.results.size
  require outlasts(winner, loser)
  claim (winner.typical()?.seconds() else 0) > (loser.typical()?.seconds() else 0)

  // Otherwise its shorter half would gain nothing on the loser's longer half, which is a quarter of
  // the pairs.
  (own, theirs) = (winner.results, loser.results)
  (middle, their_middle) = (winner.typical()?.seconds() else 0, loser.typical()?.seconds() else 0)
  if middle <= their_middle {
    pairs_not_won(own, theirs, middle, their_middle)
    shorter = own.count(one => one.seconds() <= middle)
    longer = theirs.count(one => one.seconds() >= their_middle)
    prove 2 * shorter >= own.size and 2 * longer >= own.size
    prove 4 * shorter * longer >= own.size * own.size
  }
}

proof fn pairs_not_won(own: [RoundResult], theirs: [RoundResult], low: Int, high: Int) {
  require low <= high
  claim own.sum(won => theirs.count(lost => lost.seconds() < won.seconds()))
      + own.count(one => one.seconds() <= low) * theirs.count(one => one.seconds() >= high)
    <= own.size * theirs.size

  if own.size > 0 { pairs_not_won(own[1..], theirs, low, high) }
}

pub fn Verdict.of(table: [Series]) -> Verdict {
  spec left = table.filter(series => not table.any(other => outlasts(other, series)))

  claim (result == :too_few_rounds) == any series in table { series.results.size < 3 }
  claim if result is :lasts_longest(recipe) { left.size == 1 and left[0].recipe == recipe }
  claim if result is :too_close(recipes) {
    left.size != 1 and recipes == left.map(one => one.recipe)
  }

  if table.any(series => series.results.size < least_rounds) { return :too_few_rounds }
  unbeaten = table.filter(series => not table.any(other => other.beats(series)))
  if unbeaten is [only] { return :lasts_longest(only.recipe) }
  :too_close(unbeaten.map(series => series.recipe))
}
