const a = Recipe { oil: 6, vinegar: 2, mustard: 0 }
const b = Recipe { oil: 6, vinegar: 2, mustard: 1 }
const c = Recipe { oil: 6, vinegar: 2, mustard: 2 }

fn timed(seconds: Int) -> RoundResult { :separated(60 * seconds) }

fn lasting(recipe: Recipe, seconds: [Int]) -> Series {
  Series { recipe, results: seconds.map(timed) }
}

fn typicals(table: [Series]) -> List<RoundResult> { table.filter_map(series => series.typical()) }

test "a recipe that's longer in 8 pairs of 9 lasts longest" {
  table = [lasting(a, [20, 31, 63]), lasting(b, [53, 65, 82])]
  expect typicals(table) == [timed(31), timed(65)]
  expect Verdict.of(table) == :lasts_longest(b)
}

test "half a second more is a tie, and 7 pairs of 9 are too close to call" {
  later = Series { recipe: b, results: [:separated(31 * 60 + 30), timed(65), timed(82)] }
  expect Verdict.of([lasting(a, [20, 31, 63]), later]) == :too_close([a, b])
}

test "a close call names only the unbeaten recipes, after five rounds or four" {
  (rounds, shortest) = each((5, 9), (4, 7))
  table = [
    lasting(a, [6, 7, 11, 16, 9][..rounds]),
    lasting(b, [53, 65, 52, 52, 52][..rounds]),
    lasting(c, [66, 25, 89, 62, 53][..rounds]),
  ]

  expect typicals(table) == [timed(shortest), timed(52), timed(62)]
  expect Verdict.of(table) == :too_close([b, c])
}

test "over 3:00 is longer than any time, and ties with itself" {
  table = [
    Series { recipe: a, results: [:out_of_time, :out_of_time, timed(170)] },
    Series { recipe: b, results: [:out_of_time, timed(100), timed(120)] },
  ]

  expect typicals(table) == [:out_of_time, timed(120)]
  expect Verdict.of(table) == :too_close([a, b])

  endless = Series { recipe: a, results: List.filled(3, :out_of_time) }
  nearly = Series { recipe: b, results: List.filled(3, :separated(10_799)) }
  expect Verdict.of([endless, nearly]) == :lasts_longest(a)
}

test "an unblended jar ties with one that separates within a second" {
  unblended = Series { recipe: a, results: List.filled(3, :unblended) }
  brief = Series { recipe: b, results: List.filled(3, :separated(59)) }
  expect Verdict.of([unblended, brief]) == :too_close([a, b])
}

test "it takes 14 pairs of 16, or 21 of 25" {
  (four, five) = (lasting(a, [1, 2, 3, 4]), lasting(a, [1, 2, 3, 4, 5]))
  expect Verdict.of([four, lasting(b, [3, 9, 9, 9])]) == :lasts_longest(b)
  expect Verdict.of([four, lasting(b, [2, 9, 9, 9])]) == :too_close([a, b])
  expect Verdict.of([five, lasting(b, [2, 9, 9, 9, 9])]) == :lasts_longest(b)
  expect Verdict.of([five, lasting(b, [1, 9, 9, 9, 9])]) == :too_close([a, b])
}

test "there's no verdict before three rounds, however wide the gap" {
  rounds = each(0..3)
  table = [lasting(a, [1, 1][..rounds]), lasting(b, [170, 170][..rounds])]
  expect Verdict.of(table) == :too_few_rounds
  expect typicals(table).size == if rounds == 0 { 0 } else { 2 }
}

type Few = Int where 0 <= it <= 5
type Rounds = List<(Few, Few, Few)> where 3 <= it.size <= 5

// Recipes could beat each other in a ring if the bar were lower, and leave nobody to name.
test "the verdict always names the recipe whose typical result is longest" (rounds: Rounds) {
  table = [
    lasting(a, rounds.map(round => round.0)),
    lasting(b, rounds.map(round => round.1 + 2)),
    lasting(c, rounds.map(round => 2 * round.2)),
  ]

  best = table.max_by(series => series.typical()?.seconds() else 0) else panic("it's empty")
  match Verdict.of(table) {
    :too_few_rounds => panic("there are three rounds")
    :lasts_longest(recipe) => expect recipe == best.recipe
    :too_close(recipes) => expect recipes.size >= 2 and recipes.has(best.recipe)
  }
}
