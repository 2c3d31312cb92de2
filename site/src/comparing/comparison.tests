// Rounds, with made-up clocks in place of jars.
import ./plan { Choice, Length }
import ./round_result { RoundResult }
import ../rules/stopwatch { Stopwatch }

// Jars 2 and 4 take part.
fn two_jars(length: Length = :short) -> Comparison {
  choices = List.filled_by(jar_count, jar => Choice {
    recipe: Recipe { oil: 1, vinegar: 1, mustard: jar },
    is_in: jar % 2 == 1,
  })

  Comparison(Plan { choices, length })
}

fn resting(stopwatch: Stopwatch) -> Glance {
  Glance { stopwatch, final_kind: :standard, has_had_routine: true }
}

fn show(edit comparison: Comparison, first: Glance, second: Glance, steps: Int = 1) {
  idle = resting(:running(1))
  for _ in 0..steps { comparison.step([idle, first, idle, second], false) }
}

fn results(comparison: Comparison) -> List<List<RoundResult>> {
  comparison.report().table.map(series => series.results)
}

// How many steps pass before the one in which the next round begins.
fn wait_for_round(edit comparison: Comparison, studied: Int = 0) -> Int {
  for step in 0..9999 {
    is_studied = 100 <= step < 100 + studied
    if comparison.begin_next_round_if_due(is_studied) { return step }
    comparison.step(List.filled(jar_count, resting(:stopped(1))), is_studied)
  }

  -1
}

test "each round gives each recipe one result, three seconds apart, until the last ends it" {
  (length, rounds) = each((Length.short, 3), (Length.long, 5))
  var comparison = two_jars(length: length)
  for round in 1..=rounds {
    expect comparison.report().taking_part == [false, true, false, true]
    show(edit comparison, resting(:stopped(round)), resting(:running(5)), steps: 400)
    expect comparison.report().round == round and results(comparison)[0].size == round - 1
    show(edit comparison, resting(:stopped(round)), resting(:stopped(100 + round)))
    expect comparison.report().round == if round < rounds { some(round) } else { none }
    expect wait_for_round(edit comparison) == if round < rounds { 180 } else { -1 }
  }

  expect comparison.report().taking_part == [false, false, false, false]
  expect results(comparison)
    == [1, 101].map(first => List.filled_by(rounds, k => RoundResult.separated(first + k)))
}

test "studying holds back the next round, and its three seconds then start afresh" {
  studied = each(1, 1800)
  var comparison = two_jars()
  show(edit comparison, resting(:stopped(9)), resting(:stopped(9)))
  expect wait_for_round(edit comparison, studied: studied) == 100 + studied + 180
}

test "a clock that reaches 3:00 is over 3:00 for good, and one that stops just short isn't" {
  var comparison = two_jars()
  show(edit comparison, resting(:running(10_799)), resting(:running(10_798)))
  show(edit comparison, resting(:running(10_800)), resting(:running(10_799)))
  expect results(comparison) == [[], []]
  show(edit comparison, resting(:stopped(10_800)), resting(:stopped(10_799)))
  expect results(comparison) == [[:out_of_time], [:separated(10_799)]]
}

test "a jar is unblended three seconds after its routine, unless it has blended by then" {
  var comparison = two_jars()
  whisked = Glance { ..resting(:stirred(none, 0)), has_had_routine: false }
  show(edit comparison, whisked, whisked, steps: 400)

  // The routine ends in the first of these steps.
  show(edit comparison, resting(:stirred(none, 0)), resting(:stirred(none, 0)), steps: 180)
  show(edit comparison, resting(:stirred(none, 0)), resting(:running(0)))
  show(edit comparison, resting(:running(0)), resting(:running(1)), steps: 50)
  show(edit comparison, resting(:stopped(49)), resting(:stopped(50)))
  expect results(comparison) == [[:unblended], [:separated(50)]]
}

// No real clock does this, but a comparison doesn't rely on that.
test "a clock that stops partway through the routine gives no result" {
  var comparison = two_jars()
  early = Glance { stopwatch: :stopped(1), final_kind: :custom, has_had_routine: false }
  show(edit comparison, early, early)
  show(edit comparison, resting(:stopped(700)), resting(:stirred(1, 0)), steps: 181)
  expect results(comparison) == [[:separated(700)], [:unblended]]
}

test "Stop keeps the finished rounds, and an unfinished one counts for nobody" {
  var comparison = two_jars()
  show(edit comparison, resting(:stopped(7)), resting(:stopped(8)))
  if each(false, true) {
    _ = wait_for_round(edit comparison)
    show(edit comparison, resting(:stopped(9)), resting(:running(9)))
  }

  comparison.stop()
  expect wait_for_round(edit comparison) == -1 and comparison.report().round is none
  expect results(comparison) == [[:separated(7)], [:separated(8)]]
}
