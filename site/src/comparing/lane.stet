// One recipe's part in a comparison, and how it gets its result in a round.
import ./round_result { RoundResult, time_limit }
import ./verdict { Series }
import ../jar { Jar }
import ../recipe { Recipe }
import ../rules/pace { steps_per_second }
import ../rules/stopwatch { Stopwatch, grace }
import ../rules/whisking { Kind }

// All that a comparison sees of a jar.
pub data Glance { stopwatch: Stopwatch, final_kind: Kind, has_had_routine: Bool }

pub fn Glance.of(jar: Jar) -> Glance {
  claim result.stopwatch == jar.stopwatch and result.final_kind == jar.final_kind

  // Only the end of a whole, untouched routine makes a jar's whisking Standard.
  claim result.has_had_routine == (jar.whisking.last == :standard)

  Glance {
    stopwatch: jar.stopwatch,
    final_kind: jar.final_kind,
    has_had_routine: jar.whisking.last == :standard,
  }
}

// `this_round` is its result in this round, which only joins the series if the round is finished.
// `rested` counts the steps since this round's routine, until there's a result.
pub data Lane { series: Series, this_round: RoundResult? = none, rested: Size = 0 }

pub fn Lane.new(recipe: Recipe) -> Lane { Lane { series: Series { recipe, results: [] } } }

pub fn Lane.after_step(take self, jar: Glance) -> Lane {
  spec is_open = old @this_round is none and jar.has_had_routine

  // A result is for good, and there's none until the jar has had its whole routine.
  claim result.series == old @series
  claim if not is_open { result == old self }
  claim if is_open { result.rested == old @rested + 1 }

  // Only a Standard final time counts as separating, and only a running clock runs out of time.
  claim if is_open {
    match jar.stopwatch {
      :running(time) => result.this_round
        == if time >= 180 * 60 { some(RoundResult.out_of_time) } else { none }
      :stopped(time) if jar.final_kind == :standard =>
        result.this_round is some(:separated(kept)) and kept == time
      else => result.this_round
        == if old @rested >= 3 * 60 { some(RoundResult.unblended) } else { none }
    }
  }

  if @this_round is not none or not jar.has_had_routine { return self }
  @this_round = match jar.stopwatch {
    :running(time) => if time >= time_limit * steps_per_second { :out_of_time } else { none }
    :stopped(time) if jar.final_kind == :standard => :separated(time)
    else => if @rested >= grace { :unblended } else { none }
  }

  @rested += 1
  self
}

// Writes down this round's result, and gets ready for the next.
pub fn Lane.after_round(take self) -> Lane {
  @series.results.push(@this_round else panic("the round isn't finished"))
  Lane { series: @series }
}
