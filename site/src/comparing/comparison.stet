// The rounds of a comparison. The kitchen begins each one when it's due, and shows this its jars.
import ./lane { Glance, Lane }
import ./plan { Plan }
import ./verdict { Series }
import ../recipe { Recipe }
import ../rules/lineup { JarIndex, jar_count }
import ../rules/pace { steps_per_second }

// The steps from the end of one round to the start of the next.
const interval = 3 * steps_per_second

pub type Stage = racing | waiting(steps: Size) | ended

// There's a lane for each jar that was chosen, in that jar's place.
pub type Comparison {
  pub readonly lanes: List<Lane?>,
  pub readonly rounds: Int,
  pub readonly finished: Size = 0,
  pub readonly stage: Stage = :racing,
}
  claim @lanes.size == jar_count
  // Each recipe has exactly one result for each finished round.
  claim every place in @lanes {
    if place is some(lane) { lane.series.results.size == @finished }
  }
  claim @finished <= @rounds and (@finished < @rounds or @stage == :ended)
  // No result is carried into the next round.
  claim if @stage is :waiting(_) {
    every place in @lanes {
      if place is some(lane) { lane.this_round is none and lane.rested == 0 }
    }
  }

// It's in the first round of this plan, with nothing in its table.
pub spec fn Comparison.has_just_begun(self, plan: Plan) -> Bool {
  @stage == :racing
    and @finished == 0
    and @rounds == plan.length.rounds
    and every jar, choice in plan.choices {
      match @lanes[jar] {
        some(lane) => choice.is_in
          and lane.series.recipe == choice.recipe
          and lane.this_round is none
          and lane.rested == 0
        none => not choice.is_in
      }
    }
}

pub fn Comparison.new(plan: Plan) -> Comparison {
  claim result.has_just_begun(plan)

  Comparison {
    lanes: plan.choices.map(choice => if choice.is_in { some(Lane(choice.recipe)) } else { none }),
    rounds: plan.length.rounds,
  }
}

// The recipe that a jar is kept for, until the comparison ends.
pub fn Comparison.recipe_in(self, jar: JarIndex) -> Recipe? {
  claim (result is none) == (@stage == :ended or @lanes[jar] is none)
  claim if result is some(recipe) { @lanes[jar] is some(lane) and lane.series.recipe == recipe }

  if @stage == :ended { none } else { @lanes[jar]?.series.recipe }
}

pub spec fn Comparison.is_next_round_due(self, is_studied: Bool) -> Bool {
  not is_studied and @stage is :waiting(steps) and steps >= 3 * 60
}

// Says whether the next round begins in this step.
pub fn Comparison.begin_next_round_if_due(edit self, is_studied: Bool) -> Bool {
  claim result == (old self).is_next_round_due(is_studied)
  claim @stage == if result { :racing } else { old @stage }
  claim @lanes == old @lanes and @finished == old @finished and @rounds == old @rounds

  :waiting(steps) = @stage else return false
  if is_studied or steps < interval { return false }
  @stage = :racing
  true
}

// The table only changes when a round is finished, and each recipe then gains its own jar's result.
pub spec fn Comparison.has_results_from(self, before: Comparison, jars: [Glance]) -> Bool {
  every jar in 0..jar_count {
    match (before.lanes[jar], @lanes[jar]) {
      (some(was), some(now)) => if @finished == before.finished {
        now == was or now == was.after_step(jars[jar])
      } else {
        was.after_step(jars[jar]).this_round is some(gained)
          and now.series.recipe == was.series.recipe
          and now.series.results == was.series.results + [gained]
      }
      (none, none) => true
      else => false
    }
  }
}

// `jars` are as they stand at the end of a step.
pub fn Comparison.step(edit self, jars: [Glance], is_studied: Bool) {
  spec has_all_results = every jar, place in old @lanes {
    if place is some(lane) { lane.after_step(jars[jar]).this_round is not none }
  }

  claim @has_results_from(old self, jars) and @rounds == old @rounds
  claim @finished == old @finished + Int(old @stage == :racing and has_all_results)
  claim match old @stage {
    :racing if not has_all_results => @stage == :racing
    :racing => @stage == if @finished == @rounds { :ended } else { :waiting(0) }
    :waiting(steps) => @stage is :waiting(next) and next == if is_studied { 0 } else { steps + 1 }
    :ended => self == old self
  }

  if @stage is :waiting(steps) {
    @stage = :waiting(if is_studied { 0 } else { steps + 1 })
  }

  if @stage != :racing { return }

  @lanes = List.filled_by(jar_count, jar => @lanes[jar].map(lane => lane.after_step(jars[jar])))
  if @lanes.any(place => place is some(lane) and lane.this_round is none) { return }

  @lanes = @lanes.map(place => place.map(lane => lane.after_round()))
  @finished += 1
  @stage = if @finished == @rounds { :ended } else { :waiting(0) }
}

pub fn Comparison.stop(edit self) {
  claim @stage == :ended and @lanes == old @lanes

  @stage = :ended
}

// What the page shows. `round` is the latest to have begun, until the comparison ends.
pub data Report { round: Int?, rounds: Int, taking_part: List<Bool>, table: List<Series> }

pub fn Comparison.report(self) -> Report {
  // The page's table has every chosen recipe's series, and nothing from an unfinished round.
  claim every place in @lanes {
    if place is some(lane) { result.table.has(lane.series) }
  }

  claim result.table.size == @lanes.count(place => place is not none)
  claim every series in result.table { series.results.size == @finished }

  Report {
    round: match @stage {
      :racing => some(@finished + 1)
      :waiting(_) => some(@finished)
      :ended => none
    },
    rounds: @rounds,
    taking_part: List.filled_by(jar_count, jar => @recipe_in(jar) is not none),
    table: @lanes.filter_map(place => place?.series),
  }
}
