// The rounds of a comparison. The kitchen begins each one when it's due, and shows this its jars.
import ./lane { Glance, Lane }
import ./plan { Plan }
import ./verdict { Series }
import ../jar { steps_per_second }
import ../kitchen { JarIndex, jar_count }
import ../recipe { Recipe }

// The steps from the end of one round to the start of the next.
const interval = 3 * steps_per_second

pub type Stage = racing | waiting(steps: Size) | ended

// There's a lane for each jar that was chosen, in that jar's place.
pub type Comparison {
  pub readonly lanes: List<Lane?>,
  pub readonly rounds: Int,
  pub readonly finished: Size = 0,
  pub readonly stage: Stage = :racing,
}

// It begins in its first round.
pub fn Comparison.new(plan: Plan) -> Comparison {
  Comparison {
    lanes: plan.choices.map(choice => if choice.is_in { some(Lane(choice.recipe)) } else { none }),
    rounds: plan.length.rounds,
  }
}

// The recipe that a jar is kept for, until the comparison ends.
pub fn Comparison.recipe_in(self, jar: JarIndex) -> Recipe? {
  if @stage == :ended { none } else { @lanes[jar]?.series.recipe }
}

// Says whether the next round begins in this step.
pub fn Comparison.begin_round_if_due(edit self, is_studied: Bool) -> Bool {
  :waiting(steps) = @stage else return false
  if is_studied or steps < interval { return false }
  @stage = :racing
  true
}

// `jars` are as they stand at the end of a step.
pub fn Comparison.step(edit self, jars: [Glance], is_studied: Bool) {
  if @stage is :waiting(steps) {
    @stage = :waiting(if is_studied { 0 } else { steps + 1 })
  }

  if @stage != :racing { return }

  @lanes = List.filled_by(jar_count, jar => @lanes[jar].map(lane => lane.after_step(jars[jar])))
  if @lanes.any(place => place is some(lane) and lane.outcome is none) { return }

  @lanes = @lanes.map(place => place.map(lane => lane.after_round()))
  @finished += 1
  @stage = if @finished == @rounds { :ended } else { :waiting(0) }
}

pub fn Comparison.stop(edit self) { @stage = :ended }

// What the page shows. `round` is the latest to have begun, until the comparison ends.
pub data Report { round: Int?, rounds: Int, taking_part: List<Bool>, table: List<Series> }

pub fn Comparison.report(self) -> Report {
  Report {
    round: match @stage {
      :racing => some(@finished + 1)
      :waiting(_) => some(@finished)
      :ended => none
    },
    rounds: @rounds,
    taking_part: List.filled_by(jar_count, jar => @recipe_in(jar) is not none),
    table: @lanes.filter_map(place => place?.series),
  }
}
