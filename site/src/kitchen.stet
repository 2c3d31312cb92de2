// The jars that stand side by side. The page runs this module as Wasm, which is several times
// faster here than JavaScript.
//
// Most of this file is claims, which come before each function's code. Each states one of
// README.md's rules, unless it's marked as only for a proof.
import shading { Vec2 }
import ./comparing/comparison { Comparison, Report }
import ./comparing/lane { Glance }
import ./comparing/plan { Plan }
import ./jar { Jar }
import ./notebook { Entry, Notebook, Trial }
import ./reading { Reading }
import ./recipe { Ingredient, Recipe }
import ./rules/grid
import ./rules/lineup { JarIndex, jar_count }
import ./rules/pace { steps_per_second }
import ./rules/whisking { Whisking }
import ./snapshot { Cell, Snapshot }
import ./whisk { Whisk }

// If nothing has happened for this many steps, the whisks come back. That's the automatic round.
const patience = 25 * steps_per_second

// Where the cook's hand is, in the cells of one jar.
pub data Hand { jar: JarIndex, at: Vec2 }

// What the cook can ask for with the page's buttons.
pub type Order =
  | whisk_all
  | whisk(JarIndex)
  | add(JarIndex, Ingredient)
  | take_out(JarIndex, Ingredient)
  | empty(JarIndex)
  | compare(Plan)
  | stop

// `comparison` is the latest one, which may have ended.
pub unique type Kitchen {
  jars: List<Jar>,
  notebook: Notebook = Notebook(),
  comparison: Comparison? = none,
  age: Int = 0,
  idle_steps: Int = 0,
}
  // There are always four jars.
  claim @jars.size == jar_count
  // A census misses only the oil that has landed since it was taken, which is at most 90 cells.
  claim every jar in @jars { jar.unmeasured_oil() <= 18 * jar.census_age() }
  // No time counts toward a recipe until all of it is in the jar.
  claim every jar in @jars {
    jar.has_its_recipe() or jar.stopwatch is :unset | :stirred(none, _) | :running(0)
  }
  // Until a comparison ends, each chosen jar holds exactly its recipe.
  claim every index, jar in @jars {
    if @entered_in(index) is some(recipe) { jar.recipe == recipe and jar.has_its_recipe() }
  }

// At first the recipes differ only in their mustard.
export fn Kitchen.new() -> Kitchen {
  // The notebook starts empty.
  claim result.notebook.trials == []

  var jars = List<Jar>()
  for index, mustard in [0, 1, 2, 4] {
    jars.push(Jar(Recipe { oil: 4, vinegar: 4, mustard }, u32(index)))
  }

  Kitchen { jars }
}

// ## Jars that are being compared

fn Kitchen.is_comparing(self) -> Bool { @comparison is some(latest) and latest.stage != :ended }

// The recipe that a comparison is keeping a jar for. Nothing that the cook does reaches such a jar.
fn Kitchen.entered_in(self, index: JarIndex) -> Recipe? { @comparison?.recipe_in(index) }

fn Kitchen.is_free(self, index: JarIndex) -> Bool { @entered_in(index) is none }

// The jar holds just this recipe and has no time, and its routine is about to begin.
spec fn is_fresh_batch(jar: Jar, recipe: Recipe) -> Bool {
  jar.recipe == recipe
    and jar.has_its_recipe()
    and jar.unmeasured_oil() == 0
    and jar.stopwatch == :unset
    and identical(jar.whisk, Whisk.for_routine())
    and jar.whisking == Whisking { last: :custom, is_on_course: true }
}

// Each batch's dice come from the kitchen's age, so that no round replays another.
fn begin_round(edit jars: List<Jar>, comparison: Comparison, age: Int) {
  require jars.size == jar_count

  // These are only for the proofs of `obey` and `step`, which state the rule.
  claim jars.size == jar_count
  claim every index, jar in jars {
    match comparison.recipe_in(index) {
      some(recipe) => is_fresh_batch(jar, recipe)
      none => identical(jar, old jars[index])
    }
  }

  for index, edit jar in jars {
    recipe = comparison.recipe_in(index) else continue
    jar = Jar(recipe, u32.wrap(age + index))
    jar.start_whisking()
  }
}

// ## Orders

export fn Kitchen.obey(edit self, order: Order) {
  spec starts = order is :compare(plan) and plan.is_sound() and not old @is_comparing()
  spec is_refused_minus = order is :take_out(chosen, one)
    and (not (old self).is_free(chosen) or (old @jars[chosen].recipe).with_less(one) is none)

  // ### What an order leaves alone

  // A refused minus changes nothing. Any other order starts the automatic round's wait afresh.
  claim if is_refused_minus { identical(self, old self) } else { @idle_steps == 0 }

  // No order touches a jar that's taking part in a comparison.
  claim every index, before in old @jars {
    (old self).is_free(index) or identical(@jars[index], before)
  }

  // An order for one jar doesn't touch the others.
  claim if order is :whisk(chosen) | :add(chosen, _) | :take_out(chosen, _) | :empty(chosen) {
    every index, before in old @jars { index == chosen or identical(@jars[index], before) }
  }

  // Only Start, a plus, a minus or Empty changes what a jar holds.
  claim every index, before in old @jars {
    starts
      or (order is :add(chosen, _) | :take_out(chosen, _) | :empty(chosen) and chosen == index)
      or (@jars[index].mix.amounts == before.mix.amounts and @jars[index].recipe == before.recipe)
  }

  // Only emptying a jar, or a fresh batch, changes when its next census is due. Only those and a
  // minus change its census.
  claim every index, before in old @jars {
    starts
      or order == :empty(index)
      or (@jars[index].census_age() == before.census_age()
        and (@jars[index].census == before.census
          or (order is :take_out(chosen, _) and chosen == index)))
  }

  // No order writes in the notebook.
  claim @notebook.trials == old @notebook.trials

  // ### A plus, a minus and Empty

  // Each does to a free jar what jar.stet says that it does.
  claim if order is :add(chosen, ingredient) and @is_free(chosen) {
    @jars[chosen].is_after_plus(ingredient, old @jars[chosen])
  }

  claim if order is :take_out(chosen, ingredient) and @is_free(chosen) {
    @jars[chosen].is_after_minus(ingredient, old @jars[chosen])
  }

  claim if order is :empty(chosen) and @is_free(chosen) { @jars[chosen].is_bare() }

  // ### Whisk and Whisk all

  // Every whisk that's called starts alike, whatever it was doing.
  claim every index, jar in @jars {
    if (order == :whisk_all or order == :whisk(index)) and @is_free(index) {
      identical(jar.whisk, Whisk.for_routine())
    }
  }

  // A routine is only on course for a Standard time if the whole recipe is in the jar at its call.
  claim every index, jar in @jars {
    if (order == :whisk_all or order == :whisk(index)) and @is_free(index) {
      jar.whisking == (old @jars[index].whisking).after_call(jar.has_its_recipe())
    }
  }

  // A time and its kind stand until the whisk reaches the dressing.
  claim if order is :whisk_all | :whisk(_) {
    every index, before in old @jars {
      @jars[index].stopwatch == before.stopwatch and @jars[index].final_kind == before.final_kind
    }
  }

  // ### Start and Stop

  // A sound plan starts unless a comparison is under way.
  claim if order is :compare(plan) and starts {
    @comparison is some(latest) and latest.has_just_begun(plan)
  }

  // It replaces just the chosen jars.
  claim if order is :compare(plan) {
    every index, choice in plan.choices {
      if starts and choice.is_in {
        is_fresh_batch(@jars[index], choice.recipe)
      } else {
        identical(@jars[index], old @jars[index])
      }
    }
  }

  // Only Start and Stop change a comparison.
  claim starts or order == :stop or @comparison == old @comparison

  // Stop leaves its table and the jars as they are.
  claim if order == :stop {
    not @is_comparing()
      and @comparison?.lanes == (old @comparison)?.lanes
      and identical(@jars, old @jars)
  }

  match order {
    :whisk_all => for index in 0..jar_count {
      if @is_free(index) { @jars[index].start_whisking() }
    }
    :whisk(index) => if @is_free(index) { @jars[index].start_whisking() }
    :add(index, ingredient) => if @is_free(index) { @jars[index].add_spoonful(ingredient) }
    :take_out(index, ingredient) => {
      // Unlike the other refusals, this one doesn't even start the automatic round's wait afresh.
      if not @is_free(index) or @jars[index].recipe.with_less(ingredient) is none { return }
      @jars[index].take_spoonful(ingredient)
    }
    :empty(index) => if @is_free(index) {
      @jars[index] = Jar(Recipe { oil: 0, vinegar: 0, mustard: 0 }, u32.wrap(@age + index))
    }
    :compare(plan) => if plan.objection() is none and not @is_comparing() {
      first = Comparison(plan)
      begin_round(edit @jars, first, @age)
      @comparison = first
    }
    :stop => if edit @comparison is some(latest) { latest.stop() }
  }

  @idle_steps = 0
}

// ## Steps

// `is_studied` says that the cook is using the magnifier or the notebook.
export fn Kitchen.step(edit self, hand: Hand?, is_studied: Bool = false) {
  spec begins_round = old @comparison is some(latest) and latest.is_next_round_due(is_studied)

  // These three claims carry the rules of `step_jars` over to a whole step.
  //
  // The jars take one step, from where they were or else from a round's fresh batches. No hand
  // reaches a jar that's taking part, and studying or a comparison holds off the automatic round.
  claim Kitchen.step_jars.calls.size == 1
  claim before Kitchen.step_jars(start, grip, is_held_off) {
    is_held_off == (is_studied or (old self).is_comparing())
      and identical(
        grip,
        if hand is some(held) and (old self).is_free(held.jar) { hand } else { none },
      )
      and start.idle_steps == old @idle_steps
      and start.notebook.trials == old @notebook.trials
      and every index, jar in start.jars {
        match (old self).entered_in(index) {
          some(recipe) if begins_round => is_fresh_batch(jar, recipe)
          else => identical(jar, old @jars[index])
        }
      }
  }

  // Nothing changes the jars or the notebook after that.
  claim every Kitchen.step_jars(end) returned _ {
    identical(@jars, end.jars)
      and @notebook.trials == end.notebook.trials
      and @idle_steps == end.idle_steps
  }

  // A comparison takes its results from its own jars, and only its last round ends it.
  claim match (old @comparison, @comparison) {
    (some(before), some(now)) => now.has_results_from(before, @jars.map(Glance.of))
      and now.rounds == before.rounds
      and (now.stage == :ended) == (before.stage == :ended or now.finished == now.rounds)
      and (before.stage != :ended or now == before)
    (none, none) => true
    else => false
  }

  // Until the next round is due, the wait goes on, and studying starts it afresh.
  claim if old @comparison is some(before)
      and before.stage is :waiting(steps)
      and not begins_round {
    @comparison?.stage is some(:waiting(next)) and next == if is_studied { 0 } else { steps + 1 }
  }

  if edit @comparison is some(latest) and latest.begin_next_round_if_due(is_studied) {
    begin_round(edit @jars, latest, @age)
  }

  grip = if hand is some(held) and @is_free(held.jar) { hand } else { none }
  @step_jars(grip, is_studied or @is_comparing())
  if edit @comparison is some(latest) { latest.step(@jars.map(Glance.of), is_studied) }
}

// Where the cook is holding one jar's whisk, if they are.
spec fn grip_in(hand: Hand?, index: Int) -> Vec2? {
  if hand is some(held) and held.jar == index { held.at } else { none }
}

spec fn is_held(hand: Hand?, index: Int) -> Bool { grip_in(hand, index) is not none }

// The time that a jar's clock has just stopped at, if it has.
spec fn ended_trial(before: Jar, after: Jar) -> [Trial] {
  if after.stopwatch.final_time() is some(time) and before.stopwatch.final_time() != time {
    [Trial { recipe: before.recipe, kind: after.final_kind, time }]
  } else {
    []
  }
}

// `is_held_off` keeps the automatic round away.
fn Kitchen.step_jars(edit self, hand: Hand?, is_held_off: Bool) {
  proved require is_held_off or not @is_comparing()
  spec is_automatic_round_due = not is_held_off and old @idle_steps >= 25 * 60

  // ### Amounts

  // No recipe changes.
  claim every index, before in old @jars { @jars[index].recipe == before.recipe }

  // Once a jar has its recipe, it keeps exactly that, wherever the hand goes.
  claim every index, before in old @jars {
    if before.mix.amounts == before.recipe.amounts() {
      @jars[index].mix.amounts == before.mix.amounts
    }
  }

  // ### Whisks

  // A whisk feels only the hand that's in its own jar, and the depth there. So whisks that start
  // alike in equally full jars make the same strokes, unless the cook takes hold of one.
  claim every index, jar in @jars {
    start = if is_automatic_round_due { Whisk.for_routine() } else { old @jars[index].whisk }
    identical(jar.whisk, start.after_step(grip_in(hand, index), jar.depth()))
  }

  // No routine begins while the automatic round is held off.
  claim if is_held_off {
    every index, jar in @jars {
      jar.whisk.routine_left <= old @jars[index].whisk.routine_left
    }
  }

  // Its wait then starts afresh, and never gains more than a step at a time.
  claim @idle_steps <= if is_held_off { 0 } else { max(old @idle_steps + 1, 0) }

  // ### Clocks and the notebook

  // Each clock follows its own jar, and is cleared while any of the recipe is still to be poured.
  claim every index, before in old @jars {
    @jars[index].was_timed_from(if before.has_its_recipe() { before.stopwatch } else { :unset })
  }

  // A clock is only stopped by a census that's just been taken, of all the recipe's oil.
  claim every index, jar in @jars {
    if jar.stopwatch.final_time() is some(time)
        and old @jars[index].stopwatch.final_time() != time {
      jar.census.is_separated()
        and jar.census_age() == 0
        and jar.census.oil() == jar.recipe.amounts().oil
    }
  }

  // A final time stays until the jar is whisked again.
  claim every index, before in old @jars {
    if before.stopwatch is :stopped(_) and not @jars[index].is_whisked() {
      @jars[index].stopwatch == before.stopwatch
    }
  }

  // While a whisk that nobody holds is in a dressing, as a routine's is, the clock neither runs on
  // nor stops, and there's nothing to write down.
  claim every index, jar in @jars {
    if jar.is_dipped() and not is_held(hand, index) {
      jar.stopwatch is :unset | :stirred(_, 0) | :running(0)
        and ended_trial(old @jars[index], jar) == []
    }
  }

  // The notebook gets each final time once, under its own recipe and kind, and nothing else.
  claim @notebook.trials
    == old @notebook.trials
      + range_list(0, jar_count).flat_map(k => ended_trial(old @jars[k], @jars[k]))

  // ### Standard and Custom

  // A jar's whisking goes by its own whisk and the hand that's in it. The automatic round counts as
  // any other call of the routine does.
  claim every index, before in old @jars {
    jar = @jars[index]
    called = before.whisking.after_call(before.has_its_recipe())
    start = if is_automatic_round_due { called } else { before.whisking }
    jar.whisking
      == start.after_step(is_held(hand, index), jar.is_dipped(), jar.whisk.is_done(jar.depth()))
  }

  // No whisk that enters a dressing leaves it Standard, until a routine has made its last stroke
  // with no hand on the whisk.
  claim every index, jar in @jars {
    if jar.whisking.last == :standard {
      not jar.is_dipped()
        and (old @jars[index].whisking.last == :standard
          or (jar.whisk.routine_left == 0 and not is_held(hand, index)))
    }
  }

  // A held whisk that's in a dressing, at any speed, leaves it Custom with no routine on course.
  claim every index, jar in @jars {
    if is_held(hand, index) and jar.is_dipped() {
      jar.whisking == Whisking { last: :custom, is_on_course: false }
    }
  }

  // A final time has the kind of the whisking before it, and never changes that.
  claim every index, before in old @jars { @jars[index].has_kind_from(before) }

  // ### Only for a proof

  // `step` needs this for its claims about a comparison.
  claim @comparison == old @comparison

  if @idle_steps >= patience and not is_held_off { @obey(:whisk_all) }
  @age += 1
  for index, edit jar in @jars {
    invariant @notebook.trials
      == old @notebook.trials
        + range_list(0, index).flat_map(k => ended_trial(old @jars[k], @jars[k]))

    jar.pour()
    was_running = jar.stopwatch is :running(_)
    jar.step(if hand is some(held) and held.jar == index { held.at } else { none })
    if was_running and jar.stopwatch is :stopped(time) {
      @notebook.record(jar.recipe, jar.final_kind, time)
    }
  }

  is_busy =
    hand is not none or @jars.any(jar => jar.stopwatch is :running(_) or jar.stream is not none)
  @idle_steps = if is_busy or is_held_off { 0 } else { @idle_steps + 1 }
}

// ## What the page reads

export fn Kitchen.steps_taken(self) -> Int { @age }

export fn Kitchen.readings(self) -> List<Reading> {
  // Each card is about its own jar.
  claim result.size == @jars.size
  claim every index, jar in @jars { identical(result[index], Reading.of(jar)) }

  @jars.map(Reading.of)
}

export fn Kitchen.notebook_entries(self) -> List<Entry> {
  // Each recipe and kind that has a time has one row, which sums up its tries.
  claim notebook.is_summary(result, @notebook.trials)

  @notebook.entries()
}

export fn Kitchen.report(self) -> Report? { @comparison?.report() }

export fn Kitchen.snapshots(self) -> List<Snapshot> { @jars.map(Snapshot.of) }

// The bits of each Cell, one jar after another.
export fn Kitchen.cells(self) -> List<u32> {
  var words = List<u32>()
  for jar in @jars {
    for at in 0..grid.cell_count { words.push(Cell.of(jar.mix, at).bits) }
  }

  words
}
