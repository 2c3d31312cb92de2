// One jar of dressing, and everything that happens to it in a step.
import shading { Vec2, saturate }
import ./motion/current { Current }
import ./motion/dice { Dice }
import ./motion/joining
import ./motion/mustard
import ./motion/pouring { Stream }
import ./motion/settling
import ./motion/skimming
import ./motion/streamlines
import ./motion/tearing
import ./recipe { Ingredient, Recipe }
import ./rules/census { Census }
import ./rules/dressing { Dressing, first_droplet, vinegar }
import ./rules/grid
import ./rules/pace { steps_per_second }
import ./rules/separation
import ./rules/stopwatch { Stopwatch }
import ./rules/whisking { Kind, Whisking }
import ./whisk { Whisk }

const steps_per_census = 6

// Multiples of this fall evenly between whole numbers, however many there are.
const golden_ratio = 0.6180339887

// `agitation` rises to 1 under hard whisking, and takes a few seconds to fall back to 0.
// `final_kind` is the kind of the stopwatch's final time, while it has one.
pub type Jar {
  pub readonly recipe: Recipe,
  pub readonly mix: Dressing,
  pub readonly census: Census,
  pub readonly whisk: Whisk = Whisk(),
  pub readonly agitation: F32 = 0,
  pub readonly stopwatch: Stopwatch = :unset,
  pub readonly whisking: Whisking = Whisking {},
  pub readonly final_kind: Kind = :custom,
  pub readonly stream: Stream? = none,
  flow: Current = Current(),
  dice: Dice,
  age: Size,
}
  // It holds less than its recipe only until the rest has been poured in, and never holds more.
  claim @mix.amounts.fit_in(@recipe.amounts())
  claim @stream is none or not @has_its_recipe()
  claim @unmeasured_oil() >= 0
  // Only a jar with both liquids is timed, and its clock never runs while it's separated.
  claim @stopwatch == :unset or (@recipe.oil > 0 and @recipe.vinegar > 0)
  claim if @stopwatch is :running(_) { not separation.is_separated(@census.sizes) }
  // No whisking counts as Standard, or is on its way to that, while any of the recipe is to come.
  claim @has_its_recipe() or @whisking == Whisking { last: :custom, is_on_course: false }

pub spec fn Jar.has_its_recipe(self) -> Bool { @mix.amounts == @recipe.amounts() }

// The oil that has been poured in since the last census.
pub spec fn Jar.unmeasured_oil(self) -> Int { @mix.amounts.oil - @census.oil() }

// The census is no more than this many steps old.
pub spec fn Jar.census_age(self) -> Int {
  claim 0 <= result <= 5

  @age % steps_per_census
}

// Jars with different seeds take their censuses at different steps, which spreads the work out.
pub fn Jar.new(recipe: Recipe, seed: u32) -> Jar {
  claim result.recipe == recipe and result.mix.amounts == recipe.amounts()
  claim result.stopwatch == :unset and result.stream is none
  claim result.census.describes(result.mix)
  claim result.whisking == Whisking {}

  var mix = layered(recipe)
  census = Census.of(edit mix)
  Jar { recipe, mix, census, dice: Dice(seed), age: seed }
}

// The oil lies on the vinegar, and the mustard is spread through the lower layer.
fn layered(recipe: Recipe) -> Dressing {
  claim result.amounts == recipe.amounts()

  amounts = recipe.amounts()
  var mix = Dressing()
  for k in 0..amounts.liquid() {
    invariant mix.amounts.vinegar == min(k, amounts.vinegar) and mix.amounts.liquid() == k

    mix.add_liquid(grid.nth_place(k), if k < amounts.vinegar { vinegar } else { first_droplet })
  }

  lower_layer = if amounts.vinegar > 0 { amounts.vinegar } else { amounts.oil }
  for k in 0..amounts.mustard {
    mix.add_grain(grid.nth_place(k * lower_layer / amounts.mustard))
  }

  mix
}

// Nothing is in the jar or on its way there, and it has no time.
pub spec fn Jar.is_bare(self) -> Bool {
  @recipe == Recipe { oil: 0, vinegar: 0, mustard: 0 }
    and @mix.amounts == dressing.Amounts {}
    and @stream is none
    and @stopwatch == :unset
}

// How high the liquid stands, in cells.
pub fn Jar.depth(self) -> F32 { depth_of(@mix.amounts) }

fn depth_of(amounts: dressing.Amounts) -> F32 { F32(amounts.liquid()) / grid.columns }

pub fn Jar.start_whisking(edit self) {
  @whisk = Whisk.for_routine()
  @whisking = @whisking.after_call(@mix.amounts == @recipe.amounts())
}

// A jar with room accepts exactly one spoonful, which is yet to be poured, and gives up its old
// recipe's time. Any other jar is left just as it was.
pub spec fn Jar.is_after_plus(self, ingredient: Ingredient, before: Jar) -> Bool {
  if not before.recipe.has_room_for(ingredient) { return identical(self, before) }
  @recipe.has_one_more(ingredient, before.recipe) and @mix == before.mix and @stopwatch == :unset
}

pub fn Jar.add_spoonful(edit self, ingredient: Ingredient) {
  claim @is_after_plus(ingredient, old self)

  richer = @recipe.with_more(ingredient) else return
  (@recipe, @stopwatch, @whisking) = (richer, :unset, Whisking {})
}

// A jar that can spare it loses exactly one spoonful, and gives up its old recipe's time. Any other
// jar is left just as it was.
pub spec fn Jar.is_after_minus(self, ingredient: Ingredient, before: Jar) -> Bool {
  if before.recipe.with_less(ingredient) is none { return identical(self, before) }
  (had, has, wanted) = (before.mix.amounts, @mix.amounts, @recipe.amounts())

  // Only what wasn't still to come has left the jar.
  (oil, vinegar_cells) = (min(had.oil, wanted.oil), min(had.vinegar, wanted.vinegar))
  would_be_dry = @recipe.mustard > 0 and oil + vinegar_cells < 88
  before.recipe.has_one_more(ingredient, @recipe)
    and has.mustard == min(had.mustard, wanted.mustard)
    and (has.oil == oil or (would_be_dry and ingredient == :vinegar and has.oil > oil))
    and (has.vinegar == vinegar_cells
      or (would_be_dry and ingredient == :oil and has.vinegar > vinegar_cells))
    and @stopwatch == :unset
    and @whisking == Whisking { last: :custom, is_on_course: false }
}

// What's still to be poured is called off first, and the rest of the spoonful leaves at once.
pub fn Jar.take_spoonful(edit self, ingredient: Ingredient) {
  claim @is_after_minus(ingredient, old self)

  // A minus never adds to its own ingredient, or costs the cook any of the others.
  claim every one: Ingredient {
    lost = pouring.lacking(@mix.amounts, old @mix.amounts, one)
    if one == ingredient {
      0 <= lost <= if one == :mustard { 1600 } else { 1056 }
    } else {
      lost <= 0
    }
  }

  // No coat gives up a grain to a minus for mustard while any is left loose.
  claim if ingredient == :mustard {
    @mix.coats == old @mix.coats or @mix.loose.sum(grains => Int(grains)) == 0
  }

  // If anything has left, the droplets have been counted again.
  claim (@mix == old @mix and @census == old @census) or @census.describes(@mix)
  claim @census_age() == old @census_age() and identical(@whisk, old @whisk)

  poorer = @recipe.with_less(ingredient) else return
  wanted = poorer.amounts()
  surplus = -pouring.lacking(@mix.amounts, wanted, ingredient)
  if surplus > 0 {
    // Mustard needs a row of liquid to lie in, which may have to come from what's on its way.
    if ingredient != :mustard and poorer.mustard > 0 {
      other: Ingredient = if ingredient == :oil { :vinegar } else { :oil }
      while @mix.amounts.liquid() - surplus < grid.columns {
        pouring.land(edit @mix, other, wanted, edit @dice)
      }
    }

    skimming.take_out(edit @mix, ingredient, surplus)
    @census = Census.of(edit @mix)
  }

  if @stream is some(stream) and pouring.lacking(@mix.amounts, wanted, stream.ingredient) == 0 {
    @stream = none
  }

  (@recipe, @stopwatch, @whisking) = (poorer, :unset, Whisking {})
}

// Pours in a little more of whatever the recipe still calls for.
pub fn Jar.pour(edit self) {
  claim @recipe == old @recipe and (old @mix.amounts).fit_in(@mix.amounts)
  claim @census == old @census and @census_age() == old @census_age()
  claim @mix.amounts.oil <= old @mix.amounts.oil + pouring.rate
  claim identical(@whisk, old @whisk) and @whisking == old @whisking
  claim if old @has_its_recipe() { identical(self, old self) } else { @stopwatch == :unset }

  wanted = @recipe.amounts()
  if @stream is none { @stream = pouring.next_stream(@mix.amounts, wanted) }
  stream = @stream else return
  if stream.head <= @depth() {
    pouring.land(edit @mix, stream.ingredient, wanted, edit @dice)

    // Mustard is too thick to splash, and sinks as a dollop.
    if stream.ingredient != :mustard { @flow.stir(pouring.plunge(depth_of(@mix.amounts))) }
  }

  to_come = pouring.lacking(@mix.amounts, wanted, stream.ingredient)
  @stream = stream.fallen(depth_of(@mix.amounts), to_come)

  // A recipe is only timed if it's whisked after the last of it has landed.
  @stopwatch = :unset
}

// The stopwatch has taken one step from `before`, going by this jar's whisk and its droplets'
// sizes.
pub spec fn Jar.was_timed_from(self, before: Stopwatch) -> Bool {
  if @recipe.oil == 0 or @recipe.vinegar == 0 { return @stopwatch == :unset }
  @stopwatch == before.after_step(@is_whisked(), separation.is_separated(@census.sizes))
}

// A new final time takes its kind from the last whisking, and keeps it for as long as it stands.
pub spec fn Jar.has_kind_from(self, before: Jar) -> Bool {
  if @stopwatch.final_time() is none { return true }
  @final_kind == if before.stopwatch is :running(_) { @whisking.last } else { before.final_kind }
}

// `hand` is where the cook is holding the whisk, if they are.
pub fn Jar.step(edit self, hand: Vec2?) {
  // Neither whisking nor resting changes how much there is of anything.
  claim @mix.amounts == old @mix.amounts and @recipe == old @recipe

  // A new census is of this jar's own cells, and only the bursting of films comes after it.
  claim if @census_age() == 0 {
    any joining.burst_films(cells, measured) returned _ { cells == @mix and measured == @census }
  }

  claim if @census_age() == 0 {
    @unmeasured_oil() == 0
  } else {
    @census == old @census and @census_age() == old @census_age() + 1
  }

  claim @was_timed_from(old @stopwatch)
  claim @has_kind_from(old self)
  claim @whisking
    == (old @whisking).after_step(hand is not none, @is_dipped(), @whisk.is_done(@depth()))

  // The strokes depend on nothing in the dressing but its depth.
  claim identical(@whisk, (old @whisk).after_step(hand, @depth()))

  @age += 1
  @move_whisk(hand)

  // Nothing below changes this answer. It's taken here so that the prover needn't follow the whisk
  // through all that motion, to show that a routine's whisk holds the clock at zero.
  is_whisked = @is_whisked()
  @whisking = @whisking.after_step(hand is not none, @is_dipped(), @whisk.is_done(@depth()))
  @flow.step(@mix)
  streamlines.carry(edit @mix, @flow, F32((F64(@age) * golden_ratio).floor_mod(1)))
  tearing.tear(edit @mix, @census, @flow, edit @dice)
  settling.settle(edit @mix, @census, edit @dice)

  // Swaps disturb the coats, so the mustard mends them just before a census measures them.
  if @age % 2 == 0 { mustard.spread(edit @mix, edit @dice) }
  if @age % steps_per_census == 0 {
    @census = Census.of(edit @mix)
    joining.burst_films(edit @mix, @census, F64(1 - @agitation), edit @dice)
  }

  if @recipe.oil > 0 and @recipe.vinegar > 0 {
    was_running = @stopwatch is :running(_)
    @stopwatch = @stopwatch.after_step(is_whisked, @census.is_separated())
    if was_running and @stopwatch is :stopped(_) { @final_kind = @whisking.last }
  }
}

// Whether the whisk is in the dressing, even if it's still.
pub fn Jar.is_dipped(self) -> Bool { @whisk.stir(@depth()) is not none }

pub fn Jar.is_whisked(self) -> Bool { @whisk.is_whisking(@depth()) }

fn Jar.move_whisk(edit self, hand: Vec2?) {
  @whisk.step(hand, @depth())
  @agitation = saturate(@agitation - 1 / (3.0 * steps_per_second))
  stir = @whisk.stir(@depth()) else return
  @flow.stir(stir)
  @agitation = saturate(@agitation + stir.velocity.length_squared() * 0.02)
}
