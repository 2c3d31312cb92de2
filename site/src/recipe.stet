// What goes into a jar, in spoonfuls.
import ./rules/dressing { Amounts }
import ./rules/grid

// A jar holds this many spoonfuls of oil and vinegar together.
pub const most_liquid = 10
pub const most_mustard = 6

pub const rows_per_spoon = grid.rows / most_liquid
pub const cells_per_spoon = rows_per_spoon * grid.columns
pub const grains_per_spoon = 1600

pub type Spoons = Int where 0 <= it <= most_liquid

pub data Recipe { oil: Spoons, vinegar: Spoons, mustard: Spoons }
  where oil + vinegar <= most_liquid
    and mustard <= most_mustard
    and (mustard == 0 or oil + vinegar > 0)

pub fn Recipe.amounts(self) -> Amounts {
  // Every spoonful of a liquid is the same size, and so is every spoonful of mustard.
  claim result.oil == 1056 * @oil and result.vinegar == 1056 * @vinegar
  claim result.mustard == 1600 * @mustard

  Amounts {
    oil: @oil * cells_per_spoon,
    vinegar: @vinegar * cells_per_spoon,
    mustard: @mustard * grains_per_spoon,
  }
}

pub type Ingredient = oil | vinegar | mustard

pub fn Recipe.spoons(self, ingredient: Ingredient) -> Spoons {
  match ingredient {
    :oil => @oil
    :vinegar => @vinegar
    :mustard => @mustard
  }
}

// Mustard needs some liquid to go in.
pub spec fn Recipe.has_room_for(self, ingredient: Ingredient) -> Bool {
  if ingredient == :mustard { @oil + @vinegar > 0 and @mustard < 6 } else { @oil + @vinegar < 10 }
}

pub spec fn Recipe.has_one_more(self, ingredient: Ingredient, before: Recipe) -> Bool {
  @oil == before.oil + Int(ingredient == :oil)
    and @vinegar == before.vinegar + Int(ingredient == :vinegar)
    and @mustard == before.mustard + Int(ingredient == :mustard)
}

pub fn Recipe.with_more(self, ingredient: Ingredient) -> Recipe? {
  claim (result is not none) == @has_room_for(ingredient)
  claim if result is some(richer) { richer.has_one_more(ingredient, self) }

  liquid = @oil + @vinegar
  match ingredient {
    :oil if liquid < most_liquid => Recipe { ..self, oil: @oil + 1 }
    :vinegar if liquid < most_liquid => Recipe { ..self, vinegar: @vinegar + 1 }
    :mustard if liquid > 0 and @mustard < most_mustard => Recipe { ..self, mustard: @mustard + 1 }
    else => none
  }
}

// The last spoonful of liquid can't be taken from under mustard.
pub fn Recipe.with_less(self, ingredient: Ingredient) -> Recipe? {
  spec strands_mustard = ingredient != :mustard and @oil + @vinegar == 1 and @mustard > 0
  claim (result is none) == (@spoons(ingredient) == 0 or strands_mustard)
  claim if result is some(poorer) { @has_one_more(ingredient, poorer) }

  can_spare_liquid = @oil + @vinegar > 1 or @mustard == 0
  match ingredient {
    :oil if @oil > 0 and can_spare_liquid => Recipe { ..self, oil: @oil - 1 }
    :vinegar if @vinegar > 0 and can_spare_liquid => Recipe { ..self, vinegar: @vinegar - 1 }
    :mustard if @mustard > 0 => Recipe { ..self, mustard: @mustard - 1 }
    else => none
  }
}
