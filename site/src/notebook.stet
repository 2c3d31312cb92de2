// How long each recipe has stayed blended. Times are in steps.
import ./recipe { Recipe }

pub data Entry { recipe: Recipe, tries: Int = 0, latest: Int = 0, longest: Int = 0 }

// One dressing's final time.
pub data Trial { recipe: Recipe, time: Size }

// `trials` has every time that's been recorded, for claims to read.
pub type Notebook {
  pages: Map<Recipe, Entry> = Map(),
  pub readonly trials: ProofOnly<List<Trial>> = proof_only([]),
}
  claim every recipe, entry in @pages { entry.recipe == recipe and entry.sums_up(@trials) }
  claim every trial in @trials { @pages.has(trial.recipe) }

// The entry has the number of its recipe's trials, and the latest and the longest of their times.
pub spec fn Entry.sums_up(self, trials: [Trial]) -> Bool {
  own = trials.filter(trial => trial.recipe == @recipe)
  own.size > 0
    and @tries == own.size
    and @latest == own[own.size - 1].time
    and (every trial in own { trial.time <= @longest })
    and (any trial in own { trial.time == @longest })
}

// Each recipe that's been tried has one entry, and no other recipe has any.
pub spec fn is_summary(entries: [Entry], trials: [Trial]) -> Bool {
  (every entry in entries { entry.sums_up(trials) })
    and (every trial in trials {
      any entry in entries { entry.recipe == trial.recipe }
    })
    and (every k, entry in entries {
      every j in 0..k { entries[j].recipe != entry.recipe }
    })
}

pub fn Notebook.new() -> Notebook {
  claim result.trials == []

  Notebook {}
}

pub fn Notebook.record(edit self, recipe: Recipe, time: Size) {
  claim @trials == old @trials + [Trial { recipe, time }]

  @trials = proof_only(@trials + [Trial { recipe, time }])
  edit entry = @pages.get_or_insert(recipe, Entry { recipe })
  entry.tries += 1
  entry.latest = time
  entry.longest = max(entry.longest, time)
}

pub fn Notebook.entries(self) -> List<Entry> {
  claim is_summary(result, @trials)

  @pages.values()
}

test "a recipe keeps its latest time and its longest" {
  plain = Recipe { oil: 3, vinegar: 1, mustard: 0 }
  sharp = Recipe { oil: 3, vinegar: 1, mustard: 2 }
  var notebook = Notebook()
  notebook.record(plain, 50)
  notebook.record(sharp, 900)
  notebook.record(plain, 40)
  expect notebook.entries() == [
    Entry { recipe: plain, tries: 2, latest: 40, longest: 50 },
    Entry { recipe: sharp, tries: 1, latest: 900, longest: 900 },
  ]
}
