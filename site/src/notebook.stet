// How long each recipe has stayed blended. Times are in steps.
import ./recipe { Recipe }
import ./rules/whisking { Kind }

pub data Entry { recipe: Recipe, kind: Kind, tries: Int = 0, latest: Int = 0, longest: Int = 0 }

// One dressing's final time.
pub data Trial { recipe: Recipe, kind: Kind, time: Size }

// `trials` has every time that's been recorded, for claims to read.
pub type Notebook {
  pages: Map<(Recipe, Kind), Entry> = Map(),
  pub readonly trials: ProofOnly<List<Trial>> = proof_only([]),
}
  claim every heading, entry in @pages {
    (entry.recipe, entry.kind) == heading and entry.sums_up(@trials)
  }
  claim every trial in @trials { @pages.has((trial.recipe, trial.kind)) }

// The entry counts the trials of its recipe and kind, and has their latest and longest times.
pub spec fn Entry.sums_up(self, trials: [Trial]) -> Bool {
  own = trials.filter(trial => trial.recipe == @recipe and trial.kind == @kind)
  own.size > 0
    and @tries == own.size
    and @latest == own[own.size - 1].time
    and (every trial in own { trial.time <= @longest })
    and (any trial in own { trial.time == @longest })
}

// Each recipe and kind that has a time has one entry, and there are no others.
pub spec fn is_summary(entries: [Entry], trials: [Trial]) -> Bool {
  (every entry in entries { entry.sums_up(trials) })
    and (every trial in trials {
      any entry in entries { entry.recipe == trial.recipe and entry.kind == trial.kind }
    })
    and (every k, entry in entries {
      every j in 0..k {
        entries[j].recipe != entry.recipe or entries[j].kind != entry.kind
      }
    })
}

pub fn Notebook.new() -> Notebook {
  claim result.trials == []

  Notebook {}
}

pub fn Notebook.record(edit self, recipe: Recipe, kind: Kind, time: Size) {
  claim @trials == old @trials + [Trial { recipe, kind, time }]

  @trials = proof_only(@trials + [Trial { recipe, kind, time }])
  edit entry = @pages.get_or_insert((recipe, kind), Entry { recipe, kind })
  entry.tries += 1
  entry.latest = time
  entry.longest = max(entry.longest, time)
}

pub fn Notebook.entries(self) -> List<Entry> {
  claim is_summary(result, @trials)

  @pages.values()
}

test "a recipe keeps its latest time and its longest, for each kind" {
  plain = Recipe { oil: 3, vinegar: 1, mustard: 0 }
  sharp = Recipe { oil: 3, vinegar: 1, mustard: 2 }
  var notebook = Notebook()
  notebook.record(plain, :standard, 50)
  notebook.record(sharp, :standard, 900)
  notebook.record(plain, :standard, 40)
  notebook.record(plain, :custom, 70)
  expect notebook.entries() == [
    Entry { recipe: plain, kind: :standard, tries: 2, latest: 40, longest: 50 },
    Entry { recipe: sharp, kind: :standard, tries: 1, latest: 900, longest: 900 },
    Entry { recipe: plain, kind: :custom, tries: 1, latest: 70, longest: 70 },
  ]
}
