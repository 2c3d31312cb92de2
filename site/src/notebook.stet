// How long each recipe has stayed blended. Times are in steps.
import ./recipe { Recipe }

pub data Entry { recipe: Recipe, tries: Int = 0, latest: Int = 0, longest: Int = 0 }

pub type Notebook { pages: Map<Recipe, Entry> = Map() }

pub fn Notebook.new() -> Notebook { Notebook {} }

pub fn Notebook.record(edit self, recipe: Recipe, time: Int) {
  edit entry = @pages.get_or_insert(recipe, Entry { recipe })
  entry.tries += 1
  entry.latest = time
  entry.longest = max(entry.longest, time)
}

pub fn Notebook.entries(self) -> List<Entry> { @pages.values() }

test "a recipe keeps its latest time and its longest" {
  plain = Recipe { oil: 3, vinegar: 1, mustard: 0 }
  sharp = Recipe { oil: 3, vinegar: 1, mustard: 2 }
  var notebook = Notebook()
  notebook.record(plain, 50)
  notebook.record(sharp, 900)
  notebook.record(plain, 40)
  expect notebook.entries() == [
    Entry { recipe: plain, tries: 2, latest: 40, longest: 50 },
    Entry { recipe: sharp, tries: 1, latest: 900, longest: 900 },
  ]
}
