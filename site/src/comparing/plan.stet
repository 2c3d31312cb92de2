// What the cook has chosen to compare.
import ../recipe { Recipe }
import ../rules/lineup { JarIndex, jar_count }

pub table Length | rounds: Int {
  short          | 3
  long           | 5
}

// A jar that's left out keeps its recipe in the form, in case it's put back.
pub data Choice { recipe: Recipe, is_in: Bool = true }

// There's a choice for each jar.
pub data Plan { choices: List<Choice>, length: Length = :short } where choices.size == jar_count

pub type Objection =
  | too_few_jars
  | needs_oil(JarIndex)
  | needs_vinegar(JarIndex)
  | alike(JarIndex, JarIndex)

// At least two jars are in, each with oil and vinegar, and no two are alike.
pub spec fn Plan.is_sound(self) -> Bool {
  @choices.count(choice => choice.is_in) >= 2 and every jar, choice in @choices {
    if choice.is_in {
      choice.recipe.oil > 0 and choice.recipe.vinegar > 0 and every other in 0..jar {
        not @choices[other].is_in or @choices[other].recipe != choice.recipe
      }
    }
  }
}

// Why the plan can't be started, if it can't.
pub fn Plan.objection(self) -> Objection? {
  claim (result is none) == @is_sound()

  if @choices.count(choice => choice.is_in) < 2 { return :too_few_jars }
  for jar, choice in @choices {
    if not choice.is_in { continue }
    if choice.recipe.oil == 0 { return :needs_oil(jar) }
    if choice.recipe.vinegar == 0 { return :needs_vinegar(jar) }
    if @choices[..jar].find(choice) is some(twin) { return :alike(twin, jar) }
  }

  none
}

pub fn Plan.copy_to_all(edit self, jar: JarIndex) {
  recipe = @choices[jar].recipe
  @choices = @choices.map(choice => Choice { ..choice, recipe })
}
