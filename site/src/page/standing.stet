// The round that a comparison has reached, and afterward its verdict, with each recipe set apart.
// The top bar's box shows these words, and so does the heading of the results.
import ./wording
import ../comparing/comparison { Report }

pub view Standing(report: Report) {
  for k, phrase in wording.standing(report) key k {
    match phrase {
      :words(text) => "{text}"
      :recipe(recipe) => <span class="named-recipe">{wording.amounts(recipe)}</span>
    }
  }
}
