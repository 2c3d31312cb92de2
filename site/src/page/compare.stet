// The dialog in which a comparison is set up, below the results of the latest one.
import icons { Icon }
import widgets/dialog
import ./results { Results }
import ./session
import ./wording
import ../comparing/plan { Choice, Length, Plan }
import ../recipe { Ingredient }
import ../rules/lineup { JarIndex }

pub view Compare(on.close) {
  var plan = Plan { choices: session.readings.map(reading => Choice { recipe: reading.recipe }) }
  live refusal: Text? = if session.is_comparing {
    "A comparison is under way. Stop it, or wait for it to end."
  } else {
    @plan.objection().map(wording.refusal)
  }

  fn start() {
    session.give(:compare(@plan))
    on.close()
  }

  <dialog.Dialog class="compare" aria-label="Compare" on.close={on.close()}>
    if session.report is some(report) { <Results report={report} on.close={on.close()}/> }
    // The form has no submit button, since Enter in any of its fields would press that.
    <form>
      <h2>"Compare recipes"</h2>
      <p class="muted">
        "Each round replaces what's in the chosen jars with fresh batches, and whisks them."
      </p>
      <div class="choices">
        for jar, choice in @plan.choices key jar {
          <JarChoice
            jar={jar}
            choice={choice}
            on.choose={@plan.choices[jar] = value}
            on.copy_to_all={@plan.copy_to_all(jar)}
          />
        }
      </div>
      <div class="segmented" role="group" aria-label="Rounds">
        for length in Length.all {
          <button
            type="button"
            aria-pressed={@plan.length == length}
            on.click={@plan.length = length}
          >
            "{length.rounds} rounds"
          </button>
        }
      </div>
      <footer>
        <p id="refusal" class="warning" role="status">{@refusal else ""}</p>
        <button type="button" on.click={on.close()}>"Close"</button>
        <button
          type="button"
          class="primary"
          disabled={@refusal is not none}
          aria-describedby="refusal"
          on.click={start()}
        >
          "Start"
        </button>
      </footer>
    </form>
  </dialog.Dialog>
}

view JarChoice(jar: JarIndex, choice: Choice, on.choose: Choice, on.copy_to_all) {
  <div class="choice" class.left-out={not choice.is_in}>
    <label>
      <input
        type="checkbox"
        aria-label="Include jar {jar + 1}"
        checked={choice.is_in}
        on.change={on.choose(Choice { ..choice, is_in: checked })}
      />
      if choice.is_in { "Jar {jar + 1}" } else { "Jar {jar + 1}, left out" }
    </label>
    for ingredient in Ingredient.all {
      (less, more) = (choice.recipe.with_less(ingredient), choice.recipe.with_more(ingredient))

      <div class="amount {ingredient.name}">
        <button
          type="button"
          class="icon small"
          aria-label="Less {ingredient.name} in jar {jar + 1}"
          disabled={less is none}
          on.click={if less is some(recipe) { on.choose(Choice { ..choice, recipe }) }}
        >
          <Icon name={icons.minus}/>
        </button>
        <span aria-live="polite">
          <b>{choice.recipe.spoons(ingredient)}</b>" {ingredient.name}"
        </span>
        <button
          type="button"
          class="icon small"
          aria-label="More {ingredient.name} in jar {jar + 1}"
          disabled={more is none}
          on.click={if more is some(recipe) { on.choose(Choice { ..choice, recipe }) }}
        >
          <Icon name={icons.plus}/>
        </button>
      </div>
    }
    <button
      type="button"
      class="ghost small"
      aria-label="Copy to all from jar {jar + 1}"
      on.click={on.copy_to_all()}
    >
      <Icon name={icons.copy_plus}/>"Copy to all"
    </button>
  </div>
}
