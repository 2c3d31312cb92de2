// The card below a jar, with its measurements, its recipe and its buttons.
import icons { Icon }
import ./wording
import ../kitchen { Order }
import ../reading { Reading }
import ../recipe { Ingredient, Recipe }
import ../rules/lineup { JarIndex }
import ../rules/separation { is_pool, pooled_percent }

pub view Card(jar: JarIndex, reading: Reading, is_taking_part: Bool, on.order: Order) {
  <section class="jar" class.separated={reading.is_separated()} aria-label="Jar {jar + 1}">
    <h2>
      <span class="heading">{wording.heading(reading)}</span>
      <span class="clock" class.unset={reading.stopwatch.time() is none}>
        {wording.clock(reading)}
      </span>
      if is_taking_part { <span class="taking-part">"comparing"</span> }
      if reading.is_custom { <span class="custom">"custom"</span> }
    </h2>
    <SizeBar sizes={reading.sizes}/>
    <p class="measures">
      <span class="droplets">{reading.sizes.size.with_noun("droplet", "droplets")}</span>
      <span class="coverage">"{(reading.coverage * 100).to_fixed(0)}% of edge coated"</span>
    </p>
    <div class="actions recipe">
      for ingredient in Ingredient.all {
        <Spoonfuls
          jar={jar}
          recipe={reading.recipe}
          ingredient={ingredient}
          is_locked={is_taking_part}
          on.order={on.order(value)}
        />
      }
    </div>
    <div class="actions">
      <button
        class="ghost small"
        aria-label="Whisk jar {jar + 1}"
        disabled={is_taking_part}
        on.click={on.order(:whisk(jar))}
      >
        <Icon name={icons.tornado}/>"Whisk"
      </button>
      <button
        class="ghost small"
        aria-label="Empty jar {jar + 1}"
        disabled={is_taking_part}
        on.click={on.order(:empty(jar))}
      >
        <Icon name={icons.rotate_ccw}/>"Empty"
      </button>
    </div>
  </section>
}

// One ingredient's amount, with its minus and its plus.
view Spoonfuls(
  jar: JarIndex,
  recipe: Recipe,
  ingredient: Ingredient,
  is_locked: Bool,
  on.order: Order,
) {
  spoons = recipe.spoons(ingredient)
  held = "It has {spoons.with_noun("spoonful", "spoonfuls")}."
  can_take = not is_locked and recipe.with_less(ingredient) is not none

  <div class="ingredient {ingredient.name}">
    <span class="held"><b class="spoons">{spoons}</b>" {ingredient.name}"</span>
    <button
      class="small"
      aria-label="Take {ingredient.name} from jar {jar + 1}"
      data-tip={if can_take { some("{held} Take one out.") } else { none }}
      disabled={not can_take}
      on.click={on.order(:take_out(jar, ingredient))}
    >
      <Icon name={icons.minus}/>
    </button>
    <button
      class="small"
      aria-label="Add {ingredient.name} to jar {jar + 1}"
      data-tip="{held} Add one more."
      disabled={is_locked or recipe.with_more(ingredient) is none}
      on.click={on.order(:add(jar, ingredient))}
    >
      <Icon name={icons.plus}/>
    </button>
  </div>
}

// A segment for less of the oil than this would be all border, and look like a gap.
const least_percent = 1

// All the oil, shared out among its droplets. The smallest ones share the last segment.
view SizeBar(sizes: [u16]) {
  oil = sizes.sum(size => Int(size))
  drawn = sizes.filter(size => 100 * Int(size) >= least_percent * oil)

  <div
    class="sizes"
    role="img"
    aria-label="Droplet sizes"
    tabindex="0"
    data-tip="The oil, droplet by droplet. It has separated when its pools, in orange, reach the mark."
  >
    for k, size in drawn key k {
      <span
        class="droplet"
        class.pool={is_pool(size, oil)}
        style.width="{100 * F64(size) / F64(oil)}%"
      ></span>
    }
    if drawn.size < sizes.size { <span class="rest"></span> }
    <span class="mark" style.left="{pooled_percent}%"></span>
  </div>
}
