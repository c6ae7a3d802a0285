// The form for a recipe, whether it's in the book or on an order.
import unicode
import widgets/dialog
import ../rules/recipe { Degrees, HeatingMinutes, HoldMinutes, Recipe, TrayPortions }

// `recipe` is none for a new dish, and `taken` has the names that it can't be given.
pub view RecipeDialog(recipe: Recipe?, note: Str, taken: [Text] = [], on.save: Recipe, on.close) {
  var name: Text = recipe?.name else ""
  var portions: TrayPortions? = recipe?.portions_per_tray
  var coolest: Degrees? = recipe?.coolest
  var hottest: Degrees? = recipe?.hottest
  var minutes: HeatingMinutes? = recipe?.heating_minutes
  var hold: HoldMinutes? = recipe?.hold_limit
  var problem = ""

  fn entered() -> Recipe? {
    Recipe {
      name: unicode.trim(@name),
      portions_per_tray: try @portions,
      coolest: try @coolest,
      hottest: try @hottest,
      heating_minutes: try @minutes,
      hold_limit: try @hold,
    }
  }

  fn submit() {
    if name_problem(@name, taken) is some(message) {
      @problem = message
    } else if @coolest is some(low) and @hottest is some(high) and low > high {
      @problem = "The coolest setting can’t be above the hottest."
    } else if entered() is some(complete) {
      on.save(complete)
      on.close()
    }
  }

  title = if recipe is none { "New dish" } else { "Edit dish" }

  <dialog.AlertDialog aria-label={title} on.close={on.close()}>
    <form on.submit={submit()}>
      <hgroup><h2>{title}</h2><p class="muted">{note}</p></hgroup>
      <label>"Dish" <input required value={edit @name}/></label>
      <div class="pair">
        <label>
          "Portions in a tray" <input required inputmode="numeric" value={edit @portions}/>
        </label>
        <label>"Minutes to heat" <input required inputmode="numeric" value={edit @minutes}/></label>
        <label>
          "Coolest setting, °C" <input required inputmode="numeric" value={edit @coolest}/>
        </label>
        <label>
          "Hottest setting, °C" <input required inputmode="numeric" value={edit @hottest}/>
        </label>
      </div>
      <label>
        "Hold limit, in minutes"
        <input aria-label="Hold limit, in minutes" required inputmode="numeric" value={edit @hold}/>
        <small>"The longest that you’d let it wait between the oven and the table."</small>
      </label>
      if not @problem.is_empty() { <p class="danger" role="alert">{@problem}</p> }
      <footer>
        <button type="button" on.click={on.close()}>"Cancel"</button>
        <button class="primary">"Save"</button>
      </footer>
    </form>
  </dialog.AlertDialog>
}

pub fn name_problem(name: Str, taken: [Text]) -> Text? {
  if unicode.trim(name).is_blank() { return "Give it a name." }
  if taken.any(other => unicode.name_key(other) == unicode.name_key(name)) {
    return "There’s already one with that name."
  }

  none
}
