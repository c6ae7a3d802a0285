// The form for a recipe, whether it's in the book or on an order.
import unicode
import widgets/dialog
import ../rules/names
import ../rules/recipe { Degrees, HeatingMinutes, HoldMinutes, Recipe, TrayPortions }

// `recipe` is none for a new dish, and `taken` has the names that it can't be given.
pub view RecipeDialog(recipe: Recipe?, note: Str, taken: [Text] = [], on.save: Recipe, on.close) {
  var problem = ""

  // The form reads these from its fields, and shows a type's message beside an entry that's
  // refused.
  fn submit(
    name: Text,
    portions: TrayPortions,
    minutes: HeatingMinutes,
    coolest: Degrees,
    hottest: Degrees,
    hold: HoldMinutes,
  ) {
    if names.problem(name, taken) is some(message) {
      @problem = message
    } else if coolest > hottest {
      @problem = "The coolest setting can’t be above the hottest."
    } else {
      on.save(Recipe {
        name: unicode.trim(name),
        portions_per_tray: portions,
        coolest,
        hottest,
        heating_minutes: minutes,
        hold_limit: hold,
      })

      on.close()
    }
  }

  title = if recipe is none { "New dish" } else { "Edit dish" }

  <dialog.AlertDialog aria-label={title} on.close={on.close()}>
    // allow(unchecked-edit): callers pass the newest recipe, and untouched fields follow it.
    <form on.submit={submit(form)}>
      <hgroup><h2>{title}</h2><p class="muted">{note}</p></hgroup>
      <label>"Dish" <input required name="name" value={recipe?.name}/></label>
      <div class="pair">
        <div>
          <label>
            "Portions in a tray"
            <input required inputmode="numeric" name="portions" value={recipe?.portions_per_tray}/>
          </label>
        </div>
        <div>
          <label>
            "Minutes to heat"
            <input required inputmode="numeric" name="minutes" value={recipe?.heating_minutes}/>
          </label>
        </div>
        <div>
          <label>
            "Coolest setting, °C"
            <input required inputmode="numeric" name="coolest" value={recipe?.coolest}/>
          </label>
        </div>
        <div>
          <label>
            "Hottest setting, °C"
            <input required inputmode="numeric" name="hottest" value={recipe?.hottest}/>
          </label>
        </div>
      </div>
      <label>
        "Hold limit, in minutes"
        <input
          aria-label="Hold limit, in minutes"
          required
          inputmode="numeric"
          name="hold"
          value={recipe?.hold_limit}
        />
        <small>"The longest that you’d let it wait between the oven and the table."</small>
      </label>
      if not @problem.is_empty() { <p class="danger" role="alert">{@problem}</p> }
      <footer>
        <button type="button" on.click={on.close()}>"Cancel"</button>
        <button class="primary">"Save"</button>
      </footer>
    </form>
  </dialog.AlertDialog>
}
