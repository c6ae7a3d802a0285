// One dish on the menu, and how its portions come out in trays.
import ../rules/event { Dish, Event }
import ../rules/recipe { HoldMinutes, Recipe }
import ../rules/waves { Sharing }
import ../state/desk
import ../state/pantry
import ./colors
import ./icon_buttons { EditButton, RemoveButton }
import ./number_field { NumberField }
import ./recipe_dialog { RecipeDialog }
import ./words

// Past this many, the little trays are too small to count.
const max_trays_drawn = 40

pub view DishRow(event: Event, dish: Dish, name: Str, position: Size, is_blamed: Bool) {
  var is_editing = false

  <div class="dish" class.blamed={is_blamed} style.--hue={colors.hue(position)}>
    <div class="top">
      <div class="what">
        <strong>"{name} "</strong>
        if is_blamed { <span class="badge danger">"Jam"</span> }
        <small class="muted">{heating(dish.recipe, pantry.limits.limit_for(dish.recipe))}</small>
      </div>
      <EditButton name={name} on.click={@is_editing = true}/>
      <RemoveButton name={name} on.click={desk.revise(it => _ = it.dishes.remove(position))}/>
    </div>
    <div class="amount">
      <NumberField
        label="Amount of {name}"
        number={dish.quantity}
        on.change={desk.revise(it => it.dishes[position].quantity = value)}
      />
      <select
        aria-label="Unit of {name}"
        value={dish.unit}
        on.change={desk.revise(it => it.dishes[position].unit = value)}
      >
        <option value="percent">"% of guests"</option>
        <option value="portions">"portions"</option>
      </select>
      <TrayCount sharing={event.sharing(dish)}/>
    </div>
  </div>
  if @is_editing {
    <RecipeDialog
      recipe={dish.recipe}
      note="This changes it on this order only. If the recipe book’s hold limit is shorter, that one counts."
      on.save={desk.revise(it => it.dishes[position].recipe = copy value)}
      on.close={@is_editing = false}
    />
  }
}

fn heating(recipe: Recipe, limit: HoldMinutes) -> Text {
  line = words.heating(Recipe { ..recipe, hold_limit: limit })
  if limit < recipe.hold_limit { "{line}, the recipe book’s limit" } else { line }
}

view TrayCount(sharing: Sharing) {
  (portions, trays, per_tray) = (sharing.portions, sharing.trays(), sharing.per_tray)

  <div class="count">
    <span class="sum">
      <strong>"{words.trays(trays)} of {per_tray}"</strong>
      " for {portions.with_noun("portion", "portions")}"
    </span>
    if trays <= max_trays_drawn {
      <span class="trays" aria-hidden="true">
        for tray in 0..trays {
          <i style.--full="{min(per_tray, portions - tray * per_tray) * 100 / per_tray}%"></i>
        }
      </span>
    }
  </div>
}
