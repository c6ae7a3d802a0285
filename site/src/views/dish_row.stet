// One dish on the menu, and how its portions come out in trays.
import ../rules/event { Dish, Event }
import ../rules/packing
import ../rules/recipe { HoldMinutes, Recipe }
import ../rules/waves { Sharing }
import ../state/desk
import ../state/pantry
import ./colors
import ./icon_buttons { EditButton, RemoveButton }
import ./number_field { NumberField }
import ./recipe_dialog { RecipeDialog }
import ./words

// Past this many, the little trays are too small to count.
const max_trays_drawn = 40

pub view DishRow(event: Event, dish: Dish, name: Str, position: Size, is_blamed: Bool) {
  var is_editing = false

  <div class="dish" class.blamed={is_blamed} style.--hue={colors.hue(position)}>
    <div class="top">
      <div class="what">
        <strong>"{name} "</strong>
        if is_blamed { <span class="badge danger">"Jam"</span> }
        <small class="muted">{heating(dish.recipe, pantry.limits.limit_for(dish.recipe))}</small>
      </div>
      <EditButton name={name} on.click={@is_editing = true}/>
      <RemoveButton name={name} on.click={desk.revise(it => _ = it.dishes.remove(position))}/>
    </div>
    <div class="amount">
      <NumberField
        label="Amount of {name}"
        number={dish.quantity}
        on.change={desk.revise(it => it.dishes[position].quantity = value)}
      />
      <select
        aria-label="Unit of {name}"
        value={dish.unit}
        on.change={desk.revise(it => it.dishes[position].unit = value)}
      >
        <option value="percent">"% of guests"</option>
        <option value="portions">"portions"</option>
      </select>
      <TrayCount sharing={event.sharing(dish)}/>
    </div>
    if event.courses[dish.course].waves > 1 {
      <ByWave event={event} dish={dish}/>
      <label class="fresh">
        <input
          type="checkbox"
          aria-label="Fresh trays for each wave of {name}"
          checked={dish.has_fresh_trays}
          on.change={desk.revise(it => it.dishes[position].has_fresh_trays = checked)}
        />
        "Fresh trays for each wave"
      </label>
    }
  </div>
  if @is_editing {
    <RecipeDialog
      recipe={dish.recipe}
      note="This changes it on this order only. If the recipe book’s hold limit is shorter, that one counts."
      on.save={desk.revise(it => it.dishes[position].recipe = copy value)}
      on.close={@is_editing = false}
    />
  }
}

fn heating(recipe: Recipe, limit: HoldMinutes) -> Text {
  line = words.heating(Recipe { ..recipe, hold_limit: limit })
  if limit < recipe.hold_limit { "{line}, the recipe book’s limit" } else { line }
}

view TrayCount(sharing: Sharing) {
  (portions, trays, per_tray) = (sharing.portions, sharing.trays(), sharing.per_tray)

  <div class="count">
    <span class="sum">
      <strong>"{words.trays(trays)} of {per_tray}"</strong>
      " for {portions.with_noun("portion", "portions")}"
    </span>
    if trays <= max_trays_drawn {
      <span class="trays" aria-hidden="true">
        for tray, used in portions_by_tray(sharing) key tray {
          <i style.--full="{used * 100 / per_tray}%"></i>
        }
      </span>
    }
  </div>
}

// With fresh trays, each wave has its own tray that's only partly used.
fn portions_by_tray(sharing: Sharing) -> List<Int> {
  shares = List.filled_by(sharing.waves, wave => packing.portions_going_out(sharing, wave))
  per_tray = sharing.per_tray
  shares.flat_map(
    share => List.filled_by(
      share.ceil_div(per_tray),
      tray => min(per_tray, share - tray * per_tray),
    )
  )
}

view ByWave(event: Event, dish: Dish) {
  sharing = event.sharing(dish)

  <ol class="by-wave" aria-label="What goes out at each wave">
    for wave in 0..sharing.waves {
      <li>
        <span class="muted">"{words.clock(event.wave_time(dish, wave))} "</span>
        <strong>"{words.trays(sharing.trays_at(wave))} "</strong>
        <span class="muted">{sharing.portions_at(wave).with_noun("portion", "portions")}</span>
      </li>
    }
  </ol>
}
