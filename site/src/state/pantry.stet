// What the business has for every order: its recipe book, and the equipment that it can rent.
import json { Json }
import locale
import storage
import widgets/toasts
import ../rules/book_limits { BookLimits }
import ../rules/event { Appliance, distinctly_named }
import ../rules/names
import ../rules/recipe { Recipe }
import ./samples

// The form for a new appliance starts from one of these.
pub const usual_oven = Appliance { name: "Oven", kind: :oven(230), shelves: 3 }
pub const usual_cabinet = Appliance { name: "Warming cabinet", kind: :cabinet, shelves: 6 }

data Pantry { recipes: List<Recipe>, rentals: List<Appliance> }
Pantry is Json

// Earlier versions saved here, where a crash can undo a minute of changes. It's now only read.
live earlier =
  storage.slot("pantry", Pantry { recipes: samples.recipes(), rentals: samples.rentals() })

live store = storage.slot("pantry", @earlier.value, area: :unsent)

pub live is_unreadable = @store.is_unreadable or (@store.found is none and @earlier.is_unreadable)
pub live recipes = by_name(@store.value.recipes)
pub live rentals = @store.value.rentals.sorted_by(rental => rental.rent else 0)

// The examples that stand in for a book that can't be read aren't the caterer's limits.
pub live limits = if @is_unreadable { BookLimits([]) } else { BookLimits(@store.value.recipes) }

// Things are known by name. What's saved replaces the one that was called `former`, if any.
pub fn save_recipe(recipe: Recipe, former: Str = "") {
  @store.change(it => {
    it.recipes.retain(other => other.name != former and other.name != recipe.name)
    it.recipes.push(recipe)
  })
}

pub fn save_rental(rental: Appliance, former: Str = "") {
  @store.change(it => {
    it.rentals.retain(other => other.name != former and other.name != rental.name)
    it.rentals.push(rental)
  })
}

// By the time that Undo is pressed, something else may have taken the name.
pub action remove_recipe(recipe: Recipe) {
  overlap if running

  @store.change(it => it.recipes.retain(other => other.name != recipe.name))
  if await toasts.show_with_button("Deleted “{recipe.name}”.", "Undo") {
    save_recipe(Recipe {
      ..recipe,
      name: names.unused(recipe.name, @recipes.map(it => it.name), :in_brackets),
    })
  }
}

pub action remove_rental(rental: Appliance) {
  overlap if running

  @store.change(it => it.rentals.retain(other => other.name != rental.name))
  if await toasts.show_with_button("Deleted “{rental.name}”.", "Undo") {
    save_rental(distinctly_named(rental, @rentals))
  }
}

fn by_name(take list: List<Recipe>) -> List<Recipe> {
  locale.sort_by(edit list, recipe => recipe.name)
  list
}
