// What the business has for every order: its recipe book, and the equipment that it can rent.
import json { Json }
import locale
import storage
import ../rules/event { Appliance }
import ../rules/recipe { Recipe }
import ./samples

// The form for a new appliance starts from one of these.
pub const usual_oven = Appliance { name: "Oven", kind: :oven(230), shelves: 3 }
pub const usual_cabinet = Appliance { name: "Warming cabinet", kind: :cabinet, shelves: 6 }

data Pantry { recipes: List<Recipe>, rentals: List<Appliance> }
Pantry is Json

live store =
  storage.slot("pantry", Pantry { recipes: samples.recipes(), rentals: samples.rentals() })

pub live recipes = by_name(@store.value.recipes)
pub live rentals = @store.value.rentals

pub fn add_recipe(recipe: Recipe) { @store.change(it => it.recipes.push(recipe)) }

fn by_name(take list: List<Recipe>) -> List<Recipe> {
  locale.sort_by(edit list, recipe => recipe.name)
  list
}
