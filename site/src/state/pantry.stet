// What the business has for every order: its recipe book.
import json { Json }
import locale
import storage
import ../rules/recipe { Recipe }
import ./samples

data Pantry { recipes: List<Recipe> }
Pantry is Json

live store = storage.slot("pantry", Pantry { recipes: samples.recipes() })

pub live recipes = by_name(@store.value.recipes)

fn by_name(take list: List<Recipe>) -> List<Recipe> {
  locale.sort_by(edit list, recipe => recipe.name)
  list
}
