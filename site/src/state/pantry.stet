// What the business has for every order: its recipe book, and the equipment that it can rent.
import json { Json }
import locale
import storage
import widgets/toasts
import ../rules/book_limits { BookLimits }
import ../rules/event { Appliance, distinctly_named }
import ../rules/names
import ../rules/recipe { Recipe }
import ./samples

// The form for a new appliance starts from one of these.
pub const usual_oven = Appliance { name: "Oven", kind: :oven(230), shelves: 3 }
pub const usual_cabinet = Appliance { name: "Warming cabinet", kind: :cabinet, shelves: 6 }

data Pantry { recipes: List<Recipe>, rentals: List<Appliance> }
Pantry is Json

// Earlier versions saved here, where a crash can undo a minute of changes. It's now only read.
live earlier =
  storage.slot("pantry", Pantry { recipes: samples.recipes(), rentals: samples.rentals() })

live store = storage.slot("pantry", @earlier.value, area: :unsent)

pub live is_unreadable = @store.is_unreadable or (@store.found is none and @earlier.is_unreadable)
pub live recipes = by_name(@store.value.recipes)
pub live rentals = @store.value.rentals.sorted_by(rental => rental.rent else 0)

// The examples that stand in for a book that can't be read aren't the caterer's limits.
pub live limits = if @is_unreadable { BookLimits([]) } else { BookLimits(@store.value.recipes) }

// A recipe or a rental. The pantry knows each only by its name.
pub trait Item: Owned + Copy + Equal {
  called(self) -> Text uses nothing
  list_in(pantry: Pantry) -> List<Self> uses nothing
  set_list(edit pantry: Pantry, take list: List<Self>) uses nothing
  named_apart(self, others: [Self]) -> Self uses nothing
}

pub Recipe is Item {
  fn called(self) -> Text { @name }
  fn list_in(pantry: Pantry) -> List<Recipe> { pantry.recipes }
  fn set_list(edit pantry: Pantry, take list: List<Recipe>) { pantry.recipes = list }
  fn named_apart(self, others: [Recipe]) -> Recipe {
    Recipe { ..self, name: names.unused(@name, others.map(it => it.name), :in_brackets) }
  }
}

pub Appliance is Item {
  fn called(self) -> Text { @name }
  fn list_in(pantry: Pantry) -> List<Appliance> { pantry.rentals }
  fn set_list(edit pantry: Pantry, take list: List<Appliance>) { pantry.rentals = list }
  fn named_apart(self, others: [Appliance]) -> Appliance { distinctly_named(self, others) }
}

// It takes the place of any that has its name, and of the one that `replacing` names.
pub fn save_item<T: Item>(item: T, replacing: Text? = none) {
  @store.change(it => {
    kept = without(without(T.list_in(it), item.called()), replacing)
    T.set_list(edit it, kept + [item])
  })
}

// By the time that Undo is pressed, something else may have taken the name.
pub action remove_item<T: Item>(item: T) {
  overlap if running

  @store.change(it => T.set_list(edit it, without(T.list_in(it), item.called())))
  if await toasts.show_with_button("Deleted “{item.called()}”.", "Undo") {
    save_item(item.named_apart(T.list_in(@store.value)))
  }
}

fn without<T: Item>(items: [T], name: Text?) -> List<T> { items.filter(it => it.called() != name) }

fn by_name(take list: List<Recipe>) -> List<Recipe> {
  locale.sort_by(edit list, recipe => recipe.name)
  list
}
