// An order keeps its own copy of each recipe, so a sound timetable may still break a hold limit
// that the recipe book has now.
import unicode
import ./event { Event }
import ./names { are_alike }
import ./recipe { HoldMinutes, Recipe }
import ./timetable { Tray }

// The book's hold limits, by the key of each dish's name.
pub type BookLimits { by_name: Map<Text, HoldMinutes> }

// If the book has somehow come to have two dishes of one name, the stricter counts.
pub fn BookLimits.new(recipes: [Recipe]) -> BookLimits {
  var by_name = Map<Text, HoldMinutes>()
  for recipe in recipes {
    key = unicode.name_key(recipe.name)
    by_name[key] = min(recipe.hold_limit, by_name.get(key) else recipe.hold_limit)
  }

  BookLimits { by_name }
}

// Returns the book's hold limit for this dish, if any of its trays waits for longer.
pub fn broken_limit(event: Event, trays: [Tray], position: Size, book: [Recipe]) -> HoldMinutes? {
  dish = event.dishes[position]
  limit = (try book.first_where(recipe => are_alike(recipe.name, dish.recipe.name))).hold_limit
  served_at = event.serving_time(dish)
  if trays.any(tray => tray.dish == position and served_at - tray.out_at > limit) {
    limit
  } else {
    none
  }
}
