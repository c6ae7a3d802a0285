// An order keeps its own copy of each recipe, which may be stricter than the recipe book and never
// looser. So the book's hold limits are applied as an order is used, and are never saved in it.
import unicode
import ./event { Dish, Event }
import ./recipe { HoldMinutes, Recipe }
import ./timetable { Tray }

// The book's hold limits, by the key of each dish's name.
pub type BookLimits { by_name: Map<Text, HoldMinutes> }

// If the book has somehow come to have two dishes of one name, the stricter counts.
pub fn BookLimits.new(recipes: [Recipe]) -> BookLimits {
  claim every recipe in recipes {
    result.by_name.get(unicode.name_key(recipe.name)) is some(limit) and limit <= recipe.hold_limit
  }

  claim every key: Text {
    if result.by_name.get(key) is some(limit) {
      any recipe in recipes {
        unicode.name_key(recipe.name) == key and recipe.hold_limit == limit
      }
    }
  }

  var by_name = Map<Text, HoldMinutes>()
  for recipe in recipes {
    key = unicode.name_key(recipe.name)
    by_name[key] = min(recipe.hold_limit, by_name.get(key) else recipe.hold_limit)
  }

  BookLimits { by_name }
}

// The hold limit that counts for an order's copy of a recipe.
pub fn BookLimits.limit_for(self, recipe: Recipe) -> HoldMinutes {
  min(recipe.hold_limit, @by_name.get(unicode.name_key(recipe.name)) else recipe.hold_limit)
}

// The event with each dish at the hold limit that counts.
pub fn BookLimits.applied_to(self, event: Event) -> Event {
  claim every position, dish in event.dishes {
    result.dishes[position].recipe.hold_limit == @limit_for(dish.recipe)
  }

  dishes = event.dishes.map(dish => {
    Dish { ..dish, recipe: Recipe { ..dish.recipe, hold_limit: @limit_for(dish.recipe) } }
  })

  Event { ..event, dishes }
}

// The positions of the dishes that have a tray which is held past the limit that counts.
pub fn BookLimits.overheld(self, event: Event, trays: [Tray]) -> List<Size> {
  claim every position in result { position < event.dishes.size }
  claim every position, dish in event.dishes {
    result.has(position) == any tray in trays {
      tray.dish == position
        and event.wave_time(dish, tray.feeds.last) - tray.out_at > @limit_for(dish.recipe)
    }
  }

  event.dish_positions().filter(position => {
    limit = @limit_for(event.dishes[position].recipe)
    trays.any(tray => tray.dish == position and tray.hold(event) > limit)
  })
}
