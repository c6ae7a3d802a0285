import ./fixtures { cabinet, confirmed, dinner, dish, oven, random_dinner }
import ./order { Details, Order }

fn recipe(name: Str, hold: HoldMinutes) -> Recipe { dish(name, 1, hold: hold).recipe }

test "a name is matched whatever its capitals, and of two such dishes the stricter counts" {
  book =
    BookLimits([recipe("Pâté", 30), recipe(" PÂTÉ ", 20), recipe("pâté", 25), recipe("Pate", 5)])
  expect book.limit_for(recipe("Pâté", 60)) == 20 and book.limit_for(recipe("Pâté", 19)) == 19
  expect book.limit_for(recipe("Pie", 60)) == 60
}

test "a dish that's on the menu twice has the book's limit both times" {
  menu = [dish("Pie", 2), dish("Pie", 2, minutes: 10, course: 1)]
  order = confirmed(dinner(menu, [oven(1), cabinet(4)]))
  expect order.standing(BookLimits([recipe("Pie", 10)])) == :overheld([0])
  expect order.standing(BookLimits([recipe("Pie", 9)])) == :overheld([0, 1])
}

test "an order is confirmed just as it would be with the shorter limits as its own" (
  seed: u32,
  limits: [HoldMinutes; 6],
) {
  event = random_dinner(seed)
  var recipes = List<Recipe>(), strict = copy event
  for position, dish in event.dishes {
    limit = limits[position]
    recipes.push(recipe(dish.recipe.name, limit))
    if limit < dish.recipe.hold_limit { strict.dishes[position].recipe.hold_limit = limit }
  }

  (book, no_book) = (BookLimits(recipes), BookLimits([]))
  var order = Order(Details {}, copy event), model = Order(Details {}, strict)
  expect order.confirm(book) == model.confirm(no_book)
  expect order.standing(book) == model.standing(no_book) and order.event == event
}
