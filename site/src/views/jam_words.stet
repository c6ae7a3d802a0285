// Explains a jam in a cook's words.
import locale
import ../rules/event { Event }
import ../rules/jam { Jam, trays_in }
import ./words

// The timeline lists them all.
const max_dishes_named = 3

pub fn cause(event: Event, jam: Jam) -> Text {
  waves = event.courses[event.dishes[jam.dish].course].waves
  if waves == 1 or jam.cause is :shared_tray | :no_oven | :too_hot { return reason(event, jam) }

  served = words.clock(jam.lot.serving_time(event))
  "{reason(event, jam)} The trouble is with wave {jam.lot.feeds.first + 1} of {waves}, at {served}."
}

fn reason(event: Event, jam: Jam) -> Text {
  dish = event.dishes[jam.dish]
  recipe = dish.recipe
  served = words.clock(jam.lot.serving_time(event))
  ready = words.clock(event.ovens_ready())

  match jam.cause {
    :shared_tray => {
      last = words.clock(event.wave_time(dish, jam.lot.feeds.last))
      (apart, limit) = (words.minutes(jam.lot.spread(event)), words.minutes(recipe.hold_limit))
      "One tray would feed the waves at {served} and {last}, which are {apart} apart, and it can be held for only {limit}."
    }
    :no_oven => "This kitchen has no oven to heat it in."
    :too_hot => "It needs at least {recipe.coolest} °C, and no oven here gets that hot."
    :too_soon => {
      heating = words.minutes(recipe.heating_minutes)
      "It takes {heating} and is served at {served}, but the ovens aren’t ready until {ready}."
    }
    :temperature([]) =>
      "It needs {words.temperatures(recipe)}, and too few shelves are free at that heat."
    :temperature(rivals) => {
      names = locale.list(rivals.map(rival => event.dish_name(rival)), list_type: :disjunction)
      "It needs {words.temperatures(recipe)}, so it can’t share an oven with {names}."
    }
    :nowhere_warm => "Some trays would have to be heated early, and there’s no cabinet shelf left to keep them warm."
    :late_start => "There isn’t time for every round of trays between {ready}, when the ovens are ready, and {served}."
    :short_hold => "It can be held for only {words.minutes(recipe.hold_limit)}, and there aren’t enough oven shelves that close to {served}."
    :few_shelves => "There aren’t enough oven shelves to have every tray hot by {served}."
  }
}

pub fn left_out(event: Event, jam: Jam) -> Text {
  stuck = event.dish_positions().filter(dish => trays_in(jam.left_out, dish) > 0)
  what = if stuck.size > max_dishes_named {
    "{words.trays(jam.left_out.sum(lot => lot.trays))}, from {stuck.size} dishes"
  } else {
    locale.list(
      stuck.map(dish => "{words.trays(trays_in(jam.left_out, dish))} of {event.dish_name(dish)}")
    )
  }

  "The closest timetable found leaves out {what}."
}
