// What a cook can rely on in any sound timetable. These are worded from the brief, minute by
// minute. The only helpers that they share with `is_sound` are `serving_time` and `portions`, which
// have their own claims.
import unicode
import ./book_limits { BookLimits }
import ./check { as_checked, check }
import ./event { Dish, Event }
import ./names { are_alike }
import ./order { Order }
import ./packing
import ./recipe { Recipe }
import ./timetable { Tray, is_sound }
import ./waves

spec fn time_of_wave(event: Event, dish: Dish, wave: Int) -> Int {
  event.serving_time(dish) + wave * event.courses[dish.course].gap
}

spec fn is_in_oven(tray: Tray, oven: Int, minute: Int) -> Bool {
  tray.oven.appliance == oven and tray.in_at <= minute < tray.out_at
}

spec fn is_in_cabinet(event: Event, tray: Tray, cabinet: Int, minute: Int) -> Bool {
  tray.cabinet is some(spot)
    and spot.appliance == cabinet
    and tray.dish < event.dishes.size
    and tray.out_at <= minute < time_of_wave(event, event.dishes[tray.dish], tray.feeds.first)
}

pub proof fn every_portion_is_covered(event: Event, trays: [Tray], position: Size) {
  require is_sound(event, trays), position < event.dishes.size

  spec dish = event.dishes[position]
  spec heated = trays.count(tray => tray.dish == position) * dish.recipe.portions_per_tray
  claim match dish.unit {
    :percent => heated * 100 >= event.guests * dish.quantity
    :portions => heated >= dish.quantity
  }

  // One tray fewer wouldn't do, unless each of several waves has its own.
  claim if not dish.has_fresh_trays or event.courses[dish.course].waves == 1 {
    heated - dish.recipe.portions_per_tray < dish.portions(event.guests)
  }

  prove trays.count(tray => tray.dish == position) == event.trays_of(dish)
}

// A wave's even share of a dish. Earlier waves take the odd portions.
spec fn share(event: Event, dish: Dish, wave: Int) -> Int {
  (portions, count) = (dish.portions(event.guests), event.courses[dish.course].waves)
  portions / count + (if wave < portions % count { 1 } else { 0 })
}

// For any run of waves, the trays that feed them hold all their portions. So no wave is fed by
// counting a portion that another has eaten.
pub proof fn every_wave_gets_its_portions(
  event: Event,
  trays: [Tray],
  position: Size,
  from: Size,
  to: Size,
) {
  require is_sound(event, trays), position < event.dishes.size

  spec dish = event.dishes[position]

  require from <= to < event.courses[dish.course].waves

  spec feeding = trays.count(
    tray => tray.dish == position and tray.feeds.first <= to and tray.feeds.last >= from
  )
  claim feeding * dish.recipe.portions_per_tray
    >= range_list(from, to + 1).sum(wave => share(event, dish, wave))

  spec sharing = event.sharing(dish)
  trays_are_counted(event, trays, position, from)
  trays_are_counted(event, trays, position, to + 1)
  prove feeding == sharing.opened_before(to + 1) - sharing.finished_before(from)
  shares_add_up(event, dish, from, to + 1)
  waves.trays_hold_what_is_eaten(sharing, from, to + 1)
}

// Each wave that a tray feeds finds it out of the oven, and within its hold limit.
pub proof fn no_wave_waits_or_eats_stale_food(
  event: Event,
  trays: [Tray],
  position: Size,
  wave: Int,
) {
  require is_sound(event, trays), position < trays.size

  spec tray = trays[position]

  require tray.feeds.first <= wave <= tray.feeds.last

  spec dish = event.dishes[tray.dish]
  claim wave < event.courses[dish.course].waves
  claim tray.out_at <= time_of_wave(event, dish, wave) <= tray.out_at + dish.recipe.hold_limit
}

// Each wave has just enough whole trays, and none is left over from the wave before.
pub proof fn fresh_trays_are_never_shared(event: Event, trays: [Tray], position: Size, wave: Size) {
  require is_sound(event, trays), position < event.dishes.size

  spec dish = event.dishes[position]

  require dish.has_fresh_trays, wave < event.courses[dish.course].waves

  spec per_tray = dish.recipe.portions_per_tray
  spec sent = trays.count(tray => tray.dish == position and tray.feeds.first == wave)
  claim (sent - 1) * per_tray < share(event, dish, wave) <= sent * per_tray
  claim trays.count(tray => tray.dish == position and tray.feeds.first < wave <= tray.feeds.last)
    == 0

  spec sharing = event.sharing(dish)
  trays_are_counted(event, trays, position, wave)
  trays_are_counted(event, trays, position, wave + 1)
  prove sent == sharing.opened_before(wave + 1) - sharing.opened_before(wave)
  waves.fresh_trays_suit_one_wave(sharing, wave)
}

// By each wave, the trays that have gone out hold all that's been served, though some are
// part-filled. With fresh trays they hold no more than that, so each wave has just its own share.
pub proof fn part_filling_leaves_no_wave_short(
  event: Event,
  trays: [Tray],
  position: Size,
  wave: Size,
) {
  require is_sound(event, trays), position < event.dishes.size

  spec dish = event.dishes[position]

  require wave < event.courses[dish.course].waves

  spec per_tray = dish.recipe.portions_per_tray
  spec unfilled =
    packing.unfilled_before(packing.part_filled(event.sharing(dish)).part_trays, per_tray, wave + 1)
  spec gone_out =
    trays.count(tray => tray.dish == position and tray.feeds.first <= wave) * per_tray - unfilled
  spec served = range_list(0, wave + 1).sum(earlier => share(event, dish, earlier))
  claim if dish.has_fresh_trays { gone_out == served } else { gone_out >= served }

  trays_are_counted(event, trays, position, wave + 1)
  shares_add_up(event, dish, 0, wave + 1)
}

// The check and all of its advice are worked out from the event that this gives them.
pub proof fn part_filling_never_changes_the_check(event: Event, book: BookLimits) {
  spec ticked = as_checked(Event { ..event, has_part_filled_trays: true }, book)
  spec unticked = as_checked(Event { ..event, has_part_filled_trays: false }, book)
  claim identical(ticked, unticked) and check(ticked) == check(unticked)
}

pub proof fn no_oven_is_overfilled(event: Event, trays: [Tray], oven: Size, minute: Int) {
  require is_sound(event, trays), oven < event.appliances.size
  claim trays.count(tray => is_in_oven(tray, oven, minute)) <= event.appliances[oven].shelves

  spec shelves = event.appliances[oven].shelves
  one_to_a_shelf(trays, tray => is_in_oven(tray, oven, minute), tray => tray.oven.shelf, shelves)
}

pub proof fn no_cabinet_is_overfilled(event: Event, trays: [Tray], cabinet: Size, minute: Int) {
  require is_sound(event, trays), cabinet < event.appliances.size
  claim trays.count(tray => is_in_cabinet(event, tray, cabinet, minute))
    <= event.appliances[cabinet].shelves

  one_to_a_shelf(
    trays,
    tray => is_in_cabinet(event, tray, cabinet, minute),
    tray => tray.cabinet?.shelf else 0,
    event.appliances[cabinet].shelves,
  )
}

// The counts above aren't enough for a crew that's told which shelf to use.
pub proof fn each_tray_has_a_shelf_of_its_own(
  event: Event,
  trays: [Tray],
  a: Size,
  b: Size,
  minute: Int,
) {
  require is_sound(event, trays), a < trays.size, b < trays.size, a != b
  claim are_on_separate_shelves(event, trays[a], trays[b], minute)
}

spec fn are_on_separate_shelves(event: Event, a: Tray, b: Tray, minute: Int) -> Bool {
  share_oven_shelf = a.oven == b.oven
    and is_in_oven(a, a.oven.appliance, minute)
    and is_in_oven(b, a.oven.appliance, minute)
  share_cabinet_shelf = a.cabinet is some(spot)
    and b.cabinet == a.cabinet
    and is_in_cabinet(event, a, spot.appliance, minute)
    and is_in_cabinet(event, b, spot.appliance, minute)
  not share_oven_shelf and not share_cabinet_shelf
}

pub proof fn temperatures_never_mix(event: Event, trays: [Tray], a: Size, b: Size, minute: Int) {
  require is_sound(event, trays), a < trays.size, b < trays.size

  spec oven = trays[a].oven.appliance
  spec recipe = event.dishes[trays[b].dish].recipe

  // Whatever setting one tray asks for suits every tray that's in with it.
  claim if is_in_oven(trays[a], oven, minute) and is_in_oven(trays[b], oven, minute) {
    trays[a].degrees == trays[b].degrees and recipe.coolest <= trays[a].degrees <= recipe.hottest
  }

  // An oven is left empty for long enough to reach another setting.
  claim if trays[b].oven.appliance == oven
      and trays[a].degrees != trays[b].degrees
      and trays[a].in_at <= trays[b].in_at {
    trays[a].out_at + event.allowances.changeover <= trays[b].in_at
  }
}

pub proof fn every_tray_is_hot_and_on_time(event: Event, trays: [Tray], position: Size) {
  require is_sound(event, trays), position < trays.size

  spec tray = trays[position]
  spec recipe = event.dishes[tray.dish].recipe
  spec served_at = time_of_wave(event, event.dishes[tray.dish], tray.feeds.first)
  spec finished_at = time_of_wave(event, event.dishes[tray.dish], tray.feeds.last)
  claim event.appliances[tray.oven.appliance].kind is :oven(hottest) and tray.degrees <= hottest
  claim recipe.coolest <= tray.degrees <= recipe.hottest
  claim tray.oven.shelf < event.appliances[tray.oven.appliance].shelves
  claim tray.in_at >= event.arrival + event.allowances.setup
  claim tray.out_at == tray.in_at + recipe.heating_minutes
  claim tray.out_at <= served_at <= finished_at <= tray.out_at + recipe.hold_limit
  claim match tray.cabinet {
    some(spot) => event.appliances[spot.appliance].kind is :cabinet
      and spot.shelf < event.appliances[spot.appliance].shelves
    none => served_at <= tray.out_at + event.allowances.counter
  }
}

// Whether no tray waits for longer than its dish's own recipe allows, or any of that name in
// `book`.
spec fn is_served_fresh(event: Event, trays: [Tray], book: [Recipe]) -> Bool {
  every tray in trays {
    dish = event.dishes[tray.dish]
    wait = time_of_wave(event, dish, tray.feeds.last) - tray.out_at
    wait <= dish.recipe.hold_limit and every recipe in book {
      if unicode.name_key(recipe.name) == unicode.name_key(dish.recipe.name) {
        wait <= recipe.hold_limit
      }
    }
  }
}

// This covers any order, however and whenever it was confirmed, and any book.
pub proof fn nothing_confirmed_is_held_too_long(order: Order, book: [Recipe]) {
  claim if order.standing(BookLimits(book)) is :confirmed(trays) {
    is_sound(order.event, trays) and is_served_fresh(order.event, trays, book)
  }
}

// Editing the book costs a confirmation only while the book forbids its timetable.
pub proof fn a_timetable_stands_under_any_book_that_allows_it(
  order: Order,
  before: [Recipe],
  after: [Recipe],
) {
  claim if order.standing(BookLimits(before)) is :confirmed(trays)
      and is_served_fresh(order.event, trays, after) {
    order.standing(BookLimits(after)) == :confirmed(trays)
  }
}

pub proof fn the_shorter_limit_counts(own: Recipe, book: [Recipe]) {
  spec key = unicode.name_key(own.name)
  spec limit = BookLimits(book).limit_for(own)
  claim limit <= own.hold_limit
  claim every recipe in book {
    if unicode.name_key(recipe.name) == key { limit <= recipe.hold_limit }
  }

  claim if every recipe in book { unicode.name_key(recipe.name) returns _ } {
    limit == own.hold_limit or any recipe in book {
      unicode.name_key(recipe.name) == key and limit == recipe.hold_limit
    }
  }
}

pub proof fn no_two_are_called_the_same(event: Event, a: Size, b: Size) {
  require a < b
  claim if event.dish_name(a) returns first and event.dish_name(b) returns second {
    not are_alike(first, second)
  }

  claim if event.course_name(a) returns first and event.course_name(b) returns second {
    not are_alike(first, second)
  }
}

proof fn trays_are_counted(event: Event, trays: [Tray], position: Size, wave: Size) {
  require is_sound(event, trays), position < event.dishes.size

  spec sharing = event.sharing(event.dishes[position])

  require wave <= sharing.waves

  claim trays.count(tray => tray.dish == position and tray.feeds.first < wave)
    == sharing.opened_before(wave)
  claim trays.count(tray => tray.dish == position and tray.feeds.last < wave)
    == sharing.finished_before(wave)
}

proof fn shares_add_up(event: Event, dish: Dish, from: Size, to: Size) {
  require dish.course < event.courses.size, from <= to <= event.courses[dish.course].waves

  spec sharing = event.sharing(dish)
  claim range_list(from, to).sum(wave => share(event, dish, wave))
    == sharing.portions_before(to) - sharing.portions_before(from)

  if from < to { shares_add_up(event, dish, from, to - 1) }
}

// The pigeonhole principle: the lowest `shelves` shelves hold at most that many trays, if no two
// trays share one.
proof fn one_to_a_shelf(
  trays: [Tray],
  is_in: fn(Tray) -> Bool,
  shelf: fn(Tray) -> Int,
  shelves: Size,
) {
  require every later in 0..trays.size {
    every earlier in 0..later {
      if is_in(trays[earlier]) and is_in(trays[later]) {
        shelf(trays[earlier]) != shelf(trays[later])
      }
    }
  }

  claim trays.count(tray => is_in(tray) and 0 <= shelf(tray) < shelves) <= shelves

  if shelves > 0 { one_to_a_shelf(trays, is_in, shelf, shelves - 1) }
}
