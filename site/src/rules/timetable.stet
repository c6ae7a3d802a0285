// What makes a heating timetable acceptable. The scheduler only proposes trays, and `is_sound`
// decides. promises.stet proves what follows from its answer.
import json { Json }
import ./event { Event, Minute }
import ./recipe { Degrees }
import ./waves { Feeding }

// `appliance` is a position in the event's appliances, and shelves count from 0.
pub data Spot { appliance: Size, shelf: Size }

// One tray of the event's dish at position `dish`. It heats from `in_at` up to `out_at`, and then
// waits for the first wave that it feeds, in a cabinet or else on the counter.
pub data Tray {
  dish: Size,
  oven: Spot,
  degrees: Degrees,
  in_at: Minute,
  out_at: Minute,
  cabinet: Spot? = none,
  feeds: Feeding = Feeding {},
}

pub Tray is Json

pub fn is_sound(event: Event, trays: [Tray]) -> Bool {
  claim terminates

  // It also judges saved timetables, which may have been damaged in any way.
  claim never panics

  has_every_tray(event, trays) and is_safe(event, trays)
}

// Whether these trays keep every rule, though they may not be the whole order.
pub fn is_safe(event: Event, trays: [Tray]) -> Bool {
  trays.all(tray => is_workable(event, tray)) and are_all_apart(event, trays)
}

// When it goes out to the guests.
pub fn Tray.serving_time(self, event: Event) -> Minute {
  require @dish < event.dishes.size

  event.wave_time(event.dishes[@dish], @feeds.first)
}

// The minutes from leaving the oven to the last wave that it feeds.
pub fn Tray.hold(self, event: Event) -> Int {
  require @dish < event.dishes.size

  event.wave_time(event.dishes[@dish], @feeds.last) - @out_at
}

fn has_every_tray(event: Event, trays: [Tray]) -> Bool {
  for position, dish in event.dishes {
    sharing = event.sharing(dish)
    for wave in 1..=sharing.waves {
      opened = trays.count(tray => tray.dish == position and tray.feeds.first < wave)
      finished = trays.count(tray => tray.dish == position and tray.feeds.last < wave)
      if opened != sharing.opened_before(wave) { return false }
      if finished != sharing.finished_before(wave) { return false }
    }
  }

  true
}

// Whether this tray could be heated and served as written, if it had the kitchen to itself.
fn is_workable(event: Event, tray: Tray) -> Bool {
  tray.dish < event.dishes.size and is_heated(event, tray) and is_held(event, tray)
}

fn is_heated(event: Event, tray: Tray) -> Bool {
  recipe = event.dishes[tray.dish].recipe
  oven = event.appliances.get(tray.oven.appliance) else return false

  tray.oven.shelf < oven.shelves
    and oven.reaches(tray.degrees)
    and recipe.heats_at(tray.degrees)
    and tray.in_at >= event.ovens_ready()
    and tray.out_at - tray.in_at == recipe.heating_minutes
}

fn is_held(event: Event, tray: Tray) -> Bool {
  dish = event.dishes[tray.dish]
  if tray.feeds.last >= event.courses[dish.course].waves { return false }

  wait = tray.serving_time(event) - tray.out_at
  if wait < 0 or tray.hold(event) > dish.recipe.hold_limit { return false }

  spot = tray.cabinet else return wait <= event.allowances.counter
  cabinet = event.appliances.get(spot.appliance) else return false
  cabinet.kind is :cabinet and spot.shelf < cabinet.shelves
}

fn are_all_apart(event: Event, trays: [Tray]) -> Bool {
  for later, tray in trays {
    for earlier in 0..later {
      if clash_in_oven(event, trays[earlier], tray) { return false }
      if clash_in_cabinet(event, trays[earlier], tray) { return false }
      if are_out_of_turn(trays[earlier], tray) { return false }
    }
  }

  true
}

fn clash_in_oven(event: Event, a: Tray, b: Tray) -> Bool {
  if a.oven.appliance != b.oven.appliance { return false }

  // The gap is negative while both are in the oven.
  gap = max(a.in_at, b.in_at) - min(a.out_at, b.out_at)
  if a.degrees != b.degrees { return gap < event.allowances.changeover }
  a.oven.shelf == b.oven.shelf and gap < 0
}

fn clash_in_cabinet(event: Event, a: Tray, b: Tray) -> Bool {
  a.cabinet is not none
    and a.cabinet == b.cabinet
    and max(a.out_at, b.out_at) < min(a.serving_time(event), b.serving_time(event))
}

// Of two trays of a dish, one is finished by the wave at which the other goes out.
fn are_out_of_turn(a: Tray, b: Tray) -> Bool {
  a.dish == b.dish and a.feeds.first < b.feeds.last and b.feeds.first < a.feeds.last
}
