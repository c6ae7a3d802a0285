// A slow search that tries every timetable that matters, to judge the page's quick one by. It
// shares no code with the board or the scheduler.
//
// Any timetable stays sound if each tray is put off for as long as the trays after it allow. So
// this works back from the last serving, and tries every choice of the tray that comes out before:
// its dish and waves, its oven, and whether the dial is turned after it.
import random
import ./event { Allowances, Appliance, Course, Event }
import ./fixtures { at, cabinet, dinner, dish, in_random_waves, oven, random_dinner }
import ./real_orders { real_order }
import ./scheduler
import ./timetable { Spot, Tray, is_safe, is_sound }
import ./waves { Feeding, served_by_hand }

// This is later than any minute of an event.
const far_off = 10_000

pub type Answer = found(List<Tray>) | impossible | gave_up

// Each shelf is free up to a minute, and the latest is last. The range suits every tray that has
// been placed since the dial was turned.
data Oven { free_until: List<Int>, coolest: Int, hottest: Int }

// No other tray may come out after `now`. `warm` has how many trays are in the cabinets just before
// each serving.
data Kitchen { now: Int, left: List<Int>, ovens: List<Oven>, warm: List<Int> }

data Move { need: Size, oven: Size, turns_dial: Bool, out_at: Int }

// The trays of a dish that feed the same waves.
data Need {
  dish: Size,
  feeds: Feeding,
  trays: Int,
  served_at: Int,
  minutes: Int,
  first_in: Int,
  coolest: Int,
  hottest: Int,
}

type Search {
  event: Event,
  needs: List<Need>,
  servings: List<Int>,
  ovens: List<Size>,
  tried: Set<Kitchen> = Set(),
  moves: List<Move> = [],
  patience: Int,
}

fn needs_of(event: Event) -> List<Need> {
  var needs = List<Need>()
  for position, dish in event.dishes {
    (recipe, course) = (dish.recipe, event.courses[dish.course])
    (start, minutes) = (Int(event.serving_time(dish)), Int(recipe.heating_minutes))
    portions = dish.portions(event.guests)
    trays = served_by_hand(portions, recipe.portions_per_tray, course.waves, dish.has_fresh_trays)
    for (first, last) in Set.of(trays) {
      first_out = start + last * course.gap - recipe.hold_limit
      needs.push(Need {
        dish: position,
        feeds: Feeding { first, last },
        trays: trays.count(tray => tray == (first, last)),
        served_at: start + first * course.gap,
        minutes,
        first_in: max(event.arrival + event.allowances.setup, first_out - minutes),
        coolest: recipe.coolest,
        hottest: recipe.hottest,
      })
    }
  }

  needs
}

// It gives up once it has tried `patience` kitchens.
pub fn find(event: Event, patience: Int) -> Answer {
  needs = needs_of(event)
  var servings = List<Int>()
  for need in needs {
    if not servings.has(need.served_at) { servings.push(need.served_at) }
  }

  var search = Search { event, needs, servings, ovens: event.ovens(), patience }
  start = Kitchen {
    now: far_off,
    left: needs.map(need => need.trays),
    ovens: search.ovens.map(oven => Oven {
      free_until: List.filled(event.appliances[oven].shelves, far_off),
      coolest: 0,
      hottest: 0,
    }),
    warm: List.filled(search.servings.size, 0),
  }

  if search.can_finish(start) { return :found(search.timetable()) }
  if search.tried.size >= patience { :gave_up } else { :impossible }
}

fn Search.can_finish(edit self, take kitchen: Kitchen) -> Bool {
  if kitchen.left.sum() == 0 { return true }
  @forget_what_is_over(edit kitchen)
  if @tried.size >= @patience or @tried.has(kitchen) or @is_hopeless(kitchen) { return false }
  @tried.add(copy kitchen)

  for move in @choices(kitchen) {
    next = @after(copy kitchen, move) else continue
    @moves.push(move)
    if @can_finish(next) { return true }
    _ = @moves.pop()
  }

  false
}

// Kitchens that only differ after the last serving that's left are the same kitchen.
fn Search.forget_what_is_over(self, edit kitchen: Kitchen) {
  var last = 0
  for which, need in @needs {
    if kitchen.left[which] > 0 { last = max(last, need.served_at) }
  }

  kitchen.now = min(kitchen.now, last)
  far = last + @event.allowances.changeover
  for edit oven in kitchen.ovens {
    for edit minute in oven.free_until { minute = min(minute, far) }
    if oven.free_until[0] == far { (oven.coolest, oven.hottest) = (0, 0) }
  }

  for position, minute in @servings {
    if minute > last { kitchen.warm[position] = 0 }
  }
}

fn Search.choices(self, kitchen: Kitchen) -> List<Move> {
  var moves = List<Move>()
  for which, need in @needs {
    if kitchen.left[which] == 0 { continue }
    for position, oven in kitchen.ovens {
      if not @event.appliances[@ovens[position]].reaches(need.coolest) { continue }
      turned = min(need.served_at, oven.free_until[0] - @event.allowances.changeover)
      joined = min(need.served_at, oven.free_until[oven.free_until.size - 1])
      moves.push(Move { need: which, oven: position, turns_dial: true, out_at: turned })
      if joined > turned and need.coolest <= oven.hottest and oven.coolest <= need.hottest {
        moves.push(Move { need: which, oven: position, turns_dial: false, out_at: joined })
      }
    }
  }

  moves.retain(
    move => @needs[move.need].first_in + @needs[move.need].minutes <= move.out_at <= kitchen.now
  )
  moves.sorted_by(move => (-move.out_at, -@needs[move.need].first_in - @needs[move.need].minutes))
}

fn Search.after(self, take kitchen: Kitchen, move: Move) -> Kitchen? {
  need = @needs[move.need]
  kitchen.now = move.out_at
  kitchen.left[move.need] -= 1

  edit oven = kitchen.ovens[move.oven]
  if move.turns_dial {
    :oven(limit) = @event.appliances[@ovens[move.oven]].kind else panic("it's an oven")
    oven.free_until.fill(oven.free_until[0] - @event.allowances.changeover)
    (oven.coolest, oven.hottest) = (0, limit)
  }

  (oven.coolest, oven.hottest) = (max(oven.coolest, need.coolest), min(oven.hottest, need.hottest))

  // Of the shelves that are free for long enough, it makes no difference which is used.
  oven.free_until[oven.free_until.size - 1] = move.out_at - need.minutes
  oven.free_until.sort()

  if need.served_at - move.out_at > @event.allowances.counter {
    for position, minute in @servings {
      if move.out_at < minute <= need.served_at { kitchen.warm[position] += 1 }
    }
  }

  if kitchen.warm.any(trays => trays > @event.cabinet_shelves()) { none } else { kitchen }
}

// These only save time. Each counts what some of the trays need, as if the rest needed nothing.
fn Search.is_hopeless(self, kitchen: Kitchen) -> Bool {
  for which, need in @needs {
    if kitchen.left[which] == 0 { continue }
    if kitchen.left[which] > @rounds_for(kitchen, need) { return true }
    if @lacks_minutes(kitchen, need.first_in) { return true }
    if @lacks_warmth(kitchen, need.served_at) { return true }
  }

  false
}

fn Search.rounds_for(self, kitchen: Kitchen, need: Need) -> Int {
  var rounds = 0
  for position, oven in kitchen.ovens {
    if not @event.appliances[@ovens[position]].reaches(need.coolest) { continue }
    for until in oven.free_until {
      rounds += max(0, min(min(until, kitchen.now), need.served_at) - need.first_in) / need.minutes
    }
  }

  rounds
}

// The trays that can't go in before `from` need more minutes on a shelf than there are after it.
fn Search.lacks_minutes(self, kitchen: Kitchen, from: Int) -> Bool {
  var wanted = 0, to = 0, shortest = far_off
  for which, need in @needs {
    if kitchen.left[which] == 0 or need.first_in < from { continue }
    wanted += kitchen.left[which] * need.minutes
    (to, shortest) = (max(to, need.served_at), min(shortest, need.minutes))
  }

  wanted
    > kitchen.over_shelves(to, until => if until - from >= shortest { until - from } else { 0 })
}

// A serving has more trays than the cabinets hold and the ovens can finish just before it.
fn Search.lacks_warmth(self, kitchen: Kitchen, served_at: Int) -> Bool {
  var trays = 0, shortest = far_off
  for which, need in @needs {
    if kitchen.left[which] == 0 or need.served_at != served_at { continue }
    (trays, shortest) = (trays + kitchen.left[which], min(shortest, need.minutes))
  }

  serving = @servings.find(served_at) else panic("it's a serving")
  from = served_at - @event.allowances.counter
  fresh = kitchen.over_shelves(served_at, until => if until >= from {
    1 + (until - from) / shortest
  } else {
    0
  })

  trays > fresh + @event.cabinet_shelves() - kitchen.warm[serving]
}

// Adds up `worth` of the last minute, up to `to`, at which a tray could leave each oven shelf.
fn Kitchen.over_shelves(self, to: Int, worth: fn(Int) -> Int) -> Int {
  @ovens.sum(oven => oven.free_until.sum(until => worth(min(until, min(@now, to)))))
}

// Writes the moves out as trays, so that `is_sound` can judge them.
fn Search.timetable(self) -> List<Tray> {
  var trays = List<Tray>()
  for position, move in @moves {
    in_at = move.out_at - @needs[move.need].minutes
    oven = @free_spot(
      [@ovens[move.oven]],
      spot => trays.any(it => it.oven == spot and it.in_at < move.out_at),
    )
    trays.push(Tray {
      dish: @needs[move.need].dish,
      feeds: @needs[move.need].feeds,
      oven,
      degrees: @setting_of(position),
      in_at,
      out_at: move.out_at,
    })
  }

  for position in reverse 0..trays.size {
    out_at = trays[position].out_at
    if @needs[@moves[position].need].served_at - out_at <= @event.allowances.counter { continue }
    trays[position].cabinet = @free_spot(
      @event.cabinets(),
      spot => trays.any(it => it.cabinet == spot and it.serving_time(@event) > out_at),
    )
  }

  trays
}

// The coolest setting that suits every tray between the same two turns of the dial.
fn Search.setting_of(self, position: Size) -> Int {
  oven = @moves[position].oven
  first = @moves[..position + 1].find_last_where(it => it.oven == oven and it.turns_dial)
    else panic("the dial was set")

  var degrees = @needs[@moves[first].need].coolest
  for move in @moves[first + 1..].filter(it => it.oven == oven) {
    if move.turns_dial { break }
    degrees = max(degrees, @needs[move.need].coolest)
  }

  degrees
}

fn Search.free_spot(self, among: [Size], is_taken: fn(Spot) -> Bool) -> Spot {
  spots_in(@event, among).first_where(spot => not is_taken(spot)) else panic("a shelf is free")
}

fn spots_in(event: Event, among: [Size]) -> List<Spot> {
  among.flat_map(appliance => List.filled_by(event.appliances[appliance].shelves, shelf => Spot {
    appliance,
    shelf,
  }))
}

// Tries each tray at every minute, setting and shelf, which only a tiny order allows.
fn has_timetable(event: Event, placed: [Tray]) -> Bool {
  if not is_safe(event, placed) { return false }
  need = needs_of(event).first_where(need => {
    placed.count(tray => tray.dish == need.dish and tray.feeds == need.feeds) < need.trays
  }) else return true

  (recipe, served_at) = (event.dishes[need.dish].recipe, need.served_at)
  for out_at in served_at - recipe.hold_limit..=served_at {
    var places = spots_in(event, event.cabinets()).map(spot => some(spot))
    if served_at - out_at <= event.allowances.counter { places = [none] }
    for oven in spots_in(event, event.ovens()) {
      for degrees in recipe.coolest..=recipe.hottest {
        for waits_in in places {
          tray = Tray {
            dish: need.dish,
            feeds: need.feeds,
            oven,
            degrees,
            in_at: out_at - recipe.heating_minutes,
            out_at,
            cabinet: waits_in,
          }

          if has_timetable(event, placed + [tray]) { return true }
        }
      }
    }
  }

  false
}

// It's all over in a few minutes, and there are only a few settings.
fn tiny_order(seed: Int) -> Event {
  var rng = random.new(seed)
  dishes = List.filled_by(3, position => {
    coolest = 180 + rng.below(3)
    dish(
      "Dish",
      if position == 0 { rng.between(1, 2) } else { 1 },
      coolest: coolest,
      hottest: coolest + rng.below(2),
      minutes: rng.between(1, 3),
      hold: rng.below(5),
      course: rng.below(2),
    )
  })

  ovens: List<Appliance> = if rng.chance(0.3) {
    [oven(1), oven(1, hottest: 181)]
  } else {
    [oven(rng.between(1, 2))]
  }

  Event {
    guests: 1,
    arrival: at(19) - rng.between(3, 8),
    courses: [Course { name: "", time: at(19) }, Course { name: "", time: at(19, rng.below(4)) }],
    dishes,
    appliances: ovens + List.filled(rng.below(3), cabinet(1)),
    allowances: Allowances { setup: 0, changeover: rng.below(3), counter: rng.below(3) },
  }
}

// The courses may be in two waves, and then the first dish often has a tray that feeds both.
fn tiny_order_in_waves(seed: Int) -> Event {
  var rng = random.new(seed + 1), event = tiny_order(seed)
  for edit course in event.courses { (course.waves, course.gap) = (rng.between(1, 2), 5) }

  edit first = event.dishes[0]
  (first.quantity, first.has_fresh_trays) = (rng.between(2, 4), rng.chance(0.3))
  (first.recipe.portions_per_tray, first.recipe.hold_limit) = (rng.between(2, 3), rng.below(9))
  event
}

test "the slow search agrees with trying every minute, setting and shelf" {
  has_waves = each(false, true)
  var found = 0
  for seed in 0..3000 {
    event = if has_waves { tiny_order_in_waves(seed) } else { tiny_order(seed) }
    answer = find(event, 100_000)
    expect (seed, answer is :impossible) == (seed, not has_timetable(event, []))
    if answer is :found(trays) {
      expect is_sound(event, trays)
      found += 1
    }
  }

  expect 1000 <= found <= 2000
}

test "the slow search never rules out an order that the quick one has a timetable for" (seed: u32) {
  plain = each(real_order(seed), random_dinner(seed))
  event = each(plain, in_random_waves(plain, seed))
  match find(event, 2000) {
    :found(trays) => expect is_sound(event, trays)
    :impossible => expect not scheduler.fits(event)
    :gave_up => {}
  }
}
