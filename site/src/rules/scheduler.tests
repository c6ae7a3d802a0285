import ./exhaustive
import ./fixtures { at, cabinet, dinner, dish, in_random_waves, in_waves, oven, random_dinner }
import ./real_orders { real_order }
import ./timetable { Tray, is_safe, is_sound }

fn timetable_for(event: Event) -> List<Tray> { search(event).board.trays(event) }

test "a dish that has the kitchen to itself comes out as it's served" {
  trays = timetable_for(dinner([dish("Pie", 2, coolest: 170, hottest: 200)], [oven(4)]))
  expect trays.map(tray => (tray.in_at, tray.out_at))
    == [(at(18, 30), at(19)), (at(18, 30), at(19))]
  expect trays.all(tray => tray.degrees == 180 and tray.cabinet is none)
}

test "an earlier round waits in the cabinet" {
  trays = timetable_for(dinner([dish("Pie", 3)], [oven(2), cabinet(1)]))
  expect trays.map(tray => tray.in_at) == [at(18), at(18, 30), at(18, 30)]
  expect trays.map(tray => tray.cabinet is not none) == [true, false, false]
}

test "dishes share an oven at a setting that suits both" {
  pie = dish("Pie", 1, coolest: 160, hottest: 185)
  bake = dish("Bake", 1, coolest: 185, hottest: 220)
  expect timetable_for(dinner([pie, bake], [oven(2)])).map(tray => tray.degrees) == [185, 185]
}

test "dishes that can't share go in turn, with time to change the setting" {
  fish = dish("Fish", 1, coolest: 160, hottest: 160, hold: 0)
  roast = dish("Roast", 1, coolest: 220, hottest: 220)
  trays = timetable_for(dinner([roast, fish], [oven(4), cabinet(1)]))
  expect trays.map(tray => (tray.dish, tray.out_at)) == [(0, at(18, 20)), (1, at(19))]
}

test "the only hot oven is kept for the dish that needs it" {
  fish = dish("Fish", 2, coolest: 160, hottest: 160, hold: 0)
  roast = dish("Roast", 2, coolest: 240, hottest: 240, hold: 5)
  expect search(dinner([fish, roast], [oven(2), oven(2, hottest: 200)])).trays_left_out() == 0
}

test "a shelf is used again for the next wave" {
  trays = timetable_for(in_waves(dinner([dish("Pie", 3, hold: 0)], [oven(1)]), 3, 30))
  expect trays.map(tray => (tray.feeds.first, tray.out_at))
    == [(0, at(19)), (1, at(19, 30)), (2, at(20))]
}

test "what doesn't fit is counted" {
  expect search(dinner([dish("Pie", 5, hold: 30)], [oven(2), cabinet(9)])).trays_left_out() == 1
  expect search(dinner([dish("Pie", 5)], [])).trays_left_out() == 5
}

test "whatever is placed keeps the rules, even when some trays are left out" (seed: u32) {
  plain = each(random_dinner(seed), real_order(seed))
  event = each(plain, in_random_waves(plain, seed))
  found = search(event)
  trays = found.board.trays(event)

  expect is_safe(event, trays)
  expect left_out_before_mending(event) == search_until(event, _ => false).trays_left_out()
  expect found.trays_left_out() <= left_out_before_mending(event)
  expect fits(event) == (found.trays_left_out() == 0)
  expect trays.size + found.trays_left_out() == event.total_trays()
  expect is_sound(event, trays) == (found.trays_left_out() == 0)
}

// Builds a kitchen around a timetable that's known to work, with no cabinet shelf to spare.
fn planted_dinner(seed: Int) -> Event {
  var rng = random.new(seed), event = dinner([], [])
  var held = 0
  for _ in 0..rng.between(1, 3) {
    shelves = rng.between(2, 6)
    event.appliances.push(oven(shelves))
    var out_at = at(19)
    for _ in 0..rng.between(1, 3) {
      (minutes, degrees) = (5 * rng.between(3, 8), 160 + 10 * rng.below(6))
      var room = shelves
      while room > 0 {
        trays = rng.between(1, room)
        (coolest, hottest) = (degrees - 10 * rng.below(3), degrees + 10 * rng.below(3))
        hold = at(19) - out_at + 5 * rng.below(8)
        event.dishes.push(
          dish("Dish", trays, coolest: coolest, hottest: hottest, minutes: minutes, hold: hold)
        )
        if out_at < at(19) { held += trays }
        room -= trays + rng.below(2)
      }

      out_at -= minutes + 10
    }
  }

  if held > 0 { event.appliances.push(cabinet(held)) }
  rng.shuffle(edit event.dishes)
  event
}

test "the search finds a timetable in tight kitchens that are known to have one" {
  var missed = List<Int>()
  for seed in 0..500 {
    if not fits_easily(planted_dinner(seed)) { missed.push(seed) }
  }

  expect missed == []
}

// How many of 1,000 orders fit, how many have no timetable, and the seeds of the false jams.
fn judge(order_for: fn(Int) -> Event) -> (Int, Int, List<Int>) {
  var fitting = 0, ruled_out = 0, missed = List<Int>()
  for seed in 0..1000 {
    event = order_for(seed)
    if fits(event) {
      fitting += 1
      continue
    }

    match exhaustive.find(event, 5000) {
      :found(_) => missed.push(seed)
      :impossible => ruled_out += 1
      :gave_up => {}
    }
  }

  (fitting, ruled_out, missed)
}

// README.md's trial counted the same way, for seeds 100,000 to 109,999 with a patience of
// 1,000,000.
test "of 1,000 real orders, the slow search finds a timetable for only one jam" {
  set_time_limit(120s)
  (fitting, ruled_out, missed) = judge(seed => real_order(seed))

  // Order 156 is mended with ten times the effort, but the page would then lag on every near miss.
  expect missed == [156]
  expect fitting >= 450 and ruled_out >= 450
}

test "of those orders in waves, the slow search finds a timetable for only three jams" {
  set_time_limit(240s)
  (fitting, ruled_out, missed) = judge(seed => in_random_waves(real_order(seed), seed))
  expect missed == [295, 463, 864]
  expect fitting >= 350 and ruled_out >= 550
}
