import ./event { Allowances, Course, Dish }
import ./fixtures {
  at, cabinet, dinner, dish, in_random_waves, in_waves, jam_of, oven, random_dinner,
}
import ./jam { Cause }
import ./real_orders { real_order, small_order }

fn blame(event: Event) -> (Text, Cause) {
  found = jam_of(event)
  (event.dishes[found.dish].recipe.name, found.cause)
}

test "an empty menu is neither accepted nor jammed" {
  expect check(dinner([], [oven(2)])) == :no_dishes
}

test "a dish that can't be heated at all is blamed, however small" {
  menu = [dish("Pie", 9), dish("Pizza", 1, coolest: 260, hottest: 280)]
  expect blame(dinner(menu, [oven(2)])) == ("Pizza", :too_hot)
  expect blame(dinner(menu, [cabinet(2)])) == ("Pie", :no_oven)
  expect blame(dinner([dish("Pie", 9), dish("Ham", 1, minutes: 151)], [oven(2)]))
    == ("Ham", :too_soon)
  expect check(dinner([dish("Ham", 1, minutes: 150)], [oven(2)])) is :fits(_)
}

test "a tray that can't last through its waves is blamed before anything else" {
  var fish = dish("Fish", 2, hold: 15)
  fish.recipe.portions_per_tray = 2
  menu = [dish("Pie", 9), dish("Pizza", 1, coolest: 260, hottest: 280), fish]
  expect blame(in_waves(dinner(menu, [oven(2)]), 2, 16)) == ("Fish", :shared_tray)
  expect blame(in_waves(dinner(menu, [oven(2)]), 2, 15)) == ("Pizza", :too_hot)
}

test "a course that's served before the crew arrives is too soon" {
  expect blame(Event { ..dinner([dish("Pie", 1)], [oven(2)]), arrival: at(20) })
    == ("Pie", :too_soon)
}

test "a dish that crowds out the others is blamed, though all of its own trays fit" {
  roast = dish("Roast", 3, coolest: 230, hottest: 230, hold: 0)
  menu = [dish("Pie", 1, hold: 5), roast, dish("Bake", 1, hold: 5)]
  expect blame(dinner(menu, [oven(6)])) == ("Roast", :temperature([0, 2]))
}

test "a second round is stopped by the cabinets, the clock or the hold limit" {
  expect blame(dinner([dish("Pie", 4)], [oven(2), cabinet(1)])) == ("Pie", :nowhere_warm)
  late = Event { ..dinner([dish("Pie", 4)], [oven(2), cabinet(2)]), arrival: at(17, 31) }
  expect blame(late) == ("Pie", :late_start)
  expect blame(dinner([dish("Pie", 4, hold: 29)], [oven(2), cabinet(2)])) == ("Pie", :short_hold)
}

test "a late snack is heated after midnight" {
  var party = dinner([dish("Rolls", 1)], [oven(2)])
  party.courses[0].time = at(0, 15)
  expect check(party) is :fits([Tray { in_at: 1425, out_at: 1455, .. }])
}

test "the check accounts for every tray on a busy evening" (seed: u32) {
  event = each(random_dinner(seed), in_random_waves(random_dinner(seed), seed))
  match check(event) {
    :fits(trays) => expect trays.size == event.total_trays()
    :jammed(found) =>
      expect found.placed.size + found.left_out.sum(it => it.trays) == event.total_trays()
    :no_dishes => panic("there's always a dish")
  }
}

test "the check gives a verdict for anything that the form can hold" (event: Event) {
  set_time_limit(120s)
  expect (check(event) is :no_dishes) == event.dishes.is_empty()
}

test "when no one dish is to blame, the worst affected is named" {
  menu = [dish("Pie", 3, hold: 0), dish("Tart", 9, hold: 0, course: 1), dish("Bake", 1, hold: 0)]
  expect blame(dinner(menu, [oven(2)])).0 == "Tart"
}

test "a dish that can't wait isn't said to need the cabinet that another course lacks" {
  menu = [dish("Pie", 2), dish("Bun", 2), dish("Tart", 5, hold: 0, course: 1)]
  var event = dinner(menu, [oven(2)])
  event.courses[1].time = at(23)
  expect blame(event) == ("Tart", :short_hold)
}

test "a four-hour hold limit isn't blamed when the ovens are on for only 45 minutes" {
  late = Event { ..dinner([dish("Pie", 4, hold: 240)], [oven(2)]), arrival: at(17, 45) }
  expect blame(late) == ("Pie", :few_shelves)
}

test "a separate jam, hours later, never changes the reason that's given for a dish" {
  set_time_limit(120s)
  var compared = 0
  for seed in 0..200 {
    var event = random_dinner(seed)
    :jammed(alone) = check(event) else continue

    event.courses.push(Course { name: "Supper", time: at(23, 30) })
    trays = event.appliances.sum(it => it.shelves) + 1
    event.dishes.push(dish("Snack", trays, minutes: 25, hold: 120, course: 2))
    :jammed(together) = check(event) else panic("the snack has a tray too many")
    if together.dish != alone.dish { continue }

    expect (seed, together.cause) == (seed, alone.cause)
    compared += 1
  }

  expect compared >= 50
}

// This kitchen has 18 shelves in its ovens, and 55 in its cabinets.
fn long_menu(take dishes: List<Dish>) -> Event {
  ovens = [1, 1, 2, 1, 2, 2, 1, 2, 6].map(shelves => oven(shelves))
  event = dinner(dishes, ovens + [cabinet(39), cabinet(16)])
  Event { ..event, allowances: Allowances { setup: 0, changeover: 178, counter: 1 } }
}

test "a jam among 134 small dishes is explained in time" {
  menu = List.filled(134, dish("Bite", 1, minutes: 2, hold: 99))
  expect blame(long_menu(menu)) == ("Bite", :nowhere_warm)
}

test "a long menu of unlike dishes gets its verdict in time" {
  menu = List.filled_by(each(80, 134, 200), i => dish("Bite", 1, minutes: 2 + i % 23, hold: 99))
  expect check(long_menu(menu)) is :jammed(_)
}

test "a long menu in eight waves gets its verdict in time" {
  set_time_limit(120s)
  menu = List.filled_by(25, i => dish("Bite", 8, minutes: 2 + i % 23, hold: 99))
  expect check(in_waves(long_menu(menu), 8, 5)) is :jammed(_)
}

fn trays_left_out(event: Event) -> Int {
  if check(event) is :jammed(found) { found.left_out.sum(lot => lot.trays) } else { 0 }
}

test "a caterer who brings more of what a jam blames gets more trays in" {
  set_time_limit(120s)
  seed = each(0..200)
  event = each(small_order(seed), real_order(seed), in_random_waves(real_order(seed), seed))
  :jammed(found) = check(event) else return
  eased = match found.cause {
    :nowhere_warm => Event { ..event, appliances: event.appliances + List.filled(5, cabinet(40)) }
    :late_start => Event { ..event, arrival: at(9) }
    else => return
  }

  expect trays_left_out(eased) < trays_left_out(event)
}
