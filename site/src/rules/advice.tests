import ../state/samples
import ./check { check }
import ./event { max_guests }
import ./fixtures { at, cabinet, dinner, dish, in_random_waves, in_waves, oven, random_dinner }
import ./guest_counts { room_to_spare }
import ./real_orders { real_order }

const hot_box = Appliance { name: "Hot box", kind: :cabinet, shelves: 2, rent: 30 }
const small_oven = Appliance { name: "Small oven", kind: :oven(200), shelves: 2, rent: 50 }
const big_oven = Appliance { name: "Big oven", kind: :oven(260), shelves: 6, rent: 120 }
const catalog = [big_oven, hot_box, small_oven]

fn rental_for(event: Event) -> List<Text>? {
  (try renting.choose(event, catalog)).map(item => item.name)
}

test "the cheapest thing that clears the jam is rented" {
  expect rental_for(dinner([dish("Pie", 4)], [oven(2)])) == ["Hot box"]
  expect rental_for(dinner([dish("Pie", 4, hold: 0)], [oven(2)])) == ["Small oven"]
  expect rental_for(dinner([dish("Pie", 4)], [])) == ["Hot box", "Small oven"]
  expect rental_for(dinner([dish("Pizza", 1, coolest: 260, hottest: 280)], [oven(2)]))
    == ["Big oven"]
  expect rental_for(dinner([dish("Pizza", 1, coolest: 270, hottest: 280)], [oven(2)])) is none
}

test "a field with no kitchen gets as many ovens as it takes" {
  expect rental_for(dinner([dish("Pie", 30, hold: 0)], [])) == List.filled(5, "Big oven")
}

test "a late start is mended by the least change of either time" {
  late = Event { ..dinner([dish("Pie", 4)], [oven(2), cabinet(2)]), arrival: at(17, 45) }
  expect fixes(late, 0, []) == [:arrive(at(17, 30)), :delay(0, 15), :stagger(0, 2, 15)]
  expect Fix.delay(0, 15).applied_to(late).courses.map(it => it.time) == [at(19, 15), at(19, 45)]
}

test "dessert is put back when it needs the oven that the mains are in" {
  menu = [dish("Pie", 2, hold: 0), dish("Tart", 2, minutes: 40, hold: 0, course: 1)]
  expect fixes(dinner(menu, [oven(2)]), 0, []) == [:delay(1, 10), :drop(0)]
}

test "the most guests is the last count before another tray" {
  var event = dinner([dish("Pie", 100, hold: 0)], [oven(3)])
  event.dishes[0].unit = :percent
  event.dishes[0].recipe.portions_per_tray = 12
  expect fixes(event, 0, []) == [:seat(36)]
  expect room_to_spare(Event { ..event, guests: 5 }) == 36
  expect room_to_spare(dinner([dish("Pie", 1)], [oven(1)])) == max_guests
}

test "a rental is needless only if the menu fits without it" {
  expect needless_rental(dinner([dish("Pie", 4)], [oven(2), hot_box])) is none
  expect needless_rental(dinner([dish("Pie", 4)], [oven(2), hot_box, big_oven])) == 2
  expect needless_rental(dinner([dish("Pie", 1)], [oven(2), oven(2)])) is none
}

test "every fix that's offered passes the kitchen check" {
  set_time_limit(120s)
  has_waves = each(false, true)
  for seed in 0..60 {
    event = if has_waves { in_random_waves(random_dinner(seed), seed) } else { random_dinner(seed) }
    :jammed(jam) = check(event) else continue
    for fix in fixes(event, jam.dish, catalog) {
      expect check(fix.applied_to(copy event)) is :fits(_)
    }
  }
}

test "the check agrees with the advice on real orders" {
  set_time_limit(120s)
  for seed in 0..60 {
    event = real_order(seed)
    if check(event) is :jammed(jam) {
      for fix in fixes(event, jam.dish, samples.rentals()) {
        expect check(fix.applied_to(copy event)) is :fits(_)
      }
    } else {
      most = room_to_spare(event)
      expect most >= event.guests and check(Event { ..event, guests: most }) is :fits(_)
      expect check(Event { ..event, guests: most + 1 }) is :jammed(_)
    }
  }
}

test "a course after midnight is put back with those before it" {
  var party = dinner([], [])
  party.courses[1].time = at(0, 30)
  expect Fix.delay(0, 15).applied_to(party).courses.map(it => it.time) == [at(19, 15), at(0, 45)]
  expect Fix.delay(1, 15).applied_to(party).courses.map(it => it.time) == [at(19), at(0, 45)]
}

test "an earlier arrival keeps a course that's after midnight" {
  var party = dinner([dish("Pie", 1), dish("Rolls", 1, course: 1)], [oven(1)])
  (party.arrival, party.courses[0].time, party.courses[1].time) = (at(12, 15), at(13), at(0, 30))
  expect fixes(party, 0, [])[0] == :arrive(at(12))
}

test "nothing is rented that the order would fit without" {
  set_time_limit(120s)
  for seed in 0..100 {
    event = Event { ..real_order(seed), guests: 300 }
    items = renting.choose(event, samples.rentals()) else continue
    expect needless_rental(renting.with_rented(event, items)) is none
  }
}

test "an earlier arrival is offered whenever coming at the start of the day would do" (
  seed: u32,
  arrival: ClockTime,
) {
  event = Event { ..random_dinner(seed), arrival }
  :jammed(jam) = check(event) else return
  if fits_easily(Event { ..event, arrival: 0 }) {
    expect fixes(event, jam.dish, []).any(fix => fix is :arrive(_))
  }
}

// One shelf turns out a tray every 20 minutes, and none can wait.
test "the fewest waves are offered, at the shortest gap, and end before the next course" {
  var event = dinner([dish("Pie", 3, minutes: 20, hold: 0)], [oven(1)])
  event.courses[1].time = at(19, 41)
  expect fixes(event, 0, []) == [:stagger(0, 3, 20)]
  expect fixes(in_waves(event, 2, 20), 0, []) == []
  event.courses[1].time = at(19, 40)
  expect fixes(event, 0, []) == []
}

test "waves end before a course that's after midnight, and ignore one at the same time" {
  var party = dinner([dish("Pie", 3, minutes: 20, hold: 0)], [oven(1)])
  (party.courses[0].time, party.courses[1].time) = (at(23, 45), at(0, 25))
  expect fixes(party, 0, []) == []
  party.courses[1].time = each(at(0, 26), at(23, 45))
  expect fixes(party, 0, []) == [:stagger(0, 3, 20)]
}

test "fresh trays are offered only if they clear the jam" {
  var fish = dish("Fish", 6, minutes: 15, hold: 5)
  fish.recipe.portions_per_tray = 2
  expect fixes(in_waves(dinner([fish], [oven(2)]), 2, 20), 0, []) == [:fresh_trays(0)]
  expect fixes(in_waves(dinner([fish], [oven(1)]), 2, 20), 0, []) == []
}

test "serving a course later moves all its waves" {
  late = Event { ..in_waves(dinner([dish("Pie", 2)], [oven(2)]), 2, 20), arrival: at(18, 5) }
  expect fixes(late, 0, []) == [:arrive(at(18)), :delay(0, 5)]
  later = Fix.delay(0, 5).applied_to(late)
  expect later.lots().map(lot => lot.serving_time(later)) == [at(19, 5), at(19, 25)]
}
