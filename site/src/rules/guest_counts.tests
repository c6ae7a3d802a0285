import ./check { check }
import ./event { Course }
import ./fixtures { at, dinner, dish, in_random_waves, in_waves, oven }
import ./real_orders { from_book, real_order, small_order }
import ./scheduler { fits }

test "the room to spare counts the guests that only a mended timetable has room for" {
  event = Event { ..real_order(254), guests: 1 }
  most = room_to_spare(event)
  expect most >= real_order(254).guests and not fits_easily(real_order(254))
  expect check(Event { ..event, guests: most + 1 }) is :jammed(_)
}

test "in waves, the room to spare ends just before the first count that jams" {
  set_time_limit(120s)
  var compared = 0
  for seed in 0..60 {
    event = in_random_waves(real_order(seed), seed)
    if not fits(event) { continue }
    most = room_to_spare(event)
    for guests in event.guests..=most + 1 {
      expect (seed, guests, fits(Event { ..event, guests })) == (seed, guests, guests <= most)
    }

    compared += 1
  }

  expect compared >= 15
}

// Two waves only have trays of their own for 1 guest, 27 or 28, 55 or 56, and so on.
test "fewer guests are offered at the nearest count whose trays aren't shared" {
  event = in_waves(dinner([from_book("Roast salmon", 0)], [oven(4)]), 2, 20)
  for (guests, fewer) in [(26, 1), (29, 28), (54, 28), (57, 56), (2000, 112)] {
    expect fewer_guests(Event { ..event, guests }) == fewer
  }
}

// What the caterer would find by typing each smaller count in turn.
fn most_that_fit_by_hand(event: Event) -> Guests? {
  for guests in reverse 1..event.guests {
    if fits(Event { ..event, guests }) { return guests }
  }

  none
}

test "the offer of fewer guests is the first count that fits on the way down" {
  set_time_limit(120s)
  seed = each(0..150)
  event = each(small_order(seed), in_random_waves(real_order(seed), seed), real_order(seed))
  if fits(event) { return }
  expect fewer_guests(event) == most_that_fit_by_hand(event)
}

// Up to 84 fit, but for 71 to 81. The other dishes are heated hours later.
test "the offer is exact for 12 dishes and any party, and still fits for 13" {
  var event = in_waves(dinner([from_book("Roast salmon", 0)], [oven(2)]), 3, 10)
  for i in 0..12 {
    event.courses.push(Course { name: "Snack", time: at(21) + 10 * i })
    event.dishes.push(dish("Bite", 1, minutes: 5, course: 2 + i))
  }

  event.guests = each(85, 300, 301, 2000)
  expect fewer_guests((copy event).without_dish(12)) == 84
  expect fewer_guests(event) is some(guests) and check(Event { ..event, guests }) is :fits(_)
}
