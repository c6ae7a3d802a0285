import ./fixtures { at, dinner, dish }

fn lasagne(quantity: Quantity, unit: Unit) -> Dish {
  recipe = Recipe { ..dish("Lasagne", 1).recipe, portions_per_tray: 12 }
  Dish { recipe, course: 0, quantity, unit }
}

fn trays(ordered: Dish, guests: Guests) -> Size {
  Event { ..dinner([], []), guests }.trays_of(ordered)
}

test "one portion past a full tray takes another tray" {
  expect trays(lasagne(100, :percent), 24) == 2
  expect trays(lasagne(100, :percent), 25) == 3
  expect trays(lasagne(100, :percent), 1) == 1
}

test "a share of the guests is rounded up, and a fixed number ignores them" {
  expect lasagne(30, :percent).portions(41) == 13
  expect trays(lasagne(30, :percent), 41) == 2
  expect lasagne(250, :percent).portions(10) == 25
  expect lasagne(30, :portions).portions(41) == 30
}

test "the small hours belong to the night after an afternoon arrival" {
  evening = dinner([], [])
  expect evening.minute_of(at(0, 30)) == at(24, 30)
  expect evening.minute_of(at(4, 59)) == at(28, 59)
  expect evening.minute_of(at(5)) == at(5)
  expect Event { ..evening, arrival: at(3) }.minute_of(at(4, 30)) == at(4, 30)
}

test "the crew can come as early as it likes, short of moving a course to another day" (
  event: Event,
) {
  earliest = Event { ..event, arrival: event.earliest_arrival() }
  expect event.courses.all(it => earliest.minute_of(it.time) == event.minute_of(it.time))
  if earliest.arrival == 0 { return }

  sooner = Event { ..event, arrival: earliest.arrival - 1 }
  expect event.courses.any(it => sooner.minute_of(it.time) != event.minute_of(it.time))
}
