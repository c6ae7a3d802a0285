import ./fixtures { at, cabinet, dinner, dish, in_waves, oven }

// Two pies at 180 to 200 °C for 19:00, and a tart at 160 to 180 °C for 19:30.
fn pies_and_tart() -> Event {
  pies = dish("Pie", 2, coolest: 180, hottest: 200, hold: 40)
  tart = dish("Tart", 1, coolest: 160, hottest: 180, course: 1)
  dinner([pies, tart], [oven(2, hottest: 190), cabinet(1)])
}

fn tray(position: Size, shelf: Size, in_at: Int, degrees: Degrees = 180) -> Tray {
  Tray { dish: position, oven: Spot { appliance: 0, shelf }, degrees, in_at, out_at: in_at + 30 }
}

fn warmed(take waiting: Tray, appliance: Size = 1, shelf: Size = 0) -> Tray {
  Tray { ..waiting, cabinet: Spot { appliance, shelf } }
}

// Varies the second pie and the tart, around a first pie that heats from 18:30 to 19:00.
fn accepts(pie: Tray, tart: Tray = tray(1, 0, at(19))) -> Bool {
  is_sound(pies_and_tart(), [tray(0, 0, at(18, 30)), pie, tart])
}

test "a shelf can be refilled the minute that it's emptied, and no sooner" {
  expect accepts(tray(0, 1, at(18, 30)))
  expect accepts(warmed(tray(0, 0, at(18))))
  expect not accepts(warmed(tray(0, 0, at(18, 1))))
  expect not accepts(tray(0, 2, at(18, 30)))
}

test "a missing tray or a spare one is refused" {
  expect not is_sound(pies_and_tart(), [tray(0, 0, at(18, 30)), tray(1, 0, at(19))])
  expect not accepts(tray(1, 1, at(19)))
  expect not accepts(tray(7, 1, at(18, 30)))
}

test "an oven has one setting at a time, and takes ten minutes to change it" {
  expect not accepts(tray(0, 1, at(18, 30), degrees: 190))
  expect accepts(warmed(tray(0, 1, at(17, 50), degrees: 190)))
  expect not accepts(warmed(tray(0, 1, at(17, 51), degrees: 190)))
}

test "the setting has to suit the dish and the oven" {
  expect not accepts(warmed(tray(0, 1, at(17, 50), degrees: 170)))
  expect not accepts(warmed(tray(0, 1, at(17, 50), degrees: 200)))
}

test "a tray is neither late nor held too long" {
  expect not accepts(tray(0, 1, at(18, 31)))
  expect accepts(warmed(tray(0, 1, at(17, 50))))
  expect not accepts(warmed(tray(0, 1, at(17, 49))))
}

test "a wait of over ten minutes needs a cabinet shelf of its own" {
  expect accepts(tray(0, 1, at(18, 20)))
  expect not accepts(tray(0, 1, at(18, 19)))
  expect not accepts(warmed(tray(0, 1, at(18)), appliance: 0))
  expect not accepts(warmed(tray(0, 1, at(18)), shelf: 1))
  expect accepts(warmed(tray(0, 1, at(18))), tart: warmed(tray(1, 1, at(18, 30))))
  expect not accepts(warmed(tray(0, 1, at(17, 59))), tart: warmed(tray(1, 1, at(18, 29))))
}

test "nothing goes in before the ovens are ready" {
  trays = [tray(0, 0, at(18, 30)), tray(0, 1, at(18, 30)), tray(1, 0, at(19))]
  expect is_sound(Event { ..pies_and_tart(), arrival: at(18) }, trays)
  expect not is_sound(Event { ..pies_and_tart(), arrival: at(18, 1) }, trays)
}

// Nine portions for 19:00, 19:20 and 19:40. Of three trays of four, the first two are shared.
fn buffet() -> Event {
  var pies = dish("Pie", 9, hold: 40)
  pies.recipe.portions_per_tray = 4
  in_waves(dinner([pies], [oven(3), cabinet(1)]), 3, 20)
}

fn feeding(first: Int, last: Int, out_at: Int) -> Tray {
  Tray { ..tray(0, first, out_at - 30), feeds: Feeding { first, last } }
}

fn feeds_buffet(first: Tray, second: Tray, third: Tray = feeding(2, 2, at(19, 40))) -> Bool {
  is_sound(buffet(), [first, second, third])
}

test "a shared tray is out by its first wave, and within its limit at its last" {
  second = feeding(1, 2, at(19, 20))
  expect feeds_buffet(feeding(0, 1, at(19)), second)
  expect not feeds_buffet(feeding(0, 1, at(19, 1)), second)
  expect feeds_buffet(warmed(feeding(0, 1, at(18, 40))), second)
  expect not feeds_buffet(warmed(feeding(0, 1, at(18, 39))), second)
}

test "a tray's time on the counter or in a cabinet ends at its first wave" {
  first = warmed(feeding(0, 1, at(18, 40)))
  expect feeds_buffet(first, feeding(1, 2, at(19, 10)))
  expect not feeds_buffet(first, feeding(1, 2, at(19, 9)))
  expect feeds_buffet(first, warmed(feeding(1, 2, at(19))))
}

test "a tray can't be put down for other waves than it would feed in its turn" {
  (first, second) = (feeding(0, 1, at(19)), feeding(1, 2, at(19, 20)))
  expect not feeds_buffet(feeding(0, 0, at(19)), second)
  expect not feeds_buffet(first, Tray { ..second, feeds: Feeding { first: 1, last: 1 } })
  expect not feeds_buffet(feeding(0, 2, at(19)), feeding(1, 1, at(19, 20)))
  expect not is_sound(buffet(), [first, second, feeding(2, 2, at(19, 40)), feeding(3, 3, at(20))])
}
