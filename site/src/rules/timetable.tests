import ./fixtures { at, cabinet, dinner, dish, oven }

// Two pies at 180 to 200 °C for 19:00, and a tart at 160 to 180 °C for 19:30.
fn supper() -> Event {
  pies = dish("Pie", 2, coolest: 180, hottest: 200, hold: 40)
  tart = dish("Tart", 1, coolest: 160, hottest: 180, course: 1)
  dinner([pies, tart], [oven(2, hottest: 190), cabinet(1)])
}

fn tray(position: Size, shelf: Size, in_at: Int, degrees: Degrees = 180) -> Tray {
  Tray { dish: position, oven: Spot { appliance: 0, shelf }, degrees, in_at, out_at: in_at + 30 }
}

fn warmed(take waiting: Tray, appliance: Size = 1, shelf: Size = 0) -> Tray {
  Tray { ..waiting, cabinet: Spot { appliance, shelf } }
}

// Varies the second pie and the tart, around a first pie that heats from 18:30 to 19:00.
fn accepts(pie: Tray, tart: Tray = tray(1, 0, at(19))) -> Bool {
  is_sound(supper(), [tray(0, 0, at(18, 30)), pie, tart])
}

test "a shelf can be refilled the minute that it's emptied, and no sooner" {
  expect accepts(tray(0, 1, at(18, 30)))
  expect accepts(warmed(tray(0, 0, at(18))))
  expect not accepts(warmed(tray(0, 0, at(18, 1))))
  expect not accepts(tray(0, 2, at(18, 30)))
}

test "a missing tray or a spare one is refused" {
  expect not is_sound(supper(), [tray(0, 0, at(18, 30)), tray(1, 0, at(19))])
  expect not accepts(tray(1, 1, at(19)))
  expect not accepts(tray(7, 1, at(18, 30)))
}

test "an oven has one setting at a time, and takes ten minutes to change it" {
  expect not accepts(tray(0, 1, at(18, 30), degrees: 190))
  expect accepts(warmed(tray(0, 1, at(17, 50), degrees: 190)))
  expect not accepts(warmed(tray(0, 1, at(17, 51), degrees: 190)))
}

test "the setting has to suit the dish and the oven" {
  expect not accepts(warmed(tray(0, 1, at(17, 50), degrees: 170)))
  expect not accepts(warmed(tray(0, 1, at(17, 50), degrees: 200)))
}

test "a tray is neither late nor held too long" {
  expect not accepts(tray(0, 1, at(18, 31)))
  expect accepts(warmed(tray(0, 1, at(17, 50))))
  expect not accepts(warmed(tray(0, 1, at(17, 49))))
}

test "a wait of over ten minutes needs a cabinet shelf of its own" {
  expect accepts(tray(0, 1, at(18, 20)))
  expect not accepts(tray(0, 1, at(18, 19)))
  expect not accepts(warmed(tray(0, 1, at(18)), appliance: 0))
  expect not accepts(warmed(tray(0, 1, at(18)), shelf: 1))
  expect accepts(warmed(tray(0, 1, at(18))), tart: warmed(tray(1, 1, at(18, 30))))
  expect not accepts(warmed(tray(0, 1, at(17, 59))), tart: warmed(tray(1, 1, at(18, 29))))
}

test "nothing goes in before the ovens are ready" {
  trays = [tray(0, 0, at(18, 30)), tray(0, 1, at(18, 30)), tray(1, 0, at(19))]
  expect is_sound(Event { ..supper(), arrival: at(18) }, trays)
  expect not is_sound(Event { ..supper(), arrival: at(18, 1) }, trays)
}
