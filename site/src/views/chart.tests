import ../rules/fixtures { at, dinner, dish, oven }
import ../rules/timetable { Spot }

test "a block never covers a shelf that its trays aren't on" {
  event = dinner([dish("Pie", 3)], [oven(4)])
  trays = [3, 0, 1].map(shelf => {
    Tray {
      dish: 0,
      oven: Spot { appliance: 0, shelf },
      degrees: 180,
      in_at: at(18, 30),
      out_at: at(19),
    }
  })

  expect blocks_in(event, trays, 0).map(block => (block.shelf, block.trays)) == [(0, 2), (3, 1)]
}
