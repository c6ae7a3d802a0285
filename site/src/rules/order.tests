import ../state/older_orders
import ./fixtures { confirmed, dinner, dish, in_waves, oven }

fn confirmed_order() -> Order { confirmed(dinner([dish("Pie", 2)], [oven(2)])) }

test "a jammed order or an empty one can't be confirmed" {
  var jammed = Order(Details {}, dinner([dish("Pie", 3)], [oven(2)]))
  var empty = Order(Details {}, dinner([], [oven(2)]))
  expect not jammed.confirm(BookLimits([])) and not empty.confirm(BookLimits([]))
  expect jammed.status == :draft
}

test "one guest fewer reopens the check, and putting them back doesn't close it" {
  var order = confirmed_order()
  order.revise(Event { ..order.event, guests: 99 })
  expect order.status == :reopened(100)
  order.revise(Event { ..order.event, guests: 100 })
  expect order.status == :reopened(100)
  expect order.confirm(BookLimits([]))
}

test "a confirmed order is saved and read back" {
  expect json.try_decode<Order>(json.encode(confirmed_order())) == confirmed_order()
}

test "a saved order whose timetable overfills the oven isn't read" {
  saved = json.encode(confirmed_order())
  expect saved.contains(`"shelves":2`)
  expect json.try_decode<Order>(saved.replace(`"shelves":2`, `"shelves":1`)) is none
}

test "a reopened order that was saved before moves were remembered is read as not having moved" {
  order = json.decode<Order>(older_orders.reopened)
  expect order.standing(BookLimits([])) == :reopened(guests: 8, has_moved: false)
}

test "a saved order isn't read if its trays don't suit its waves" {
  order = confirmed(in_waves(dinner([dish("Pie", 2, hold: 0)], [oven(2)]), 2, 15))
  saved = json.encode(order)
  expect json.try_decode<Order>(saved) == order

  (before, after) = each(
    (`"waves":2`, `"waves":1`),
    (`"gap":15`, `"gap":16`),
    (`"first":1,"last":1`, `"first":0,"last":1`),
    (`"first":1,"last":1`, `"first":1,"last":7`),
  )

  expect saved.contains(before) and json.try_decode<Order>(saved.replace(before, after)) is none
}
