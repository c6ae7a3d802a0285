import ./check { check }
import ./event { Course }
import ./fixtures { at, cabinet, oven }
import ./real_orders { from_book }

test "a dish's trays are split around another's, where that's the only way" {
  event = Event {
    guests: 60,
    arrival: at(16),
    courses: [Course { name: "Mains", time: at(18, 30) }, Course { name: "Dessert", time: at(19) }],
    dishes: [
      from_book("Beef lasagne", 0, quantity: 60),
      from_book("Braised brisket", 0, quantity: 40),
      from_book("Roast vegetables", 0),
      from_book("Sticky toffee pudding", 1),
    ],
    appliances: [oven(4), cabinet(8)],
  }

  expect check(event) is :fits(_)
}

test "an order that fits for 90 guests fits for fewer" {
  event = Event {
    guests: 90,
    arrival: at(16, 30),
    courses: [Course { name: "Canapés", time: at(18, 15) }, Course { name: "Mains", time: at(19) }],
    dishes: [
      from_book("Spanakopita", 0, quantity: 150),
      from_book("Arancini", 0),
      from_book("Braised brisket", 1, quantity: 60),
      from_book("Roast salmon", 1, quantity: 40),
      from_book("Mushroom Wellington", 1, quantity: 15, unit: :portions),
      from_book("Roast potatoes", 1),
      from_book("Roast vegetables", 1),
      from_book("Dinner rolls", 1),
    ],
    appliances: [oven(3), oven(4, hottest: 230), cabinet(12)],
  }

  for guests in 1..=90 {
    expect (guests, check(Event { ..event, guests }) is :fits(_)) == (guests, true)
  }
}
