// An order may be stricter than the recipe book, and never looser.
import test_tabs { BrowserTab, open_tab, wait }
import ../rules/fixtures { at }
import ../rules/real_orders { wedding_with_hot_box }
import ../state/older_orders
import ../steps {
  confirmed_wedding, fill, finding, open_stored, read, save, set_hold_limit, sheet, supper,
}
import ./cook

with test_tabs

// When each load of this dish comes out of its oven, by the heating timetable.
fn times_out(tab: BrowserTab, dish: Str) -> List<Int> {
  loads = sheet(tab).filter(line => line.1.starts_with("Take out") and line.1.ends_with(dish))
  expect loads != []
  loads.map(line => line.0)
}

fn notice(limits: Str) -> Text {
  "The kitchen check is open again. It was confirmed with a longer hold than the recipe book allows, which is {limits}. Don’t use the old timetable."
}

test "a copied order is confirmed within the book's shorter limit" {
  tab = open_tab("/?show=recipes")
  set_hold_limit(tab, "Roast potatoes", 5)
  tab.click("Orders")
  tab.click("Copy Okafor wedding")
  tab.click("Rent")
  tab.click("Rent Hot box")
  tab.click("Confirm order")
  expect finding(tab)[0] == "Confirmed" and read(tab, ".packing .total") == ["26 trays"]
  for out_at in times_out(tab, "Roast potatoes") { expect at(18, 25) <= out_at <= at(18, 30) }
  expect read(tab, ".dish .what")[2..4] == [
    "Roast salmon 160–180 °C · 15 min · holds 15 min",
    "Roast potatoes 210–230 °C · 30 min · holds 5 min, the recipe book’s limit",
  ]
}

// These are the longest waits on the wedding's printed sheet.
test "a confirmed order keeps its sheet just while each longest wait is within the book's limit" {
  set_time_limit(120s)
  (tab, list) = (confirmed_wedding(), open_tab("/?show=orders"))
  (book, first) = (open_tab("/?show=recipes"), sheet(tab))
  for (dish, longest) in [("Roast potatoes", 20), ("Lemon chicken", 15), ("Roast salmon", 0)] {
    for limit in [max(0, longest - 1), longest] {
      set_hold_limit(book, dish, limit)
      expect sheet(tab) == if limit < longest { [] } else { first }
      expect read(tab, ".reopened")
        == if limit < longest { [notice("{limit} minutes for {dish}")] } else { [] }
      expect read(list, "tbody .badge")
        == if limit < longest { ["Reopened"] } else { ["Confirmed"] }
    }
  }
}

test "whichever limit the book cuts, a cook can follow the confirmed sheet within it" {
  set_time_limit(120s)
  var event = wedding_with_hot_box()
  (position, limit) = (each(0..event.dishes.size), each(0, 12))
  event.dishes[position].recipe.hold_limit = limit

  tab = confirmed_wedding()
  set_hold_limit(open_tab("/?show=recipes"), event.dishes[position].recipe.name, limit)
  if tab.is_visible("Confirm order") { tab.click("Confirm order") }
  expect finding(tab)[0] == "Confirmed"
  cook.follow(event, sheet(tab))
}

// Its 4 trays need two rounds, so two of them wait 45 minutes. The order's own limit is 90.
fn two_rounds_of_lasagne() -> BrowserTab { supper("Beef lasagne", 64, 2, cabinet_shelves: 6) }

const lasagne_jam: List<Text> = [
  "The jam: Beef lasagne",
  "It can be held for only 44 minutes, and there aren’t enough oven shelves that close to 6:30 PM.",
  "The closest timetable found leaves out 2 trays of Beef lasagne.",
]

test "the book's limit jams an order, until the dish is deleted from the book" {
  (tab, book) = (two_rounds_of_lasagne(), open_tab("/?show=recipes"))
  set_hold_limit(book, "Beef lasagne", 45)
  expect finding(tab)[0] == "It all fits" and tab.is_visible("Confirm order")
  set_hold_limit(book, "Beef lasagne", 44)
  expect finding(tab) == lasagne_jam and not tab.is_visible("Confirm order")

  book.click("Delete Beef lasagne")
  wait(1s)
  expect finding(tab)[0] == "It all fits"
  expect read(tab, ".what small")[0] == "170–190 °C · 45 min · holds 90 min"
}

test "an order may be stricter than the book" {
  tab = two_rounds_of_lasagne()
  set_hold_limit(tab, "Beef lasagne", 44)
  expect finding(tab) == lasagne_jam
  expect read(tab, ".what small")[0] == "170–190 °C · 45 min · holds 44 min"
}

test "each way out keeps to the book's limit, and leaves the order's own as it was" {
  (tab, book) = (two_rounds_of_lasagne(), open_tab("/?show=recipes"))
  set_hold_limit(book, "Beef lasagne", 44)
  offered = read(tab, ".fix strong")
  expect offered == [
    "Rent 1 × Countertop oven",
    "Serve Mains in 2 waves, 10 minutes apart",
    "Cater for 32 guests",
  ]
  choice = each(0..3)
  tab.click(offered[choice])
  tab.click("Confirm order")
  if choice == 1 {
    expect times_out(tab, "Beef lasagne for wave 1") == [at(17, 55)]
    expect times_out(tab, "Beef lasagne for wave 2") == [at(18, 40)]
  } else {
    for out_at in times_out(tab, "Beef lasagne") { expect at(18, 30) - out_at <= 44 }
  }

  set_hold_limit(book, "Beef lasagne", 240)
  expect read(tab, ".what small")[0] == "170–190 °C · 45 min · holds 90 min"
}

test "the room to spare goes by the book's limit" {
  tab = two_rounds_of_lasagne()
  fill(tab, "Guests", "30")
  wait(1s)
  expect read(tab, ".spare") == ["This kitchen would cope with 64 guests, but not 65."]
  set_hold_limit(open_tab("/?show=recipes"), "Beef lasagne", 44)
  expect read(tab, ".spare") == ["This kitchen would cope with 32 guests, but not 33."]
}

test "the book never rewrites an order's recipe, even when that's opened and saved" {
  (tab, book) = (confirmed_wedding(), open_tab("/?show=recipes"))
  first = sheet(tab)
  book.click("Edit Roast potatoes")
  save(book, [
    ("Dish", "ROAST POTATOES"),
    ("Portions in a tray", "10"),
    ("Minutes to heat", "50"),
    ("Coolest setting, °C", "220"),
    ("Hold limit, in minutes", "20"),
  ])

  wait(1s)
  expect read(tab, ".dish .what")[3]
    == "Roast potatoes 210–230 °C · 30 min · holds 20 min, the recipe book’s limit"
  tab.click("Edit Roast potatoes")
  expect tab.value("Hold limit, in minutes") == "40"
  tab.click("Save")
  expect sheet(tab) == first
}

test "a slip in the book reopens an order everywhere, and putting it right confirms it as it was" {
  (tab, book) = (confirmed_wedding(), open_tab("/?show=recipes"))
  wait(1s)
  (list, first, saved) = (open_tab("/?show=orders"), sheet(tab), tab.stored_file("orders/sample"))
  set_hold_limit(book, "Roast potatoes", 19)
  if each(false, true) {
    tab.reload()
    list.reload()
  }

  for is_printing in [true, false] {
    tab.set_printing(is_printing)
    expect read(tab, ".reopened") == [notice("19 minutes for Roast potatoes")]
    expect finding(tab)[0] == "It all fits" and read(tab, ".steps, .packing") == []
  }

  tab.resize(390, 800)
  expect read(tab, "[role=tab] .badge") == ["Fits"] and read(list, "tbody .badge") == ["Reopened"]
  tab.resize(1280, 800)

  set_hold_limit(book, "Roast potatoes", 40)
  expect finding(tab)[0] == "Confirmed" and sheet(tab) == first and read(tab, ".reopened") == []
  expect saved is not none and tab.stored_file("orders/sample") == saved
}

test "the notice names each dish that waits too long, and no other" {
  (tab, book) = (confirmed_wedding(), open_tab("/?show=recipes"))
  set_hold_limit(book, "Roast potatoes", 1)
  set_hold_limit(book, "Roast salmon", 0)
  set_hold_limit(book, "Lemon chicken", 14)
  expect read(tab, ".reopened")
    == [notice("14 minutes for Lemon chicken and 1 minute for Roast potatoes")]
}

test "an order that's confirmed anew keeps its newer timetable" {
  (tab, book) = (confirmed_wedding(), open_tab("/?show=recipes"))
  set_hold_limit(book, "Roast potatoes", 19)
  tab.click("Confirm order")
  for out_at in times_out(tab, "Roast potatoes") { expect at(18, 30) - out_at <= 19 }

  newer = sheet(tab)
  set_hold_limit(book, "Roast potatoes", 40)
  expect sheet(tab) == newer
}

test "an order that's changed during a slip in the book stays reopened" {
  (tab, book) = (confirmed_wedding(), open_tab("/?show=recipes"))
  set_hold_limit(book, "Roast potatoes", 19)
  fill(tab, "Guests", "119")
  set_hold_limit(book, "Roast potatoes", 40)
  expect read(tab, ".reopened")[0].contains("It was confirmed for 120 guests, and is now for 119.")
  expect sheet(tab) == []
}

test "a Confirm that crosses with a cut in the book isn't shown as confirmed past it" {
  (tab, book) = (two_rounds_of_lasagne(), open_tab("/?show=recipes"))
  set_hold_limit(book, "Beef lasagne", 45)
  saved = tab.stored(:unsent, "pantry") else panic("it was saved")
  cut = saved.replace(
    `"heating_minutes":45,"hold_limit":45`,
    `"heating_minutes":45,"hold_limit":44`,
  )
  tab.store(:unsent, "pantry", cut, is_heard: false)
  tab.click("Confirm order")
  tab.store(:unsent, "pantry", "{cut} ")
  wait(1s)
  expect finding(tab) == lasagne_jam and sheet(tab) == []
}

test "an order from an earlier version is reopened while it breaks the book's limit" {
  tab = open_stored(older_orders.pudding)
  expect read(tab, ".reopened") == [notice("60 minutes for Sticky toffee pudding")]
  set_hold_limit(open_tab("/?show=recipes"), "Sticky toffee pudding", 70)
  expect times_out(tab, "Sticky toffee pudding") == [at(18, 20)]
}

test "the examples that stand in for a damaged book set no limits" {
  tab = open_stored(older_orders.pudding)
  tab.store(each(:unsent, :local), "pantry", "\{")
  tab.reload()
  expect times_out(tab, "Sticky toffee pudding") == [at(18, 20)]
  expect read(tab, ".what small")[0] == "160–180 °C · 25 min · holds 75 min"
}
