// An order may be stricter than the recipe book, and never looser.
import test_tabs { BrowserTab, open_tab, wait }
import time
import ../rules/fixtures { at }
import ../state/samples
import ../steps { confirmed_wedding, finding, read, set_hold_limit, sheet }
import ./cook

with test_tabs

// When each load of this dish comes out of its oven, by the heating timetable.
fn times_out(tab: BrowserTab, dish: Str) -> List<Int> {
  loads = sheet(tab).filter(line => line.1.starts_with("Take out") and line.1.ends_with(dish))
  expect loads != []
  loads.map(line => line.0)
}

fn notice(limits: Str) -> Text {
  "The kitchen check is open again. Its timetable holds food for longer than the recipe book allows, which is {limits}. Don’t use the old timetable."
}

test "a copied order is confirmed within the book's shorter limit" {
  tab = open_tab("/?show=recipes")
  set_hold_limit(tab, "Roast potatoes", 5)
  tab.click("Orders")
  tab.click("Copy Okafor wedding")
  tab.click("Rent")
  tab.click("Rent Hot box")
  tab.click("Confirm order")
  expect finding(tab)[0] == "Confirmed" and read(tab, ".packing .total") == ["26 trays"]
  for out_at in times_out(tab, "Roast potatoes") { expect at(18, 25) <= out_at <= at(18, 30) }
  expect read(tab, ".dish .what")[2..4] == [
    "Roast salmon 160–180 °C · 15 min · holds 15 min",
    "Roast potatoes 210–230 °C · 30 min · holds 5 min, the recipe book’s limit",
  ]
}

// These are the longest waits on the wedding's printed sheet.
test "a confirmed order keeps its sheet just while each longest wait is within the book's limit" {
  set_time_limit(120s)
  (tab, list) = (confirmed_wedding(), open_tab("/?show=orders"))
  (book, first) = (open_tab("/?show=recipes"), sheet(tab))
  for (dish, longest) in [("Roast potatoes", 20), ("Lemon chicken", 15), ("Roast salmon", 0)] {
    for limit in [max(0, longest - 1), longest] {
      set_hold_limit(book, dish, limit)
      expect sheet(tab) == if limit < longest { [] } else { first }
      expect read(tab, ".reopened")
        == if limit < longest { [notice("{limit} minutes for {dish}")] } else { [] }
      expect read(list, "tbody .badge")
        == if limit < longest { ["Reopened"] } else { ["Confirmed"] }
    }
  }
}

test "whichever limit the book cuts, a cook can follow the confirmed sheet within it" {
  set_time_limit(120s)
  var event = samples.wedding(time.date(Clock.now())).event
  event.add_appliance(samples.rentals()[0])
  (position, limit) = (each(0..event.dishes.size), each(0, 12))
  event.dishes[position].recipe.hold_limit = limit

  tab = confirmed_wedding()
  set_hold_limit(open_tab("/?show=recipes"), event.dishes[position].recipe.name, limit)
  if tab.is_visible("Confirm order") { tab.click("Confirm order") }
  expect finding(tab)[0] == "Confirmed"
  cook.follow(event, sheet(tab))
}
