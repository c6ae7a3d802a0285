// An order may be stricter than the recipe book, and never looser.
import test_tabs { BrowserTab, open_tab, wait }
import ../rules/fixtures { at }
import ../steps { finding, read, set_hold_limit, sheet }

with test_tabs

// When each load of this dish comes out of its oven, by the heating timetable.
fn times_out(tab: BrowserTab, dish: Str) -> List<Int> {
  loads = sheet(tab).filter(line => line.1.starts_with("Take out") and line.1.ends_with(dish))
  expect loads != []
  loads.map(line => line.0)
}

test "a copied order is confirmed within the book's shorter limit" {
  tab = open_tab("/?show=recipes")
  set_hold_limit(tab, "Roast potatoes", 5)
  tab.click("Orders")
  tab.click("Copy Okafor wedding")
  tab.click("Rent")
  tab.click("Rent Hot box")
  tab.click("Confirm order")
  expect finding(tab)[0] == "Confirmed" and read(tab, ".packing .total") == ["26 trays"]
  for out_at in times_out(tab, "Roast potatoes") { expect at(18, 25) <= out_at <= at(18, 30) }
}
