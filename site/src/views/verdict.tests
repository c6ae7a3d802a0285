import test_tabs { BrowserTab, open_tab, wait }
import ../steps { finding, read, save }

with test_tabs

fn set_hold_limit(tab: BrowserTab, dish: Str, minutes: Int) {
  tab.click("Edit {dish}")
  save(tab, [("Hold limit, in minutes", "{minutes}")])
  wait(1s)
}

test "a copied order says when it holds a dish for longer than the book now allows" {
  tab = open_tab("/?show=recipes")
  set_hold_limit(tab, "Roast potatoes", 5)
  tab.click("Orders")
  tab.click("Copy Okafor wedding")
  wait(1s)
  tab.click("Rent 1 × Hot box")
  tab.click("Confirm order")
  tab.set_printing(true)
  expect finding(tab)[0] == "Confirmed"
  expect read(tab, ".overheld") == [
    "Roast potatoes is held for longer than the recipe book’s limit of 5 minutes, because this order allows 40. Edit the dish on this order to change that.",
  ]
}
