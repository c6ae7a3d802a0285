import test_tabs { open_tab, wait }
import ../steps { finding, read, set_hold_limit }

with test_tabs

test "a copied order says when it holds a dish for longer than the book now allows" {
  tab = open_tab("/?show=recipes")
  set_hold_limit(tab, "Roast potatoes", 5)
  tab.click("Orders")
  tab.click("Copy Okafor wedding")
  wait(1s)
  tab.click("Rent 1 × Hot box")
  tab.click("Confirm order")
  tab.set_printing(true)
  expect finding(tab)[0] == "Confirmed"
  expect read(tab, ".overheld") == [
    "Roast potatoes is held for longer than the recipe book’s limit of 5 minutes, because this order allows 40. Edit the dish on this order to change that.",
  ]
}

// These are the longest waits on the wedding's printed sheet.
test "a dish is warned of just when its longest wait is over the book's limit" {
  set_time_limit(120s)
  tab = open_tab("/")
  wait(1s)
  tab.click("Rent 1 × Hot box")
  if each(true, false) { tab.click("Confirm order") }

  book = open_tab("/?show=recipes")
  for (dish, longest) in [("Roast potatoes", 20), ("Lemon chicken", 15), ("Roast salmon", 0)] {
    for limit in [max(0, longest - 1), longest] {
      set_hold_limit(book, dish, limit)
      warned_of = read(tab, ".overheld strong").join(", ")
      expect warned_of == if limit < longest { dish } else { "" }
    }
  }
}
