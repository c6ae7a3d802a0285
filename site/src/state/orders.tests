// Opening what's saved, even if it's old or damaged.
import test_tabs { BrowserTab }
import ../rules/event { Event }
import ../rules/fixtures { cabinet, confirmed, dinner, dish, oven }
import ../steps { as_saved, finding, labels, open_stored, read }
import ./older_orders

with test_tabs

test "an order from before waves opens as confirmed, with the same timetable" {
  tab = open_stored(older_orders.wedding)
  expect finding(tab)[0] == "Confirmed"
  expect read(tab, ".steps tbody tr:has(.time)") == older_orders.wedding_timetable
}

test "saving an earlier version's dish or oven unchanged doesn't reopen its order" {
  tab = open_stored(older_orders.wedding)
  tab.click(each("Edit Roast salmon", "Edit Wall oven"))
  tab.click("Save")
  expect finding(tab)[0] == "Confirmed" and tab.is_disabled("Undo change")
}

// Confirms an order, and opens it after making this replacement in what's saved.
fn open_altered(take event: Event, before: Str, after: Str) -> BrowserTab {
  saved = as_saved(confirmed(event))
  expect saved.contains(before)
  open_stored(saved.replace(before, after))
}

test "a confirmed order keeps its timetable, though the search would now choose another" {
  (as_found, sooner) = (`"in_at":1110,"out_at":1140`, `"in_at":1105,"out_at":1135`)
  tab = open_altered(dinner([dish("Pie", 1)], [oven(1)]), as_found, sooner)
  expect finding(tab) == [
    "Confirmed",
    "1 tray for 100 guests. Heating starts at 6:25 PM, and the longest hold is 5 minutes.",
  ]
  expect read(tab, ".steps .time") == ["4:00 PM", "5:55 PM", "6:25 PM", "6:55 PM", "7:00 PM"]
  expect labels(tab, ".block") == ["1 tray of Pie at 180 °C, 6:25 PM to 6:55 PM"]
}

test "a saved order whose timetable breaks a rule isn't opened" {
  (before, after) = each(
    (`"quantity":3`, `"quantity":4`),
    (`"shelves":2`, `"shelves":1`),
    (`"degrees":180`, `"degrees":190`),
    (`"hold_limit":60`, `"hold_limit":29`),
    (`"appliance":0`, `"appliance":7`),
    (`"appliance":1`, `"appliance":7`),
  )

  tab = open_altered(dinner([dish("Pie", 3)], [oven(2), cabinet(1)]), before, after)
  expect read(tab, "h1") == ["That order isn’t here"]
  tab.click("See all orders")
  expect tab.is_visible("1 saved order couldn’t be read, and won’t be shown.")
}

test "a damaged order is reported, and the others still open" {
  tab = open_stored("\{")
  tab.visit("/?show=orders")
  tab.reload()
  expect tab.is_visible("1 saved order couldn’t be read, and won’t be shown.")
  expect read(tab, "tbody .row-link") == ["Okafor wedding"]
}

test "a damaged order's own address says that it's damaged, and not that it's gone" {
  tab = open_stored("\{")
  expect read(tab, "main p")[0] == "It’s saved in this browser, but it couldn’t be read."
  tab.visit("/?order=gone")
  expect read(tab, "main p")[0] == "It may have been deleted, or saved in another browser."
}
