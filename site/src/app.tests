import test_tabs { open_tab, wait }
import ./steps { fill, finding, read }

with test_tabs

// The mains come to 16 trays, and at 18:30 there are 8 oven shelves and 6 in the cabinet.
test "a first visit opens a wedding that's two trays too much for its hall" {
  tab = open_tab("/")
  expect read(tab, "h1") == ["Okafor wedding"]
  expect finding(tab) == [
    "The jam: Roast potatoes",
    "Some trays would have to be heated early, and there’s no cabinet shelf left to keep them warm.",
    "The closest timetable found leaves out 2 trays of Roast potatoes.",
  ]
}

test "README.md's example goes on from that jam to a printed timetable" {
  tab = open_tab("/")
  wait(1s)
  expect read(tab, ".fix strong") == [
    "Rent 1 × Hot box",
    "Serve Mains in 2 waves, 10 minutes apart",
    "Cater for 105 guests",
    "Drop Roast potatoes",
  ]

  tab.click("Rent 1 × Hot box")
  wait(1s)
  expect read(tab, ".finding > *, .spare") == [
    "It all fits",
    "26 trays for 120 guests. Heating starts at 4:45 PM, and the longest hold is 20 minutes.",
    "This kitchen would cope with 140 guests, but not 141.",
  ]

  tab.click("Confirm order")
  expect tab.is_visible("Print")
  tab.set_printing(true)
  expect read(tab, "h2") == ["Confirmed", "To pack", "To rent", "Heating timetable"]
  expect read(tab, ".total") == ["26 trays", "$35"]
  expect read(tab, ".steps tbody tr:has(.time)")[..4] == [
    "3:30 PM Arrive and unload",
    "4:15 PM Preheat to 200 °C Range oven",
    "4:15 PM Preheat to 190 °C Wall oven",
    "4:45 PM Heat 4 trays of Arancini at 190 °C Wall oven, shelves 1–4",
  ]
}

// With a tray of each, the salmon and chicken share one oven at 180 °C, and the rest the other.
test "the verdict follows the guest count" {
  tab = open_tab("/")
  tab.type("Slide the guest count", "20")
  expect finding(tab)
    == ["It all fits", "6 trays for 20 guests. Heating starts at 4:45 PM, and nothing has to wait."]
  fill(tab, "Guests", "2000")
  expect finding(tab)[0].starts_with("The jam")
}

test "a guest count that makes no sense isn't taken" {
  typed = each("0", "2001", "many", "", "1.5")
  tab = open_tab("/")
  fill(tab, "Guests", typed)
  expect read(tab, "hgroup p")[0].ends_with("120 guests")
}

test "a late arrival is explained" {
  tab = open_tab("/")
  fill(tab, "Crew arrives", "16:20")
  expect finding(tab)[..2] == [
    "The jam: Arancini",
    "It takes 15 minutes and is served at 5:00 PM, but the ovens aren’t ready until 4:50 PM.",
  ]
}

test "the order is still there after a reload" {
  tab = open_tab("/")
  tab.type("Name", "Ada’s party")
  tab.type("Venue", "")
  fill(tab, "Date", "2030-06-01")
  fill(tab, "Guests", "64")
  tab.reload()
  expect read(tab, "hgroup > *") == ["Ada’s party", "Saturday, June 1, 2030 · 64 guests"]
}

test "the largest order that a dish allows gets a verdict and advice" {
  tab = open_tab("/")
  fill(tab, "Guests", "2000")
  fill(tab, "Amount of Roast salmon", "5000")
  wait(1s)
  expect read(tab, ".dish .sum")[2] == "7,143 trays of 14 for 100,000 portions"
  expect finding(tab)[0].starts_with("The jam") and read(tab, ".fix").size == 1
}

test "no run of clicks and keys breaks the page" {
  set_time_limit(120s)
  tab = open_tab(each("/", "/?show=orders", "/?show=recipes", "/?show=rentals"))
  tab.run_random_steps(80)
}
