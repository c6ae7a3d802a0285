// Confirm is often pressed straight from a field, and the one press then ends the entry too.
import test_tabs { BrowserTab, open_tab, wait }
import ../steps { finding, set_waves }

with test_tabs

fn wedding_that_fits() -> BrowserTab {
  tab = open_tab("/")
  wait(1s)
  tab.click("Rent 1 × Hot box")
  tab
}

test "a press of Confirm that gets a number refused confirms nothing, and the next one works" {
  (label, typed, before, message) = each(
    ("Guests", "15O", "120", "Enter 1 to 2,000 guests."),
    ("Guests", "2500", "120", "Enter 1 to 2,000 guests."),
    ("Amount of Roast salmon", "5001", "40", "Enter a whole number from 1 to 5,000."),
    ("Minutes apart for Mains", "61", "10", "Enter 5 to 60 minutes."),
  )

  tab = wedding_that_fits()
  if label == "Minutes apart for Mains" { set_waves(tab, 2, 10) }
  tab.type(label, typed)
  tab.click("Confirm order")
  expect tab.is_visible("{label}: {message}") and tab.value(label) == before
  expect finding(tab)[0] == "It all fits"

  tab.click("Confirm order")
  expect finding(tab)[0] == "Confirmed" and finding(tab)[1].contains("for 120 guests")
}

test "one press of Confirm takes a good number and confirms it" {
  tab = wedding_that_fits()
  tab.type("Guests", "119")
  tab.click("Confirm order")
  expect finding(tab)[0] == "Confirmed" and finding(tab)[1].contains("for 119 guests")
}

test "one press of Confirm on a number that jams confirms nothing" {
  tab = wedding_that_fits()
  tab.type("Guests", "150")
  tab.click("Confirm order")
  expect finding(tab)[0].starts_with("The jam") and tab.value("Guests") == "150"
}

test "an entry that was refused before the press doesn't stop it" {
  tab = wedding_that_fits()
  tab.type("Guests", "15O")
  match each("enter", "tab", "a click") {
    "a click" => tab.click("Venue")
    key => tab.press(key)
  }

  expect tab.is_visible("Guests: Enter 1 to 2,000 guests.")
  if each(true, false) {
    tab.click("Confirm order")
  } else {
    tab.press_in("Confirm order", "enter")
  }

  expect finding(tab)[0] == "Confirmed"
}
