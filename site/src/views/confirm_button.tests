// Confirm is often pressed straight from a field, and the one press then ends the entry too.
import test_tabs { BrowserTab, css, open_blank_tab, open_tab, wait }
import ../steps { fill, finding, set_waves, wedding_that_fits }

with test_tabs

test "a press of Confirm that gets a number refused confirms nothing, and the next one works" {
  (label, typed, before, message) = each(
    ("Guests", "15O", "120", "Enter 1 to 2,000 guests."),
    ("Guests", "2500", "120", "Enter 1 to 2,000 guests."),
    ("Amount of Roast salmon", "5001", "40", "Enter a whole number from 1 to 5,000."),
    ("Minutes apart for Mains", "61", "10", "Enter 5 to 60 minutes."),
  )

  tab = wedding_that_fits()
  if label == "Minutes apart for Mains" { set_waves(tab, 2, 10) }
  tab.type(label, typed)
  tab.click("Confirm order")
  expect tab.is_visible("{label}: {message}") and tab.value(label) == before
  expect finding(tab)[0] == "It all fits"

  tab.click("Confirm order")
  expect finding(tab)[0] == "Confirmed" and finding(tab)[1].contains("for 120 guests")
}

test "one press of Confirm takes a good number and confirms it" {
  tab = wedding_that_fits()
  tab.type("Guests", "119")
  tab.click("Confirm order")
  expect finding(tab)[0] == "Confirmed" and finding(tab)[1].contains("for 119 guests")
}

test "a guest count that's still being typed counts before Confirm does" {
  tab = open_tab("/")
  fill(tab, "Guests", "50")
  tab.type("Guests", "60")
  tab.click("Confirm order")
  expect finding(tab)[0] == "Confirmed" and finding(tab)[1].contains("for 60 guests")
}

test "the press isn't lost when its entry lengthens the notice above the button" {
  tab = wedding_that_fits()
  tab.resize(1280, 800)
  tab.click("Confirm order")
  tab.type("Venue", "The barn")
  tab.type("Guests", "119")
  tab.point_at("Confirm order", 20.0, 2.0)
  tab.pointer_down()
  tab.pointer_up()
  expect finding(tab)[0] == "Confirmed" and finding(tab)[1].contains("for 119 guests")
}

test "a time that's wholly cleared goes back too, and isn't confirmed" {
  tab = wedding_that_fits()
  tab.type("Serve Mains at", "")
  tab.click("Confirm order")
  expect tab.value("Serve Mains at") == "18:30" and finding(tab)[0] == "It all fits"
}

test "one press of Confirm on a number that jams confirms nothing" {
  tab = wedding_that_fits()
  tab.type("Guests", "150")
  tab.click("Confirm order")
  expect finding(tab)[0].starts_with("The jam") and tab.value("Guests") == "150"
}

test "an entry that was refused before the press doesn't stop it" {
  tab = wedding_that_fits()
  tab.type("Guests", "15O")
  match each("enter", "tab", "a click") {
    "a click" => tab.click("Venue")
    key => tab.press(key)
  }

  expect tab.is_visible("Guests: Enter 1 to 2,000 guests.")
  if each(true, false) {
    tab.click("Confirm order")
  } else {
    tab.press_in("Confirm order", "enter")
  }

  expect finding(tab)[0] == "Confirmed"
}

// Every field of the order form that can refuse an entry, as the Tab key finds them.
fn choosy_fields(tab: BrowserTab) -> List<Text> {
  choosy = ".form input:is([inputmode], [type=number], [type=time], [type=date])"
  var labels = List<Text>()
  tab.focus("Name")
  while tab.count(css(".form:focus-within")) > 0 {
    if tab.count(css("{choosy}:focus-within")) > 0 {
      label = tab.name_of(css("{choosy}:focus-within"))
      if not labels.has(label) { labels.push(label) }
    }

    tab.press("tab")
  }

  expect labels.size == tab.count(css(choosy))
  labels
}

test "whichever field goes back at a click or a tap of Confirm, nothing is confirmed" {
  set_time_limit(120s)
  (tab, is_touch) = (open_blank_tab(), each(false, true))
  if is_touch { tab.add_touch_screen() }
  tab.resize(1360, 860)
  tab.visit("/")
  set_waves(tab, 2, 10)
  expect not tab.overflows_horizontally(css("html"))  // Only a real browser has half-typed times.

  for label in choosy_fields(tab) {
    before = tab.value(label)
    if tab.attribute(label, "inputmode") is none {
      tab.press_in(label, "backspace")
    } else {
      tab.type(label, "15O")
    }

    if is_touch { tab.tap("Confirm order") } else { tab.click("Confirm order") }
    expect (label, tab.value(label), finding(tab)[0]) == (label, before, "It all fits")
    expect tab.screen().contains("{label}: ")
    wait(10s)  // The messages would pile up over the button.
  }

  if is_touch { tab.tap("Confirm order") } else { tab.click("Confirm order") }
  expect finding(tab)[0] == "Confirmed"
}
