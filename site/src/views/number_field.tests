import test_tabs { open_tab, wait }
import ../steps { fill, finding, read }

with test_tabs

test "a refused entry says what the field takes, and leaves a confirmed order as it was" {
  (label, too_many, message) = each(
    ("Guests", "2001", "Enter 1 to 2,000 guests."),
    ("Amount of Roast salmon", "5001", "Enter a whole number from 1 to 5,000."),
    ("To unload and preheat", "181", "Enter 0 to 180 minutes."),
    ("For an oven to change temperature", "181", "Enter 0 to 180 minutes."),
    ("On the counter, without a cabinet", "181", "Enter 0 to 180 minutes."),
  )

  tab = open_tab("/")
  fill(tab, "Guests", "50")
  tab.click("Confirm order")
  before = tab.value(label)
  for typed in [too_many, "-1", "many", "", "1.5", "1,5"] {
    fill(tab, label, typed)
    expect tab.is_visible("{label}: {message}")
    expect tab.value(label) == before and finding(tab)[0] == "Confirmed"
    wait(10s)
    expect not tab.is_visible("{label}: {message}")
  }
}

test "the ends of a range are taken, with or without a comma" {
  (typed, shown) = each(("1", "1 guest"), ("2000", "2,000 guests"), (" 2,000 ", "2,000 guests"))
  tab = open_tab("/")
  fill(tab, "Guests", typed)
  expect read(tab, "hgroup p")[0].ends_with("· {shown}")
  expect not tab.is_visible("Guests: Enter 1 to 2,000 guests.")
}
