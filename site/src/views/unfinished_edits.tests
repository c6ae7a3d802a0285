// What's being entered reaches only the dish, course or appliance that it was begun on.
import test_tabs { BrowserTab, css, open_tab, wait }
import ../steps { fill, finding, read, save, supper }

with test_tabs

fn editing_first_of_two_salmon() -> BrowserTab {
  tab = supper("Roast salmon", 28, 4)
  fill(tab, "Add a dish to Mains", "Roast salmon")
  tab.click("Edit Roast salmon (2)")
  save(tab, [("Minutes to heat", "25")])
  tab.click("Edit Roast salmon")
  tab.type("Minutes to heat", "12")
  wait(1s)
  tab
}

test "an edit is dropped when another tab removes its dish, though a namesake takes its place" {
  tab = editing_first_of_two_salmon()
  open_tab(tab.address()).click("Remove Roast salmon")
  wait(1s)
  expect tab.count(css("dialog")) == 0
  expect read(tab, ".dish .what") == ["Roast salmon 160–180 °C · 25 min · holds 15 min"]
  expect finding(tab)[1].contains("Heating starts at 6:05 PM")
}

test "an edit is still saved when another tab only changes the guests" {
  tab = editing_first_of_two_salmon()
  fill(open_tab(tab.address()), "Guests", "27")
  wait(1s)
  tab.click("Save")
  expect tab.value("Guests") == "27"
    and read(tab, ".dish .what") == [
      "Roast salmon 160–180 °C · 12 min · holds 15 min",
      "Roast salmon (2) 160–180 °C · 25 min · holds 15 min",
    ]
}
