// Part-filling trays, from the tick box to the paper.
import test_tabs { BrowserTab, open_tab, wait }
import ../steps { fill, finding, read, set_waves, sheet, supper }

with test_tabs

const box = "Part-fill trays"

fn advice(tab: BrowserTab) -> List<Text> {
  wait(1s)
  finding(tab) + read(tab, ".fix, .spare")
}

test "the box starts unticked, and reopens an order either way, even if no tray changes" {
  tab = supper("Beef lasagne", 32, 2)
  expect not tab.is_checked(box)
  tab.click("Confirm order")
  first = sheet(tab)
  for is_ticked in [true, false] {
    tab.click(box)
    expect tab.is_checked(box) == is_ticked and read(tab, ".reopened").size == 1
    tab.click("Confirm order")
    expect finding(tab)[0] == "Confirmed" and sheet(tab) == first
  }
}

test "one portion too many jams as a whole tray would, and taking a way out keeps the tick" {
  tab = supper("Beef lasagne", 33, 2)
  unticked = advice(tab)
  expect unticked[0] == "The jam: Beef lasagne" and unticked.size > 3
  tab.click(box)
  expect advice(tab) == unticked
  tab.reload()
  expect advice(tab) == unticked

  tab.click(each("Rent 1 × Hot box", "Cater for 32 guests"))
  expect finding(tab)[0] == "It all fits" and tab.is_checked(box)
}

test "the box changes neither the room to spare nor a shared tray's jam" {
  tab = supper("Roast salmon", each(28, 29), 4)
  set_waves(tab, 2, 20)
  unticked = advice(tab)
  tab.click(box)
  expect advice(tab) == unticked and unticked.size > 2
}

test "a tick in one tab reopens the order in another, and both tabs' edits are kept" {
  (tab, other) = (open_tab("/"), open_tab("/"))
  fill(tab, "Guests", "100")
  tab.click("Confirm order")
  wait(1s)
  tab.type("Guests", "99")
  other.click(box)
  wait(1s)
  expect tab.is_checked(box) and read(tab, ".reopened").size == 1

  tab.press("enter")
  wait(1s)
  for each_tab in [tab, other] {
    expect each_tab.is_checked(box) and each_tab.value("Guests") == "99"
  }
}
