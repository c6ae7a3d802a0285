// Part-filling trays, from the tick box to the paper.
import test_tabs { BrowserTab, css, open_tab, wait }
import ../rules/fixtures { at }
import ../state/older_orders
import ../steps { confirmed_wedding, fill, finding, open_stored, read, set_waves, sheet, supper }

with test_tabs

const box = "Part-fill trays"

fn advice(tab: BrowserTab) -> List<Text> {
  wait(1s)
  finding(tab) + read(tab, ".fix, .spare")
}

test "the box starts unticked, and reopens an order either way, even if no tray changes" {
  tab = supper("Beef lasagne", 32, 2)
  expect not tab.is_checked(box)
  tab.click("Confirm order")
  first = sheet(tab)
  for is_ticked in [true, false] {
    tab.click(box)
    expect tab.is_checked(box) == is_ticked and read(tab, ".reopened").size == 1
    tab.click("Confirm order")
    expect finding(tab)[0] == "Confirmed" and sheet(tab) == first
  }
}

test "one portion too many jams as a whole tray would, and taking a way out keeps the tick" {
  tab = supper("Beef lasagne", 33, 2)
  unticked = advice(tab)
  expect unticked[0] == "The jam: Beef lasagne" and unticked.size > 3
  tab.click(box)
  expect advice(tab) == unticked
  tab.reload()
  expect advice(tab) == unticked

  tab.click(each("Rent 1 × Hot box", "Cater for 32 guests"))
  expect finding(tab)[0] == "It all fits" and tab.is_checked(box)
}

test "the box changes neither the room to spare nor a shared tray's jam" {
  tab = supper("Roast salmon", each(28, 29), 4)
  set_waves(tab, 2, 20)
  unticked = advice(tab)
  tab.click(box)
  expect advice(tab) == unticked and unticked.size > 2
}

test "a tick in one tab reopens the order in another, and both tabs' edits are kept" {
  (tab, other) = (open_tab("/"), open_tab("/"))
  fill(tab, "Guests", "100")
  tab.click("Confirm order")
  wait(1s)
  tab.type("Guests", "99")
  other.click(box)
  wait(1s)
  expect tab.is_checked(box) and read(tab, ".reopened").size == 1

  tab.press("enter")
  wait(1s)
  for each_tab in [tab, other] {
    expect each_tab.is_checked(box) and each_tab.value("Guests") == "99"
  }
}

test "an earlier order opens unticked, and part-filling it keeps its timetable" {
  tab = open_stored(older_orders.wedding)
  expect finding(tab)[0] == "Confirmed" and not tab.is_checked(box)
  expect read(tab, ".packing li")[2] == "Roast salmon 48 portions, 8 spare 4 trays"

  tab.click(box)
  expect tab.is_checked(box) and read(tab, ".reopened").size == 1
  tab.click("Undo change")
  expect not tab.is_checked(box) and read(tab, ".reopened").size == 1
  expect finding(tab)[0] == "It all fits"

  tab.click("Redo change")
  tab.click("Confirm order")
  expect read(tab, ".steps tbody tr:has(.time)") == older_orders.wedding_timetable
  tab.reload()
  expect finding(tab)[0] == "Confirmed" and tab.is_checked(box)

  // The sample has the same name.
  tab.type("Name", "Lind wedding")
  tab.click("Orders")
  tab.click("Copy Lind wedding")
  expect read(tab, "h1") == ["Copy of Lind wedding"] and tab.is_checked(box)
}

fn part_fill(tab: BrowserTab) {
  tab.click(box)
  tab.click("Confirm order")
}

// Each line of the packing list, and then anything that's under it.
fn packed(tab: BrowserTab) -> List<Text> { read(tab, ".packing :is(li, p)") }

test "the wedding's list says how to fill each dish's trays, on the screen and on paper" {
  tab = confirmed_wedding()
  expect read(tab, ".packing p") == []
  part_fill(tab)
  tab.set_printing(each(false, true))
  expect read(tab, ".total") == ["26 trays", "$35"]
  expect packed(tab) == [
    "Arancini 180 portions, in 4 full trays and 1 tray of 20 5 trays",
    "Lemon chicken 72 portions, in 4 full trays 4 trays",
    "Roast salmon 48 portions, in 3 full trays and 1 tray of 6 4 trays",
    "Roast potatoes 120 portions, in 4 full trays 4 trays",
    "Roast vegetables 120 portions, in 3 full trays and 1 tray of 15 4 trays",
    "Sticky toffee pudding 120 portions, in 5 full trays 5 trays",
    "Part-filling saves 48 portions.",
  ]
}

test "a smaller wedding has the same trays, with less in the last of each dish" {
  tab = confirmed_wedding()
  part_fill(tab)
  fill(tab, "Guests", "111")
  expect read(tab, ".reopened").size == 1 and packed(tab) == []
  tab.click("Confirm order")
  expect read(tab, ".total")[0] == "26 trays"
  expect packed(tab) == [
    "Arancini 167 portions, in 4 full trays and 1 tray of 7 5 trays",
    "Lemon chicken 67 portions, in 3 full trays and 1 tray of 13 4 trays",
    "Roast salmon 45 portions, in 3 full trays and 1 tray of 3 4 trays",
    "Roast potatoes 111 portions, in 3 full trays and 1 tray of 21 4 trays",
    "Roast vegetables 111 portions, in 3 full trays and 1 tray of 6 4 trays",
    "Sticky toffee pudding 111 portions, in 4 full trays and 1 tray of 15 5 trays",
    "Part-filling saves 96 portions.",
  ]
}

test "a dish that comes out even saves nothing, and one more portion takes a tray" {
  tab = supper("Beef lasagne", 32, 2)
  part_fill(tab)
  expect packed(tab) == ["Beef lasagne 32 portions, in 2 full trays 2 trays"]
  fill(tab, "Guests", "33")
  wait(1s)
  tab.click("Rent 1 × Hot box")
  tab.click("Confirm order")
  expect packed(tab) == [
    "Beef lasagne 33 portions, in 2 full trays and 1 tray of 1 3 trays",
    "Part-filling saves 15 portions.",
  ]
}

test "a tray of two heats for its full time, and single trays and portions are singular" {
  tab = supper("Mushroom Wellington", 2, 2)
  part_fill(tab)
  expect packed(tab)
    == ["Mushroom Wellington 2 portions, in 1 tray of 2 1 tray", "Part-filling saves 6 portions."]
  expect sheet(tab)[2..4].map(line => (line.0, line.1)) == [
    (at(18), "Heat 1 tray of Mushroom Wellington at 190 °C"),
    (at(18, 30), "Take out 1 tray of Mushroom Wellington"),
  ]

  fill(tab, "Guests", "15")
  tab.click("Confirm order")
  expect packed(tab) == [
    "Mushroom Wellington 15 portions, in 1 full tray and 1 tray of 7 2 trays",
    "Part-filling saves 1 portion.",
  ]
}

fn expect_list_fits(tab: BrowserTab) {
  expect not tab.overflows_horizontally(css("html"))
  expect not tab.overflows_horizontally(css(".packing"))
  panel = tab.bounding_box(css(".packing"))
  for part in tab.bounding_boxes(css(".packing li *")) {
    expect panel.x <= part.x and part.x + part.width <= panel.x + panel.width
    expect part.y + part.height <= panel.y + panel.height
  }
}

test "a long line isn't cut off on a phone" {
  tab = supper("Dinner rolls", 2000, 40)
  part_fill(tab)
  tab.resize(390, 800)
  tab.click(css("[role=tab]:last-child"))
  expect packed(tab) == [
    "Dinner rolls 2,000 portions, in 41 full trays and 1 tray of 32 42 trays",
    "Part-filling saves 16 portions.",
  ]
  expect_list_fits(tab)
}

// The first wave has 25 portions and two trays, so it would be 7 short if it took the tray of 2.
test "in waves, the list says when the short tray goes out" {
  tab = supper("Beef lasagne", 50, 4)
  set_waves(tab, 2, 20)
  part_fill(tab)
  expect packed(tab) == [
    "Beef lasagne 50 portions, in 3 full trays and 1 tray of 2 The tray of 2 goes out at wave 2. 4 trays",
    "Part-filling saves 14 portions.",
  ]

  fill(tab, "Guests", "48")
  tab.click("Confirm order")
  expect packed(tab) == ["Beef lasagne 48 portions, in 3 full trays 3 trays"]
}

test "with fresh trays, each wave's last tray is part-filled, and it all prints and fits a phone" {
  tab = open_stored(older_orders.potatoes)
  expect packed(tab) == ["Roast potatoes 100 portions, 80 spare 6 trays"]
  first = sheet(tab)
  part_fill(tab)
  expect sheet(tab) == first

  tab.resize(390, 800)
  tab.set_printing(each(false, true))
  expect packed(tab) == [
    "Roast potatoes 100 portions, in 3 full trays, 1 tray of 4, and 2 trays of 3 The tray of 4 goes out at wave 1. The trays of 3 go out at waves 2 and 3. 6 trays",
    "Part-filling saves 80 portions.",
  ]
  expect_list_fits(tab)
}

test "a wave with no portions gets no fresh tray, and one wave has no need of them" {
  tab = supper("Mushroom Wellington", 2, 2)
  set_waves(tab, 3, 20)
  tab.click("Fresh trays for each wave of Mushroom Wellington")
  part_fill(tab)
  expect packed(tab) == [
    "Mushroom Wellington 2 portions, in 2 trays of 1 The trays of 1 go out at waves 1 and 2. 2 trays",
    "Part-filling saves 14 portions.",
  ]

  fill(tab, "Waves of Mains", "1")
  tab.click("Confirm order")
  expect packed(tab)[0] == "Mushroom Wellington 2 portions, in 1 tray of 2 1 tray"
}
