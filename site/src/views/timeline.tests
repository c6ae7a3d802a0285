import test_tabs { BrowserTab, css, open_tab }
import ../steps { confirmed_wedding, fill, labels, read, set_waves }

with test_tabs

test "the timeline has each load in its oven, and the trays that found no room" {
  tab = open_tab("/")
  expect read(tab, ".left-out .block") == ["2 trays of Roast potatoes"]
  expect labels(tab, `[aria-label="Wall oven"] .block`) == [
    "4 trays of Arancini at 190 °C, 4:45 PM to 5:00 PM",
    "4 trays of Lemon chicken at 180 °C, 5:40 PM to 6:15 PM",
    "4 trays of Roast salmon at 180 °C, 6:15 PM to 6:30 PM",
    "1 tray of Sticky toffee pudding at 170 °C, 7:05 PM to 7:30 PM",
  ]
  expect labels(tab, `[aria-label="Warming cabinet"] .block`) == [
    "2 trays of Roast potatoes kept warm, 6:10 PM to 6:30 PM",
    "4 trays of Lemon chicken kept warm, 6:15 PM to 6:30 PM",
  ]
  expect read(tab, ".serving") == ["Canapés", "Mains", "Dessert"]

  fill(tab, "Guests", "20")
  expect read(tab, ".left-out .block") == []
}

test "a block is drawn over its own minutes and shelves" {
  tab = open_tab("/")
  tab.resize(1360, 860)
  cabinet = tab.bounding_box(css(`[aria-label="Warming cabinet"] .shelves`))
  chicken = tab.bounding_box(css(".holding", showing: "Lemon chicken"))
  mains = tab.bounding_box(css(".serving", text: "Mains"))
  dessert = tab.bounding_box(css(".serving", text: "Dessert"))

  // It ends at the mains, lasts a quarter of the hour to dessert, and has shelves 3 to 6 of 6.
  expect (chicken.x + chicken.width - mains.x).abs() < 2.0
  expect (chicken.width * 4.0 - (dessert.x - mains.x)).abs() < 4.0
  expect (chicken.y - cabinet.y - cabinet.height / 3.0).abs() < 2.0
  expect (chicken.height - cabinet.height * 2.0 / 3.0).abs() < 3.0
  expect (tab.bounding_box(css(".tick", showing: "6:30")).x - mains.x).abs() < 2.0

  // The potatoes take 30 minutes and hold for 40, so they had the 70 minutes before the mains.
  stuck = tab.bounding_box(css(".left-out .block"))
  expect (stuck.x + stuck.width - mains.x).abs() < 2.0
  expect (stuck.width - (dessert.x - mains.x) * 70.0 / 60.0).abs() < 2.0
}

test "each wave is marked, and a tray's time in a cabinet ends at its own" {
  tab = open_tab("/")
  set_waves(tab, 2, 10)
  expect read(tab, ".serving") == ["Canapés", "Mains 1/2", "Mains 2/2", "Dessert"]
  waits = labels(tab, `[aria-label="Warming cabinet"] .block`)
  expect waits.count(it => it.ends_with("to 6:30 PM")) == 3
  expect waits[3..] == ["1 tray of Lemon chicken kept warm, 6:25 PM to 6:40 PM"]
}

fn expect_clear_labels(tab: BrowserTab) {
  frame = tab.bounding_box(css(".scroller:has(.timeline)"))
  for flag in tab.bounding_boxes(css(".serving span")) {
    expect flag.x >= frame.x and flag.y >= frame.y and flag.height >= 12.0
  }

  boxes = tab.bounding_boxes(css(".serving span, .tick span, .lane .name strong, .timeline .block"))
  for later, a in boxes {
    for b in boxes[..later] {
      across = min(a.x + a.width, b.x + b.width) - max(a.x, b.x)
      down = min(a.y + a.height, b.y + b.height) - max(a.y, b.y)
      expect across < 0.5 or down < 0.5
    }
  }
}

test "no label covers another, however close or far apart the waves are" {
  set_time_limit(240s)
  tab = confirmed_wedding()
  fill(tab, "Guests", "2000")
  set_waves(tab, 8, each(5, 60))
  for width in [320, 390, 720, 1000, 1360] {
    tab.resize(width, 800)
    expect read(tab, ".serving").size == 10
    expect_clear_labels(tab)
    expect not tab.overflows_horizontally(css(".serving:nth-child(2) .course-name"))
  }
}

test "a long name is cut short, and its wave's number isn't" {
  tab = open_tab("/")
  fill(tab, "Waves of Canapés", "4")
  fill(tab, "Name of course 1", "WARM MORSELS WITH MEAD ON THE MEADOW LAWN")
  tab.resize(390, 800)
  expect_clear_labels(tab)
  expect not tab.overflows_horizontally(css(".serving:first-child span"))
}
