// What's on the paper. These tests switch Chromium to the page's print styles.
import test_tabs { BrowserTab, css, role }
import ../rules/fixtures { cabinet, dinner, dish, oven }
import ../rules/real_orders { wedding_with_hot_box }
import ../steps { confirmed_wedding, fill, finding, open_confirmed, read, sheet }
import ./cook

with test_tabs

// Nothing can be scrolled to on paper, so the last line has to lie inside each box that holds it.
fn expect_nothing_cut_off(tab: BrowserTab) {
  expect not tab.overflows_horizontally(css("html"))
  last = tab.bounding_boxes(css(".steps tbody tr:has(.time) > :last-child")).last()
    else panic("no lines")
  for box in tab.bounding_boxes(css(":has(.time):has(tbody)")) {
    expect last.y + last.height <= box.y + box.height + 1.0
    expect last.x + last.width <= box.x + box.width + 1.0
  }
}

// These are the widths of A5, of A4, and of A4 on its side, less their margins.
test "the paper has the order, its lists and a timetable that a cook can follow" {
  tab = confirmed_wedding()
  tab.resize(each(480, 718, 1047), 700)
  tab.set_printing(true)

  expect read(tab, "hgroup > *")
    == ["Okafor wedding", "St Anne’s Hall · Tuesday, April 13, 2027 · 120 guests"]
  expect read(tab, "h2") == ["Confirmed", "To pack", "To rent", "Heating timetable"]
  expect read(tab, ".packing li").size == 6 and read(tab, ".total") == ["26 trays", "$35"]
  expect read(tab, ".renting li") == ["Hot box 4 shelves · keeps warm $35"]
  expect read(tab, ".lane .name strong")
    == ["Range oven", "Wall oven", "Warming cabinet", "Hot box"]
  cook.follow(wedding_with_hot_box(), sheet(tab))
  expect_nothing_cut_off(tab)
}

test "the form and the controls are left off the paper, even if a phone was showing the form" {
  tab = confirmed_wedding()
  tab.resize(390, 800)
  tab.click(role(:tab, "Order form"))
  expect read(tab, "input, select, button, nav") != [] and finding(tab) == []

  tab.set_printing(true)
  expect read(tab, "input, select, button, nav") == [] and finding(tab)[0] == "Confirmed"
  cook.follow(wedding_with_hot_box(), sheet(tab))
}

test "a timetable of several pages is printed whole" {
  var event = dinner([dish("Blinis", 140, minutes: 1, hold: 240)], [oven(1)])
  for _ in 0..4 { event.add_appliance(cabinet(40)) }
  tab = open_confirmed(copy event)
  tab.resize(718, 700)
  tab.set_printing(true)

  lines = sheet(tab)
  expect lines.size > 280
  cook.follow(event, lines)
  expect_nothing_cut_off(tab)
}

test "a reopened order is printed with its warning, and without a heating timetable" {
  tab = confirmed_wedding()
  fill(tab, "Guests", "119")
  tab.set_printing(true)
  expect read(tab, ".reopened")[0].ends_with("Don’t use the old timetable.")
  expect read(tab, "h2") == ["It all fits"]
}
