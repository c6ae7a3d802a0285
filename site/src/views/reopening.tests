// Which changes reopen a confirmed order, and what the notice then says, on a copy too.
import test_tabs { BrowserTab, open_tab, wait }
import ../state/older_orders
import ../steps { confirmed_wedding, fill, finding, open_stored, read, save, set_hold_limit, sheet }

with test_tabs

const moved = "The venue has changed, so check its ovens and cabinets."
const one_fewer = "It was confirmed for 120 guests, and is now for 119."

fn expect_reopened(tab: BrowserTab, reason: Str) {
  expect read(tab, ".reopened")
    == ["The kitchen check is open again. {reason} Don’t use the old timetable."]
  expect finding(tab)[0] == "It all fits" and sheet(tab) == []
}

test "one guest fewer reopens the check, until it's confirmed again" {
  tab = confirmed_wedding()
  if each(true, false) {
    fill(tab, "Guests", "119")
  } else {
    tab.type("Slide the guest count", "119")
  }

  expect read(tab, ".reopened")[0].contains("It was confirmed for 120 guests, and is now for 119.")
  expect finding(tab)[0] == "It all fits" and read(tab, ".steps") == []
  tab.click("Confirm order")
  expect finding(tab)[0] == "Confirmed" and read(tab, ".reopened") == []
}

test "a change to the kitchen reopens the check, but a new name or the same number doesn't" {
  tab = confirmed_wedding()
  tab.type("Name", "Okafor–Lind wedding")
  fill(tab, "Guests", "120")
  tab.click("Edit Wall oven")
  tab.click("Save")
  expect finding(tab)[0] == "Confirmed"
  tab.click("Edit Wall oven")
  save(tab, [("Shelves", "1")])
  expect read(tab, ".reopened")[0].contains("The order has been changed since it was confirmed.")
  expect finding(tab)[0].starts_with("The jam")
}

test "a change in another tab reopens the check in both" {
  tab = confirmed_wedding()
  other = open_tab("/")
  fill(other, "Guests", "200")
  wait(1s)
  expect read(tab, ".reopened")[0].contains("is now for 200")
  expect read(tab, ".steps") == []
}

test "tabs that confirm and change the guests at once never leave too few trays" {
  tab = open_tab("/")
  fill(tab, "Guests", "50")
  (other, third) = (open_tab("/"), open_tab("/"))
  other.type("Guests", "100")
  if each(true, false) {
    tab.click("Confirm order")
    other.press("enter")
  } else {
    other.press("enter")
    tab.click("Confirm order")
  }

  third.type("Venue", "The barn")
  wait(1s)
  for each_tab in [tab, other, third] {
    expect read(each_tab, "hgroup p")[0].starts_with("The barn")
    expect finding(each_tab)[1].starts_with("23 trays for 100 guests.")
    expect finding(each_tab) == finding(tab)
    expect read(each_tab, ".packing .total")
      == if finding(tab)[0] == "Confirmed" { ["23 trays"] } else { [] }
  }
}

test "a new venue reopens the check, and the old one doesn't close it" {
  tab = confirmed_wedding()
  (first, equipment) = (sheet(tab), read(tab, ".appliance"))
  tab.type("Name", "Okafor–Lind wedding")
  fill(tab, "Date", "2030-06-01")
  expect sheet(tab) == first

  tab.type("Venue", each("The barn", "", "st anne’s hall", "St Anne’s Hall "))
  expect_reopened(tab, moved)
  expect equipment.size == 4 and read(tab, ".appliance") == equipment
  tab.type("Venue", "St Anne’s Hall")
  tab.reload()
  expect_reopened(tab, moved)

  tab.click("Confirm order")
  expect sheet(tab) == first and read(tab, ".reopened") == []

  // The move is forgotten once the order has been confirmed for it.
  fill(tab, "Guests", "119")
  expect_reopened(tab, one_fewer)
}

test "the notice has both the venue and the guests, whichever changed first" {
  tab = confirmed_wedding()
  changes = [("Venue", "The barn"), ("Guests", "119")]
  first = each(0, 1)
  for (label, text) in [changes[first], changes[1 - first]] { fill(tab, label, text) }
  expect_reopened(tab, "{moved} {one_fewer}")
  tab.click("Undo change")
  expect_reopened(tab, moved)
}

test "a move shows in other tabs, in the list and on paper" {
  (tab, list) = (confirmed_wedding(), open_tab("/?show=orders"))
  open_tab("/").type("Venue", "The barn")
  wait(1s)
  tab.set_printing(true)
  expect_reopened(tab, moved)
  expect read(list, "tbody .badge") == ["Reopened"]
}

test "an order that moves during a slip in the book stays reopened" {
  (tab, book) = (confirmed_wedding(), open_tab("/?show=recipes"))
  set_hold_limit(book, "Roast potatoes", 19)
  tab.type("Venue", "The barn")
  set_hold_limit(book, "Roast potatoes", 40)
  expect_reopened(tab, moved)
}

test "an order that was never confirmed isn't reopened by its venue" {
  tab = open_tab("/")
  tab.type("Venue", "The barn")
  expect read(tab, ".reopened") == []
  tab.click("Orders")
  expect read(tab, "tbody .badge") == ["Not confirmed"]
}

fn open_copy(tab: BrowserTab, title: Str) {
  tab.click("Orders")
  tab.click("Copy {title}")
  expect read(tab, "h1") == ["Copy of {title}"]
}

fn expect_moved_copy(tab: BrowserTab) {
  expect read(tab, ".result > .alert") == [moved] and finding(tab)[0] == "It all fits"
  expect not tab.screen().contains("open again") and not tab.screen().contains("old timetable")
}

test "a copy that's given another venue says so until it's confirmed" {
  tab = confirmed_wedding()
  open_copy(tab, "Okafor wedding")
  for (label, text) in [("Name", "Lind wedding"), ("Date", "2030-06-01"), ("Guests", "119")] {
    fill(tab, label, text)
    expect read(tab, ".result > .alert") == []
  }

  tab.type("Venue", "The barn")
  expect_moved_copy(tab)
  tab.reload()
  expect_moved_copy(tab)
  tab.set_printing(true)
  expect_moved_copy(tab)
  tab.set_printing(false)
  tab.type("Venue", "St Anne’s Hall")
  expect_moved_copy(tab)

  tab.click("Orders")
  expect read(tab, "tbody .row-link") == ["Okafor wedding", "Lind wedding"]
  expect read(tab, "tbody .badge") == ["Confirmed", "Not confirmed"]
  tab.click("Lind wedding")
  tab.click("Confirm order")
  expect finding(tab)[0] == "Confirmed" and read(tab, ".result > .alert") == []
}

test "a copy of an order that has moved starts with the notice, and so does a copy of that" {
  tab = confirmed_wedding()
  tab.type("Venue", "The barn")
  for title in ["Okafor wedding", "Copy of Okafor wedding"] {
    open_copy(tab, title)
    expect_moved_copy(tab)
  }
}

test "a new order gets no notice, whatever venues it's given" {
  tab = open_tab("/")
  tab.click("New order")
  for venue in ["The barn", "St Anne’s Hall"] {
    tab.type("Venue", venue)
    expect read(tab, ".result > .alert") == []
  }
}

test "a copy that was saved before copies were marked gets no notice" {
  tab = open_stored(older_orders.unmarked_copy)
  tab.type("Venue", "The barn")
  expect read(tab, "h1") == ["Copy of Supper"] and read(tab, ".result > .alert") == []
}

type Step = copy_it | move | confirm | change_guests | undo | reload
type Steps = List<Step> where it.size <= 8

// A kitchen is in doubt if it was confirmed or copied for one venue, and is now at another.
test "whatever is done to an order, it warns just while its kitchen is in doubt" (steps: Steps) {
  set_time_limit(120s)
  tab = open_tab("/")
  fill(tab, "Guests", "20")
  tab.reload()  // So that Undo can't go back to a party that jams.
  var is_settled = false, is_in_doubt = false
  for turn, step in steps {
    match step {
      :copy_it => {
        tab.type("Name", "Order {turn}")
        open_copy(tab, "Order {turn}")
        is_settled = true
      }
      :move => {
        tab.type("Venue", "Hall {turn}")
        is_in_doubt = is_settled
      }
      :confirm => {
        if tab.is_visible("Confirm order") { tab.click("Confirm order") }
        (is_settled, is_in_doubt) = (true, false)
      }
      :change_guests => fill(tab, "Guests", "{21 + turn}")
      :undo => if tab.is_enabled("Undo change") { tab.click("Undo change") }
      :reload => tab.reload()
    }

    expect tab.screen().contains(moved) == is_in_doubt
  }
}
