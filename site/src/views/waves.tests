// Serving a course in waves, from the form to the paper.
import test_tabs { BrowserTab, css, open_tab, wait }
import ../rules/fixtures { at }
import ../rules/real_orders { wedding }
import ../steps { fill, finding, read, set_hold_limit, set_waves, sheet, supper, ways_out }
import ./cook

with test_tabs

const gap = "Minutes apart for Mains"

// The minute of each serving step for the mains, and how many trays of this dish it sends out.
fn sent_out(tab: BrowserTab, dish: Str) -> List<(Int, Int)> {
  sheet(tab).filter(line => line.1.starts_with("Serve Mains, wave")).map(((minute, _, place)) => {
    if place.contains("No new tray of {dish}.") { return (minute, 0) }
    count = [1, 2].first_where(it => place.contains("{it.with_noun("tray", "trays")} of {dish}"))
    (minute, count else panic("“{place}” doesn't count the {dish}"))
  })
}

test "a course starts with one wave, and only shows its gap and fresh trays with more" {
  tab = supper("Roast potatoes", 100, 4)
  fresh = "Fresh trays for each wave of Roast potatoes"
  expect tab.value("Waves of Mains") == "1" and read(tab, ".by-wave") == []
  expect not tab.is_visible(gap) and not tab.is_visible(fresh)
  fill(tab, "Waves of Mains", "2")
  expect tab.value(gap) == "15" and not tab.is_checked(fresh)
}

test "waves add no trays, unless each has fresh ones" {
  tab = supper("Roast potatoes", 100, 4)
  set_waves(tab, 3, 20)
  expect read(tab, ".by-wave li")
    == ["6:30 PM 2 trays 34 portions", "6:50 PM 1 tray 33 portions", "7:10 PM 1 tray 33 portions"]
  tab.click("Confirm order")
  expect read(tab, ".packing li") == ["Roast potatoes 100 portions, 20 spare 4 trays"]
  expect sent_out(tab, "Roast potatoes") == [(at(18, 30), 2), (at(18, 50), 1), (at(19, 10), 1)]

  tab.click("Fresh trays for each wave of Roast potatoes")
  expect read(tab, ".by-wave strong") == ["2 trays", "2 trays", "2 trays"]
  expect read(tab, ".reopened").size == 1 and read(tab, ".tray-total") == ["6 trays"]
  expect tab.attribute(css(".trays i:nth-child(2)"), "style") is some(style)
    and style.contains("13%")
  tab.click("Confirm order")
  expect read(tab, ".packing li") == ["Roast potatoes 100 portions, 80 spare 6 trays"]
  expect sent_out(tab, "Roast potatoes") == [(at(18, 30), 2), (at(18, 50), 2), (at(19, 10), 2)]
  tab.click("Orders")
  expect read(tab, "tbody tr").any(row => row.contains("100 6 Confirmed"))
}

test "waves and gaps that are out of range are refused" {
  (label, typed, message) = each(
    ("Waves of Mains", "0", "Enter 1 to 8 waves."),
    ("Waves of Mains", "9", "Enter 1 to 8 waves."),
    (gap, "4", "Enter 5 to 60 minutes."),
    (gap, "61", "Enter 5 to 60 minutes."),
  )

  tab = supper("Roast potatoes", 100, 4)
  set_waves(tab, 3, 20)
  tab.click("Confirm order")
  fill(tab, label, typed)
  expect tab.is_visible("{label}: {message}") and finding(tab)[0] == "Confirmed"
  expect tab.value("Waves of Mains") == "3" and tab.value(gap) == "20"
}

test "each change to the waves reopens the order, and is undone and copied" {
  (tab, fresh) = (supper("Roast potatoes", 100, 4), "Fresh trays for each wave of Roast potatoes")
  set_waves(tab, 3, 20)
  tab.click("Confirm order")
  before = read(tab, ".by-wave li")
  match each(0..3) {
    0 => fill(tab, "Waves of Mains", "4")
    1 => fill(tab, gap, "25")
    else => tab.click(fresh)
  }

  after = read(tab, ".by-wave li")
  expect after != before and read(tab, ".reopened").size == 1
  tab.click("Undo change")
  expect read(tab, ".by-wave li") == before and not tab.is_checked(fresh)
  expect finding(tab)[0] == "It all fits"

  tab.click("Redo change")
  tab.click("Orders")
  tab.click("Copy Untitled order")
  expect read(tab, "h1") == ["Copy of Untitled order"] and read(tab, ".by-wave li") == after
}

fn salmon_in_two_waves(minutes: Int) -> BrowserTab {
  tab = supper("Roast salmon", 40, 4)
  set_waves(tab, 2, minutes)
  tab
}

test "the book's limit judges a shared tray at its last wave" {
  (tab, book) = (salmon_in_two_waves(15), open_tab("/?show=recipes"))
  tab.click("Confirm order")
  first = sheet(tab)
  set_hold_limit(book, "Roast salmon", 14)
  expect read(tab, ".reopened")[0].contains("14 minutes for Roast salmon")
  expect finding(tab)[0] == "The jam: Roast salmon" and sheet(tab) == []
  set_hold_limit(book, "Roast salmon", 15)
  expect finding(tab)[0] == "Confirmed" and sheet(tab) == first
}

// The tasks that start with `verb`, each with its minute.
fn tasks(tab: BrowserTab, verb: Str) -> List<(Int, Text)> {
  sheet(tab).filter(line => line.1.starts_with(verb)).map(line => (line.0, line.1))
}

test "two shelves of lasagne need four waves, or two that are 35 minutes apart" {
  tab = supper("Beef lasagne", 64, 2)
  expect ways_out(tab).has("Serve Mains in 4 waves, 20 minutes apart The last is at 7:30 PM")
  tab.click("Serve Mains in 4 waves, 20 minutes apart")
  expect finding(tab)[0] == "It all fits"

  set_waves(tab, 2, 34)
  expect finding(tab)[0] == "The jam: Beef lasagne"
  expect finding(tab)[1].ends_with("The trouble is with wave 1 of 2, at 6:30 PM.")
  fill(tab, gap, "35")
  tab.click("Confirm order")
  expect tasks(tab, "Take out") == [
    (at(18, 20), "Take out 2 trays of Beef lasagne for wave 1"),
    (at(19, 5), "Take out 2 trays of Beef lasagne for wave 2"),
  ]
}

test "a tray of salmon lasts for waves 15 minutes apart, and at 16 it takes fresh trays" {
  tab = salmon_in_two_waves(15)
  tab.click("Confirm order")
  expect finding(tab)[1]
    == "3 trays for 40 guests. Heating starts at 6:15 PM, and the longest hold is 15 minutes."
  expect read(tab, ".by-wave li") == ["6:30 PM 2 trays 20 portions", "6:45 PM 1 tray 20 portions"]
  expect tasks(tab, "Take out")
    .has((at(18, 30), "Take out 1 tray of Roast salmon for wave 1 (also feeds wave 2)"))

  fill(tab, gap, "16")
  expect finding(tab)[..2] == [
    "The jam: Roast salmon",
    "One tray would feed the waves at 6:30 PM and 6:46 PM, which are 16 minutes apart, and it can be held for only 15 minutes.",
  ]
  expect not tab.is_visible("Confirm order")
  expect ways_out(tab)[0] == "Fresh trays of Roast salmon for each wave 1 more tray"
  tab.click("Fresh trays of Roast salmon for each wave")
  expect finding(tab)[0] == "It all fits" and finding(tab)[1].starts_with("4 trays")
}

test "the room to spare stops at a shared tray, though a larger party fits again" {
  tab = supper("Roast salmon", 28, 4)
  set_waves(tab, 2, 20)
  wait(1s)
  expect finding(tab)[1].starts_with("2 trays")
  expect read(tab, ".spare") == ["It’s tight: one more guest would jam it."]
  fill(tab, "Guests", "29")
  expect finding(tab)[0] == "The jam: Roast salmon"
  fill(tab, "Guests", "56")
  expect finding(tab)[0] == "It all fits" and finding(tab)[1].starts_with("4 trays")
}

test "the wedding fits in two waves with nothing rented, and a cook can follow its paper" {
  tab = open_tab("/")
  wait(1s)
  tab.click("Serve Mains in 2 waves, 10 minutes apart")
  tab.click("Confirm order")
  tab.resize(each(480, 1047), 700)
  tab.set_printing(true)
  expect read(tab, ".total") == ["26 trays", "$0"]
  expect tasks(tab, "Serve") == [
    (at(17), "Serve Canapés"),
    (at(18, 30), "Serve Mains, wave 1 of 2"),
    (at(18, 40), "Serve Mains, wave 2 of 2"),
    (at(19, 30), "Serve Dessert"),
  ]

  for dish in ["Lemon chicken", "Roast salmon", "Roast potatoes", "Roast vegetables"] {
    expect sent_out(tab, dish) == [(at(18, 30), 2), (at(18, 40), 2)]
  }

  var event = wedding()
  (event.courses[1].waves, event.courses[1].gap) = (2, 10)
  cook.follow(event, sheet(tab))
  expect not tab.overflows_horizontally(css("html"))
}

test "the wedding's gap is undone without its confirmation, and its waves are copied" {
  tab = open_tab("/")
  set_waves(tab, 2, 10)
  tab.click("Confirm order")
  tab.reload()
  expect finding(tab)[0] == "Confirmed"
  fill(tab, gap, "15")
  expect read(tab, ".reopened").size == 1
  tab.click("Undo change")
  expect tab.value(gap) == "10" and read(tab, ".reopened").size == 1 and sheet(tab) == []
  tab.click("Orders")
  tab.click("Copy Okafor wedding")
  expect tab.value("Waves of Mains") == "2" and tab.value(gap) == "10"
}

test "waves run on through midnight, and one may get none of a dish" {
  tab = supper("Spanakopita", 144, 4)
  fill(tab, "Crew arrives", "21:00")
  fill(tab, "Serve Mains at", "23:45")
  fill(tab, "Add a dish to Mains", "Wellington")
  fill(tab, "Amount of Mushroom Wellington", "2")
  tab.type("Unit of Mushroom Wellington", "portions")
  set_waves(tab, 3, 20)
  tab.click("Confirm order")

  expect sent_out(tab, "Spanakopita") == [(at(23, 45), 1), (at(0, 5), 1), (at(0, 25), 1)]
  expect sent_out(tab, "Mushroom Wellington") == [(at(23, 45), 1), (at(0, 5), 0), (at(0, 25), 0)]
  expect read(tab, ".by-wave li")[3..]
    == ["11:45 PM 1 tray 1 portion", "12:05 AM 0 trays 1 portion", "12:25 AM 0 trays 0 portions"]
  [(out_at, task)] = tasks(tab, "Take out 1 tray of Mushroom") else panic("it has one tray")
  expect at(23, 40) <= out_at <= at(23, 45) and task.ends_with("for wave 1 (also feeds wave 2)")
}

test "the largest wedding in the most waves gets its verdict in time" {
  tab = open_tab("/")
  set_waves(tab, 8, 5)
  fill(tab, "Guests", "2000")
  expect finding(tab)[0].starts_with("The jam") and read(tab, ".tray-total") == ["409 trays"]
}

test "one tab's Confirm never stands for the waves that another has just changed" {
  (tab, other) = (open_tab("/"), open_tab("/"))
  set_waves(tab, 2, 10)
  wait(1s)
  other.type(gap, "16")
  if each(true, false) {
    tab.click("Confirm order")
    other.press("enter")
  } else {
    other.press("enter")
    if tab.is_visible("Confirm order") { tab.click("Confirm order") }
  }

  wait(1s)
  for each_tab in [tab, other] {
    expect finding(each_tab)[0] == "The jam: Roast salmon" and sheet(each_tab) == []
  }
}

test "a course keeps its waves when another is removed, and loses them all when set back to one" {
  tab = open_tab("/")
  set_waves(tab, 8, 60)
  tab.click("Fresh trays for each wave of Roast salmon")
  tab.click("Remove Canapés")
  expect read(tab, ".serving").size == 9 and read(tab, ".by-wave li").size == 32
  expect read(tab, ".tray-total") == ["25 trays"]
  fill(tab, "Waves of Mains", "1")
  expect read(tab, ".serving") == ["Mains", "Dessert"] and read(tab, ".tray-total") == ["21 trays"]
}
