import test_tabs { open_tab, wait }
import ../steps { fill, finding, read, set_waves, supper, ways_out, wedding_that_fits }

with test_tabs

// At 105 guests the mains are 4, 3, 4 and 3 trays, which is the 14 shelves that the hall has.
test "each way out of the wedding's jam clears it" {
  choice = each(
    "Rent 1 × Hot box",
    "Serve Mains in 2 waves, 10 minutes apart",
    "Cater for 105 guests",
    "Drop Roast potatoes",
  )
  tab = open_tab("/")
  wait(1s)
  expect read(tab, ".fix small") == [
    "$35, with the same menu",
    "The last is at 6:40 PM",
    "15 fewer",
    "Everything else fits without it",
  ]
  tab.click(choice)
  expect finding(tab)[0] == "It all fits"
}

test "a late crew can come sooner, or serve later" {
  choice = each("Arrive at 4:15 PM", "Serve Canapés at 5:05 PM")
  tab = open_tab("/")
  fill(tab, "Guests", "50")
  fill(tab, "Crew arrives", "16:20")
  wait(1s)
  tab.click(choice)
  expect finding(tab)[0] == "It all fits"
}

test "advice for an earlier guest count is never offered" {
  tab = open_tab("/")
  expect ways_out(tab).size == 4
  tab.type("Slide the guest count", "280")
  expect read(tab, ".fix") == []
}

test "a menu that fits says how much room is left, and what needn't be rented" {
  tab = wedding_that_fits()
  fill(tab, "Guests", "100")
  wait(1s)
  tab.click("It also fits without renting Hot box. Take it off.")
  wait(1s)
  expect read(tab, ".spare") == ["This kitchen would cope with 105 guests, but not 106."]
  fill(tab, "Guests", "105")
  wait(1s)
  expect read(tab, ".spare") == ["It’s tight: one more guest would jam it."]
}

test "a jam with two separate causes has no one-step fix" {
  tab = open_tab("/")
  fill(tab, "Serve Canapés at", "13:00")
  fill(tab, "Serve Dessert at", "11:00")
  wait(1s)
  expect read(tab, ".ways-out")[0].starts_with("No single change")
}

test "a rental that another tab deletes is no longer offered" {
  tab = open_tab("/")
  wait(1s)
  expect read(tab, ".fix strong")[0] == "Rent 1 × Hot box"
  open_tab("/?show=rentals").click("Delete Hot box")
  wait(1s)
  expect read(tab, ".fix strong")[0] == "Rent 1 × Countertop oven"
}

test "a crew that's four hours late is told when to come" {
  tab = open_tab("/")
  fill(tab, "Guests", "50")
  fill(tab, "Crew arrives", "20:15")
  wait(1s)
  expect read(tab, ".ways-out") == ["Arrive at 4:15 PM 240 minutes earlier"]
}

test "salmon in three waves is offered the most guests that fit, past counts that jam" {
  (guests, offered) = each((85, 84), (90, 84), (100, 84), (80, 70))
  tab = supper("Roast salmon", guests, 2)
  set_waves(tab, 3, 10)
  wait(1s)
  tab.click("Cater for {offered} guests")
  expect finding(tab)[0] == "It all fits"
}

test "a supper that fits for one guest fewer is offered just that" {
  tab = supper("Macaroni cheese", 49, 5, cabinet_shelves: 10)
  for dish in ["Dinner rolls", "Roast potatoes", "Roast vegetables"] {
    fill(tab, "Add a dish to Mains", dish)
  }

  set_waves(tab, 2, 20)
  expect ways_out(tab).has("Cater for 48 guests 1 fewer")
  tab.click("Cater for 48 guests")
  expect finding(tab)[0] == "It all fits" and finding(tab)[1].starts_with("7 trays for 48 guests")
}

test "a party of over 300 is offered fewer guests, and then has no room to spare" {
  tab = supper("Beef lasagne", 500, 20)
  expect ways_out(tab).has("Cater for 320 guests 180 fewer")
  tab.click("Cater for 320 guests")
  wait(1s)
  expect finding(tab)[0] == "It all fits" and finding(tab)[1].starts_with("20 trays")
  expect read(tab, ".spare") == ["It’s tight: one more guest would jam it."]
}

test "a menu of fixed portions has room for the largest party" {
  tab = supper("Beef lasagne", 60, 2)
  tab.type("Unit of Beef lasagne", "portions")
  fill(tab, "Amount of Beef lasagne", "32")
  wait(1s)
  expect finding(tab)[0] == "It all fits" and finding(tab)[1].starts_with("2 trays")
  expect read(tab, ".spare") == ["This kitchen would cope with 2,000 guests."]
}

test "the ways out that spare the client come first" {
  tab = supper("Beef lasagne", 64, 2, cabinet_shelves: 6)
  fill(tab, "Crew arrives", "17:00")
  expect ways_out(tab) == [
    "Arrive at 4:30 PM 30 minutes earlier",
    "Rent 1 × Countertop oven $70, with the same menu",
    "Serve Mains at 7:00 PM 30 minutes later, as is any course after it",
    "Serve Mains in 2 waves, 30 minutes apart The last is at 7:00 PM",
    "Cater for 32 guests 32 fewer",
  ]
}
