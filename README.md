# Kitchen Check

Kitchen Check is an order form for a caterer who works in borrowed kitchens. It turns portions into
trays, and checks that they can all be heated and served on time with the ovens and warming cabinets
that the venue really has. If they can't, it names the dish that causes the jam and suggests ways
out. A confirmed order comes with a heating timetable, and lists of what to pack and to rent.

## Try it

The page is written in Stet, and has no server. Run this in the project's folder, and open
http://127.0.0.1:8080.

    stet run --watch

1. A first visit opens the Okafor wedding, for 120 guests. It doesn't quite fit, and the page says:

   > **The jam: Roast potatoes**
   >
   > Some trays would have to be heated early, and there’s no cabinet shelf left to keep them warm.
   >
   > The closest timetable found leaves out 2 trays of Roast potatoes.

2. Four ways out appear: "Rent 1 × Hot box", "Serve Mains in 2 waves, 10 minutes apart", "Cater for
   105 guests" and "Drop Roast potatoes". Press the first, and the page says:

   > **It all fits**
   >
   > 26 trays for 120 guests. Heating starts at 4:45 PM, and the longest hold is 20 minutes.
   >
   > This kitchen would cope with 140 guests, but not 141.

   The timeline below that shows each shelf, and Play runs through the evening.

3. Press "Confirm order". The page says "Confirmed", with 26 trays under "To pack" and the Hot box,
   for $35, under "To rent".

4. Press "Print". The paper has both lists and the heating timetable, which begins:

   | Time    | Do                                 | Where                  |
   |---------|------------------------------------|------------------------|
   | 3:30 PM | Arrive and unload                  |                        |
   | 4:15 PM | Preheat to 200 °C                  | Range oven             |
   | 4:15 PM | Preheat to 190 °C                  | Wall oven              |
   | 4:45 PM | Heat 4 trays of Arancini at 190 °C | Wall oven, shelves 1–4 |

For an event of your own, press "New order", and enter the guests, the times, the dishes and the
venue's equipment. The check follows each change. The recipe book and the rental list start with
examples. Replace them with your own, since their times and hold limits aren't food-safety advice.

## What is proved, and what is only tested

The search for a timetable isn't proved, so its answer is checked on every call, again at Confirm,
and whenever a saved order is read. A timetable that fails is never confirmed, and it's proved that
one which passes keeps these rules.

- **Whole trays cover every portion ordered,** with no tray too many. Every wave gets all its
  portions, and no portion is counted for two waves. With fresh trays, each wave has just enough of
  its own.
- **No oven or cabinet is overfilled.** At every minute, each tray has a real shelf to itself.
- **Temperatures never mix.** Trays that share an oven have one setting, which suits them all and
  which the oven reaches. The oven stands empty while its setting changes.
- **No tray is late, or held beyond its limit,** at any wave that it feeds. It goes in after the
  ovens are ready, gets its full time, and waits in a cabinet if the counter won't do.

These are proved too, for every order.

- **A confirmed timetable is the one that the check gave, and suits the order as it now stands.** A
  change to the guests, the menu, the times, the kitchen or the venue reopens the check, and the
  order's name and date don't. No edit, Undo or Redo confirms an order.
- **No order counts as confirmed while a tray is held past its own limit or the recipe book's.** The
  book never alters a timetable, which stands under any book that allows it.
- **Part-filled trays hold just the portions ordered,** in as many trays as before, and the saving
  is what would have been spare. No wave is short if each tray goes out at the wave that's given for
  it. Part-filling never changes the check's answer.
- **Four kinds of jam are certain.** No timetable exists if there's no oven, if no oven is hot
  enough for a dish, if a dish is served before one tray could be hot, or if a shared tray can't
  last through its waves.
- **Cabinets or time are blamed for a jam only if more would help.** On every call, the search has
  to leave out fewer trays with 400 more cabinet shelves, or with the earliest start.
- **A copy whose venue has changed is marked as moved until it's confirmed.**
- **No two dishes or courses on an order are called the same,** and removing a course leaves every
  other dish in its own.
- **A step that heats or takes out trays never mixes two loads.**
- **The check always comes to an end,** though how soon isn't proved.

The proofs begin at the order and end at its timetable. The rest is only tested.

- A check that refused every order would keep those rules too. So a slow, exhaustive search tests
  that it finds a timetable when there is one, on 1,000 drawn orders with and without waves.
- Which dish is blamed and why, the ways out and the room to spare are tested. So is that they and
  the verdict go by the order's own guests, menu, times and kitchen, and the book as it now stands.
- A simulated cook follows the words of the timetable and the packing list, and watches every shelf,
  dial, hold limit and portion. It also follows the timetable under Chromium's print styles.
- The forms, the notices, the names that are shown, the drawings, Undo, saving and several tabs are
  tested in a browser. So is that no button but Confirm confirms an order.

Page breaks, printed colors and the Print button have only been tried by hand. Stet's pages are
experimental, and this one has been tried only in Chromium.

## Rules

These add to the proved rules above.

### The order and the kitchen

- An order can have up to 2,000 guests, and a dish's share of them is rounded up. Cold dishes are
  left off. Temperatures are in °C, and prices are in whole dollars.
- Every tray is the same size. A shelf takes one tray, so count a wide shelf as two.
- Loading an oven takes no time, and an idle oven isn't used as a cabinet. A tray may wait on the
  counter for 10 minutes, which each order can change.
- A serving time before 5:00 AM is later that night, if it's five hours or more before the crew
  arrives. Any other is on the day that they arrive, so the next morning's breakfast is too soon.
- A repeated name gets a number, as in "Dinner rolls (2)" or "Hot box 2". If two courses have the
  same dish, the crew's steps also say which course each tray is for.
- A refused number, or a half-typed time or date, leaves the order as it was, and the page says what
  the field takes. If a press of Confirm ended that entry, it confirms nothing, and the next works.

### Hold limits

- A dish's hold limit is the shorter of the order's own and that of the book's dish of the same
  name. Capitals, and spaces at either end, make no difference to a name, and of two such dishes the
  stricter counts. The dish's line shows the limit, and says when it's the book's.
- If the book can't be read, or has no such dish, as after a renaming, the order's own limit counts.
- While a confirmed timetable breaks one of the book's limits, the order is shown as reopened, and
  its notice names each such dish. If the book allows that timetable again, the order is confirmed
  as it was, unless it has been changed or confirmed anew meanwhile.

### Waves

- A course has 1 to 8 waves, 5 to 60 minutes apart. The first is at the course's time, and the rest
  follow on, through midnight or another course if need be.
- A dish's portions are shared evenly among the waves. Earlier waves take the odd ones, and a wave
  may get none.
- Trays are used up in turn, and what's left in one feeds the next wave. A dish that's set to "Fresh
  trays for each wave" gets trays of its own for each instead, and what's left is spare.
- A tray leaves the counter or the cabinet at the first wave that it feeds, and its hold runs on to
  the last.
- The timetable says which wave each tray is for. Each wave's serving step says how many trays go
  out and where they are, which to use last because it feeds a later wave, and which to use first.
- A course that's set back to one wave keeps its gap and its fresh trays, for when it has more
  again.

### Part-filled trays

- Trays are filled to the top, unless "Part-fill trays" is ticked. Then a dish's last tray, or with
  fresh trays each wave's last, gets only the portions that are left.
- The packing list says how to fill them, as in "48 portions, in 3 full trays and 1 tray of 6", at
  which wave each part-filled tray goes out, and how many portions that saves.
- A part-filled tray is heated, held and counted like any other, so the ways out and the timetable
  are the same. The menu still gives a full tray's size, as in "4 trays of 14 for 48 portions".
- The box is part of the menu, so it's saved, undone and copied with it. It reopens a confirmed
  order, even one whose trays all come out even.

### Jams and advice

- A dish whose shared tray can't last through its waves is the jam, whatever else is wrong. Next
  comes one that can't be heated at all, then one that the rest of the menu fits without, and then
  the worst affected. Of several that compete equally, one is named.
- Unless cabinets or time are blamed, a dish that could be heated is short of oven shelves, or of
  shelves at its temperature. That's so even where a cabinet and an earlier start together would do.
  The wave that's named is the dish's first to lose a tray, or else the one that's most in the way.
- Each way out has been tried, and is enough by itself. Those that spare the client come first.
  Fresh trays are offered for the jammed dish alone, and a rental has at most 12 items.
- A course of one wave is offered 2 to 4 waves, 10, 15, 20 or 30 minutes apart: the fewest that
  clear the jam, and then the shortest gap. The last has to come before any later course, even an
  empty one.
- "Cater for N guests" offers the most guests that fit, on an order of up to 300 guests and 12
  dishes. Beyond those, a larger party may fit too, though with up to 12 dishes no count of 300 or
  fewer is missed.
- In waves, the room to spare stops short of the first count that would jam, even if a larger party
  fits again.

### Reopened orders and copies

- Changing a reopened order back doesn't confirm it. It's shown and printed with its notice and the
  fresh check's timeline, and without the heating timetable or the lists.
- A copy starts as "Not confirmed", with no date.
- When the venue changes on a copy, or on an order that has ever been confirmed, the equipment stays
  as it was entered. A notice says to check the venue's ovens and cabinets until the order is next
  confirmed, and a copy of that order starts with the notice. A copy that was saved before copies
  were marked counts as a new order.

### Saving, and several tabs

- Everything is saved in this browser only. There's no backup, so clearing its data loses
  everything.
- A saved order that's damaged, or whose timetable breaks a rule, isn't opened, and the list of
  orders says so. If the book or the rental list is damaged, the examples stand in for both, and
  every screen says so until one of them is next saved. Their hold limits count only from then on.
- What's entered on an order reaches only the dish, course or appliance that it was begun on. An
  unfinished edit is dropped if another tab removes or moves that one. A new dish goes only into the
  book if its course has changed meanwhile.
- The book and the rental list know things only by name. If another tab deletes or renames the one
  that's being edited, Save adds it anew, and is refused if something else has taken its name.

## Known limits

### The search and its advice

- A jam means that no timetable was found, and rarely one exists. Of 4,955 drawn orders for up to
  200 guests that had one, the page called 7 a jam. That's likelier in a nearly full kitchen, and a
  little likelier in waves. Orders for over 400 guests have hardly been judged.
- So an order can jam although it fits for more guests, and without waves the room to spare can pass
  over such a count. When cabinets are blamed, a number other than 400 may not show the same gain.
- On a menu of over 40 dishes, or a shorter one in many waves, only some are tried as a jam's cause.
- The advice is quick, so a cheaper rental or a milder change of time may exist. In large or empty
  kitchens, about a third of the rentals could have been cheaper, by up to $80. A large jam may be
  offered no rental, though one would do.
- "Serve Mains at…" also moves another course that's at the same time, and doesn't say so.

### Waiting

The page doesn't respond while it searches.

- After each change, a jam among 40 dishes takes about 8 seconds, and up to 18 in eight waves. The
  sample wedding for 2,000 guests in eight waves takes a second or two.
- Finding fewer guests for a party of 300 takes up to a third of a second for a usual menu, 4
  seconds for 12 dishes in eight waves, and 9 with thousands of trays.
- Keep the rental list short, since every pair of its items is tried. With 24 items, that takes
  about a second for 400 guests, and 8 seconds for 2,000.

### In the kitchen

- The heating steps don't say which tray is part-filled, so the crew has to label it from the
  packing list.
- An order keeps its own copy of each recipe and rental, and only the hold limit follows the book.
  So an order or a copy can have an old tray size, heating time, number of shelves or price, and
  nothing says so.
- If the book has reopened an order, renaming the book's dish confirms it again. So does a damaged
  book, and the warning about that isn't printed.
- A tray that's heating or waiting as the clocks change would be an hour out, and nothing warns of
  it.

### On the page

- A double click on Confirm counts as two presses, so its second click can confirm the order after
  the first has had an entry refused.
- Undo skips the venue, and takes back the change before it. It takes back a typed time a key at a
  time, so it can stop at one that nobody chose.
- After an Undo to a much larger party, the guest slider runs away when it's dragged down.
- An order is deleted at one click, and its Undo is lost on a reload.
- Searching the orders for "Not confirmed" finds none, though "draft" does. The recipe book finds an
  oven setting only by its coolest figure.
- If two tabs save one order at the same moment, the later save wins.
- If a tab is frozen while another both removes an item from the book or the rental list and gives
  its name to something else, the frozen tab's edit is saved on the newcomer.

## The code

`stet test` runs the tests, and `stet prove` proves the claims. `stet release` writes the site to
site/dist, for any folder of a static host.

- site/src/rules has no vars or views. timetable.stet says what's acceptable, and promises.stet
  states what follows from that. scheduler.stet searches, with board.stet and mending.stet.
  jam.stet, advice.stet and guest_counts.stet explain, and order.stet confirms and reopens.
- site/src/state has what's saved, and site/src/views has the screens. The views get the open order
  from desk.stet, and whatever judges it goes by `check.as_checked`.
- Tests sit beside the file that they test, or in site/src/views under the name of a subject that
  spans several screens. They share steps.tests, fixtures.tests, real_orders.tests and
  older_orders.tests.
- promises.stet, exhaustive.tests, cook.tests and the functions that work "by hand" may look like
  copies of the code that they judge. Keep them apart from it.

The page uses Stet's look, data tables, dialogs, toasts, tabs, menus, tooltips, combobox, icons and
undo. The timeline and the ovens are drawn by hand, since there's no part for charts. The menu is a
form of cards, and the packing and rental lists are short, so they aren't data tables. The recipe
picker is a plain combobox and not a MultiSelect, since each dish needs an amount.
