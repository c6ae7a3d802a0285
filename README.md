# Kitchen Check

An order form for a caterer who works in borrowed kitchens. It turns portions into trays, fits them
onto the shelves that the venue really has, and names the dish that causes a jam.

1. Enter the guests, the crew's arrival, the courses with their waves and dishes, and the venue's
   ovens and warming cabinets. A first visit opens a sample wedding that doesn't quite fit.
2. Read the check, which follows each change. A jam comes with any ways out that it found, such as
   renting a hot box, arriving earlier or serving in waves. The timeline shows each shelf, and Play
   runs the evening.
3. Confirm the order, and print its heating timetable with the lists of what to pack and to rent.

The recipe book and the rental list start with examples. Replace them with your own, since their
times and hold limits aren't food-safety advice. Everything is saved in this browser, and nowhere
else.

It's written in Stet. Stet's pages are experimental, and this one has been tried only in Chromium.

    stet run --watch    # serves it at http://127.0.0.1:8080
    stet test
    stet prove
    stet release        # writes the site to site/dist, for any folder of a static host

## Rules and limits

**Hold limits.** An order may be stricter than the recipe book, and never looser.

- The limit that counts for a dish is the shorter of the order's own and that of the book's dish of
  the same name. Capitals, and spaces at either end, make no difference to a name. If the book has
  no such dish, or can't be read, the order's own counts.
- The check, its advice and Confirm go by that limit. The dish's line shows it, and says when it's
  the book's.
- While a confirmed timetable breaks one of the book's limits, the order is shown as reopened, and
  its notice names each such dish. If the book comes to allow that timetable again, the order is
  confirmed as it was, unless it has been changed or confirmed anew meanwhile.
- An order keeps its own copy of each recipe and rental, and the book and the list never rewrite it.

**Waves.** A course has 1 to 8 waves, 5 to 60 minutes apart. The first is at the course's time, and
the rest follow on, through midnight or another course if need be.

- A dish's portions are shared evenly among the waves. Earlier waves take the odd ones, and a wave
  may get none.
- Trays are used up in turn, and what's left in one feeds the next wave. A dish that's set to "Fresh
  trays for each wave" gets trays of its own for each instead, and what's left is spare unless the
  trays are part-filled.
- A tray goes out at the first wave that it feeds, which ends its time on the counter or in a
  cabinet. Its hold runs on to the last wave that it feeds, and that's what the limits judge.
- If one tray would feed waves that are further apart than its limit, that dish is the jam, whatever
  else is wrong. Fresh trays of that one dish are offered if they're enough to make the order fit.
- A jam in a course of one wave is offered 2 to 4 waves, 10, 15, 20 or 30 minutes apart: the fewest
  that clear it, and then the shortest gap. The last has to come before any later course, even one
  with no dishes.
- The room to spare stops short of the first guest count that would jam, by a shared tray or
  otherwise, even if a larger party fits again.
- The heating timetable says which wave each tray goes out at, and has a serving step for each wave,
  which says how many trays of each dish go out and where they are. It also says which tray to use
  last, because it feeds a later wave, and to use that one first when its wave comes.

**Part-filled trays.** Trays are filled to the top, unless the menu's "Part-fill trays" is ticked.
It starts unticked, on orders that were saved without it too.

- With it ticked, no spare portion is packed. A dish's trays are filled in turn, and the last gets
  only the portions that are left. With fresh trays, that goes for each wave's last tray.
- The packing list then says how to fill each dish's trays, as in "48 portions, in 3 full trays and
  1 tray of 6", and how many portions that saves in all, if any.
- A part-filled tray that went out at the wrong wave could leave guests short. So for a dish in
  waves, the packing list also says at which wave each part-filled tray goes out.
- A part-filled tray is heated, held and counted like any other. The box never changes whether an
  order fits, its ways out or its heating timetable.
- The box is part of the menu, so it's saved, undone and copied with it, and it reopens a confirmed
  order, even one whose trays all come out even.

**Reopening.** Any change to the guest count, the menu, the times, the waves, the kitchen or the
venue reopens a confirmed order, and changing it back doesn't confirm it. The order's name and date
reopen nothing. After a change of venue, the equipment stays as it was entered, and the notice says
to check the venue's ovens and cabinets until the order is confirmed again.

**Copies.** A copy starts as "Not confirmed". After any change to its venue, it says to check the
venue's ovens and cabinets until it's confirmed, and a copy of an order that says so starts that
way. No other order that has never been confirmed gets the notice, and nor does a copy that was
saved before there was this rule.

**A jam's reason.** The cabinets are blamed only if the check leaves out fewer trays with 400 more
cabinet shelves. Time for the rounds is blamed only if it leaves out fewer with the earliest start.
Otherwise a dish that could be heated is short of oven shelves, or of shelves at its temperature.
That's the reason even where a cabinet and an earlier start together would also do.

**Fewer guests.** "Cater for N guests" is the largest count below the order's for which the page
would say "It all fits", on any order of up to 300 guests and 12 dishes. Beyond those it's a count
that fits, and a larger one may too. With up to 12 dishes, no count of 300 or fewer is missed.

**The kitchen.**

- Every tray is the same size. A shelf takes one tray, so count a wide shelf as two.
- A tray may wait on the counter for 10 minutes, which each order can change, and never past its
  dish's hold limit. An idle oven isn't used as a cabinet.
- A crew doesn't stay from the evening until breakfast. A course at 5:00 or later is on the day that
  the crew arrives, so the next morning's breakfast is called too soon.
- An event doesn't run through a change of the clocks. A tray that's heating or waiting as they
  change would be an hour out, and nothing warns of that.

**The page.**

- Quick advice comes before the cheapest rental. In a trial, 10 of 146 suggestions could have been
  cheaper, by up to $70.
- The rental list has to be short. Every pair of its items is tried, and the page waits meanwhile.
  With 24 items, that took about a second for 400 guests and 8 seconds for 2,000.
- A long menu holds up the page after each change, and more so in waves. A jam among 40 dishes took
  about 8 seconds for its verdict, and 16 in eight waves. The sample wedding for 2,000 in eight
  waves took a second or two.
- The page waits while it looks for the most guests that fit. For 300 guests, that took up to a
  third of a second for a usual menu, 4 seconds for 12 dishes in eight waves, and 9 with thousands
  of trays.
- Everything is in one browser. There's no backup, so clearing its data loses everything.
- Temperatures are in °C, and prices are in whole dollars.

The owner has accepted three things that are described below: the rare false jam, the later of two
saves winning, and that page breaks, colors and the Print button are only tried by hand.

**Known limits.** The owner has accepted these for now. REVIEWS.md has an example of each.

- "Serve Mains at…" also moves another course that's at the same time, and doesn't say so.
- A large jam may be offered no rental, though one would do. On larger or emptier kitchens, a
  cheaper rental existed for about a third of the jams, by up to $80.
- Without waves, the room to spare can pass over a count that's a false jam.
- Of a recipe, only the hold limit follows the book. An order or a copy keeps its old tray size and
  heating time, and a rental's old shelves and price, and nothing says that they differ.
- If the book has reopened an order, renaming the book's dish confirms it again. So does a damaged
  book, and the warning about that isn't printed.
- Undo skips the venue, and takes back the change before it. It takes back a typed time a key at a
  time, so it can stop at one that nobody chose.
- After an Undo to a much larger party, the guest slider runs away when it's dragged down.
- An order is deleted at one click, and its Undo is lost on a reload.
- Searching the orders for "Not confirmed" finds none, though "draft" does. The recipe book finds an
  oven setting only by its coolest figure.

## The rules, and what's proved

These are proved for every order, in site/src/rules. promises.stet has most of the statements. The
search for a timetable isn't proved, so its answer is checked on every call. It's proved that any
timetable which passes that check keeps the rules below.

- **Whole trays cover every portion ordered,** with no tray too many. A share of the guests is
  rounded up. With fresh trays, each wave has just enough of its own, and none feeds two waves.
- **Every wave gets all its portions on time, and none from a tray that's past its limit.** No
  portion is counted for two waves. Each tray is out of the oven, and within its limit, at every
  wave that it feeds.
- **Part-filled trays hold just the portions ordered, and leave no wave short.** There are as many
  trays as before, and none is empty. Every wave gets its share, as long as each part-filled tray
  goes out at the wave that's given for it. The saving is what would have been spare. The packing
  list's words are only tested.
- **Part-filling never changes the check.** It's given the same order with the box ticked or not.
  That the ways out and the room to spare are worked out from that same order is only tested.
- **A confirmed timetable never overfills an oven or a cabinet,** at any minute and in any waves.
  Each tray is on a shelf that exists, and has it to itself.
- **It never mixes temperatures.** Trays that are in an oven together have one setting, which suits
  each of them and which the oven reaches. The oven stands empty while its setting changes.
- **It never holds a dish beyond its limit,** or serves it late. Each tray goes in after the ovens
  are ready, gets its full time, and waits in a cabinet if the wait is too long for the counter.
- **No order counts as confirmed while a tray is held past its own limit or the book's,** whenever
  it was saved. The limit that counts is the shorter of the two. The book's counts only while the
  book can be read and has a dish of that name.
- **The book never alters a confirmed timetable.** The order stands as confirmed, with that same
  timetable, under any book that allows it.
- **Changing the guest count reopens the check,** as does any other change that matters in the
  kitchen. A confirmed order's timetable is always sound for the order as it now stands, and is the
  one that the check gave when it was confirmed.
- **A change of venue reopens the check,** and the name and the date don't.
- **A copy whose venue has changed is marked as moved until it's confirmed,** and so is a copy of a
  moved order. That the page and the paper show the notice for that mark is only tested.
- **Removing a course leaves every other dish in its own course.**
- **Four kinds of jam are certain.** No timetable exists if there's no oven, if no oven gets hot
  enough for a dish, if a dish is served before one tray could be hot, or if a shared tray can't
  last through its waves. This goes by the day that the page takes a course to be on, so the next
  morning's breakfast counts as too soon. For every kind of jam, that the page names the right dish
  and gives the right reason is only tested.
- **Cabinets, or time for the rounds, are blamed only when more would help.** With 400 more cabinet
  shelves, or the earliest start, the search leaves out fewer trays. That's tried on every call.
  That it's the same count as the page would show, and the reason's words, are only tested.
- **No two dishes or courses on an order are called the same.** The number that's added to a name,
  an appliance's too, is proved to set it apart. That every new or renamed appliance gets a name of
  its own, and that the screens and the paper use these names, is only tested.
- **The check always comes to an end.** How soon isn't proved. The search for ways out and for the
  room to spare is only tested.
- **Saving an edit, an Undo or a Redo never confirms an order.** That no button but Confirm does so
  is only tested.
- **A step that heats or takes out trays never mixes two loads.** Its trays have one dish, one oven,
  one starting time and the same waves, and those taken out together go to at most one cabinet. A
  wave's serving step is only tested.

### Where the proofs stop

- If the search proposed a timetable that broke a rule, that would be an error and never a
  confirmation. Confirm checks it again against the order itself, and a saved timetable gets that
  check as it's read.
- "It all fits" and a jam are worked out from a copy of the order that has the book's hold limits.
  That the copy has the same guests, menu, times and kitchen is only tested. A confirmed timetable
  keeps the rules either way.
- A check that refused every order would keep these rules too. That good orders pass is tested.
- The proofs begin at the order and end at its timetable. Getting what's typed into the order, and
  the timetable into words and onto paper, is only tested. So is that every screen and tab, and the
  advice, are given the book as it now stands, and none if it can't be read.

## What's only tested

- **That the search finds a timetable when there is one.** It makes up to 100 attempts and then
  tries to mend the closest, so a jam means that none was found, and not that none exists. The tests
  judge it by a slow, exhaustive search, on 1,000 orders drawn from the sample recipe book. Those
  have up to three courses, 40 to 200 guests and one to three ovens. One of them is a known miss.
  - In a trial of 10,000 other such orders, 4,955 were found to have a timetable, and the page
    called 7 of those a jam. Of its other jams, 4,995 had no timetable, and 50 were left undecided.
  - Misses are likeliest when a kitchen is nearly full. So, rarely, an order can jam although it
    fits for more guests.
  - Of 300 orders for 201 to 400 guests, with twice the equipment, 134 fitted, 130 had no timetable
    and 36 were left undecided. Larger orders haven't been judged.
  - The tests also put the 1,000 orders in waves. Then 382 fit, 557 have no timetable, 58 are left
    undecided, and 3 are known misses. So a false jam is a little likelier in waves.
- **Which dish is blamed, and why.** When several dishes compete equally, one of them is named. In
  about half of the drawn jams, dropping one dish isn't enough, and the worst affected is named. On
  a menu of over 40 dishes, or a shorter one in many waves, only some are tried as the cause. The
  wave that a reason names is the dish's first to lose a tray, or else the one most in the way.
  The search isn't exhaustive, so another number of cabinets may not show the same gain. In a trial,
  that was so for 24 of 2,858 jams that blamed them.
- **The ways out, and the room to spare.** Each is tried before it's offered. Rentals and times are
  chosen without the mending, so a cheaper or milder one may exist. A suggestion has at most 12
  items. The offer of fewer guests is compared with trying every smaller count, on drawn orders.
- **The crew's steps.** A test follows their words as a cook would, and watches every shelf, dial,
  cabinet, heating time, hold limit and portion. It serves each wave a portion at a time, from the
  trays that its step names. With part-filled trays, it packs by the packing list's words, and has
  to end with nothing left.
- **What's printed.** The same cook follows the timetable under Chromium's print styles, at three
  widths of paper, and the tests look for the lists and for lines that are cut off. Page breaks,
  colors and the Print button itself have only been tried by hand.
- **That a press of Confirm which gets an entry refused confirms nothing.** A test tries every
  number, time and date on the order form in Chromium, by mouse and by finger.
- **That an entry reaches only its own dish, course or appliance.** A test draws unfinished entries
  and another tab's changes, on an order that has two of everything alike.
- **What's drawn, the forms and what they say of a refused entry, Undo, saving, and several tabs.**

## Other things that you'd notice

- A serving time before 5:00 is later that night, if it's five hours or more before the crew arrives.
- All the trays of a wave are ready at its time, and leave the cabinets then.
- A course that's set back to one wave keeps its gap and its dishes' fresh trays, which do nothing
  until it has more waves again.
- A dish's line on the menu gives the size of a full tray, as in "4 trays of 14 for 48 portions",
  whether or not the trays are part-filled.
- Loading an oven takes no time, and cold dishes are left off the order.
- A second dish or course of the same name gets a number, as in "Dinner rolls (2)". If two courses
  have the same dish, the crew's steps also say which course each tray is for.
- A refused number leaves the order as it was, and the page says what the field takes. If it
  was a press of Confirm that ended the entry, that press confirms nothing, and the next one works.
  The same goes for a half-typed time or date.
- A dish that's renamed, on the order or in the book, no longer has the book's hold limit. If the
  book ever has two dishes of one name, the shorter limit counts.
- A reopened order is shown and printed with its notice and the fresh check's timeline, and without
  the heating timetable or the lists.
- Undo never brings back a confirmation.
- An order can have up to 2,000 guests.
- If two tabs save one order at the same moment, the later save wins.
- What's entered on an order reaches only the dish, course or appliance that it was begun on, even
  beside another that's just like it. An unfinished edit is dropped if another tab removes or moves
  that one.
- The recipe book and the rental list know things only by name. If another tab deletes or renames
  the one that's being edited, Save adds it anew, and is refused if something else has taken its
  name. A tab that was frozen through both changes takes the newcomer for the same thing.
- A saved order that's damaged, or whose confirmed timetable breaks a rule, isn't opened. The list
  of orders says so. If the recipe book or the rental list is damaged, the examples stand in for
  both, and every screen says so until one of them is next saved. The examples' hold limits count
  only from then on.

## The code

- site/src/rules has no vars or views. timetable.stet says what's acceptable. board.stet,
  scheduler.stet and mending.stet search, jam.stet and advice.stet explain, and order.stet confirms
  and reopens. names.stet keeps names apart, and book_limits.stet has the limits that count.
  waves.stet shares portions and trays among waves, and packing.stet part-fills them.
- site/src/state has what's saved, and site/src/views has the screens. Tests are beside their code.
- exhaustive.tests has the slow search, waves.tests serves portions by hand, and cook.tests has the
  cook. Keep them apart from the code that they judge.

The page uses Stet's look, data tables, dialogs, toasts, tabs, menus, tooltips, combobox, icons and
undo. The timeline and the ovens are drawn by hand, since there's no part for charts. The menu on an
order is a form of cards, and the packing and rental lists are short plain lists, so they aren't data
tables. The recipe picker is a plain combobox and not a MultiSelect, since each dish needs an amount.
