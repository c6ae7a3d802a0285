# Reviews

## 2027-01-09, at 4a5898c

I read the rules, the state and the views, and drove the built page in Chromium with real keys and
clicks. I tried half-typed times and dates, double clicks, Undo and Redo, copies, full storage, a
damaged book, a cut or renamed recipe, the printed sheet with waves and part-filled trays, and up to
2,000 guests or 40 dishes. On a few thousand drawn orders, I compared the offers of fewer guests and
the room to spare with a scan of the guest counts, and lifted the limit that a jam's reason blames.

I found no confirmed timetable that breaks a rule, no wrong packing list, no panic, and no data lost
without a warning. The four bugs are in the advice and the form.

Unless it says otherwise, each case is a new order with the example book and the usual allowances:
arrival at 4:00 PM, Mains at 6:30 PM, each dish for 100% of the guests, and one oven that reaches
250 °C.

### Bugs, worst first

**1. In waves, "Cater for N guests" can be far below what the kitchen can do.**

- Input: 49 guests, with Macaroni cheese, Dinner rolls, Roast potatoes and Roast vegetables, in that
  order. Mains is in 2 waves, 20 minutes apart. The oven has 5 shelves, and a cabinet has 10.
- Right: "Cater for 48 guests, 1 fewer". Type 48, and the page itself says "It all fits".
- Seen: "Cater for 1 guest, 48 fewer". The caterer would conclude that trimming the party is
  hopeless, and rent a $70 oven or drop a dish.
- With one dish: Roast salmon for 85, in 3 waves 10 minutes apart, on 2 shelves, is offered 70
  guests, though 84 fit. The offer was too low in 7 of 1,500 drawn orders with Mains in waves, by 16
  to 79 guests.

**2. A jam's reason can blame something that isn't in the way.**

- Input: Roast salmon for 90, in 3 waves 10 minutes apart, on 2 shelves. Then rent the Banquet
  cabinet, which has 12 shelves.
- Right: a reason about oven shelves and the 15-minute hold, as it gives for 80 or 100 guests. The
  whole order is 7 trays, so the cabinet can't be full, and 200 cabinet shelves don't help.
- Seen, both before and after renting: "Some trays would have to be heated early, and there’s no
  cabinet shelf left to keep them warm", with 1 tray left out. That sends the caterer for the wrong
  equipment.
- Without waves: there are 114 guests, 4 oven shelves and 8 cabinet shelves, and the crew comes at
  3:30 PM. Mains, at 7:00 PM, is Braised brisket and Dinner rolls, and a second course at 6:15 PM is
  Spanakopita for 150%. It says "There isn’t time for every round of trays between 4:00 PM, when the
  ovens are ready, and 7:00 PM". Arriving at 9:00 AM leaves the same tray out.

**3. A new dish can land in the wrong course.**

- Input: add a course, call it "Mains" too, and serve it at 6:30 PM. It's shown as "Mains (2)".
  Press its New button, and save a dish.
- Right: the dish is in Mains (2). README.md allows two courses of one name.
- Seen: it's in the first Mains, with no notice. Move Mains (2) to 5:30 PM and confirm, and the dish
  is still served at 6:30 PM.

**4. After Undo, the guest slider runs away and can't be dragged back.**

- Input: on the sample wedding, type 400 guests, then 120, and press Undo. Drag the slider's thumb
  about 20 pixels to the left, and back to where it was.
- Right: about 355 guests, and then about 400 again, as when 400 has just been typed.
- Seen: the count falls to 283, and dragging back stops at 300.

### For the owner to decide

None of these breaks a rule in README.md, but each could hurt. I saw each happen.

- **Renaming a dish in the book confirms an order that the book had reopened.** Confirm Roast salmon
  for 56, on 2 shelves with a Hot box, and cut the book's hold limit to 10 minutes. It's reopened.
  Rename the book's dish "Roast salmon fillet", and it's Confirmed again with its 15-minute hold.
  A damaged book does the same, and the warning about that isn't printed.
- **Only the hold limit follows the book.** Correct the book's salmon to 10 portions a tray and 25
  minutes, and then copy that order. The copy is confirmed with 4 trays of 14, heated for 15
  minutes, and nothing says that the book differs. By the book, that's 16 portions short.
- **A copy drops the warning about a new venue.** Move the confirmed wedding to another venue and
  copy it. The copy says "It all fits" for the old hall's ovens, with no notice.
- **The night that the clocks change.** In New York on 2027-03-13, brisket that's served at 3:15 AM
  goes in at 2:15 AM, a time that doesn't exist that night. Nothing warns of it.
- **The room to spare can pass over a false jam, in an order without waves.** One order "would cope
  with 280 guests", and jams at 251. That happened in 7 of 1,500 drawn orders.
- **A long menu freezes the page after each change.** For 400 guests with every course in 8 waves,
  that was 10 seconds with 24 dishes, and 18 with 40.

## 2027-01-09, a second look, at a3d5baa

I looked where the review above didn't, and didn't try its bugs again. The code is the same.

In Chromium, with real keys and clicks, I tried what each way out does when it's pressed, searching
the lists, deleting six orders and bringing them back, Back with a half-typed field, a frozen tab, a
page restored by Back, a killed browser, four locales and time zones, odd numbers and text in the
forms, printing in dark mode, and the room to spare in a very large kitchen in waves.

The tests' cook followed all 1,297 timetables from 6,000 drawn orders with extreme times, holds and
allowances. I scaled 205 orders that fit, with their kitchens, by 2, 3, 5 and 10, up to 2,000
guests. False jams stayed rare: none as drawn, and 1 to 3 of the 205 with the guests raised to what
the kitchen takes. I also compared 320 jams' rental offers with a search of combinations.

I found no confirmed timetable that breaks a rule, no wrong packing list and no panic. The three
bugs are small. The cases start from the same new order as those above.

### Bugs, worst first

**1. "Serve Mains at…" also moves a course that's at the same time, and doesn't say so.**

- Input: 48 guests, 4 shelves, and arrival at 5:30 PM. The first course is Kids, with Dinner rolls,
  and the second is Mains, with Beef lasagne. Both are at 6:30 PM. Press "Serve Mains at 6:45 PM",
  which says "15 minutes later, as is any course after it".
- Right: Kids stays at 6:30 PM, or the offer says that it moves. It isn't after Mains, by the clock
  or on the menu, and it needn't move: type 6:45 PM for Mains alone, and "It all fits".
- Seen: Kids moves too, with no notice. Confirmed, the timetable has "Serve Kids & Mains" at 6:45
  PM, so a time that was agreed with the client has changed. Kids at 6:29 PM is left alone.

**2. An unfinished edit lands on another dish of the same name.**

- Input: on 4 shelves, add Roast salmon twice. Make "Roast salmon (2)" 20% of the guests, with 7
  portions a tray and 25 minutes to heat. Press Edit on the first salmon, and type 12 minutes. In
  another tab, remove the first salmon. Go back and press Save.
- Right: the other salmon still takes 25 minutes. README.md says "An unfinished edit is dropped if
  another tab moves its dish".
- Seen: the dialog stays open, and the 12 minutes are saved on the other salmon, with no notice. The
  order can be confirmed with those trays in the oven from 6:18 PM.

**3. Searching the orders for "Not confirmed" finds none.**

- Input: press New order, and then Orders, where its status is "Not confirmed". Search for that.
- Right: that order is listed, as "Confirmed" and "Reopened" find theirs.
- Seen: "No results", which reads as if nothing were left to confirm. The word that finds it is
  "draft", which the page never shows.
- Likewise, the recipe book shows Arancini at "190–210 °C", and a search for "190–210" finds
  nothing. "210" finds only Roast potatoes.

### For the owner to decide

None of these clearly breaks a rule in README.md, but each could hurt. I saw each happen.

- **A copy that's given a new venue has no warning.** Copy the confirmed wedding, as for a new
  client, and type another venue. It says "It all fits" for the old hall's ovens. Only an order that
  has itself been confirmed gets the notice to check them.
- **A copy keeps a rental's old size and price.** Correct the list's Hot box to 1 shelf and $60, and
  then copy the wedding that rents one. It's confirmed with "4 shelves" and $35, and nothing says
  that the list differs.
- **Undo skips the venue, and takes back something older.** Rent the Hot box for the wedding,
  confirm it, change the venue and press Undo. The new venue stays, the Hot box goes, and it jams.
- **Undo can leave a time that nobody chose.** Type 0715 over the wedding's Mains at 6:30 PM, and
  press Undo. Mains is at 7:01 PM, and "It all fits". It takes three presses to get 6:30 PM back.
- **A deleted order can be gone after one click.** Nothing asks first, even for a confirmed order,
  and its Undo is lost on a reload.
- **A large jam can be offered no rental, though one would do.** There are 549 guests, the crew
  comes at 3:30 PM, and the ovens have 4 shelves at 250 °C and 3 at 230 °C. Spanakopita is at 6:00
  PM. At 7:00 PM come brisket for 60%, chicken for 40%, 17 Wellingtons, potatoes, rolls and
  vegetables. It says "No single change was found", but it fits with 2 Hot boxes, 3 Banquet cabinets
  and 3 Convection ovens, for $715. That was 1 of the 320 jams.
- **A cheaper rental exists more often than README.md's trial suggests.** With up to 600 guests or
  an empty kitchen among the 320, it did for 107, by up to $80. That trial had 10 of 146.
