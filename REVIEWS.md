# Reviews

## 2027-01-09, at 4a5898c

I read the rules, the state and the views, and drove the built page in Chromium with real keys and
clicks. I tried half-typed times and dates, double clicks, Undo and Redo, copies, full storage, a
damaged book, a cut or renamed recipe, the printed sheet with waves and part-filled trays, and up to
2,000 guests or 40 dishes. On a few thousand drawn orders, I compared the offers of fewer guests and
the room to spare with a scan of the guest counts, and lifted the limit that a jam's reason blames.

I found no confirmed timetable that breaks a rule, no wrong packing list, no panic, and no data lost
without a warning. The four bugs are in the advice and the form.

Unless it says otherwise, each case is a new order with the example book and the usual allowances:
arrival at 4:00 PM, Mains at 6:30 PM, each dish for 100% of the guests, and one oven that reaches
250 °C.

### Bugs, worst first

**1. In waves, "Cater for N guests" can be far below what the kitchen can do.**

- Input: 49 guests, with Macaroni cheese, Dinner rolls, Roast potatoes and Roast vegetables, in that
  order. Mains is in 2 waves, 20 minutes apart. The oven has 5 shelves, and a cabinet has 10.
- Right: "Cater for 48 guests, 1 fewer". Type 48, and the page itself says "It all fits".
- Seen: "Cater for 1 guest, 48 fewer". The caterer would conclude that trimming the party is
  hopeless, and rent a $70 oven or drop a dish.
- With one dish: Roast salmon for 85, in 3 waves 10 minutes apart, on 2 shelves, is offered 70
  guests, though 84 fit. The offer was too low in 7 of 1,500 drawn orders with Mains in waves, by 16
  to 79 guests.

**2. A jam's reason can blame something that isn't in the way.**

- Input: Roast salmon for 90, in 3 waves 10 minutes apart, on 2 shelves. Then rent the Banquet
  cabinet, which has 12 shelves.
- Right: a reason about oven shelves and the 15-minute hold, as it gives for 80 or 100 guests. The
  whole order is 7 trays, so the cabinet can't be full, and 200 cabinet shelves don't help.
- Seen, both before and after renting: "Some trays would have to be heated early, and there’s no
  cabinet shelf left to keep them warm", with 1 tray left out. That sends the caterer for the wrong
  equipment.
- Without waves: there are 114 guests, 4 oven shelves and 8 cabinet shelves, and the crew comes at
  3:30 PM. Mains, at 7:00 PM, is Braised brisket and Dinner rolls, and a second course at 6:15 PM is
  Spanakopita for 150%. It says "There isn’t time for every round of trays between 4:00 PM, when the
  ovens are ready, and 7:00 PM". Arriving at 9:00 AM leaves the same tray out.

**3. A new dish can land in the wrong course.**

- Input: add a course, call it "Mains" too, and serve it at 6:30 PM. It's shown as "Mains (2)".
  Press its New button, and save a dish.
- Right: the dish is in Mains (2). README.md allows two courses of one name.
- Seen: it's in the first Mains, with no notice. Move Mains (2) to 5:30 PM and confirm, and the dish
  is still served at 6:30 PM.

**4. After Undo, the guest slider runs away and can't be dragged back.**

- Input: on the sample wedding, type 400 guests, then 120, and press Undo. Drag the slider's thumb
  about 20 pixels to the left, and back to where it was.
- Right: about 355 guests, and then about 400 again, as when 400 has just been typed.
- Seen: the count falls to 283, and dragging back stops at 300.

### For the owner to decide

None of these breaks a rule in README.md, but each could hurt. I saw each happen.

- **Renaming a dish in the book confirms an order that the book had reopened.** Confirm Roast salmon
  for 56, on 2 shelves with a Hot box, and cut the book's hold limit to 10 minutes. It's reopened.
  Rename the book's dish "Roast salmon fillet", and it's Confirmed again with its 15-minute hold.
  A damaged book does the same, and the warning about that isn't printed.
- **Only the hold limit follows the book.** Correct the book's salmon to 10 portions a tray and 25
  minutes, and then copy that order. The copy is confirmed with 4 trays of 14, heated for 15
  minutes, and nothing says that the book differs. By the book, that's 16 portions short.
- **A copy drops the warning about a new venue.** Move the confirmed wedding to another venue and
  copy it. The copy says "It all fits" for the old hall's ovens, with no notice.
- **The night that the clocks change.** In New York on 2027-03-13, brisket that's served at 3:15 AM
  goes in at 2:15 AM, a time that doesn't exist that night. Nothing warns of it.
- **The room to spare can pass over a false jam, in an order without waves.** One order "would cope
  with 280 guests", and jams at 251. That happened in 7 of 1,500 drawn orders.
- **A long menu freezes the page after each change.** For 400 guests with every course in 8 waves,
  that was 10 seconds with 24 dishes, and 18 with 40.
