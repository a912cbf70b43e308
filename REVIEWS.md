# Reviews

## 2027-01-09, at 3a6b7c3

In an outline here, "/" starts a new line and ">" indents it. Times are 30 minutes unless given.
Each case begins with **Start your own**, unless it's on the example.

### What was tried

The built page was driven in Chromium, at 1440 by 900. These went right:

- Double clicks on Done and Leave it. Ctrl+Z after several kinds of edit, and with a dialog open.
- A second tab's changes, and full storage, which is reported.
- Replacing a station and getting it back. Opening a copy that was cut short, doubled, empty or
  inside another file. Names with markup, accents, Cyrillic and emoji.
- 2,400 random steps on 24 random stations, with no panic.
- Plans for 270 random stations of five machines. None was withheld. Wherever the search was cut
  short, 20 times its limit ran the same machines, and so did pressing each Done in turn.

No case broke the brief's three rules, or anything else that's proved.

### Bugs

**1. The Print button leaves out most of a long order.**

- Input: add a machine of 90 lines, from "Part 1x (failed)" to "Part 90x (failed)". Open Spring, and
  press the page's Print button.
- Right answer: all 90 types are printed. README.md says that Spring prints, and a part that isn't
  ordered is a year's wait.
- What it did: Chromium's print preview has 19 types, then "[… +71]", and then blank pages. With 130
  types it has the same 19. Only 19 rows are drawn on the screen in both cases, whereas with 81 types
  all of them are.
- To see it, use the real preview. Saving the page as a PDF through DevTools gave all 130, and the
  test "a long order is printed whole" doesn't press the button.

**2. A colon at the end of an outline's line becomes part of the type, and a swap is missed.**

- Input: A is "Engine: (failed) / > Pump", and B is "Engine: / > Pump / Fan (failed)". That's a
  common way to head an indented list.
- Right answer: one swap of 1 h 30 min, Engine #3 from B to A, and A runs. Both lines have the same
  name and no type after the colon. The page gives that plan if B's line is "Engine: (30 min)", or if
  neither has a colon. Refusing the line would do too.
- What it did: A's type is "Engine" and B's is "Engine:". The plan says "No more can run", and
  "Nothing can be spared for its Engine", and A "Waits for the ship". The only hint is in the form,
  which lists "Engine: (30 min)" among the new types.

### For the owner to decide

Each of these was seen, and could hurt a user. Most follow from a choice that README.md gives.

1. **"Nothing to borrow" can be said with the part on the shelf.** On the example, mark Petrel's Cab
   heater #19 as failed, and add a spare Cab heater. The menu for #19 says "Nothing to borrow". Petrel
   is protected, but the menu doesn't give that as the reason, as the plan would.
2. **A part with no recorded pieces can be proposed with no warning.** A swap's card warns of one,
   but not in these cases:
   - A is "Fan / Heater (optional, failed) / > Element (failed)", and B is "Belt (missing) / Heater".
     A's Heater is offered #4, whose element nobody has looked at.
   - A is "Engine (failed) / > Pump (failed) / >> Seal (failed)", and B is "Belt (missing) / Engine /
     > Pump". The plan fits B's engine, and doesn't say that its pump has no recorded seal.
3. **When the search is cut short, the page is slow and the plan may be hours too long.** It does
   say that a quicker one may exist.
   - The shelf has 20 of "Nozzle (40 min)" and 20 of "Injector (25 min) / > Nozzle". Five machines
     each have four of "Injector / > Nozzle (failed)". The plan takes 21 h 40 min, though fitting the
     20 spare injectors takes 16 h 40 min.
   - Five machines each have 12 of "Injector / > Nozzle / > Seal / > Spring", with the first four
     nozzles failed. The shelf has 12 nozzles and 6 whole injectors, with the times above. That's 276
     parts. Renaming a machine or reloading freezes the page for about 14 s, and pressing the plan's
     16 Dones took 68 s in all.
4. **An unsettled machine keeps spares that it doesn't need.** A, B and C each have a Battery and
   four of "Injector / > Nozzle", with the first Nozzle failed. D is "Track (failed) / Battery", and E
   is "Battery (failed)". The shelf has three Injectors with failed Nozzles, one with no positions, a
   Track and a Battery. C isn't settled, so E gets no swap, though C's own battery is sound.
5. **Leave it can be disabled for a borrowed part, with no reason given.** A is "Starter (failed)",
   and B is "Engine (failed) / > Starter". Do the one swap. On Spring, the card for #3 says "From
   Shelf", though it's in A, and its Leave it is disabled until Leave it is pressed for the failed #1.
   The same happened to a piece that was borrowed from a replaced engine.
6. **A move doesn't say which of several like positions it means.** A has two of "Injector / >
   Nozzle (missing)", and B has three of "Injector (failed) / > Nozzle". Both swaps read "To A ›
   Injector › Nozzle", and both spring moves "To B › Injector › Nozzle". So the printed list can't be
   followed exactly.
7. **The order cuts off long names on the screen.** "Fuel filter element, Caterpillar 1R-0750" and
   "… 1R-0751" both show as "Fuel filter element, Cater…", with no tooltip. They print in full.
8. **Opening an older copy gives a number twice.** On the example, download a copy and add a spare
   Battery, which is #50. Open the copy and add a spare Track, which is #50 too.
9. **A protected machine's own part isn't protected while it's on the shelf.** On the example, do
   swap 4, and move Petrel's Starter #13 to the shelf. The plan fits it to Generator 1, and gives
   Petrel the spare.
10. **A machine whose positions are all optional lends its parts,** even if nothing in it has failed.
    A is "Fan / Heater (optional, missing)", and B is "Heater (optional)". A is offered B's heater.

## 2027-01-09, at f801935

This is a second review of the same code, and looks where the first didn't. Its cases are written in
the same way. The first review's two bugs weren't tried again.

### What was tried

The built page was driven in Chromium, at 1440 by 900, and some cases at widths from 390 to 1920. The
planner was read, but not tried on more random stations. These went right:

- Five machines of 300 parts each, with no search cut short. An edit or a reload took about 4 s, and
  2 s or less at 100 parts each. Scrolling to the end of a long outline, of 131 types, and of a Move
  to menu with 60 places.
- Odd times, such as "1.5", "1,000" and "1:30". Each was refused or read rightly. Marks in capitals
  or in the wrong brackets, and tabs mixed with spaces.
- Marking a part, pressing Done and changing priorities by the keys. Undo during a drag, with a menu
  open, and after removing a protected machine.
- Closing the tab just after an edit, and reloading with an outline half typed. Saved data that's cut
  short is reported, and isn't erased by the next edit.
- Following the plan after a delivery, in place of the spring list. Failing or striking off a part
  that had been delivered.

No case broke the brief's three rules, or anything else that's proved.

### Bugs

**1. Long names are drawn over each other, and a click or a drag takes the wrong part.**

- Input: on the example, at 1440 by 900, add a machine that's "Engine / > Primary fuel water
  separator / > Coolant temperature sensor / > Exhaust gas temperature probe". Click the middle of
  the separator's name, level with its number, #51. Choose Mark as failed.
- Right answer: each name can be read, and #51 is marked as failed. These are ordinary names for
  parts, and the outlines are the page's main view.
- What it did: the names wrap, and spill over the rows above and below. The menu that opened was for
  Coolant temperature sensor #52, as its heading said. So #52 was marked as failed, and #51 stayed
  sound. Dragging from the same spot to the shelf moved #52.
- The same click goes wrong at 390 by 800. With just five machines at 1440 or 1366 wide, the names
  still overlap, and the bottom quarter of a row belongs to the next part. At 1920 they fit.

**2. The plan says to take the wrong part out of a protected machine.**

- Input: A is "Engine / > Pump: Old pump (failed)", and is protected. B is "Belt (missing) / Engine /
  > Pump: New pump".
- Right answer: the plan names A's Engine as what has to come out. B's pump doesn't fit, so only its
  whole engine will do. Once Engine #1 is on the shelf, one swap of 1 h gets A running.
- What it did: it said "It's protected, so no swap takes out its Pump. Move that to the shelf
  yourself, or lift the protection." With the pump on the shelf, there's still no swap. It then says
  "no swap moves a part that's in it. It could run if one did", and never names the Engine.

**3. A doubled space makes a second type that looks just like the first, and a swap is missed.**

- Input: A is "Fuel pump (failed)". B is "Fuel pump / Belt (missing)", with two spaces between "Fuel"
  and "pump". One no-break space there does the same, as may come from pasting a parts list.
- Right answer: one swap of 1 h 30 min, #2 from B to A, as with one plain space. The page already
  ignores capitals and outer spaces in a type's name. Refusing the line would do too.
- What it did: the plan says "No more can run", and "Nothing can be spared for its Fuel pump", beside
  B's sound Fuel pump. Part types has two rows named "Fuel pump", which can't be told apart by name.
  The only hint is in the form, which lists "Fuel pump (30 min)" among the new types.

### For the owner to decide

Each of these was seen, and could hurt a user.

1. **A new module copies the first one of its type, and can drop a required position unannounced.**
   - A is "Engine / > Pump", and B is "Engine (failed) / > Pump / > Turbo". Receive the one Engine
     that's on order, and follow the spring list. B runs, and its outline has no Turbo any more.
   - A is "Engine (failed) / > Pump (missing)", and B is "Engine / > Pump / >> Seal". Add a spare
     Engine. Its pump has no position for a Seal, though the only other pump has one.
2. **"Nothing can be spared" can name a part that the plan would take.** A is "Starter (failed) /
   Track (failed)", and B is "Starter / Fan". It says "Nothing can be spared for its Starter and
   Track". Add a spare Track, and the plan takes B's starter. So only a track was lacking.
3. **The plan takes a running machine's optional part, when a dead machine's is just as quick.** A is
   "Battery (failed)", B is "Belt (missing) / Battery", and C is "Fan / Radio battery: Battery
   (optional)". The plan takes C's radio battery, and leaves B's, though B waits for the ship.
4. **A part is proposed for a module that the plan is about to shelve.** A is "Engine (failed) / >
   Heater (optional, missing)". The shelf has "Engine / > Heater (optional, missing) / Heater". Take
   the proposal for A's Heater, and do the one swap. The heater is back on the shelf, in the dead
   engine, and A has none.
5. **A dropped part fills an empty optional position before a failed required one.** A is "Main
   battery: Battery (failed) / Radio battery: Battery (optional, missing)". Drop a spare Battery on
   A's name. It goes to the radio, as the label says while it's held, and A stays down.
6. **Save drops a match that was typed but not picked.** On the example, edit the type Block heater.
   Type "Cab heater" under Interchangeable with, and click Save. The form closes with no message, and
   no match is recorded. Pressing Enter first records it.
7. **Correcting a misspelled line doesn't correct its type.** A is "Starter (failed)", and B is
   "Startr / Belt (missing)". Rename B's position to Starter. Both lines now read the same, and there's
   still no swap. Renaming the type is refused, since "Another type has that name".
8. **Leave it on a borrowed part doubles the order.** A is "Starter (failed)", and B is "Starter /
   Belt (missing)". Do the swap, and the order has one Starter. Press Leave it for #2, and it has two.
9. **Names vanish from deep outlines.** Add a sixth machine to the example. Five levels down, a
   missing "Spring" reads "S…". Seven levels down, a missing part has no name at all.
10. **Two machines may have the same name.** A swap between them then reads "From Generator › Starter"
    and "To Generator › Starter".
