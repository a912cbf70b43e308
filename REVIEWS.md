# Reviews

## 2027-01-09, at 3a6b7c3

In an outline here, "/" starts a new line and ">" indents it. Times are 30 minutes unless given.
Each case begins with **Start your own**, unless it's on the example.

### What was tried

The built page was driven in Chromium, at 1440 by 900. These went right:

- Double clicks on Done and Leave it. Ctrl+Z after several kinds of edit, and with a dialog open.
- A second tab's changes, and full storage, which is reported.
- Replacing a station and getting it back. Opening a copy that was cut short, doubled, empty or
  inside another file. Names with markup, accents, Cyrillic and emoji.
- 2,400 random steps on 24 random stations, with no panic.
- Plans for 270 random stations of five machines. None was withheld. Wherever the search was cut
  short, 20 times its limit ran the same machines, and so did pressing each Done in turn.

No case broke the brief's three rules, or anything else that's proved.

### Bugs

**1. The Print button leaves out most of a long order.**

- Input: add a machine of 90 lines, from "Part 1x (failed)" to "Part 90x (failed)". Open Spring, and
  press the page's Print button.
- Right answer: all 90 types are printed. README.md says that Spring prints, and a part that isn't
  ordered is a year's wait.
- What it did: Chromium's print preview has 19 types, then "[… +71]", and then blank pages. With 130
  types it has the same 19. Only 19 rows are drawn on the screen in both cases, whereas with 81 types
  all of them are.
- To see it, use the real preview. Saving the page as a PDF through DevTools gave all 130, and the
  test "a long order is printed whole" doesn't press the button.

**2. A colon at the end of an outline's line becomes part of the type, and a swap is missed.**

- Input: A is "Engine: (failed) / > Pump", and B is "Engine: / > Pump / Fan (failed)". That's a
  common way to head an indented list.
- Right answer: one swap of 1 h 30 min, Engine #3 from B to A, and A runs. Both lines have the same
  name and no type after the colon. The page gives that plan if B's line is "Engine: (30 min)", or if
  neither has a colon. Refusing the line would do too.
- What it did: A's type is "Engine" and B's is "Engine:". The plan says "No more can run", and
  "Nothing can be spared for its Engine", and A "Waits for the ship". The only hint is in the form,
  which lists "Engine: (30 min)" among the new types.

### For the owner to decide

Each of these was seen, and could hurt a user. Most follow from a choice that README.md gives.

1. **"Nothing to borrow" can be said with the part on the shelf.** On the example, mark Petrel's Cab
   heater #19 as failed, and add a spare Cab heater. The menu for #19 says "Nothing to borrow". Petrel
   is protected, but the menu doesn't give that as the reason, as the plan would.
2. **A part with no recorded pieces can be proposed with no warning.** A swap's card warns of one,
   but not in these cases:
   - A is "Fan / Heater (optional, failed) / > Element (failed)", and B is "Belt (missing) / Heater".
     A's Heater is offered #4, whose element nobody has looked at.
   - A is "Engine (failed) / > Pump (failed) / >> Seal (failed)", and B is "Belt (missing) / Engine /
     > Pump". The plan fits B's engine, and doesn't say that its pump has no recorded seal.
3. **When the search is cut short, the page is slow and the plan may be hours too long.** It does
   say that a quicker one may exist.
   - The shelf has 20 of "Nozzle (40 min)" and 20 of "Injector (25 min) / > Nozzle". Five machines
     each have four of "Injector / > Nozzle (failed)". The plan takes 21 h 40 min, though fitting the
     20 spare injectors takes 16 h 40 min.
   - Five machines each have 12 of "Injector / > Nozzle / > Seal / > Spring", with the first four
     nozzles failed. The shelf has 12 nozzles and 6 whole injectors, with the times above. That's 276
     parts. Renaming a machine or reloading freezes the page for about 14 s, and pressing the plan's
     16 Dones took 68 s in all.
4. **An unsettled machine keeps spares that it doesn't need.** A, B and C each have a Battery and
   four of "Injector / > Nozzle", with the first Nozzle failed. D is "Track (failed) / Battery", and E
   is "Battery (failed)". The shelf has three Injectors with failed Nozzles, one with no positions, a
   Track and a Battery. C isn't settled, so E gets no swap, though C's own battery is sound.
5. **Leave it can be disabled for a borrowed part, with no reason given.** A is "Starter (failed)",
   and B is "Engine (failed) / > Starter". Do the one swap. On Spring, the card for #3 says "From
   Shelf", though it's in A, and its Leave it is disabled until Leave it is pressed for the failed #1.
   The same happened to a piece that was borrowed from a replaced engine.
6. **A move doesn't say which of several like positions it means.** A has two of "Injector / >
   Nozzle (missing)", and B has three of "Injector (failed) / > Nozzle". Both swaps read "To A ›
   Injector › Nozzle", and both spring moves "To B › Injector › Nozzle". So the printed list can't be
   followed exactly.
7. **The order cuts off long names on the screen.** "Fuel filter element, Caterpillar 1R-0750" and
   "… 1R-0751" both show as "Fuel filter element, Cater…", with no tooltip. They print in full.
8. **Opening an older copy gives a number twice.** On the example, download a copy and add a spare
   Battery, which is #50. Open the copy and add a spare Track, which is #50 too.
9. **A protected machine's own part isn't protected while it's on the shelf.** On the example, do
   swap 4, and move Petrel's Starter #13 to the shelf. The plan fits it to Generator 1, and gives
   Petrel the spare.
10. **A machine whose positions are all optional lends its parts,** even if nothing in it has failed.
    A is "Fan / Heater (optional, missing)", and B is "Heater (optional)". A is offered B's heater.
