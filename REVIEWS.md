# Reviews

## 2027-01-09, of 185ce3e

**No bug was found.** The cases further down follow from documented choices, but could cost a potter.

### What was tried

- **The question,** in Chromium: a double click, Escape twice, keys after clicking or tabbing about in
  it, and a phone held both ways. The tally at 1366 by 768, with a load that needs both flames.
- **Saved work:** 20 glazes and a 21st, odd names, a glaze that another tab deletes during its firing,
  reloading, going back and firing the same way again, the logbook, and full storage.
- **The edges:** shutting off at 0:00, 16 hours at full gas in the most uneven kiln, and 20 sessions of
  random presses.
- **The rules, without the page:** 3,000 firings with drawn valves, loads and looks, each then cut short
  at a drawn minute. A search for cracks that come with no warning found none. My kiln gave back its
  figures for 3,381 pairs of them.

### For the owner to decide

Each has Old Faithful, the usual load and the damper at 50, unless it says otherwise. A setting is gas/air.
In the first four, one press shuts off with no question, and shelves are lost.

1. **A tally of 45 can leave nothing to sell.** Set My kiln to 0 and +40, and light it from cold. Use 45/32
   from 2:00, 60/50 from 4:00, 66/50 from 4:41 when it reads 900 °C, and 66/58 from 5:26 when the tally is 45.
   Take every look, and shut off as advised at 8:53. All four are "Mature but off color", with 41 minutes
   of reduction. Old Faithful, reduced from 4:44 to 5:29, loses two shelves that way. The tally does say
   that a shelf may have had less, but this is the surprise that the question was meant to prevent.
   Should it ask when the tally is only just enough?
2. **The question can miss cracks.** Light it from cold at 41/30. Use 60/50 from 4:00, 66/50 from 5:00 and
   66/58 from 5:45. Take every look, and shut off as advised at 8:55. Three shelves are "Cracked". The console
   had warned of a fast climb for 44 minutes. Should it ask after a long warning?
3. **A close call isn't asked about.** In 1,600 drawn firings in all four kilns, with every look taken, 627
   ended with one press. Of those, 89 lost a shelf, and 85 of the 89 were showing a close call. Should it
   ask then?
4. **Nor is a look that's due.** In the Hothead, skip to red heat, use 66/50, and then 66/58 from 5:45. Take
   no look. At 9:21 it says "Shut off now" and "That suits every shelf", beside "Check the top and bottom
   cones". Two shelves are "Overfired". Should it ask while a look is due?
5. **The advice reassures after cracks that the console knows of.** Light it from cold at 66/58, and take every
   look. At 1:30 it says "The pots are safe now", and at 6:40 "That suits every shelf". Only on pressing
   "Shut off" does she learn that all four are cracked. Should the advice say so?
6. **It has a load reheated that can gain no shelf.** Load Rutile blue on the bottom, and Satin white above.
   Skip to red heat, take no look, and close all three valves at 8:22. At 10:22 it reads 969 °C, three shelves
   are mature, and the advice has given up the fourth. It still says "Keep climbing" and "Give it more
   gas", and calls a shutoff early. Should the rule for a cooled kiln cover a shelf that's been given up?
7. **Two glazes can seem to have one name.** "Wood ash" typed with two spaces is accepted, and is then shown
   with one, like the built-in glaze. A name that's only a zero-width space is accepted, and is shown blank.
   Should those be refused?
