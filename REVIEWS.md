# Reviews

These describe the page as it was when each was written. The bug and cases 5, 7, 9 and 10 have since
been mended. The owner has left the other cases as they are, and README.md gives them as limits.

## 2027-01-09, of 185ce3e

**No bug was found.** The cases further down follow from documented choices, but could cost a potter.

### What was tried

- **The question,** in Chromium: a double click, Escape twice, keys after clicking or tabbing about in
  it, and a phone held both ways. The tally at 1366 by 768, with a load that needs both flames.
- **Saved work:** 20 glazes and a 21st, odd names, a glaze that another tab deletes during its firing,
  reloading, going back and firing the same way again, the logbook, and full storage.
- **The edges:** shutting off at 0:00, 16 hours at full gas in the most uneven kiln, and 20 sessions of
  random presses.
- **The rules, without the page:** 3,000 firings with drawn valves, loads and looks, each then cut short
  at a drawn minute. A search for cracks that come with no warning found none. My kiln gave back its
  figures for 3,381 pairs of them.

### For the owner to decide

Each has Old Faithful, the usual load and the damper at 50, unless it says otherwise. A setting is gas/air.
In the first four, one press shuts off with no question, and shelves are lost.

1. **A tally of 45 can leave nothing to sell.** Set My kiln to 0 and +40, and light it from cold. Use 45/32
   from 2:00, 60/50 from 4:00, 66/50 from 4:41 when it reads 900 °C, and 66/58 from 5:26 when the tally is 45.
   Take every look, and shut off as advised at 8:53. All four are "Mature but off color", with 41 minutes
   of reduction. Old Faithful, reduced from 4:44 to 5:29, loses two shelves that way. The tally does say
   that a shelf may have had less, but this is the surprise that the question was meant to prevent.
   Should it ask when the tally is only just enough?
2. **The question can miss cracks.** Light it from cold at 41/30. Use 60/50 from 4:00, 66/50 from 5:00 and
   66/58 from 5:45. Take every look, and shut off as advised at 8:55. Three shelves are "Cracked". The console
   had warned of a fast climb for 44 minutes. Should it ask after a long warning?
3. **A close call isn't asked about.** In 1,600 drawn firings in all four kilns, with every look taken, 627
   ended with one press. Of those, 89 lost a shelf, and 85 of the 89 were showing a close call. Should it
   ask then?
4. **Nor is a look that's due.** In the Hothead, skip to red heat, use 66/50, and then 66/58 from 5:45. Take
   no look. At 9:21 it says "Shut off now" and "That suits every shelf", beside "Check the top and bottom
   cones". Two shelves are "Overfired". Should it ask while a look is due?
5. **The advice reassures after cracks that the console knows of.** Light it from cold at 66/58, and take every
   look. At 1:30 it says "The pots are safe now", and at 6:40 "That suits every shelf". Only on pressing
   "Shut off" does she learn that all four are cracked. Should the advice say so?
6. **It has a load reheated that can gain no shelf.** Load Rutile blue on the bottom, and Satin white above.
   Skip to red heat, take no look, and close all three valves at 8:22. At 10:22 it reads 969 °C, three shelves
   are mature, and the advice has given up the fourth. It still says "Keep climbing" and "Give it more
   gas", and calls a shutoff early. Should the rule for a cooled kiln cover a shelf that's been given up?
7. **Two glazes can seem to have one name.** "Wood ash" typed with two spaces is accepted, and is then shown
   with one, like the built-in glaze. A name that's only a zero-width space is accepted, and is shown blank.
   Should those be refused?

## 2027-01-09, a second review, of 8fa6891

**One small bug was found,** and three more cases for the owner. This review looked where the first didn't.

### What was tried

All but the last were on the built site in Chromium. Touch screens were Chromium's emulation, and not a phone.

- **Upgrading:** logbooks and unfinished firings saved by 69825be and 827d4cd, and a tab of the old build
  left open. It can't overwrite a newer logbook, and says that it couldn't save.
- **The browser:** plain HTTP, blocked storage and a light color scheme.
- **Input:** double clicks and taps on the buttons between screens, in 12 window sizes, dragging a valve
  while the clock runs, swiping, Caps Lock, and keys as the gas runs out.
- **Full tables:** scrolling through 30 firings at four widths, and sorting those and 20 glazes before
  opening, editing or deleting one. Names with markup, Hebrew, emoji or ß. A firing of 1,500 looks.
- **The advice from one minute to the next:** when it stops the clock, following its damper suggestions,
  and 261 firings at a steady setting, to see whether it keeps to "Shut off now".

### The bug

**On a phone, the clock's bar hides the firing log's times.**

- Input: on a touch screen of 390 by 844, skip to red heat, and scroll to the very bottom.
- Right answer: the times under the log (0:00, 2:00 and so on) can be read, as they can at 412 wide. Nothing
  else on the chart says when a spell of reduction or a look was.
- What it did: the bar covers all but the tips of the digits, and the page scrolls no further. The times
  run from 702 to 718 pixels down, and the bar starts at 707. It's the same at 375, 360 and 320 wide.

### For the owner to decide

These go on from the seven above, with the same kiln, load and damper unless they say otherwise.

8. **"Shut off now" can last one minute, between two long holds, and cost a shelf.** In the Hothead, skip to
   red heat, use 66/50, and then 68/60 from 5:45. Take every look. The last is at 8:24, and then it says:

   | At | Advice | Would be underfired |
   |-|-|-|
   | 8:28 | Hold for 32 minutes | Bottom |
   | 8:29 | Shut off now | Lower and bottom |
   | 8:30 | Hold for 27 minutes | Bottom |

   The clock stops at 8:29. Shutting off then matures two shelves, and going on to 8:42 matures three. Each
   answer keeps README.md's rules, including that a tie takes the earlier time. Of the 261 firings, 111 were
   told to shut off and give up a shelf. In 26 of those the advice was taken back within five minutes with
   no look, and in 9 of the 26 a later shutoff saved another shelf. Should it go on holding while a shelf is
   missed by only a minute?
9. **A second warning of cracks may not stop the clock.** Light it from cold at 45/32. The clock stops at 0:01
   with "Ease off the gas". Use 30/20, and the warning goes at 0:04. At 0:10, use 45/32 again and press Run.
   The warning is back at 0:12, but the clock runs on, though "Pause for new advice" is on. All four shelves
   crack within three seconds at the usual speed. Turning it up at 0:20 instead does stop the clock. A warning
   counts as new only after 15 minutes without it, which README.md doesn't say. Should this one always stop it?
10. **Scrolling on a phone can turn a valve.** On a touch screen of 390 by 664, the valves are in the middle
    of the screen, and the advice is below the fold. Skip to red heat, and use 66/50. At 5:10, swipe straight up
    from three quarters of the way along the Air slider. The page scrolls, and the air jumps to 78, so the tally
    is still 10 at 5:45. A bare slider does the same in Chromium. Should a valve ignore a swipe that scrolls?
