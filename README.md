# Firing the Gas Kiln

This is a console on which a potter can rehearse a firing without risking the pots. You work the gas,
the air and the chimney damper of a kiln with four shelves. Its top and bottom heat unevenly, and its one
thermometer drifts. The console estimates how each shelf is doing and advises when to shut off, and then
you unload and see what really happened. The kiln is a simplified one, and no guide to running a real
kiln safely.

Three of a potter's words come up throughout.

- **Heatwork** is time and temperature together, and it's what matures a pot.
- **Cones** are small clay spikes that slump as heatwork builds up. A higher number takes more, so a
  glaze's range is given in cones. You glimpse them through spyholes, to check on the thermometer.
- **Reduction** is firing with too little air for the gas. Many glazes need a spell of it for their
  color, and others need *oxidation*, which is a flame with enough air.

## Running it

It's a web page with no server, written in Stet. Stet's pages are experimental, and this one has been
tried only in Chromium. You need `stet`, and node 22.15 or later.

    stet run --watch    # serves it at http://127.0.0.1:8080
    stet test           # runs the tests, some of them in Chromium
    stet prove          # proves the claims
    stet release        # writes the site to site/dist

## Your first firing

The times here are on the kiln's clock, which runs at ten minutes a second. It starts by itself and
stops itself for new advice, so you needn't be quick. If you do pause it, press **Run** to go on.

1. Run `stet run --watch`, and open http://127.0.0.1:8080. Leave the kiln as Old Faithful, and the glazes
   as Tenmoku, Copper red, Celadon and Shino, which are the *usual* ones.
2. Press **Skip to red heat**, which does the first five hours for you. Wait about nine seconds. The
   clock stops at 6:27, with the thermometer at 1103 °C, and it says "Check the top and bottom cones".
3. Press **Look now**. The cones are "all standing", and the clock shows 6:29.
4. These glazes need reduction, so turn the gas up to 66%, and leave the air and the damper at 50%. You
   can drag the slider, or press the G key three times. The flame is now "Reducing".
5. Press **+10 min** five times. At 7:19, the tally of reduction under the valves shows 50 min.
6. Turn the air up to 58%, or press the A key four times. The flame is "Neutral" again. Leave the valves
   alone from here on, even when a tip suggests trimming them.
7. Press **Run**. Whenever the clock stops, press **Look now** for as long as it's offered, and then
   **Run** again. It first stops at 7:27. At 8:54 it says "Hold for 60 minutes", but the kiln is still
   rising, so it will be sooner. The eleventh stop is at 9:27 and 1266 °C, and says "Shut off now".
8. Press **Shut off**. It would ask first if the shutoff were early, or if the console expected to lose a
   shelf, but it can't warn of a loss that it doesn't expect. This time it doesn't ask.
9. Press **Let it cool, and unload**. It says "All four shelves came out well".

From there you can go back to any minute before the shutoff and try something else, or load another
kiln. **Guide** on the page says more about firing, and lists the keys.

## The rules

These hold for your own glazes and kiln too. A rule is only tested unless it's marked **Proved**, and
[a later section](#what-is-proved-and-what-is-only-tested) says where the proofs stop.

### Heat

- Opening the damper pulls heat down to the bottom shelf, and closing it holds heat up.
- Each minute adds heatwork to every shelf that's at 700 °C or more, whether or not the gas is on. The
  amount depends only on that shelf's temperature. **Proved.**
- A closed kiln cools slowly, and does about a quarter of a usual firing's work meanwhile.
- Nothing in a firing lowers a shelf's true heatwork. It can fall on the page only when the firing is
  replaced, by lighting another, going back, opening one from the logbook, or a reload. Nothing on the
  console does that, or abandons the firing. **Proved.**
- Shutting off closes the damper too, and is final. The gas runs out after 16 hours. You can unload only
  when the gas is off and every shelf is too cool to gain. **Proved.**

### How a shelf comes out

- A glaze is *mature* once the first cone of its range is down, and *overfired* once the last one is.
  Before that, it's *underfired*.
- Pots crack after 20 minutes of climbing over 300 °C an hour below 600 °C.
- A shelf is reduced by 45 minutes of a reducing or smoky flame while it's truly at 900 °C or more. It's
  *off color* if its glaze needs reduction and it isn't reduced, or needs oxidation and it is. **Proved.**
- A shelf comes out well exactly when it's mature, uncracked and not off color. Each is judged on its own
  glaze, and on all of its true heatwork, strain and reduction. **Proved.**
- Satin white takes either flame, and the other six built-in glazes need reduction. A load that needs both
  flames is pointed out, but may be lit.
- An off-color pot is blotched, and one of your own glazes turns muddy. If it's mature and also cracked,
  it's called "Cracked and off color".
- The *tally* counts the minutes that began with a reducing or smoky flame and a thermometer reading of
  900 °C or more, so it can differ from what a shelf has had. **Proved.**
- Beside the tally, the page says what each shelf needs, or "all four shelves" if they have the same need.

### Cones and estimates

A shelf's *estimate* is the heatwork that the console thinks it has had. The console's *notes* are all
that it knows of the kiln.

- The notes gain only each minute's reading and, at a look, that spyhole's cones. Only the spyholes, the
  reminder and the keyboard can ask for a look, and no hidden copy of the firing is run. **Proved.**
- Only the top and bottom shelves have spyholes, so the two between are always inferred. A look takes a
  minute, and chills that shelf by 3 °C.
- Both spyholes have cones 4, 6 and 8 to 12. They gain cone 5, 7 or 13 just when it begins or ends a range
  in the load. **Proved.**
- The gauges make room for cone 5 or 13 only when the load has it.
- An estimate builds as true heatwork does, from the temperature that the console believes. It can fall
  only at a look, which may move the shelf that's seen and the middle two, but never the far end.
  **Proved.**
- At the instant of a look, that shelf's estimate moves no further from the truth, and agrees with it on
  whether the shelf is underfired, mature or overfired. That needn't last, even for the minute that the
  look takes, and it says nothing of the other shelves. **Proved.**
- The console asks for a look as a shelf's estimate grows. While the thermometer reads 1000 °C or more, it
  also asks for a spyhole that has gone 60 minutes unseen, and then for the other too if that has gone 55.
  Those are counted from the last look, or from the first such reading if that's later. **Proved.**

### The advice

A shelf's *forecast* is where it would end if the present temperature were held until the shutoff, with
ten minutes' work added for cooling. A time *suits* a shelf if it's then forecast to be mature, whatever
its color or cracks. The advice goes by forecasts, and those can be wrong.

- The same notes and cone ranges always give the same advice. So it ignores the valves, the tally, your
  kiln's figures and the flames that the glazes need. **Proved.**
- It advises the time that's forecast to spoil the fewest shelves, and names exactly those that would be
  underfired or overfired then. So it gives none up while some time suits them all. In the last hour of gas,
  only the times that the gas reaches count. **Proved.**
- It aims a third of the way through the times that suit, to leave room for error. When shelves must
  suffer, a tie goes to the earlier time. But if the gas will run out on a shelf that needs more, it uses
  all that's left, unless stopping sooner would spoil fewer.
- It says to keep climbing if its time is over an hour away, or is the end of the gas with a shelf still
  underfired. So it never advises a hold that outlasts the gas. **Proved.**
- It says to shut off when every shelf is already forecast to be overfired. **Proved.**
- It doesn't have a finished load reheated. Suppose that shutting off now would leave no shelf underfired,
  not even one that it has given up, and that the thermometer is 20 °C or more below its highest reading.
  It then never says to climb, and says to shut off if the time that it would aim for is over an hour away.
  **Proved.**
- In that case it says that the kiln has cooled, and quotes no time to spare. Any other cooled kiln gets
  the usual advice, which can speak of hours to spare, but never of more than the gas would last.
- While the advice is to hold or shut off, and suits every shelf, it names the *close calls* and which way
  each could spoil. Those are just the shelves that are forecast to end less than 4 °C inside their range.
  At other times it names none. **Proved.**
- A close call shows beside any reminder, and doesn't change the advised time.
- It warns of a stalled climb even while it's asking for a look. Only "Ease off the gas", which is its
  warning that the pots are about to crack, hides either of those. **Proved.**
- While the gas is on, it says that the pots have probably cracked exactly when the question before a
  shutoff would list them so. **Proved.**
- That shows beside any reminder until the shutoff, and the pots are never then called safe. It doesn't
  change the headline, the advised time or the shelves that are named.
- It suggests moving the damper only if the same move would ease every clash between shelves that can
  still be saved.

### The clock

- While "Pause for new advice" is on, the running clock stops for new advice. A close call or the tally
  never stops it, and "+10 min" always takes all ten, whatever advice comes meanwhile.
- With that switch on, "Ease off the gas" always stops the clock, unless it was said in one of the last two
  minutes. So does the first word that the pots have probably cracked. **Proved.**
- Cracked pots stop it only once, and a warning that was gone for just one minute doesn't stop it again.
- After a reload or going back, any advice that isn't on the screen counts as new, which may give one
  extra stop.

### Shutting off

- "Shut off" asks first, unless the advice is "Shut off now" and the console expects all four shelves to
  come out well. Nothing is asked when the gas runs out. It's **proved** that one press shuts off only
  then, and only tested that one press is enough.
- The question knows no more than the console does. It takes each shelf's heatwork from its forecast for
  shutting off now, its color from the tally, and its cracks from the thermometer's climb. **Proved.**
- It lists the shelves from the top down, each with its glaze and the verdict to expect, and says that the
  unloading may differ. It calls the shutoff early only when the console advises going on.
- It says how many should come out well, which is the number that it lists as plain "Mature". **Proved.**
- Asking stops the clock. Neither asking nor answering no changes the firing, or starts the clock again.
  **Proved.**
- "Keep firing" and Escape both answer no, and no key reaches the kiln while it's asking.

### Your own glazes and kiln

- You can keep up to 20 glazes. Each has a flame, a color, a first cone and a higher last one from 5 to 13,
  and a name of 1 to 24 characters once it's trimmed, which no other glaze has. Just those are accepted.
  A refusal changes nothing, and saving or deleting one glaze leaves the others alone. **Proved.**
- A refusal gives its reason, and keeps your typing.
- Names are compared without their capitals or invisible characters, and with any run of spaces, of any
  kind, counted as one. A name with nothing else in it is refused as empty. Letters that merely look alike,
  such as a Latin and a Cyrillic "a", aren't caught.
- A name is kept as it was typed, but for trimming, so its extra spaces and invisible characters can count
  toward the 24. An accented letter counts as one, however it was typed.
- An older glaze whose name is now taken or empty still works, and so do its firings. It needs a new name
  before an edit to it can be saved.
- A renamed glaze is still the same glaze, and one that's deleted and added again is a new one. If two tabs
  change one, the later save wins, so saving an edit brings back a glaze that was deleted meanwhile.
- My kiln is set by two whole numbers: how many °C hotter the top is than the bottom, from −80 to 80, and
  how many °C high the thermometer reads, from −40 to 40. They're what the unloading reports if you skip to
  red heat, touch nothing and shut off at 9:00.
- Only their own forms and buttons can change your glazes or kiln, and no glaze is deleted until you've
  said yes. **Proved.**

### What's kept

- The browser keeps your glazes, your kiln and a logbook of your last 30 firings. Those that were saved
  before color counted are judged by color too. If its storage is full, the page says so, and a reload loses
  the change.
- A reload keeps the firing, but closing the tab loses one that isn't unloaded.
- A firing keeps the glazes and kiln that it was lit with, whatever is edited or deleted later, even when
  you go back or open it from the logbook. What's on the screen is always the replay of its recording, which
  holds a copy of them. **Proved.**
- Opening a firing from the logbook also chooses its kiln and glazes for the next load.
- The next load has your glazes as they're now saved, and a deleted one gives way to the shelf's usual
  glaze. It's **proved** that bringing a load up to date does this, and only tested that the page does so.

### Phones and small windows

- A swipe that scrolls the page changes nothing, even while the clock runs. A finger sets a slider when it
  lifts, or once it has gone 20 pixels sideways. One that lands to stop a gliding page isn't a tap.
- On any screen from 320 pixels wide, everything can be scrolled clear of the clock's bar. The question
  before a shutoff fits a phone.
- In a window of 1366 by 768, the clock, the valves and all of the tally show without scrolling.

## Limits

The owner has chosen to leave these six as they are.
[site/src/limits.tests](site/src/limits.tests) has the steps for each, in this order.

1. A tally of only just 45 can leave every shelf off color, if they were cooler than the thermometer
   read, and one press still shuts off without asking.
2. A climb that stays near 300 °C an hour can crack pots without the advice or the question saying that
   they've cracked, even after a long warning.
3. A close call doesn't make "Shut off" ask first, so one press can lose the shelf that it names.
4. A look that's due doesn't make it ask either, so one press can lose shelves that the cones would have
   shown to be at risk.
5. A cooled kiln can be told to keep climbing for a shelf that the advice has already given up, though
   reheating would gain none.
6. "Shut off now" can last a single minute between two long holds, and obeying it can lose a shelf that
   a later shutoff would have saved.

## How close the estimates come

These figures are for the worst shelf at unloading, in °C on the scale of cone ratings. The potter
skips to red heat, takes every look that's asked for, and shuts off when told. A *moderate* setting
has the gas at 60 to 80, the damper at 30 to 70, and a reducing or neutral flame. All but the last
row leave out firings that run out of gas first, which is about a third of those drawn.

| Firing | How far out they end |
|-|-|
| The usual glazes and one moderate setting, in a built-in or borrowed kiln | Within 25 °C in every firing tried. The worst that a search found was 21 °C |
| The same in your kiln | The worst that a search found was 26 °C, with both figures at their limits |
| Any built-in glazes in a borrowed kiln, and up to four moderate settings, drawn at random | Half within 5 °C, and 19 in 20 within 9 °C |
| The same, picked to mislead it | No useful bound: 55 °C on one setting, and 73 °C with the damper swung |
| Your own glazes and kiln, and up to four moderate settings, drawn at random | Half within 5 °C, and 19 in 20 within 11 °C. The worst of 3,000 was 62 °C |
| A kiln that stalls, and runs out of gas | In one with hourly looks, 58 °C, though the top shelf is within 5 °C. One that never reads 1000 °C is asked for no look, and can end over 100 °C out |

None of the usual seven cones is bending below 1142 °C, from 1162 to 1202 °C, or above 1306 °C, so a
look there says little unless the load has added cone 5 or 13. The console also takes any error that it
sees to be a lasting one, and can't know that the damper has moved the heat until the next look. The
tests are in `site/src/rules/accuracy.tests`.

**Close calls** were counted in 10,000 drawn firings of the usual glazes, in borrowed kilns with up to
four moderate settings. The test repeats the first 1,000. The advice says nothing of color, so a shelf
that's only off color isn't counted as spoiled here.

| Shutoffs that were said to suit every shelf | In all | Spoiled a shelf |
|-|-|-|
| With a close call | 1,152 | 517 |
| Without one | 3,515 | 28 |

So the warning came with a quarter of such shutoffs, and with 517 of the 545 that spoiled a shelf.

**Cracks** were judged rightly from the thermometer for at least 19 shelves in 20, over 500 brisk starts.

## What is proved, and what is only tested

Each rule that's marked **Proved** is a claim on the code that works it out, which `stet prove` checks for
every input. The other rules are only tested, and so are these things, which the proved ones rest on.

- **What the page shows** is only tested, including the verdicts and counts in the results and the logbook.
  Page tests read the figures and drawings back. The sentences for shelves that would suffer, and for close
  calls, are each tried for all 81 mixes.
- **What each button, key and form does** is only tested, and so is the minute that going back lands on.
  For example, it's proved that only the code behind "Shut off" can end a firing early, but not which of
  its buttons answers yes. One test makes random presses on both the page and a firing of its own, and
  compares them.
- **The running clock** is only tested: that it takes one minute at a time, and none once it's stopped.
- **The kiln and the glazes** are only tested: the physics, the thermometer, what makes a flame reducing,
  what strains a pot, which cones each built-in glaze needs, and the heatwork that a range or a close call's
  4 °C stands for. `site/src/rules/heatwork.tests` holds that to the usual charted temperatures for cone 10.
- **What counts as** a fast climb, a stalled one, or the same name is only tested. So is the console's count
  of the minutes that climbed too fast, which the advice and the question share.
- **Saving in the browser** is only tested, including reloads, the logbook and other tabs.

Touch is tested with Chromium's emulation of a finger, and not on a phone. A finger that stops a gliding
page has only been tried by hand, since a test's page doesn't glide.

The proofs don't rule out a panic. Overflow, indexes and the ranges in a saved recording are checked as the
page runs. The proofs about the page rest on Stet's experimental model of vars and handlers. They cover
handlers that are added later, but a new function in `on_screen.stet` would need claims of its own.

## The code

| In site/src | What it has |
|-|-|
| rules/kiln, burners, shelves, heatwork, cones | What really happens |
| rules/glazes, recipes, setup | What can be loaded, and in which kiln |
| rules/notebook, estimate, forecast | What the console knows and expects |
| rules/advice | The advice and its claims, from rules/shutoff, timing, close_calls, reminders and cracks |
| rules/alarm, preview | Which advice stops the clock, and what the question before a shutoff expects |
| rules/firing, script, rehearsal, unloading | One firing, its recording and its verdicts |
| on_screen, session, next_load, resume, logbook, studio, keys | The page's state |
| app | The page, and the claims about which handlers may do what |
| views/ | The screens, drawings and sentences, with their styles |

A module's tests are beside it, under its name. The clock's are in clock.tests, and the example above is
first_firing.tests. The page's tests share the steps in potter.tests, and those of the rules share
rules/helpers.tests.

The page uses Stet's look, icons, dialogs, shortcuts and, for the logbook and your glazes, its data
table. The shelves, in the gauges and in the question before a shutoff, are a plain list and not a data
table, since their order is the kiln's own and there's nothing to sort or filter. A glaze is picked from
a plain select and not a combobox, since there are at most 27 and a phone has its own picker. Its cones
are two selects and not a range slider, which couldn't show a refused range. Stet has no part for
charts, so those are drawn here.
