# Firing the Gas Kiln

A console on which a potter can rehearse a firing without risking the pots. Gas, air and the chimney
damper shape the heat on four shelves. The top and bottom heat unevenly, the one thermometer drifts,
and the pots mature by *heatwork*, which is time and temperature together.

It's a web page with no server, written in Stet. Stet's pages are experimental, and this one has been
tried only in Chromium. The kiln is a simplified one, and no guide to running a real kiln safely.

    stet run --watch    # serves it at http://127.0.0.1:8080
    stet test           # runs the tests, some of them in Chromium
    stet prove          # proves the claims
    stet release        # writes the site to site/dist

## Using it

1. Pick a kiln and a glaze for each shelf, which can be your own. Light it, or skip the first five hours.
2. Raise the gas and air as the climb slows. Opening the damper pulls heat down to the bottom. Watch
   the tally of reduction, since color counts.
3. Look at the cones when the console asks, about 14 times in all. Each look corrects its estimates.
4. Hold or shut off as it advises, or as you see fit. The clock stops itself for new advice. If a
   shutoff is early, or would cost you a shelf, it first says what to expect and asks.
5. Unload, and see each shelf's pots beside what was really going on. You can then go back to any
   minute before the shutoff and try something else.

**Guide** on the page says more, and lists the keys. A reload keeps the firing, and the browser keeps
your glazes, your kiln and a logbook of the last 30.

## The rules that it keeps

These hold for your own glazes and kiln too.

**Accumulated heat never decreases.** It's proved that nothing the potter does in a firing, and no
passing of time, lowers a shelf's true heatwork. On the page it can fall only when the firing is
replaced: by lighting another, going back, opening one from the logbook, or a reload. No key, timer
or control on the console can do that or abandon the firing, and no key or timer can shut off early.
It's also proved that the firing on the screen is always the replay of its recording. Cutting a
recording short at the right minute to go back, and saving and loading it, are only tested.

The console's *estimate* is another matter. It's proved that only a look can lower it, which a look
may do for the two middle shelves as well as the one that's seen, but never for the far end.

**It keeps building during early cooling.** It's proved that each minute adds to every shelf that's
at 700 °C or more, by an amount that depends only on its temperature, whether or not the gas is on.
The estimate is proved to do the same, for each shelf that the console *thinks* is that hot. It's
also proved that the kiln can be unloaded only when the gas is off and every shelf is too cool to
gain, and that each shelf is judged on its own glaze and all of its true heatwork. That a closed kiln
does cool, and slowly enough to do about a quarter of the work in a usual firing, is only tested.

**Advice relies only on the thermometer and cones already inspected.** It's proved that the same
notes and glazes always give the same estimates and advice, including the reminders and close calls.
The console isn't even told how the valves are set, the tally, or your kiln's figures. It's also
proved that loads with the same cone ranges get the same advice, whatever their flames. It's proved
that the notes gain only each minute's reading, and at a look that spyhole's cones, whether the kiln
is firing or cooling. Only the spyholes, the reminder and the keyboard can ask for a look, and no
firing is run but the one on the screen. That each button and key asks for the right one is only
tested. It's also proved that a glimpse never takes the estimate of the shelf that's seen further
from the truth, and that it leaves the estimate on the same side of each end of the glaze's range as
the truth. How close the estimates come is only tested, as the next section says.

**If no shutoff time suits every shelf's estimate, it names the shelves that would suffer.** It's
proved, of the advice that a firing gives the page, that the shelves it lists as underfired or
overfired are exactly those that its forecast puts outside their glaze's range at the advised time,
and that no other time would spoil fewer. So it gives none up while some time suits them all. In the
last hour of gas, only the times that the gas reaches count, and it's proved never to advise a hold
that outlasts the gas. It's also proved to say "shut off" when every shelf is already forecast to be
overfired. The forecast supposes that the present temperature is held, in whole minutes, and allows
ten minutes' work for cooling. Whether it comes true is only tested. So is the sentence that names
the shelves, for all 81 mixes of fates.

**It doesn't have a finished load reheated.** Suppose that no shelf is forecast to be underfired by
shutting off now, and the thermometer is 20 °C or more below its highest reading. It's proved that
the advice is then never to climb, and that it's to shut off if the time that it would aim for is
over an hour away, whatever gas is left.

**It names exactly the close calls.** It's proved that when the advice is to hold or shut off, and
suits every shelf, it lists just the shelves whose forecast at that time is less than 4 °C inside an
end of their range, each under the right risk. At any other time it lists none. Turning those 4 °C
into heatwork is only tested, for every glaze, and so is the sentence, for all 81 mixes of risks.

**It asks for a look every hour.** It's proved that a spyhole is due whenever the thermometer
reads 1000 °C or more and it has gone an hour unseen, and that the advice asks for just those that are
due. It's also proved that a request to look doesn't hide a stall. Only the warning that the pots are
about to crack hides either.

**A shelf comes out well exactly when it's mature, uncracked and not off color.** That's proved of
each shelf at unloading, from its own glaze and its true heatwork, strain and minutes of reduction.
It's proved which minutes count as reduction for a shelf, and which count for the tally. What makes a
flame reducing, and which flame each built-in glaze needs, are only tested. So are the verdicts, the
pots, and the counts in the headline and the logbook, including those of older firings.

**It says what to expect before you shut off.** It's proved that the question is made from the notes,
the glazes and the tally alone. Each shelf is given its own glaze, the fate that the advice forecasts for
shutting off now, and the color that the tally implies. It's proved that the count is the number of
shelves whose verdict is plain "Mature", and that one press shuts off only if that's the advice and all
four should come out well. That one press does so then is only tested. So are the question's wording,
and finding cracks from the thermometer, which is right for at least 19 shelves in 20 over 500 brisk
starts. The question is no surer than the estimates and the tally, so the unloading can differ.

**Asking changes nothing.** It's proved that asking stops the clock, and that neither asking nor
answering no changes the firing or its recording, or starts the clock. That "Keep firing" and Escape
answer no, and that no key reaches the kiln meanwhile, are only tested.

**A firing keeps the glazes and kiln that it was lit with.** Its recording holds a copy of them. It's
proved that no step or cooling changes that copy, that going back keeps it, and that the logbook opens
the recording that it holds. Only their own forms and buttons can change your saved glazes or kiln, and
no glaze is deleted without a yes. Keeping the copy through a reload or another tab's changes is only
tested, as is turning your kiln's figures into its behavior, for every value of each.

**It keeps only glazes that are allowed.** It's proved that a glaze is saved exactly when it meets the
rules under "My glazes" below, that a refusal changes nothing, and that no other glaze is lost. It's
proved that refreshing a load gives each of your glazes as it's now saved, or the shelf's usual one if
it's gone, and that a look shows just the cones that the load calls for. The forms are only tested.

### Where the proofs stop

- They're about calls that return, and don't rule out a panic. Overflow, indexes and the ranges in a
  saved script are checked at run time.
- Those about the page rest on Stet's experimental model of vars and handlers. They cover handlers
  that are added later, but a new function in `on_screen.stet` would need claims of its own.
- No proof says what a view draws. Page tests read the figures and drawings back, and one makes drawn
  presses on both the page and a firing of its own, and compares them.
- Everything else is only tested: the kiln's physics and its thermometer, what strains a pot,
  which of several equally good times is advised, what counts as a fast or a stalled climb,
  stopping the clock, and which way to move the damper. `site/src/rules/heatwork.tests` holds the
  heatwork curve to the usual charted temperatures for cone 10.

## How close the estimates come

These figures are for the worst shelf at unloading, in °C on the scale of cone ratings. The potter
skips to red heat, takes every look that's asked for, and shuts off when told. A *moderate* setting
has the gas at 60 to 80, the damper at 30 to 70, and a reducing or neutral flame. All but the last
row leave out firings that run out of gas first, which is about a third of those drawn.

| Firing | How far out they end |
|-|-|
| The usual glazes and one moderate setting, in a built-in or borrowed kiln | Within 25 °C in every firing tried. The worst that a search found was 21 °C |
| The same in your kiln | The worst that a search found was 26 °C, with both figures at their limits |
| Any built-in glazes in a borrowed kiln, and up to four moderate settings, drawn at random | Half within 5 °C, and 19 in 20 within 9 °C |
| The same, picked to mislead it | No useful bound: 55 °C on one setting, and 73 °C with the damper swung |
| Your own glazes and kiln, and up to four moderate settings, drawn at random | Half within 5 °C, and 19 in 20 within 11 °C. The worst of 3,000 was 62 °C |
| A kiln that stalls, and runs out of gas | In one with hourly looks, 58 °C, though the top shelf is within 5 °C. One that never reads 1000 °C is asked for no look, and can end over 100 °C out |

None of the usual seven cones is bending below 1142 °C, from 1162 to 1202 °C, or above 1306 °C, so a
look there says little unless the load has added cone 5 or 13. The console also takes any error that it
sees to be a lasting one, and can't know that the damper has moved the heat until the next look. The
tests are in `site/src/rules/accuracy.tests`.

**Close calls** were counted in 10,000 drawn firings of the usual glazes, in borrowed kilns with up to
four moderate settings. The test repeats the first 1,000. The advice says nothing of color, so a shelf
that's only off color isn't counted as spoiled here.

| Shutoffs that were said to suit every shelf | In all | Spoiled a shelf |
|-|-|-|
| With a close call | 1,152 | 517 |
| Without one | 3,515 | 28 |

So the warning came with a quarter of such shutoffs, and with 517 of the 545 that spoiled a shelf.

## What the owner has decided

- **A cooled kiln.** It says to shut off now if no shelf needs more, the thermometer is 20 °C or more
  below its highest reading, and the time that it would aim for is over an hour away. It then says
  that the kiln has cooled, and quotes no time to spare.
- **Close calls.** While the advice is to hold or shut off, and suits every shelf, it names each shelf
  that's forecast to end less than 4 °C inside its glaze's range, and says which way it could spoil.
  That shows beside any reminder. It doesn't change the advised time, or stop the clock.
- **Hourly looks.** Besides asking as a shelf's estimate grows, it asks for a spyhole that has gone 60
  minutes unseen, while the thermometer reads 1000 °C or more. That's counted from the last look, or
  from the first such reading if that's later. It then asks for the other too, if that has gone 55.
  A request to look doesn't hide the warning of a stalled climb.
- "Never decreases" is about the true heat. A look may correct an estimate downward.
- "No shutoff time suits" supposes that the present temperature is held.
- Cracking stays, and its warning hides the other reminders.
- A cooled kiln that's within an hour of its aim, or past it, gets the usual advice. So it can still
  be told of hours to spare, though never of more than the gas would last.
- **Color counts.** A shelf is reduced by 45 minutes of a reducing or smoky flame while it's truly at
  900 °C or more. It's off color if its glaze needs reduction and it isn't reduced, or needs oxidation
  and it is. It comes out well exactly when it's mature, uncracked and not off color, and that goes for
  firings that were saved before color counted. Satin white takes either flame, and the other six
  built-in glazes need reduction. A load that needs both flames is pointed out, but may be lit.
- **The tally** beside the valves counts the minutes that began with a reducing or smoky flame and a
  reading of 900 °C or more. Color never changes the advice, or stops the clock. It says "all four
  shelves" when they have the same need. In a window of 1366 by 768, all of it shows with the valves and
  the clock, without scrolling.
- **"Shut off" asks first,** unless the advice is "Shut off now" and all four shelves should come out
  well. The question lists the shelves from the top down, each with its glaze and the verdict to expect
  once the kiln has cooled. It says how many should come out well, which is the number that it lists as
  plain "Mature". It calls the shutoff early only when the console advises going on. It fits a phone.
  Nothing is asked when the gas runs out.
- **Asking changes nothing** but to stop the clock, which stays stopped after "Keep firing" or Escape.
- **My glazes.** The browser keeps up to 20. Each has a name of 1 to 24 characters once trimmed, unlike
  any other glaze's whatever the case, a first cone and a higher last one from 5 to 13, a flame and a
  color. Anything else is refused with a reason, and the typing is kept. Both spyholes gain cone 5, 7
  or 13 whenever it begins or ends a range in the load.
- **My kiln** is set by two whole numbers, which the browser keeps: how many °C hotter the top is than
  the bottom (−80 to 80), and how many °C high the thermometer reads (−40 to 40). They're what the
  unloading reports if you skip to red heat, touch nothing and shut off at 9:00.
- **A firing keeps the glazes and kiln that it was lit with,** whatever is edited or deleted later.
  Opening one from the logbook chooses its kiln and glazes for the next load, but alters nothing that's
  saved. That load has them as they're now saved, and a deleted glaze gives way to the shelf's usual one.
- Closing the tab loses a firing that isn't unloaded.

## What was decided where the brief is silent

- Only the top and bottom shelves have spyholes, so the two between are always inferred.
- A look takes a minute, and chills that shelf by 3 °C.
- The advised time is a third of the way through those that suit, to leave room for error. When
  shelves must suffer, it spoils the fewest, and in a tie takes the earlier time.
- If the hold would be over an hour, the advice is to keep climbing. So it is if the gas would run
  out on a shelf that needs more, unless stopping sooner would spoil fewer. The exception is a
  finished load that has cooled, as above.
- A glaze is mature once the first cone of its range is down, and overfired once the last one is.
- It suggests moving the damper only if the same move would ease every clash between shelves that
  can still be saved.
- Shutting off closes the damper too, and is final. The gas runs out after 16 hours.
- The question before a shutoff knows no more than the console does, or it would be a free look at
  every shelf. So the unloading can differ from it, and it says so. It takes heatwork from the estimates,
  with the advice's allowance for cooling, color from the tally, and cracks from the thermometer's climb.
- A name's characters are counted as they're seen, so an accented letter is one however it was typed.
- A renamed glaze is still the same glaze. One that's deleted and added again is a new one.
- Deleting a glaze asks first. If two tabs change one, the later save wins, so saving an edit brings back
  a glaze that was deleted meanwhile.
- An off-color pot is blotched, and one of your own glazes turns muddy. A mature shelf that's also
  cracked is called "Cracked and off color".
- The gauges make room for cone 5 or 13 only when the load has it.
- Pots crack after 20 minutes of climbing over 300 °C an hour below 600 °C.

## The code

| In site/src | |
|-|-|
| rules/kiln, burners, heatwork, cones | What really happens |
| rules/notebook, estimate, shutoff, advice, alarm, preview | What the console knows and advises |
| rules/glazes, recipes, setup | What can be loaded, and in which kiln |
| rules/firing, script, rehearsal, unloading | One firing, its record and its result |
| on_screen, session, resume, logbook, studio, keys | The page's state |
| app | The page, and the claims about which handlers may do what |
| views/ | The screens and drawings, each with its own styles |

The page uses Stet's look, icons, dialogs, shortcuts and, for the logbook and your glazes, its data
table. The shelves, in the gauges and in the question before a shutoff, are a plain list and not a data
table, since their order is the kiln's own and there's nothing to sort or filter. A glaze is picked from
a plain select and not a combobox, since there are at most 27 and a phone has its own picker. Its cones
are two selects and not a range slider, which couldn't show a refused range. Stet has no part for
charts, so those are drawn here.
