# Firing the Gas Kiln

A console on which a potter can rehearse a firing without risking the pots. Gas, air and the chimney
damper shape the heat on four shelves. The top and bottom heat unevenly, the one thermometer drifts,
and the pots mature by *heatwork*, which is time and temperature together.

It's a web page with no server, written in Stet. Stet's pages are experimental, and this one has been
tried only in Chromium. The kiln is a simplified one, and no guide to running a real kiln safely.

    stet run --watch    # serves it at http://127.0.0.1:8080
    stet test           # runs the tests, some of them in Chromium
    stet prove          # proves the claims
    stet release        # writes the site to site/dist

## Using it

1. Pick a kiln and a glaze for each shelf, which can be your own. Light it, or skip the first five hours.
2. Raise the gas and air as the climb slows. Opening the damper pulls heat down to the bottom. Watch
   the tally of reduction, since color counts.
3. Look at the cones when the console asks, about 14 times in all. Each look corrects its estimates.
4. Hold or shut off as it advises, or as you see fit. The clock stops itself for new advice. If a
   shutoff is early, or would cost you a shelf, it first says what to expect and asks.
5. Unload, and see each shelf's pots beside what was really going on. You can then go back to any
   minute before the shutoff and try something else.

**Guide** on the page says more, and lists the keys. A reload keeps the firing, and the browser keeps
your glazes, your kiln and a logbook of the last 30.

## The rules that it keeps

These hold for your own glazes and kiln too. A rule is proved unless it's called tested, and
[Where the proofs stop](#where-the-proofs-stop) applies to them all.

A shelf's *estimate* is the heatwork that the console thinks it has had. Its *forecast* is where it
would end if the present temperature were held until the shutoff, with ten minutes' work added for
cooling. The rules about advice go by these, and either can be wrong. How wrong is only
[tested](#how-close-the-estimates-come).

**Accumulated heat never decreases.**

- Nothing that you do in a firing, and no passing of time, lowers a shelf's true heatwork.
- It can fall on the page only when the firing is replaced: by lighting another, going back, opening
  one from the logbook, or a reload. Nothing on the console does that, or abandons the firing.
- An estimate can fall, but only at a look. That may lower the shelf that's seen and the two middle
  ones, but never the far end.

**It keeps building during early cooling.**

- Each minute adds to every shelf that's at 700 °C or more, whether or not the gas is on. The amount
  depends only on its temperature. An estimate builds in the same way, from the temperature that the
  console believes.
- You can unload only when the gas is off and every shelf is too cool to gain.
- Only tested: that a closed kiln does cool, and does about a quarter of a usual firing's work meanwhile.

**Advice relies only on the thermometer and cones already inspected.**

- The console's *notes* gain only each minute's reading and, at a look, that spyhole's cones.
- The same notes and cone ranges always give the same estimates and advice, including reminders and
  close calls. So the advice ignores the valves, the tally, your kiln's figures and the glazes' flames.
- Only the spyholes, the reminder and the keyboard can ask for a look. No hidden copy of the firing
  is run to peek at.
- A look shows just the cones that the load calls for. At that instant, the shelf's estimate moves no
  further from the truth, and agrees with it on whether the shelf is underfired, mature or overfired.
  That needn't last, even for the minute that the look takes, and it says nothing of the other shelves.

**If no shutoff time suits every shelf's estimate, it names the shelves that would suffer.**

- It names exactly the shelves that are forecast to be underfired or overfired at the advised time.
- No other minute is forecast to spoil fewer, so it gives none up while some time suits them all.
  "Suits" is about heatwork alone, and not color or cracks.
- It never advises a hold that outlasts the gas. In the last hour of gas, only the times that the gas
  reaches count. Before that hour, it may pick a time beyond the gas, and then advises climbing.
- It says to shut off when every shelf is already forecast to be overfired.

**It doesn't have a finished load reheated.**

- Suppose that no shelf is forecast to be underfired by shutting off now, and the thermometer is 20 °C
  or more below its highest reading. The advice is then never to climb. It's to shut off, if the time
  that it would aim for is over an hour away.
- A load with an underfired shelf isn't finished, even if the advice has given that shelf up.

**It names exactly the close calls.**

- When the advice is to hold or shut off, and suits every shelf, it names just the shelves that are
  forecast to end less than 4 °C inside their range, each under the right risk. Otherwise it names none.
- Only tested: turning those 4 °C into heatwork, for every glaze.

**It asks for a look every hour.**

- While the thermometer reads 1000 °C or more, it asks for any spyhole that has gone an hour unseen.
  The first hour starts at the first such reading.
- A request to look doesn't hide the warning of a stalled climb. Only the warning that the pots are
  about to crack hides either.

**The clock never runs past a new warning of cracks,** while "Pause for new advice" is on.

- The alarm hears the advice after every step. It rings for "Ease off the gas" unless it heard that in
  one of the last two minutes, and a ring stops the clock.
- It rings too the first time that it hears that the pots have probably cracked.
- That's about the running clock. "+10 min" always takes all ten, whatever advice comes meanwhile.
- Only tested: that a running clock takes one minute at a time, and none once it's stopped, that going
  back starts the alarm afresh, and that a warning that's gone for just one minute doesn't ring it.

**The advice says that the pots have probably cracked exactly when the question would list them so.**

- That holds whenever the gas is on. Both go by the same count of minutes in which the thermometer
  climbed too fast.
- Only tested: that count, that it stops the clock just once, and that the pots aren't then called safe.

**A shelf comes out well exactly when it's mature, uncracked and not off color.**

- Each is judged on its own glaze, and on all of its true heatwork, strain and minutes of reduction.
- A minute of a reducing or smoky flame counts for a shelf when that shelf is truly at 900 °C or more.
  It counts for the tally when the thermometer reads that. So a tally of 45 can leave a shelf short.
- Only tested: the verdicts and counts in the results and the logbook, including older firings'.

**It says what to expect before you shut off.**

- The question is made from the notes, the glazes and the tally alone. Each shelf has its own glaze,
  its forecast for shutting off now, and the color that the tally implies.
- Its count is the number of shelves that it lists as plain "Mature".
- One press shuts off only if that's the advice, and the console expects all four to come out well.
  They may not, since it can be wrong about heatwork, color and cracks. See [Limits](#limits).
- Only tested: that one press is enough then, and finding cracks from the thermometer. That was right
  for at least 19 shelves in 20, over 500 brisk starts.

**Asking changes nothing.**

- Asking stops the clock. Neither asking nor answering no changes the firing, or starts the clock.
- Only tested: that no key reaches the kiln while it's asking.

**Scrolling never changes a firing.**

- Only tested, with Chromium's emulation of a finger and not on a phone. Drawn swipes start on every
  slider and button of the console and the results.
- Only tried by hand: a finger that stops a gliding page, since a test's page doesn't glide.

**A firing keeps the glazes and kiln that it was lit with.**

- The firing on the screen is always the replay of its recording, which holds a copy of them. Nothing
  in the firing changes that copy, going back keeps it, and the logbook opens the recording that it holds.
- Only their own forms and buttons can change your saved glazes or kiln, and no glaze is deleted
  without a yes.
- Only tested: that going back lands on the right minute, and that your kiln behaves as its figures say,
  for every value of each.

**It keeps only glazes that are allowed.**

- A glaze is accepted exactly when it meets the rules under "My glazes" below. A refusal changes
  nothing, and saving or deleting one glaze leaves the others alone.
- Only tested: which names count as the same or as empty, and that older glazes with such names still work.
- Bringing a load up to date gives each of your glazes as it's now saved, or the shelf's usual one if
  it's gone.

### Where the proofs stop

- **What the page shows** is only tested. Page tests read the figures and drawings back, and the
  sentences for shelves that would suffer, and for close calls, are each tried for all 81 mixes.
- **What each button, key and form does** is only tested. For example, it's proved that only the code
  behind "Shut off" can end a firing early, but not that "Keep firing" and Escape answer no. One test
  makes random presses on both the page and a firing of its own, and compares them.
- **Saving in the browser** is only tested, including reloads, the logbook and other tabs. If its
  storage is full, the page says so, and a reload loses the change.
- **The kiln and the glazes** are only tested: the physics, the thermometer, what makes a flame reducing,
  what strains a pot, which cones and flame each built-in glaze needs, and the heatwork that a range
  stands for. `site/src/rules/heatwork.tests` holds that to the usual charted temperatures for cone 10.
- **The rest of the advice** is only tested: which of several equally good times it picks, what counts
  as a fast or a stalled climb, what else stops the clock, and which way to move the damper.
- The proofs don't rule out a panic. Overflow, indexes and the ranges in a saved recording are checked
  as the page runs.
- Those about the page rest on Stet's experimental model of vars and handlers. They cover handlers
  that are added later, but a new function in `on_screen.stet` would need claims of its own.

## How close the estimates come

These figures are for the worst shelf at unloading, in °C on the scale of cone ratings. The potter
skips to red heat, takes every look that's asked for, and shuts off when told. A *moderate* setting
has the gas at 60 to 80, the damper at 30 to 70, and a reducing or neutral flame. All but the last
row leave out firings that run out of gas first, which is about a third of those drawn.

| Firing | How far out they end |
|-|-|
| The usual glazes and one moderate setting, in a built-in or borrowed kiln | Within 25 °C in every firing tried. The worst that a search found was 21 °C |
| The same in your kiln | The worst that a search found was 26 °C, with both figures at their limits |
| Any built-in glazes in a borrowed kiln, and up to four moderate settings, drawn at random | Half within 5 °C, and 19 in 20 within 9 °C |
| The same, picked to mislead it | No useful bound: 55 °C on one setting, and 73 °C with the damper swung |
| Your own glazes and kiln, and up to four moderate settings, drawn at random | Half within 5 °C, and 19 in 20 within 11 °C. The worst of 3,000 was 62 °C |
| A kiln that stalls, and runs out of gas | In one with hourly looks, 58 °C, though the top shelf is within 5 °C. One that never reads 1000 °C is asked for no look, and can end over 100 °C out |

None of the usual seven cones is bending below 1142 °C, from 1162 to 1202 °C, or above 1306 °C, so a
look there says little unless the load has added cone 5 or 13. The console also takes any error that it
sees to be a lasting one, and can't know that the damper has moved the heat until the next look. The
tests are in `site/src/rules/accuracy.tests`.

**Close calls** were counted in 10,000 drawn firings of the usual glazes, in borrowed kilns with up to
four moderate settings. The test repeats the first 1,000. The advice says nothing of color, so a shelf
that's only off color isn't counted as spoiled here.

| Shutoffs that were said to suit every shelf | In all | Spoiled a shelf |
|-|-|-|
| With a close call | 1,152 | 517 |
| Without one | 3,515 | 28 |

So the warning came with a quarter of such shutoffs, and with 517 of the 545 that spoiled a shelf.

## Limits

The owner has chosen to leave these as they are. [REVIEWS.md](REVIEWS.md) has the steps for each, as
its cases 1 to 4, 6 and 8.

- A tally of only just 45 can leave every shelf off color, if they were cooler than the thermometer
  read, and one press still shuts off without asking.
- A climb that stays near 300 °C an hour can crack pots without the advice or the question saying that
  they've cracked, even after a long warning.
- A close call doesn't make "Shut off" ask first, so one press can lose the shelf that it names.
- A look that's due doesn't make it ask either, so one press can lose shelves that the cones would have
  shown to be at risk.
- A cooled kiln can be told to keep climbing for a shelf that the advice has already given up, though
  reheating would gain none.
- "Shut off now" can last a single minute between two long holds, and obeying it can lose a shelf that
  a later shutoff would have saved.

## What the owner has decided

- **A cooled kiln.** It says to shut off now if no shelf needs more, the thermometer is 20 °C or more
  below its highest reading, and the time that it would aim for is over an hour away. It then says
  that the kiln has cooled, and quotes no time to spare.
- **Close calls.** While the advice is to hold or shut off, and suits every shelf, it names each shelf
  that's forecast to end less than 4 °C inside its glaze's range, and says which way it could spoil.
  That shows beside any reminder. It doesn't change the advised time, or stop the clock.
- **Hourly looks.** Besides asking as a shelf's estimate grows, it asks for a spyhole that has gone 60
  minutes unseen, while the thermometer reads 1000 °C or more. That's counted from the last look, or
  from the first such reading if that's later. It then asks for the other too, if that has gone 55.
  A request to look doesn't hide the warning of a stalled climb.
- "Never decreases" is about the true heat. A look may correct an estimate downward.
- "No shutoff time suits" supposes that the present temperature is held.
- Cracking stays, and its warning hides the other reminders. That warning is new advice whenever it
  returns after two or more minutes in a row without it. A gap of one minute is only a wavering reading.
- **Pots that have probably cracked.** The advice says so from the minute that the question would list
  "Cracked" until the shutoff. That shows beside any reminder, and it then never calls the pots safe.
  It's new advice once, and doesn't change the headline, the advised time or the shelves named.
- A cooled kiln that's within an hour of its aim, or past it, gets the usual advice. So it can still
  be told of hours to spare, though never of more than the gas would last.
- **Color counts.** A shelf is reduced by 45 minutes of a reducing or smoky flame while it's truly at
  900 °C or more. It's off color if its glaze needs reduction and it isn't reduced, or needs oxidation
  and it is. It comes out well exactly when it's mature, uncracked and not off color, and that goes for
  firings that were saved before color counted. Satin white takes either flame, and the other six
  built-in glazes need reduction. A load that needs both flames is pointed out, but may be lit.
- **The tally** beside the valves counts the minutes that began with a reducing or smoky flame and a
  reading of 900 °C or more. Color never changes the advice, or stops the clock. It says "all four
  shelves" when they have the same need. In a window of 1366 by 768, all of it shows with the valves and
  the clock, without scrolling.
- **"Shut off" asks first,** unless the advice is "Shut off now" and all four shelves should come out
  well. The question lists the shelves from the top down, each with its glaze and the verdict to expect
  once the kiln has cooled. It says how many should come out well, which is the number that it lists as
  plain "Mature". It calls the shutoff early only when the console advises going on. It fits a phone.
  Nothing is asked when the gas runs out.
- **Asking changes nothing** but to stop the clock, which stays stopped after "Keep firing" or Escape.
- **A swipe that scrolls the page** leaves the valves alone, even while the clock runs. A tap or a sideways
  drag sets one.
- On any screen from 320 wide, everything can be scrolled clear of the clock's bar.
- **My glazes.** The browser keeps up to 20. Each has a name of 1 to 24 characters once trimmed, unlike
  any other glaze's whatever the case, a first cone and a higher last one from 5 to 13, a flame and a
  color. Anything else is refused with a reason, and the typing is kept. Both spyholes gain cone 5, 7
  or 13 whenever it begins or ends a range in the load.
- **Names are compared** without their invisible characters, and with any run of spaces, of any kind,
  counted as one. A name with nothing else in it is refused as empty. Letters that merely look alike,
  such as a Latin and a Cyrillic "a", aren't caught. Glazes and firings that were already saved under
  such names still open and work.
- **My kiln** is set by two whole numbers, which the browser keeps: how many °C hotter the top is than
  the bottom (−80 to 80), and how many °C high the thermometer reads (−40 to 40). They're what the
  unloading reports if you skip to red heat, touch nothing and shut off at 9:00.
- **A firing keeps the glazes and kiln that it was lit with,** whatever is edited or deleted later.
  Opening one from the logbook chooses its kiln and glazes for the next load, but alters nothing that's
  saved. That load has them as they're now saved, and a deleted glaze gives way to the shelf's usual one.
- Closing the tab loses a firing that isn't unloaded.

## What was decided where the brief is silent

- Only the top and bottom shelves have spyholes, so the two between are always inferred.
- A look takes a minute, and chills that shelf by 3 °C.
- After a reload or going back, any advice that isn't on the screen counts as new.
- The advised time is a third of the way through those that suit, to leave room for error. When
  shelves must suffer, it spoils the fewest, and in a tie takes the earlier time.
- If the hold would be over an hour, the advice is to keep climbing. So it is if the gas would run
  out on a shelf that needs more, unless stopping sooner would spoil fewer. The exception is a
  finished load that has cooled, as above.
- A glaze is mature once the first cone of its range is down, and overfired once the last one is.
- It suggests moving the damper only if the same move would ease every clash between shelves that
  can still be saved.
- Shutting off closes the damper too, and is final. The gas runs out after 16 hours.
- The question before a shutoff knows no more than the console does, or it would be a free look at
  every shelf. So the unloading can differ from it, and it says so. It takes heatwork from the estimates,
  with the advice's allowance for cooling, color from the tally, and cracks from the thermometer's climb.
- A finger sets a slider when it lifts, or once it has gone 20 pixels sideways. One that lands to stop a
  gliding page isn't a tap. The slider for going back works in the same way.
- An accented letter counts as one character, however it was typed. A name is kept as it was typed, but
  for trimming, so its extra spaces and invisible characters can count toward the 24.
- An older glaze whose name is now taken or empty needs a new one before an edit to it can be saved.
- A renamed glaze is still the same glaze. One that's deleted and added again is a new one.
- Deleting a glaze asks first. If two tabs change one, the later save wins, so saving an edit brings back
  a glaze that was deleted meanwhile.
- An off-color pot is blotched, and one of your own glazes turns muddy. A mature shelf that's also
  cracked is called "Cracked and off color".
- The gauges make room for cone 5 or 13 only when the load has it.
- Pots crack after 20 minutes of climbing over 300 °C an hour below 600 °C.

## The code

| In site/src | |
|-|-|
| rules/kiln, burners, heatwork, cones | What really happens |
| rules/notebook, estimate, shutoff, cracks, advice, alarm, preview | What the console knows and advises |
| rules/glazes, recipes, setup | What can be loaded, and in which kiln |
| rules/firing, script, rehearsal, unloading | One firing, its record and its result |
| on_screen, session, resume, logbook, studio, keys | The page's state |
| app | The page, and the claims about which handlers may do what |
| views/ | The screens and drawings, each with its own styles |

The page uses Stet's look, icons, dialogs, shortcuts and, for the logbook and your glazes, its data
table. The shelves, in the gauges and in the question before a shutoff, are a plain list and not a data
table, since their order is the kiln's own and there's nothing to sort or filter. A glaze is picked from
a plain select and not a combobox, since there are at most 27 and a phone has its own picker. Its cones
are two selects and not a range slider, which couldn't show a refused range. Stet has no part for
charts, so those are drawn here.
