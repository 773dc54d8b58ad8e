# Firing the Gas Kiln

A console on which a potter can rehearse a firing without risking the pots. Gas, air and the chimney
damper shape the heat on four shelves. The top and bottom heat unevenly, the one thermometer drifts,
and the pots mature by *heatwork*, which is time and temperature together.

It's a web page with no server, written in Stet. Stet's pages are experimental, and this one has been
tried only in Chromium. The kiln is a simplified one, and no guide to running a real kiln safely.

    stet run --watch    # serves it at http://127.0.0.1:8080
    stet test           # runs the tests, some of them in Chromium
    stet prove          # proves the claims
    stet release        # writes the site to site/dist

## Using it

1. Pick a kiln and a glaze for each shelf. Light it, or skip the first five hours.
2. Raise the gas and air as the climb slows. Opening the damper pulls heat down to the bottom.
3. Look at the cones when the console asks. Each look corrects its estimates.
4. Hold or shut off as it advises, or as you see fit. The clock stops itself for new advice.
5. Unload, and see each shelf's pots beside what was really going on. You can then go back to any
   minute before the shutoff and try something else.

**Guide** on the page says more, and lists the keys. A reload keeps the firing, and the browser keeps
a logbook of the last 30.

## The rules that it keeps

**Accumulated heat never decreases.** It's proved that nothing the potter does in a firing, and no
passing of time, lowers a shelf's true heatwork. Going back starts a new rehearsal from an earlier
minute. The console's *estimate* is another matter: it's proved never to fall at a reading of the
thermometer, but a look at the cones can correct it downward.

**It keeps building during early cooling.** It's proved that each minute adds to every shelf that's
at 700 °C or more, by an amount that depends only on its temperature, whether or not the gas is on.
It's also proved that the kiln can be unloaded only when there's none left to come, and that each
shelf is judged on its whole heatwork. That cooling is slow enough to matter, at about a quarter of
the work in a usual firing, is only tested.

**Advice relies only on the thermometer and cones already inspected.** It's proved that the advice is
a function of the console's notebook and the glazes, that the notebook gains only each minute's
reading and the cones at each look, and that the estimates are a function of those notes. The console
isn't even told how the valves are set. It's also proved that a look never takes that shelf's
estimate further from the truth. How close the estimates come is only tested: with the cones watched,
they end within 8 °C of the truth in 40 borrowed kilns on one schedule.

**If no shutoff time suits every shelf's estimate, it names the shelves that would suffer.** It's
proved that the shelves it lists as underfired or overfired are exactly those that its forecast puts
outside their glaze's range at the advised time, and that no other time would spoil fewer. So it
gives none up while some time suits them all. It's also proved to say "shut off" when every shelf is
already forecast to be overfired. The forecast supposes that the present temperature is held, in
whole minutes, and allows ten minutes' work for cooling. That forecast, and turning the lists into a
sentence, are only tested.

The proofs are about calls that return, and don't rule out a panic. Everything else is only tested:
the kiln's physics, cracking and glaze colors, the reminders, replaying and saving, and all that the
page shows. Page tests read the figures and drawings back, and `site/src/rules/heatwork.tests` holds
the heatwork curve to the usual charted temperatures for cone 10.

## What was decided where the brief is silent

- Only the top and bottom shelves have spyholes, so the two between are always inferred.
- A look takes a minute, and chills that shelf by 3 °C.
- The advised time is a third of the way through those that suit, to leave room for error. When
  shelves must suffer, it spoils the fewest, and in a tie takes the earlier time.
- If the hold would be over an hour, the advice is to keep climbing.
- Shutting off closes the damper too, and is final. The gas runs out after 16 hours.
- Pots crack after 20 minutes of climbing over 300 °C an hour below 600 °C. Glazes take their
  reduction colors after 45 minutes of a reducing flame from 900 °C up.

## The code

| In site/src | |
|-|-|
| rules/kiln, burners, heatwork, cones | What really happens |
| rules/notebook, estimate, shutoff, advice, alarm | What the console knows and advises |
| rules/firing, script, unloading | One firing, its record and its result |
| session, resume, logbook, keys | The page's state |
| views/ | The screens and drawings, each with its own styles |

The page uses Stet's look, icons, dialogs, shortcuts and, for the logbook, its data table. The shelves
are a plain list of gauges and not a data table, since their order is the kiln's own and there's
nothing to sort or filter. Stet has no part for charts, so those are drawn here.
