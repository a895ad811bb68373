# When the Fridge Has Settled

A test lab's console, with six chambers and a line of 48 simulated refrigerators. Each fridge arrives warm, cycles on and off, defrosts at unpredictable times and takes hours to settle. The console sees only the chamber's instruments. It divides the power trace into whole cycles, compares successive blocks of them, adds the cost of defrosting, and ends the test once it has enough. Since the fridges are simulated, the page can also show how wrong any earlier stop would have been.

It's a web page with no server, written in Stet. Stet's pages are experimental, and this one has only been tried in Chromium.

    stet run --watch    # serves it at http://127.0.0.1:8080, and needs Node 22.15 or later
    stet test           # runs the tests, some of them in Chromium
    stet prove          # proves the claims

## Using it

- **Pick a chamber** to see its trace, its checks and the exact intervals behind its figure.
- **Point at the chart,** or drag the slider under it, to see what stopping then would have reported.
- **Upset the chamber:** open the door, add warm food, overheat the room or cut the power.
- **Change the criteria** for the whole lab, or a chamber's room and thermostat, which restarts its test.
- **End a test** whenever you like. Results keeps every test that's over, and downloads as CSV.

Press `?` for the method and the keys. Nothing is saved, so a reload starts again from the same morning.

## The method

The criteria are made up, and follow no standard. These are the usual ones, and the numbers in bold can be changed.

1. There's a reading each minute. From 25 W the load is the compressor, and from 200 W it's the defrost heater. A *cycle* runs from one start of the compressor up to the next.
2. A cycle is *clean* if there was no defrost, open door, power cut or room more than 0.5 °C off, in it, in the **3 h** before it, or in the minute that closes it. An open door can start the compressor at once, and the cycle that it cuts short isn't a whole one.
3. A *block* is the fewest clean cycles that make at least **3 h** and **2** cycles. **3** blocks in a row *agree* if the highest mean power is at most **1.5%** above the lowest, and their mean temperatures are within **0.20 °C**. The newest set that agrees is the steady measurement, so a later disturbance doesn't undo it.
4. A defrost costs what its cycle and its recovery took beyond steady use. It counts if nothing else happened meanwhile, even in the closing minute, and the block just before it was within twice the tolerance of the steady power.
5. The figure is a year of steady use plus a year of defrosts, at the maker's declared interval. A test is *finished* once its blocks agree and a defrost counts. It times out after a week.

A test that's stopped sooner reports what it has: its newest blocks even if they disagree, or else the meter's plain average. New criteria apply to the running tests at once, and never to those that are over. The *true use* is the average of an undisturbed twin of the fridge, over six intervals between defrosts.

## What's proved

These hold for any readings and any criteria. The proofs are about calls that return, so they don't rule out a panic.

- **A steady measurement covers only whole cycles, and never includes a defrost or an open door.** Each block begins and ends at a start of the compressor, the blocks adjoin, and there's no heater, open door, power cut or room out of range in them or in the recovery time before them (`assess`, and the claims on `Trial`). Here a defrost means a reading of 200 W or more. That the simulated heaters and compressors fall on the right sides of that line is only tested.
- **A test is finished only when its blocks agree within tolerance,** and a defrost has counted. The stage that's shown as "Finished" is given to just those tests (`Trial`, `agree`, `stage.of`).
- **The intervals that a test holds are the ones that it measured.** The energy of each block and each counted defrost is the sum of the readings between its two times. Putting those times on the screen is only tested.
- A counted defrost is whole cycles with the heater in them and no disturbance, and lasts until the fridge has had its recovery time (`defrosts.find`).
- Splitting a trace misses no cycle, and no cycle has another start inside it (`cycles.split`).
- Once a `Trial` is over, no reading, change of criteria or second ending alters it.

## What's only tested

- That the console finds the newest agreeing blocks when there are some, and counts their cycles correctly. This is compared with a slow model on generated traces.
- Whether a defrost followed steady running, what it cost, and the arithmetic of the yearly figure.
- That the figure which the chart gives for an earlier minute is what ending the test then would have reported.
- The simulator. In the runs that are tried, every model finishes within 5% of its true use in every setup under the usual criteria. That's no promise for other runs: a restless fridge can finish a few percent out, or time out.
- That no fridge is lost from the line, and that restarting a chamber never replaces a report.
- All that the page shows. Page tests read back its figures, tables and drawings, and work the main ones out again from the raw readings.

## The code

Everything is in site/src.

| Part | Files |
|-|-|
| The console's rules | reading, cycles, stretch, criteria, blocks, defrosts, assessment, trial |
| The simulator | models, fridge, rig |
| The lab, which joins the two | job, lab |
| What to show, as plain functions | stage, checklist, plot, reports, words |
| The page's state | session, commands |
| The views | app, and the rest |

The page uses Stet's look, icons, data_table, dialog, tooltips and shortcuts. It leaves these parts out:

- extra/zoomable scales a whole picture, labels and all. The chart has to stretch only time, and its pointer already picks the minute to stop at.
- widgets/range_slider could choose the chart's span, but that has to follow a growing trace, so there are three fixed zooms.
- widgets/tabs always has one selected. The test on the bench may have left its chamber, and then none is.
- widgets/toasts would announce a finished test about once a second at the top speed.
- extra/panes fills its parent, and this page scrolls.
