# When the Fridge Has Settled

A test lab's console, with six chambers and a line of 48 simulated refrigerators. Each fridge arrives warm, cycles on and off, defrosts at unpredictable times and takes hours to settle. The console sees only the chamber's instruments. It divides the power trace into whole cycles, compares successive blocks of them, adds the cost of defrosting, and ends the test once it has enough. Since the fridges are simulated, the page can also show how wrong any earlier stop would have been. It can also judge a log from your own meter.

It's a web page with no server, written in Stet. Stet's pages are experimental, and this one has only been tried in Chromium.

    stet run --watch    # serves it at http://127.0.0.1:8080, and needs Node 22.15 or later
    stet test           # runs the tests, some of them in Chromium
    stet prove          # proves the claims

## Using it

- **Pick a chamber** to see its trace, its checks and the exact intervals behind its figure. Those include the block just before each defrost that counted or that didn't follow steady running, if a block ends there.
- **Point at the chart,** or drag the slider under it, to see what stopping then would have reported.
- **Upset the chamber:** open the door, add warm food, overheat the room or cut the power. Each kind of upset gets a lane of its own above the trace, with a label over its newest band. A lane covers every minute of its upset, whatever else happens then, but a missing minute is only in "No data". A label on a block or a defrost is left out where its band is too narrow.
- **Change the criteria** for the whole lab, or a chamber's room and thermostat, which restarts its test. A new line keeps both. The error line stays as it was before a change of criteria, and the chart marks each minute in which they came to differ from the minute before.
- **End a test** whenever you like. Results keeps every test that's over, and downloads as CSV. The CSV and the exact intervals both give all six criteria, which for a test that's over are those that it ended under. The CSV's last two columns are the defrost interval, which the bench shows too, and the missing minutes.
- **Download readings** from the bench of any test that has some. The CSV has a row for each of the test's minutes, from 0, and [sometimes more for a log](#logs), under `Minute,Power (W),Cabinet (C),Room (C),Door`. Power has one decimal and temperatures have two. Room is the actual temperature, and Door is 1 for open.
- **Open a log** in that form, from your own meter or from a download, to have it judged at once. A minute may have several rows. See [Logs](#logs).

Press `?` for the method and the keys.

## Limits

- **Warm food gets the same recovery time as a door,** since that time is the engineer's to set. The console sees only the open door, and the food's heat can outlast a short recovery. Under the hasty criteria, in the cool room with a mild thermostat, a test has finished 16% high after one load, and others may do worse.
- **A shorter stall can still lower a figure.** If the fridge stops cooling after a defrost, that defrost is passed over only once it costs zero or less. Until then it counts, at too low a cost.
- **A meter that catches the compressor's inrush will delay a test, or keep it from finishing.** A row of 200 W or more that isn't the heater's is a power spike, which disturbs its cycle and the recovery time after it. If every start has one, there are never any blocks.
- **The lab isn't saved across a reload,** which starts again from the same morning. Once you've changed anything in the lab, the browser asks first.

## The method

The criteria are made up, and follow no standard. These are the usual ones, and the numbers in bold can be changed.

1. There's a reading each minute. From 25 W the load is the compressor, and from 200 W it's the defrost heater. A *cycle* runs from one start of the compressor up to the next.
2. A cycle is *clean* if there was no defrost, open door, power cut, power spike, missing minute or room more than 0.5 °C off, in it, in the **3 h** before it, or in the minute that closes it. An open door can start the compressor at once, and the cycle that it cuts short isn't a whole one.
3. A *block* is the fewest clean cycles that make at least **3 h** and **2** cycles. **3** blocks in a row *agree* if the highest mean power is at most **1.5%** above the lowest, and their mean temperatures are within **0.20 °C**. The newest set that agrees is the steady measurement, so a later disturbance doesn't undo it.
4. A defrost costs what its cycle and its recovery took beyond steady use. It counts if nothing else happened meanwhile, even in the closing minute, it clears no upset's frost, the block just before it was within twice the tolerance of the steady power, and it costs more than zero. If it doesn't, a disturbance is the first reason given, frost is the second, and a gap in a log is the third. That it "took no more than steady running" comes after all the others. A defrost before the compressor's first start doesn't count or get a row. Until the heater runs again after that start, the check says "The last one came before the first cycle".
5. A defrost *clears an upset's frost* if the door was open for more than 15 minutes in all between the heater's last minute before its cycle and the start of that cycle, or if there was a power cut in that last minute or the one just after it. If the heater hasn't run before, the door is counted from the start of the test. Warm food's open door counts.
6. The figure is a year of steady use plus a year of defrosts, at the maker's declared interval. A test is *finished* once its blocks agree and a defrost counts. It times out after a week.

A steady test is *costing a defrost* only while the one under way could still count: nothing has disturbed it, it clears no upset's frost, the block before it was close enough to the present steady power, and the week leaves time for its recovery. Its cost isn't judged until that recovery is over. The badge and the check go by every minute so far. A defrost's row and its band cover whole cycles, so they show a disturbance from the compressor's next start, and they compare the block before it only once its recovery is over.

A test that's stopped sooner reports what it has: its newest blocks even if they disagree, or else the meter's plain average. New criteria apply to the running tests at once, and never to those that are over. The *true use* is the average of an undisturbed twin of the fridge, over six intervals between defrosts.

## Logs

"Open a log" asks for the file, the room's setting (0 to 50 °C) and the defrost interval (1 to 200 hours), both whole numbers. They start at 25 and 24, and then at those of the last log in Results. **The thresholds stay at 25 W and 200 W, and nothing is known of the time before minute 0.**

**Reading it.** Columns come in any order. Other columns and blank lines are ignored, and extra decimals are rounded, with halves away from zero. The whole file is refused, with the reason and the first line at fault, if:

- one of the five columns is absent or repeated,
- a minute isn't a whole number from 0, or is below the one before,
- a filled cell isn't a number in range: power 0 to 5000, temperatures −50 to 60, Door 0 or 1, or
- a quoted cell, even a title or a note, runs on past the end of its line, as a ditto mark does. The line given is the one where that cell begins.

So is a file with no complete row in its first week, or one whose quotes can't be made out. Where that leaves room for doubt:

- A number is rounded before its range is checked, so a power of 5000.04 is read as 5000.0. It may have an exponent. Minute and Door are never rounded, so 1.0 will do and 0.6 won't.
- A CR between quotes is the end of a line, whatever the file's other lines end in.
- Spaces around a cell or a title are ignored. A row that stops short has empty cells, and cells beyond the last title are ignored.
- A row whose five cells are all empty is a blank line. One with a reading but no minute is refused.

**A minute may have several rows,** in succession, and their number may vary within a file. Each row is rounded and checked by itself, and then they make one reading.

- Its power, cabinet and room are the plain averages of its complete rows. Each average is rounded to the same places, with halves away from zero. The room's is that of its actual temperature, whatever its setting.
- A row with an empty cell is left out of all three averages.
- The chart, the intervals, the count of missing minutes and the week all go by whole minutes.

**What happened in a minute goes by all of its filled cells,** even in a row with an empty one. But a minute with no complete row is just missing.

- A minute whose powers are all 200 W or more is the heater's.
- One with only some such powers is the heater's if the minute just before or after is of that first kind. Otherwise it's a disturbance, with its own lane, "Power spike". A missing minute is never of the first kind, and no row after the week is looked at.
- A minute that isn't the heater's is the compressor's if it averages 25 W or more, even if it's a spike.
- A row with Door 1, 0 W or the room more than 0.5 °C off disturbs its minute, even a heater's.

A download gives each minute's averages. Where those would hide a row of 0 W, a power on the other side of 200 W or a room out of range, the minute gets one or two more rows, with its lowest and highest such cells. Their other cells are empty, which keeps them out of the averages.

So a log with at most one row a minute is read as it's written. Writing every row the same number of times over changes no result, and nor does reopening a log's download with the same settings.

**Judging it.** A log is judged under the lab's present criteria, as if it had run in a chamber. It finishes in the first minute that it can, and times out at a week. Otherwise it ends with its last row, as "Log ran out", and reports what it has. If it finishes, the bench says how much of the log wasn't needed. Opening one changes nothing else in the lab, and nothing later alters its result. If a test ran under one set of criteria, its download gives the same length, intervals and figure when it's opened under those, with its own room and interval.

**A minute is missing** if it has no complete row. It never passes for a reading.

- It's a disturbance, so it's never in a block or a counted defrost. It has its own lane, "No data", and the traces break there.
- The minute after it is never a start of the compressor.
- In the rule on frost, it counts as both an open door and no power. If that rule fails only through missing minutes, the defrost "follows a gap in the log". That reason comes just after frost.
- The meter's average leaves it out.
- In "Exact intervals", only a defrost's row can have one between its two times. That row's energy is the sum of its other minutes, with nothing estimated for the gap, and its mean power and cabinet are the averages of those same minutes. Its use gives its own count, as in "Not used: disturbed, with 120 minutes missing", with a comma from 1,000 on. A reading of 0 W or 0 °C is real, and counts.
- The bench and the results' CSV give the count within the test. A download leaves all but Minute empty.

**A log has no true use.** Its chart compares earlier stops with its own last figure, unless that's zero or less. In Results it goes by its file's name, is marked as a log, has no errors, and stays out of all four averages. Each opening adds a row, and a new line clears them. The results' CSV leaves its thermostat and true use empty.

## What's proved

These hold for any readings and any criteria. A *reading* is one minute's power, temperatures and door, with whatever a log's rows show that those averages would hide. [Where the proofs stop](#where-the-proofs-stop) gives the gaps that the rules share.

**Cycles and blocks** (`assess`, and the claims on `Trial`)

- **A steady measurement covers only whole cycles, and never includes a defrost or an open door.** Each block begins and ends at a start of the compressor, and the blocks adjoin. There's no heater, open door, power cut, power spike, missing minute or room out of range in them, in the recovery time before them, or in the minute that closes them.
- Every whole cycle is found, and rightly marked as clean, recovering, a defrost or disturbed. A running test's cycles, blocks and defrosts are never out of date.
- Each block has the hours and the cycles that the criteria ask for, with no cycle to spare.
- The newest set of blocks that agree is used. If no set agrees, the newest set is used, as long as there is one.
- The energy of each block and each defrost is the sum of the readings between its two times.

**Defrosts** (`defrosts.find`, `assess`)

- Each whole cycle in which the heater ran begins one defrost. A heater that runs before the compressor's first start is in no whole cycle, so it isn't listed.
- A defrost lasts until the first start after its recovery time, or until the latest start if it's still recovering. It never overlaps the steady measurement.
- A defrost counts if all of these hold, and never otherwise:
  - Its recovery is over, with no disturbance and no heater in a later cycle.
  - It clears no upset's frost, and follows no gap in a log.
  - The block just before it was within twice the tolerance of the steady power.
  - Its mean power is above the steady power.
- So **no defrost that counts takes anything off the steady use.** That's proved in whole numbers. That the figure's floating-point sum is then never below the steady use is only tested.
- So **a defrost that clears an upset's frost, as step 5 of the method defines that, never goes into a figure or finishes a test.**
- If a listed defrost doesn't count, the reason found for it is true. A disturbance comes before frost, frost before a gap, and a gap before the others. Its cost comes last.

**Finishing, and the figure** (`Trial`, `Assessment.estimate`, `stage.of`, `checklist.of`)

- **A test is finished just when its blocks agree within tolerance** and a defrost has counted. Only those tests get the stage "Finished", all four checks, or a figure that's marked complete.
- A test is "Costing a defrost" only while it's steady and the defrost under way could still count. It's "Steady, needs a defrost" only while it's steady and there's no such defrost. That a steady test always gets one of the two while it runs is only tested.
- The check says "None seen so far", and an empty "Exact intervals" that there are no defrosts, just when the heater hasn't run. The latest defrost has a standing just when the heater has run since the compressor's first start.
- If the defrost under way is ruled out, the reason found for it is true (`defrosts.latest_standing`).
- **Every interval that decides a figure gets a row, to the minute** (`intervals_of`): each block, the steady measurement, each defrost, and the block just before any defrost that counted or didn't follow steady running. A row's times, energy, mean power and cabinet temperature are proved. Its name, its count of cycles, and what it says of its use and cost are only tested, apart from its warning of missing minutes.
- No test runs past a week, and none times out sooner.
- The figure is the method's formula, applied to the steady measurement and the defrosts that counted. With no blocks, it's the average of all the readings, leaving out missing minutes.
- The figure for an earlier minute is what ending the test then would have reported, under the criteria that it had then.

**The lab and its reports** (`Lab`, `Job`, `reports.of`, `reports.tallies`)

- No fridge is lost, tested twice or taken out of turn. Each is either waiting or has a test.
- Every running test is under the lab's criteria, has a chamber to itself, and has that chamber's setup. Upsetting, ending or restarting one changes no other.
- A test ends under the criteria that the lab has then. The clock never changes those, and never ends a test early.
- Nothing that's done to the lab alters a test that's over. A new line replaces the whole lab, apart from its criteria and setups, and the page starts one only after a yes in a dialog. That last proof relies on Stet's experimental model of a page.
- Each test that's over has one report, with its own length, tolerance and figure. Only finished tests go into the averages for finished tests.

**The chart** (`plot.episodes`)

- The bands that are found for an upset's lane cover just the minutes of that upset, however upsets overlap. A missing minute is only in "No data".

**A minute's rows** (`log_minute.readings_of`, `combine`, `keeps_every_row_calm`, `ignores_repeats`, `reads_back`)

- A minute with no complete row is missing. Any other has the averages of its complete rows, with halves away from zero. It has an open door, a power cut or a room that's too warm or too cold just when some row has.
- A minute is the heater's, or a power spike, just when the rule in [Logs](#logs) says so.
- **A steady measurement never includes a row with 200 W or more, an open door, no power or the room out of range.**
- A minute's only row, if it's complete, is taken as it's written.
- **Writing each of a minute's rows the same number of times over gives the same reading, and so do the rows that a download gives it.** Both are proved of one minute by itself. That a whole file then comes out the same is only tested.

**Logs** (`assess`, `Logged`, `repeats_a_test`, `Lab.open_log`, `reports.of`)

- **A missing minute is never in a block, a counted defrost or the block before one.** The minute after it is never a start of the compressor. The count of missing minutes is right, and just those are left out of the traces.
- **In "Exact intervals", each row's energy, mean power and cabinet temperature are those of the real readings between its two times** (`intervals_of`). A row that has missing minutes isn't used, and says how many it has.
- A log is judged under the lab's criteria and its own defrost interval. It finishes in the first minute that it can. Otherwise it uses every reading up to a week, and is never said to have been ended early.
- **If a test ran under one set of criteria, its readings give the same length, intervals and figure as a log** under those, with the same defrost interval.
- **Opening a log adds it to the lab and changes nothing else.** Nothing later alters it, and a new line has none.
- Each log has one report, with its name and no true use or errors, and it's in none of the averages.

### Where the proofs stop

- **They go by what the meter recorded, and not by what the fridge really did.** A row of 0 W is a power cut, a minute that averages 25 W is the compressor, and one with 200 W in every row is a defrost. So a spike that's in every row of its minute, as it is if there's only one, passes for the heater.
- **No claim says that a finished figure is close to the truth.** Warm food's heat can outlast the recovery time, and a short stall lowers a defrost's cost. A room within 0.5 °C, and 15 minutes of open door before a defrost, are let pass.
- **Reading a log's file is only tested:** finding its rows, rounding and checking them, and sorting them into minutes. So is writing a download that reads back the same. The rules on logs hold for the rows that were found.
- **No claim says what's drawn or written.** The proofs end at the values that the page and the CSV are given, so the wording of a reason or a check is only tested, apart from the warning of missing minutes and the two ways of saying that there has been no defrost.
- They're about calls that return. `assess` is proved to end, and never to panic, on up to 250 days of readings. Elsewhere, indexes and overflows are checked at run time.

## What's only tested

- All that the page shows, and the CSV. Tests read back the figures, tables and drawings, for tests that finished, were ended and timed out, and work the main ones out again from the raw readings.
- That no label on the chart covers another, at seven widths from 360 to 1,600 px, and which minutes are marked as changes of criteria.
- That the whole of a row's use can be read beside its name in "Exact intervals", even on a phone.
- Reading a log, with its rounding and refusals, and writing a download. Generated readings, and simulated tests with generated upsets, are written and read back. Generated notes have quotes that are closed and left open, with each line ending. Generated logs with several rows a minute are compared with plain models of their averages and of what happened in them, with each row written up to six times over, and are downloaded and reopened.
- That a week's log opens quickly, even if it has six rows a minute or the compressor starts every other minute.
- The spreads that the checks show.
- The warning that criteria won't fit between defrosts. It assumes the usual setup and doesn't round blocks up to whole cycles, so it can miss a narrow case.
- The true use, the errors, and the arithmetic of their averages.
- That the clock gives each running test its own chamber's readings, and that a free chamber takes the next fridge.
- That the rule for frost catches the frost that a simulated Boreal really has, after each pair of upsets.
- The simulator, that its heaters and compressors fall on the right sides of 200 W, and that every minute of an upset shows in the readings. In the undisturbed runs that are tried, every model finishes within 5% of its true use in every setup under the usual criteria. That's no promise for other runs: a restless fridge can finish a few percent out, or time out.

## The code

Everything is in site/src.

| Part | Files |
|-|-|
| The console's rules | reading, cycles, stretch, criteria, blocks, defrosts, assessment, trial |
| The lemmas that their proofs use | proofs/ |
| The simulator | models, fridge, rig |
| Logs and downloads | log_file, log_minute, logged |
| The lab, which joins those | job, lab |
| What to show, as plain functions | stage, checklist, baseline, plot, reports, words |
| The page's state | session, commands |
| The views | app, and the rest |

The page uses Stet's look, icons, data_table, dialog, tooltips and shortcuts, and uploads' file button and drop zone. It leaves these parts out:

- extra/zoomable scales a whole picture, labels and all. The chart has to stretch only time, and its pointer already picks the minute to stop at.
- widgets/range_slider could choose the chart's span, but that has to follow a growing trace, so there are three fixed zooms.
- widgets/tabs always has one selected. The test on the bench may have left its chamber, and then none is.
- widgets/toasts would announce a finished test about once a second at the top speed.
- uploads' queue shows files on their way to a server, and a log is read in the page.
- extra/panes fills its parent, and this page scrolls.
