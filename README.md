# When the Fridge Has Settled

This is a console for a lab that measures how much energy refrigerators use. A fridge arrives warm and takes hours to settle, so a test that stops too soon reads high, and one that never sees a defrost reads low. The console watches each fridge's power, and ends its test once it has enough steady cycles and a defrost.

The lab has six chambers and a line of 48 simulated fridges, so the page can also show how wrong an earlier stop would have been. It can judge a log from your own meter too.

It's a web page with no server, written in Stet. Stet's pages are experimental, and this one has only been tried in Chromium.

    stet run --watch    # serves it at http://127.0.0.1:8080, and needs Node 22.15 or later
    stet test           # runs the tests, some of them in Chromium
    stet prove          # proves the claims

## Take one test to its figure

1. Open the page and press **Pause** straight away. The bench, below the row of chambers, shows Fjord Eco #3. Its badge says "Steady, needs a defrost".
2. Press **+1 h** until the badge says "Finished", which takes at most six presses. If you leave the clock running, it gets there by itself.
3. Read the figure beside the chart. The test finishes after 48 h 52 min and reports **241.2 kWh** a year, which is 215.8 of steady use and 25.4 of defrosts. The fridge's true use is 239.5.
4. Look at "Exact intervals" for the minutes behind that figure. The steady measurement runs from 32:41 to 44:01, and the defrost from 44:01 to 48:51.
5. Point at the chart, or drag the slider under it, to see what stopping sooner would have reported. At 12:00 that's 401.1 kWh, which is 67.5% too high.

## Open a log

A log is a CSV file with five columns. This command writes a day's log, in which the compressor runs for 20 minutes of every hour and there's one defrost:

```sh
awk 'BEGIN {
  print "Minute,Power (W),Cabinet (C),Room (C),Door"
  for (minute = 0; minute < 1440; minute++) {
    watts = (minute % 60 >= 10 && minute % 60 < 30) ? 100 : 2
    if (minute >= 1000 && minute < 1020) watts = 250
    print minute "," watts ",4,25,0"
  }
}' > day.csv
```

Press **Open a log**, choose day.csv, leave the room at 25 and the defrost interval at 24, and press **Judge the log**. The test finishes after 20 h 11 min and reports **333.9 kWh** a year. The bench adds that the last 3 h 49 min of the log wasn't needed.

## What else you can do

- **Pick a chamber,** or a row of Results, to put its test on the bench.
- **Upset the chamber** by opening the door, adding warm food, overheating the room or cutting the power. Each kind of disturbance has its own lane on the chart, with a label over its newest band. A lane covers all of its minutes, whatever else happens in them. A label on a block or a defrost is left out where its band is too narrow.
- **Change the criteria** for the whole lab. They apply to the running tests at once, and never to those that are over. The error line keeps its past, and the chart marks each minute whose criteria differ from those of the minute before.
- **Change a chamber's room and thermostat,** which restarts its test.
- **End a test** whenever you like. Results keeps every test that's over, and downloads as CSV. Both that CSV and "Exact intervals" give all six of a test's criteria. The CSV's last two columns are the defrost interval, which the bench shows too, and the number of missing minutes.
- **Start a new line** of fridges. That keeps the criteria and the chambers' setups, and clears everything else.
- **Press `?`** for the method and the keys.

## The method

The criteria are made up, and follow no standard. These are the usual ones, and you can change the numbers in bold.

**Cycles.** There's a reading each minute. From 25 W the load is the compressor, and from 200 W it's the defrost heater. A *cycle* runs from one start of the compressor up to the next. A *disturbance* is an open door, a power cut (0 W), a room that's more than 0.5 °C off its setting, or a log's power spike or missing minute. A cycle is *clean* if there's no heater or disturbance in it, in the **3 h** of recovery time before it, or in the minute that closes it. That minute matters because an open door can start the compressor early.

**Blocks.** A *block* is the fewest clean cycles that make at least **3 h** and **2** cycles. A set of **3** blocks in a row *agrees* if the highest mean power is at most **1.5%** above the lowest, and the mean temperatures are within **0.20 °C**. The newest set that agrees is the *steady measurement*, so a later disturbance doesn't undo it.

**Defrosts.** Each whole cycle in which the heater ran begins a defrost. It lasts until the first start after its recovery time, or until the latest start if it's still recovering. Its *cost* is the energy that it took beyond steady use. It *counts* unless one of these reasons holds, and the page gives the first that does:

1. There was a disturbance in it or in its closing minute, or the heater ran in a later cycle of it.
2. It clears an upset's frost. That's so if the door was open for more than 15 minutes in all between the heater's last minute before its cycle, or else the start of the test, and the start of that cycle. Warm food's open door counts. It's also so if there was a power cut in that last minute of the heater's, or in the next.
3. It follows a gap in a log. That's the rule on frost again, with each missing minute taken for both an open door and no power.
4. Its recovery isn't over.
5. There are no blocks to compare it with.
6. It didn't follow steady running: no block ends where it begins, or that block isn't within twice the tolerance of the steady power.
7. It costs zero or less.

A defrost before the compressor's first start doesn't count or get a row. Until the heater runs again after that start, the check says "The last one came before the first cycle".

**The figure.** It's a year of steady use plus a year of defrosts, at the average cost of those that counted and the maker's declared interval. A test is *finished* once its blocks agree and a defrost counts, and it times out after a week. One that stops sooner reports what it has, which is its newest blocks even if they disagree, or else the meter's plain average. The *true use* is the average of an undisturbed twin of the fridge, over six intervals between defrosts.

**What the bench shows.** "Exact intervals" has a row for each block, the steady measurement and each defrost. It also has the block just before a defrost that counted or didn't follow steady running, if there's such a block. A defrost's row and band cover whole cycles, so they show a disturbance only from the compressor's next start. The badge and the check go by every minute so far, and compare the block before a defrost without waiting for its recovery. So a steady test is "Costing a defrost" only while none of reasons 1, 2, 3 and 6 holds, and the week leaves time for that recovery.

## The rules for logs

The room's setting is a whole number from 0 to 50 °C, and the defrost interval is one from 1 to 200 hours. The dialog starts them at 25 and 24, or at those of the last log in Results. The thresholds stay at 25 W and 200 W.

**Reading the file.** Columns come in any order. Other columns, blank lines, spaces around a cell or a title, and cells beyond the last title are ignored. A row that stops short has empty cells, and one whose five cells are all empty is a blank line. Room is the actual temperature, and Door is 1 for open. A number may have an exponent. Power is rounded to one decimal and temperatures to two, with halves away from zero, before their ranges are checked. Minute and Door are never rounded, so 1.0 will do and 0.6 won't.

The whole file is refused, with the reason and the first line at fault, if:

- one of the five columns is absent or repeated,
- a row's minute is empty, isn't a whole number from 0, or is below the one before,
- a filled cell isn't a number in range, which is 0 to 5000 for power, −50 to 60 for a temperature, and 0 or 1 for Door, or
- any quoted cell runs on past the end of its line, as a ditto mark does. The line given is the one where that cell begins, and a CR between quotes always ends a line.

So is a file that has no complete row in its first week, or whose quotes can't be made out.

**A minute's rows.** A minute may have any number of rows, in succession. Each is rounded and checked by itself, and together they make one reading, since everything else goes by whole minutes. Its power, cabinet and actual room temperature are the averages of its *complete* rows, which are those with no empty cell. Each average is rounded in the same way. But what happened in it goes by all of its filled cells:

- It's the heater's if all of its powers are 200 W or more.
- If only some are, it's the heater's if the minute just before or after is of that first kind, and otherwise it's a *power spike*. No row after the week is looked at.
- If it isn't the heater's, it's the compressor's if it averages 25 W or more, even if it's a spike.
- Any row with Door 1, 0 W or the room out of range disturbs it, even if it's the heater's.

So a log with at most one row a minute is read as it's written, and writing every row the same number of times over changes nothing.

**Missing minutes.** A minute with no complete row is *missing*, whatever its cells hold. A reading of 0 W or 0 °C is real. A missing minute is never the heater's, and the minute after it is never a start. It's only in the lane "No data", and the traces break there. It's left out of the meter's average, and out of a row's energy and means in "Exact intervals", with nothing estimated for it. Only a defrost's row can have any, and it says how many, as in "Not used: disturbed, with 2,519 minutes missing". The bench gives the count within the test.

**Judging it.** A log is judged at once, under the lab's present criteria, as if it had run in a chamber. It finishes in the first minute that it can, and the bench then says how much of it wasn't needed. Otherwise it times out at a week, or ends with its last row as "Log ran out". Each opening adds a row to Results and changes nothing else in the lab.

A log has no true use, so its chart compares earlier stops with its own last figure, unless that's zero. In Results it goes by its file's name, is marked as a log, has no errors, and stays out of all four averages. The results' CSV leaves its thermostat and true use empty.

**Downloads.** "Download readings" writes any test that has some as a log, with a row for each of its minutes from 0, and the decimals given above. A missing minute's row has only its Minute. Where a minute's averages would hide a row of 0 W, a power on the other side of 200 W or a room out of range, it gets one or two more rows. Those have its lowest and highest such cells, and their other cells are empty, which keeps them out of the averages. If a test ran under one set of criteria, its download gives the same length, intervals and figure when it's opened under those, with its own room and interval.

## Limits

These can give a wrong figure:

- Any load of 25 W passes for the compressor, which can finish a test far too low.
- Warm food gets the same recovery time as a door, and its heat can outlast that. Under the hasty criteria one load has finished a test 17.6% high, and others may do worse.
- If the fridge stops cooling after a defrost, that defrost still counts, at too low a cost, until its cost falls to zero.
- Nothing is known of the time before minute 0, and it's taken as calm. So a log that starts late can count a frosted defrost.
- A spike that's in every row of its minute passes for the heater. With one row a minute, that's any spike.

These can keep a test from finishing:

- A fridge that idles at 0 W, or whose heater is under 200 W, never finishes.
- A meter that catches the compressor's inrush records a power spike. If every start has one, there are never any blocks.
- The warning that criteria won't fit between defrosts assumes the usual setup, and doesn't round blocks up to whole cycles. It can miss a whole setup.

These are gaps in the page:

- Rows that are left out of a minute's averages aren't counted or mentioned.
- The results' CSV doesn't say whether an unfinished test's blocks agreed.
- The count under "Average error when unfinished" includes a test that has no figure.
- With forced colors, the chosen chamber's name and stage can't be read.
- The lab isn't saved, so a reload starts again from the same morning. Once you've changed anything in the lab, the browser asks first.

## What's proved

These hold for any readings and any criteria. The names in parentheses say where the claims are.

- **A steady measurement covers only whole cycles, and never includes a defrost or an open door,** or any other disturbance, even in one row of a log (`assess`, `keeps_every_row_calm`).
- **A test is finished just when its blocks agree within tolerance** and a defrost has counted. Only such a test gets the badge "Finished", all four checks or a figure that's marked complete. No test runs past a week or times out sooner (`Trial`, `stage.of`, `checklist.of`).
- **The exact intervals each get a row, to the minute.** A row's times, energy and means are those of the real readings, and it warns of any missing minutes (`intervals_of`).
- The cycles, blocks and defrosts are just those that the method defines, and are never out of date. A defrost counts just when the method says so, and otherwise gets the first reason that holds (`assess`, `Trial`).
- No defrost overlaps the steady measurement. None that counts clears an upset's frost, or takes anything off the steady use (`assess`).
- "Costing a defrost" is shown only while that defrost could still count, and "Steady, needs a defrost" only while there's no such defrost. If the one under way is ruled out, the reason found for it is true. The page says that there has been no defrost just when the heater hasn't run (`stage.of`, `latest_standing`, `why_no_defrost`, `why_no_rows`).
- The figure follows the method. The one for an earlier minute is what ending the test then would have reported, under the criteria that it had then (`Assessment.estimate`, `Trial.figure_at`).
- No fridge is lost, tested twice or taken out of turn. Each running test has its own chamber, that chamber's setup and the lab's criteria, and it ends under those criteria. Upsetting, ending or restarting one changes no other. The clock never changes the criteria or ends a test early (`Lab`).
- Nothing alters a test that's over, until a new line replaces all but the lab's criteria and setups. The page starts one only after a yes in a dialog, by a proof that relies on Stet's experimental model of a page (`Lab`, app.stet).
- Each test that's over has one report, with its own length, tolerance and figure. A log's has its name, and no true use or errors. Only finished tests go into the averages for finished tests, and no log goes into any (`reports.of`, `tallies`).
- The bands that are found for each lane cover just its own minutes, and the traces leave out just the missing ones (`plot.episodes`, `Span.unbroken_runs`).
- A minute's rows make the reading that the rules for logs give. Repeating those rows, or downloading them, gives the same reading for that minute by itself (`readings_of`, `combine`, `ignores_repeats`, `reads_back`).
- Missing minutes are counted rightly, and none is in a block, a counted defrost or the block before one (`Trial.missing_minutes`, `assess`).
- A log is judged under the lab's criteria and its own interval. It finishes in the first minute that it can, or else uses every reading up to a week, and it's never said to have been ended early. Opening it changes nothing else. If a test ran under one set of criteria, its readings give the same result as a log (`Logged`, `Lab.open_log`, `repeats_a_test`).

The proofs go by what the meter recorded, and not by what the fridge really did, so **no claim says that a finished figure is close to the truth.** They're about calls that return. `assess` is proved to end, and never to panic, on up to 250 days of readings. Elsewhere, indexes and overflows are checked at run time.

## What's only tested

- **All that the page draws and writes is only tested,** including the results' CSV and both examples above. So are a row's name, its count of cycles, the wording of its use and of the checks, the spreads, the marks for changes of criteria, and the warning about criteria. The exceptions are the warning of missing minutes, and saying that there has been no defrost. Tests read the page back, and work the main figures out again from the raw readings.
- **Reading a log's file and writing a download are only tested.** That includes rounding, refusing, sorting rows into minutes, and getting the same result from a whole file that's repeated or downloaded. Generated logs are compared with plain models.
- Tests check that no label on the chart covers another, at seven widths from 360 to 1,600 px, and that a row's use can be read even on a phone.
- Tests check that a week's log opens quickly, even with six rows a minute or a start every other minute.
- Tests check that a running steady test always gets one of its two badges, and that the figure's floating-point sum is never below the steady use.
- Tests check that the clock gives each test its own chamber's readings, and that a free chamber takes the next fridge.
- The simulator, the true use, the errors and their averages are only tested. Those tests also check that heaters and compressors fall on the right sides of 200 W, that every minute of an upset shows, and that the rule on frost catches a simulated Boreal's real frost.
- In the undisturbed runs that are tried, every model finishes within 5% of its true use, in every setup under the usual criteria. That's no promise for other runs, since a restless fridge can finish a few percent out, or time out.

## The code

Everything is in site/src. A module's tests are in the .tests file of the same name, and the three files named `*_helpers.tests` hold what those share.

| Part | Files |
|-|-|
| The console's rules | reading, cycles, stretch, criteria, blocks, standing, frost, defrosts, defrosts/, assessment, trial |
| The lemmas that their proofs use | proofs/ |
| The simulator | models, fridge, rig |
| Logs and downloads | log_file, log_minute, logged |
| The lab, which joins those | job, lab |
| What to show, as plain functions | stage, checklist, intervals, baseline, plot, reports, words, standing_words |
| The page's state | session, commands |
| The views | app, and the rest |

The page uses Stet's look, icons, data_table, dialog, tooltips and shortcuts, and uploads' file button and drop zone. It leaves these parts out:

- extra/zoomable scales a whole picture, labels and all. The chart has to stretch only time, and its pointer already picks the minute to stop at.
- widgets/range_slider could choose the chart's span, but that has to follow a growing trace, so there are three fixed zooms.
- widgets/tabs always has one selected. The test on the bench may have left its chamber, and then none is.
- widgets/toasts would announce a finished test about once a second at the top speed.
- uploads' queue shows files on their way to a server, and a log is read in the page.
- extra/panes fills its parent, and this page scrolls.
