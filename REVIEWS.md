# Reviews

## 2027-01-09, at 8510245

One small bug, which changes no figure, and seven things for the owner to decide.

### What I tried

I drove the built page in Chromium, and compared it with a model of my own, written from README.md.

- 300 generated logs, with up to six rows a minute, gaps, doors, power cuts and random criteria. The outcomes, figures, first page of intervals and downloads all matched.
- Three whole lines of 48 fridges, with random upsets, restarts and early ends. Their intervals, figures and errors at 12 h matched, and the downloads that I opened as logs gave the same results.
- Odd numbers, line endings and file names, huge minutes, and files that were doubled, cut short or changed after being chosen. Also keys behind dialogs, double clicks, sorting and paging. Nothing panicked.
- Size: a week at six rows a minute opens in 0.4 s, and a month at sixty (63 MB) in 10 s.

Below, "the plain log" is the one in site/src/logs.tests, and "the six-row log" has each of its rows six times. Both finish after 20 h 11 min with 333.9 kWh. Logs are opened with 25 °C, 24 hours and the usual criteria, unless it says otherwise.

### Bug

**1. The page says that it has seen no defrost, beside a chart that shows one.**

- Input: on a fresh page, paused, restart Thrift 210 #4 in chamber 4 at 32 °C with the thermostat at 2 °C. Add warm food at 2:00, 4:00 and so on up to 16:00, and go on to 26:00. The heater runs from 19:02 to 19:23. Or open minutes 0 to 959 of the plain log with 250 W in minutes 0 to 9, as from a test that begins with a defrost.
- Right answer: the check says that there was a defrost, and why it can't be used. It's right not to count it, since it's in no whole cycle. But SPEC.md has the console recognize defrosts, and every other one that's passed over gets a reason.
- What it did: in both, the defrost's check says "None seen so far", while the chart draws the heater. For the Thrift, the cycles after it are colored "Recovering", and "Exact intervals" says "There are no blocks or defrosts yet."

### For the owner to decide

Each follows the rules as they're written, but could mislead an engineer. The first three come from judging a minute by its average, which README.md gives as an open question. A ten-second meter will meet the first one often, since a heater seldom starts on the minute.

1. **A heater that comes on mid-minute cuts a cycle short, and a test can finish on that cycle.** In the six-row log, idle at 2 W from minute 990 to 1089, apart from 250 W in 1024 to 1043. Under Hasty that gives 321.9 kWh. Make the last three rows of minute 1023 250 W too, and it finishes with 331.9 kWh. Block B then ends at 17:03, where the heater came on and the compressor didn't, though SPEC.md allows only whole cycles. Under the usual criteria, starting both of the six-row log's defrosts three rows early makes it run out with 303.7 kWh, as "didn't follow steady running".
2. **One spike can pass for a defrost, and finish a test 9% low.** In the six-row log, make the first row of minute 730 700 W, as a compressor's inrush might. That minute averages 200 W. The test finishes after 16 h 11 min with 304.3 kWh, on a "defrost" that cost 1.7 Wh. So averaging doesn't rule out the inrush that README.md worries about.
3. **A power cut that stops the heater mid-minute escapes the rule on frost.** In the six-row log, make minutes 1010 to 1054 0 W. Defrost 2 is passed over for its frost, as it should be. Leave the first three rows of minute 1010 at 250 W, and it counts, and the test finishes with 341.2 kWh. A cut of 50 seconds isn't seen at all: five rows of 0 W in minute 600 stay inside Block A.
4. **A defrost counts even if the fridge stopped cooling after it.** In the plain log, make minutes 1020 to 1689 2 W, with the cabinet at 20 °C until 1699. It finishes with every check met and 202.7 kWh, a third below its own steady use. The defrost costs "-276.7 Wh above the blocks' rate". With a short enough interval, a finished figure can be negative. Should a cost below zero, or a cabinet that's still warm, rule a defrost out?
5. **Warm food can finish a test 17.6% high,** which is a little worse than README.md's example. Restart Mammoth 700 #6 at 16 °C and 7 °C, choose Hasty, and add warm food at 19:00. It finishes with 252.4 kWh, and its true use is 214.6. Under the usual criteria, the worst of 234 such runs was 4.2%.
6. **Ditto marks in a column of notes drop rows without a warning.** Add a Notes column to the six-row log. Give the second and third rows of minute 600 the note `"`, and the third Door 1. That's valid CSV for one note over two lines, so the third row is lost. No minute is missing, and the steady measurement, 7:10 to 16:10, takes in the open door. In the plain log, such marks in minutes 600 and 1100 make 500 minutes missing. Should a cell that spans lines get a warning?
7. **Two ordinary kinds of fridge can never finish, and the page doesn't say why.** With the plain log's 2 W written as 0, as a mechanical thermostat would draw, every rest is a "Power cut", and it runs out with no blocks. Neither the dialog nor "The method" says that 0 W means a power cut. With both defrosts at 180 W, the heater is taken for the compressor, and the check says "None seen so far". The dialog does give that threshold.

## 2027-01-09, second review, at e26c018

Three small bugs in what's shown, none of which changes a test's figure, and five things for the owner to decide.

### What I tried

I drove the built page in Chromium, and looked where the review above didn't.

- The chart: upsets that overlap, the pointer, the slider's keys and the zooms. Also a phone in dark mode, the dialogs on a short screen, and high contrast.
- Ten whole lines, over four setups and three sets of criteria. In the eight under Usual or Fussy, no finished figure was more than 3.5% out.
- Logs from less tidy meters: a second load, temperatures on only some rows, a late first minute, and a start that was cut off. UTF-16, semicolons and trailing NULs are refused at the right line.
- Weeks that hover at 25 W, at 200 W or at the room's limit, or have thousands of gaps. Each opens in under a second, and the clock keeps 45 frames a second or more beside it.
- The results' averages and CSV, a formula as a file's name, backing out of a new line, and starting one from the second page of Results. Nothing panicked.

"The plain log" is as above, and so are the settings. A "fresh page" is paused at once, at Day 3, 09:00.

### Bugs

**1. When upsets overlap, the chart gives them the wrong times, or leaves one out.**

- Input: on a fresh page, press "Open the door", "Cut the power" and "Overheat the room", and then "+1 h". Or, in the plain log, set Door 1 in minutes 1010 to 1024 and 0 W in 1010 to 1019.
- Right answer: README.md gives each kind of upset a lane of its own. On the fresh page all three begin at 43:00, as "Download readings" shows, and the power is off for 45 minutes. The log has a power cut of 10 minutes.
- What it did: it draws the three one after another. "Power cut" begins at 43:15 and lasts 30 minutes, and "Room too warm" begins at 43:45. The log has no "Power cut" lane at all. Yet that cut is why its Defrost 2 "clears frost left by an upset", since the door's 15 minutes are allowed.

**2. In high contrast, the chosen chamber loses its name and its stage.**

- Input: a fresh page with forced colors on, in a light theme. I used Chromium's emulation of `forced-colors: active`.
- Right answer: chamber 3 reads "Fjord Eco #3" and "Steady, needs a defrost", as it does without forced colors.
- What it did: both are white on white. The other five chambers can be read. The legend's swatches and the upsets' bands vanish too, though their labels stay.

**3. An average's count includes a test that isn't in it.**

- Input: on a fresh page, end Fjord Eco #3. Then restart chamber 1 from "Chamber setup", and end that test before the clock runs.
- Right answer: "Average error when unfinished" is 9.8%, over 1 test, since the second has no figure and no error.
- What it did: it says "9.8%" and "2 tests".

### For the owner to decide

Each follows the rules as they're written, but could mislead an engineer.

1. **Any load of 25 W passes for the compressor, so a test can finish on parts of cycles.** Take 4,320 minutes with 100 W in minutes 10 to 69 of every 200, 250 W in 1580 to 1599, and otherwise 2 W. Add 3 W throughout, and it finishes with 331.5 kWh. Add the same energy as 30 W in the first 3 minutes of every 30, as an anti-sweat heater might. Now it finishes with 348.2 kWh, on "14 whole cycles" that begin and end while the compressor rests. Under Hasty it finishes with 109.7 kWh, a third of its use, on two hours in which the compressor never ran. Five other lengths of cycle gave smaller errors or never finished. Should the 25 W be the engineer's to set?
2. **Rows that are left out of the averages are never mentioned.** Take the ticket's case 2, with three rows in every minute, which gives 330.1 kWh. Empty Cabinet and Room in all but each minute's first row, as a meter that reads its probes once a minute would. It finishes with 319.5 kWh, and says only "0 minutes are missing", though two thirds of its power readings were dropped. Should the bench count those rows?
3. **The time before minute 0 is taken to be calm.** Restart chamber 1 in the usual setup, open the door on each hour from 0:00 to 9:00, and let it finish. Its first defrost is passed over for frost, and it reports 337.0 kWh against a true 333.8. Drop the download's first 600 rows, and it's still 337.0. Number the rest from 0, as if the meter had been started late, and that defrost counts: 351.2 kWh. The dialog says that nothing is known of that time, but not that this is let pass.
4. **The warning about criteria misses more than "a narrow case".** Restart all six chambers at 16 °C and 7 °C, and ask for 6 cycles in a block. There's no warning, but 27 of the 46 remaining tests time out, 14 of them with no blocks at all. In the usual setup all 46 finish. Should the warning go by the chambers' setups?
5. **The results' CSV doesn't say whether an unfinished test's blocks agreed.** On a fresh page, end Fjord Eco #3 and Thrift 210 #4. The first's blocks are 0.76% apart, and the second's 4.16%, which the bench calls "Provisional". Both rows say "Ended early", with three blocks beside a tolerance of 1.5, and nothing else tells them apart.
