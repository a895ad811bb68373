# Reviews

## 2027-01-09, at 8510245

One small bug, which changes no figure, and seven things for the owner to decide.

### What I tried

I drove the built page in Chromium, and compared it with a model of my own, written from README.md.

- 300 generated logs, with up to six rows a minute, gaps, doors, power cuts and random criteria. The outcomes, figures, first page of intervals and downloads all matched.
- Three whole lines of 48 fridges, with random upsets, restarts and early ends. Their intervals, figures and errors at 12 h matched, and the downloads that I opened as logs gave the same results.
- Odd numbers, line endings and file names, huge minutes, and files that were doubled, cut short or changed after being chosen. Also keys behind dialogs, double clicks, sorting and paging. Nothing panicked.
- Size: a week at six rows a minute opens in 0.4 s, and a month at sixty (63 MB) in 10 s.

Below, "the plain log" is the one in site/src/logs.tests, and "the six-row log" has each of its rows six times. Both finish after 20 h 11 min with 333.9 kWh. Logs are opened with 25 °C, 24 hours and the usual criteria, unless it says otherwise.

### Bug

**1. The page says that it has seen no defrost, beside a chart that shows one.**

- Input: on a fresh page, paused, restart Thrift 210 #4 in chamber 4 at 32 °C with the thermostat at 2 °C. Add warm food at 2:00, 4:00 and so on up to 16:00, and go on to 26:00. The heater runs from 19:02 to 19:23. Or open minutes 0 to 959 of the plain log with 250 W in minutes 0 to 9, as from a test that begins with a defrost.
- Right answer: the check says that there was a defrost, and why it can't be used. It's right not to count it, since it's in no whole cycle. But SPEC.md has the console recognize defrosts, and every other one that's passed over gets a reason.
- What it did: in both, the defrost's check says "None seen so far", while the chart draws the heater. For the Thrift, the cycles after it are colored "Recovering", and "Exact intervals" says "There are no blocks or defrosts yet."

### For the owner to decide

Each follows the rules as they're written, but could mislead an engineer. The first three come from judging a minute by its average, which README.md gives as an open question. A ten-second meter will meet the first one often, since a heater seldom starts on the minute.

1. **A heater that comes on mid-minute cuts a cycle short, and a test can finish on that cycle.** In the six-row log, idle at 2 W from minute 990 to 1089, apart from 250 W in 1024 to 1043. Under Hasty that gives 321.9 kWh. Make the last three rows of minute 1023 250 W too, and it finishes with 331.9 kWh. Block B then ends at 17:03, where the heater came on and the compressor didn't, though SPEC.md allows only whole cycles. Under the usual criteria, starting both of the six-row log's defrosts three rows early makes it run out with 303.7 kWh, as "didn't follow steady running".
2. **One spike can pass for a defrost, and finish a test 9% low.** In the six-row log, make the first row of minute 730 700 W, as a compressor's inrush might. That minute averages 200 W. The test finishes after 16 h 11 min with 304.3 kWh, on a "defrost" that cost 1.7 Wh. So averaging doesn't rule out the inrush that README.md worries about.
3. **A power cut that stops the heater mid-minute escapes the rule on frost.** In the six-row log, make minutes 1010 to 1054 0 W. Defrost 2 is passed over for its frost, as it should be. Leave the first three rows of minute 1010 at 250 W, and it counts, and the test finishes with 341.2 kWh. A cut of 50 seconds isn't seen at all: five rows of 0 W in minute 600 stay inside Block A.
4. **A defrost counts even if the fridge stopped cooling after it.** In the plain log, make minutes 1020 to 1689 2 W, with the cabinet at 20 °C until 1699. It finishes with every check met and 202.7 kWh, a third below its own steady use. The defrost costs "-276.7 Wh above the blocks' rate". With a short enough interval, a finished figure can be negative. Should a cost below zero, or a cabinet that's still warm, rule a defrost out?
5. **Warm food can finish a test 17.6% high,** which is a little worse than README.md's example. Restart Mammoth 700 #6 at 16 °C and 7 °C, choose Hasty, and add warm food at 19:00. It finishes with 252.4 kWh, and its true use is 214.6. Under the usual criteria, the worst of 234 such runs was 4.2%.
6. **Ditto marks in a column of notes drop rows without a warning.** Add a Notes column to the six-row log. Give the second and third rows of minute 600 the note `"`, and the third Door 1. That's valid CSV for one note over two lines, so the third row is lost. No minute is missing, and the steady measurement, 7:10 to 16:10, takes in the open door. In the plain log, such marks in minutes 600 and 1100 make 500 minutes missing. Should a cell that spans lines get a warning?
7. **Two ordinary kinds of fridge can never finish, and the page doesn't say why.** With the plain log's 2 W written as 0, as a mechanical thermostat would draw, every rest is a "Power cut", and it runs out with no blocks. Neither the dialog nor "The method" says that 0 W means a power cut. With both defrosts at 180 W, the heater is taken for the compressor, and the check says "None seen so far". The dialog does give that threshold.
