# Reviews

## 2027-01-07, at c12ec18

I ran the built program on odd text (a byte-order mark, CRLF, blank lines, repeated rows, a log twice, its own output), extreme readings, timestamps and options, a link, a folder and a full disk. I also tried stalls from 4.3 to 45 K, and sets of 30 drawn fridges with and without noise: whole, with gaps, with a bad reading, and cut by `--from` and `--until`. `slow/month.py` passes. Nothing panicked or hung. I found three bugs.

The first two use logs that are made like this, from test/, with `s` and `noise` as given below. Each stage is a capacity, knee, conductance and floor.

    import fridge, stepped
    print(fridge.log_text(stepped.whole_run(s), names=list("abcde"), noise=noise), end="")

### 1. A fridge that stalls at 7 K is told to condense in 20 minutes, with no caution

- **Input.** `s = [(4000,50,.18,7), (4800,50,.16,7.2), (3500,95,1.2,7.4), (1800,60,.1,7.6), (1300,60,.04,7.8)]` and `noise = 0.002`, cut by `sed '/^72:00:00/q'`. The plate reads 7.028 K at 71:40:00, 7.018 at 71:50:00 and 6.993 at 72:00:00.
- **Right answer.** No condensing time, since the plate never gets below 7 K. At the least, the floors and values that the log doesn't settle are marked, with a caution. A floor without brackets is said to be fitted (NOTES.md, rule 8), and a value without a ~ to be good to about 25%.
- **What it did.** "Condensing may start at 72:20:43, which is 0:20:43 after the log ends." It gave floors of 1.642 to 2.904 K for 7 to 7.8, and a plate knee of 8.034 K for 50, with no brackets, ~ or caution. Every cut that I tried from 71:21:00 to 72:00:00 got a time. Cut at 72:10:00, it has the right values and no time.
- **How often.** I cut 30 drawn fridges with plate floors of 4.2 to 7 K at the first row with every stage below 9.9 K. Nine had an unmarked value over 25% out, and one got a time.

### 2. A fit that begins mid-run gives values up to six times out, unmarked

- **Input.** `s = [(4000,58,.35,2.9), (5000,76,.04,3.2), (630,57,.15,3.2), (590,62,.076,3.4), (770,49,.63,3.9)]` and `noise = 0`, with `--from 28:00:00`. There the plate is at 20.5 K and the rest at 174 to 209 K.
- **Right answer.** The fridge's values, which it prints exactly without `--from`, or a ~ on those that these rows don't pin down. README.md's limit on a precool to 80 K doesn't cover this: four stages fall from far above that, over 50 hours.
- **What it did.** It gave a plate knee of 10.40 K for 58, a plate conductance of 1.242 W/K for 0.35, and a capacity for b of 17581 J/K for 5000. No residual was over 0.007 K, and there was no ~ or caution. The time and the lower stages' lags were right.
- **How often.** With `--from` at 10 to 60% of the run, 6 of 30 drawn noiseless fridges had an unmarked value 5 to 18 times out. With 0.2% noise, 3 of 30 had one over 25% out, by up to 45%.

### 3. A quote in a column that isn't a stage refuses the log, or drops rows

- **Input.** test/runs/healthy.csv with a last column `note`, and `--stages plate,still,mixing`. The notes are blank, except for (a) `6" flange` on line 21, or (b) a lone `"`, as a ditto mark, on lines 21 and 46.
- **Right answer.** The report on all 49 rows, since README.md says that the other columns "may hold anything". This is a small one: strict CSV is a fair rule, but it isn't the one that's given.
- **What it did.** It refused (a) with "line 21: an unquoted cell contains a quote". For (b) it said "Fitted 24 rows", with no warning, and gave the last warm reading as 3:10:00 for 4:00:00.

### Limits that could hurt a user, for the owner to decide

README.md or NOTES.md names all but the last of these.

- **A stall after `--until`.** test/runs/stall-220.csv with `--until 3:00:00` gets "Condensing may start at 13:52:00", though the file ends with its plate stuck at 220 K. It has cautions, but none says that.
- **A warm lower stage after `--until`.** With mixing set to 60 K from 3:20:00 on, test/runs/healthy.csv with `--until 3:00:00` gets "Condensing may start at 4:00:20", and no word of those readings.
- **A last line that's cut short.** Without its last six bytes, so that 149.492 reads as 14, examples/first-30-hours.csv gets 34:37:27 for 52:45:18. It has cautions on the fit, but none on that line.
- **A fridge that's warming.** A log whose pulse tube trips at 50:00:00, and which ends two hours later with the plate at 14 K and rising, gets a forecast of 56:45:41. It only has the cautions on floors and ~.
- **An assumed floor.** A fridge whose mixing chamber never gets below 25 K is given 49:04:47 from its first 30 hours, with the caution on floors.
- **One bad first reading.** With one stage reading 325 K in the first row, 7 of 30 drawn noisy runs had an unmarked value over 25% out, at worst by four times with a residual of 0.8 K. Skipping that row by `--from` put that one right. One bad reading mid-run did no harm in 30 runs.

## 2027-01-07, second review, at 947e145

The code is as it was for the review above, so I looked elsewhere. I ran about 900 made-up logs through the built program. Nothing panicked or hung, and the slowest took 75 seconds. I found two bugs, both with a thermometer that only reads once it's cold.

These gave good answers: chains of 1, 2 and 6 to 8 stages, knees of 20 to 300 K, a row every second or every hour, readings rounded to 0.1 K, most of a run's middle missing, a week's flat tail, odd `--missing` markers, and other plate capacities. I also tried a scanning logger, thermometers that are stuck, capped or 0.5% out, slow and nearly open links, stages out of order, and logs cut at 30 to 100% of a run. UTF-16, lone CRs, a missing header and a line of only spaces or commas are each refused with a line number.

The bugs' logs are made like this, from test/, with `s` as given below. They are whole, noiseless runs of the chain from 295 K, and the lowest stage reads 0 until it's below 10 K.

    import fridge, stepped
    rows = fridge.zero_above(stepped.whole_run(s), 2, 10)
    print(fridge.log_text(rows, names=list("abc"), noise=0), end="")

### 1. A healthy fridge that's already cold is told that its plate never gets below 4 K

- **Input.** `s = [(4000,64,.3,3.1), (510,70,.82,3.5), (1800,76,.035,3.6)]`. The plate reads below 4 K from 23:43:00, and the last row is `25:47:00,3.100,3.500,3.600`.
- **Right answer.** A time of about 23:45:00, the fridge's values, and b to c as the slowest link. NOTES.md's rule 6 excuses a wrong assumed start or floor, but this start is assumed rightly, at 295 K, and no floor is assumed. With 20 in place of 10, it gets the time and the values.
- **What it did.** "No condensing time: in the fit, a doesn't settle below 4 K within a year." It gave floors of 5.379 and 7.994 K for 3.1 and 3.5, with no brackets. It named a to b as the slowest link, and gave the slow one a lag of 0.003 hours for 14.3. The values had a ~, and there were cautions on the poor fit. So a sound fridge looks both stalled and unlike the chain.
- **How often.** This was 1 of 20 drawn three-stage fridges, and it does the same with 0.2% noise. With that noise and both lower stages missing above 20 K, 2 of 12 got this verdict. With both missing above 100 K, none of those 12 did.

### 2. The same kind of log gives a value three times out, unmarked

- **Input.** `s = [(4000,84,.7,3.3), (1200,95,.087,3.6), (910,58,.1,3.7)]`.
- **Right answer.** The fridge's values, which follow this log exactly, or a ~ on those that are wrong. README.md says that missing readings leave less to go by, but b lacks none, and c's start is assumed rightly.
- **What it did.** It gave b a knee of 30.88 K for 95, and c a capacity of 662.6 J/K for 910 and a conductance of 0.1375 W/K for 0.1. There was no ~, and no residual was over 0.47 K. The only caution was the one on assumed starts. The time was right.
- **How often.** Of the same 20 fridges, six had an unmarked value out by a factor of 1.5 to 10, and four of those had no other caution. With 0.2% noise, `fridge.FRIDGE` with its two lowest stages missing above 40 K gets unmarked knees of 34.31 and 130.9 K for 55 and 70.

### More limits that could hurt a user, for the owner to decide

README.md or NOTES.md names all but the first of these. The logs have 0.2% noise.

- **Conductances that vary with temperature.** Rule 6 says that the residuals show a fridge that's unlike the chain. I scaled each conductance by `sqrt(T / 300)`, at its own stage's T. Of 12 whole runs, four stayed under the 2 K limit, and had no ~ or caution, with a value out by a factor of 2.3 to 6.6. `[(4000,73,1.1,3.5), (1600,74,.059,3.7), (2100,85,.042,4)]` got a capacity for c of 7823 J/K. Those four times were right. Real links do vary, so this may be the first limit that a real log meets.
- **A stage left out of `--stages`.** Take `[(4000,83,.59,3.5), (1600,65,.54,3.7), (1500,74,g,3.8)]` with `--stages a,b`. With `g = .0002` and 72 hours of log, it says "Condensing may start at 3:50:20", when the file has c at 294 K. With `g = .01`, cut at 22:48:00, it says that the plate doesn't settle, though this fridge is cold at 57 hours. Neither report has a caution, or says that a column was left out.
- **A stall that's too recent to have leveled off.** Bug 1's fridge, with floors of 15, 15.4 and 15.5 K and nothing missing, ends with its plate at 15 K for over two and a half hours. It's told to condense 39 seconds after the log ends, with cautions on the floors and the fit. Four of 12 drawn stalls at 15 K got a time.
- **An idle start.** With 30 idle minutes first and no `--from`, 25 of 30 drawn runs had an unmarked value out by a factor of 1.35 or more, at worst 7. Two of those had no caution at all. Five idle minutes did no harm.
