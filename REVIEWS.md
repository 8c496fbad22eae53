# Reviews

## 2027-01-07, at c12ec18

I ran the built program on odd text (a byte-order mark, CRLF, blank lines, repeated rows, a log twice, its own output), extreme readings, timestamps and options, a link, a folder and a full disk. I also tried stalls from 4.3 to 45 K, and sets of 30 drawn fridges with and without noise: whole, with gaps, with a bad reading, and cut by `--from` and `--until`. `slow/month.py` passes. Nothing panicked or hung. I found three bugs.

The first two use logs that are made like this, from test/, with `s` and `noise` as given below. Each stage is a capacity, knee, conductance and floor.

    import fridge, stepped
    print(fridge.log_text(stepped.whole_run(s), names=list("abcde"), noise=noise), end="")

### 1. A fridge that stalls at 7 K is told to condense in 20 minutes, with no caution

- **Input.** `s = [(4000,50,.18,7), (4800,50,.16,7.2), (3500,95,1.2,7.4), (1800,60,.1,7.6), (1300,60,.04,7.8)]` and `noise = 0.002`, cut by `sed '/^72:00:00/q'`. The plate reads 7.028 K at 71:40:00, 7.018 at 71:50:00 and 6.993 at 72:00:00.
- **Right answer.** No condensing time, since the plate never gets below 7 K. At the least, the floors and values that the log doesn't settle are marked, with a caution. A floor without brackets is said to be fitted (NOTES.md, rule 8), and a value without a ~ to be good to about 25%.
- **What it did.** "Condensing may start at 72:20:43, which is 0:20:43 after the log ends." It gave floors of 1.642 to 2.904 K for 7 to 7.8, and a plate knee of 8.034 K for 50, with no brackets, ~ or caution. Every cut that I tried from 71:21:00 to 72:00:00 got a time. Cut at 72:10:00, it has the right values and no time.
- **How often.** I cut 30 drawn fridges with plate floors of 4.2 to 7 K at the first row with every stage below 9.9 K. Nine had an unmarked value over 25% out, and one got a time.

### 2. A fit that begins mid-run gives values up to six times out, unmarked

- **Input.** `s = [(4000,58,.35,2.9), (5000,76,.04,3.2), (630,57,.15,3.2), (590,62,.076,3.4), (770,49,.63,3.9)]` and `noise = 0`, with `--from 28:00:00`. There the plate is at 20.5 K and the rest at 174 to 209 K.
- **Right answer.** The fridge's values, which it prints exactly without `--from`, or a ~ on those that these rows don't pin down. README.md's limit on a precool to 80 K doesn't cover this: four stages fall from far above that, over 50 hours.
- **What it did.** It gave a plate knee of 10.40 K for 58, a plate conductance of 1.242 W/K for 0.35, and a capacity for b of 17581 J/K for 5000. No residual was over 0.007 K, and there was no ~ or caution. The time and the lower stages' lags were right.
- **How often.** With `--from` at 10 to 60% of the run, 6 of 30 drawn noiseless fridges had an unmarked value 5 to 18 times out. With 0.2% noise, 3 of 30 had one over 25% out, by up to 45%.

### 3. A quote in a column that isn't a stage refuses the log, or drops rows

- **Input.** test/runs/healthy.csv with a last column `note`, and `--stages plate,still,mixing`. The notes are blank, except for (a) `6" flange` on line 21, or (b) a lone `"`, as a ditto mark, on lines 21 and 46.
- **Right answer.** The report on all 49 rows, since README.md says that the other columns "may hold anything". This is a small one: strict CSV is a fair rule, but it isn't the one that's given.
- **What it did.** It refused (a) with "line 21: an unquoted cell contains a quote". For (b) it said "Fitted 24 rows", with no warning, and gave the last warm reading as 3:10:00 for 4:00:00.

### Limits that could hurt a user, for the owner to decide

README.md or NOTES.md names all but the last of these.

- **A stall after `--until`.** test/runs/stall-220.csv with `--until 3:00:00` gets "Condensing may start at 13:52:00", though the file ends with its plate stuck at 220 K. It has cautions, but none says that.
- **A warm lower stage after `--until`.** With mixing set to 60 K from 3:20:00 on, test/runs/healthy.csv with `--until 3:00:00` gets "Condensing may start at 4:00:20", and no word of those readings.
- **A last line that's cut short.** Without its last six bytes, so that 149.492 reads as 14, examples/first-30-hours.csv gets 34:37:27 for 52:45:18. It has cautions on the fit, but none on that line.
- **A fridge that's warming.** A log whose pulse tube trips at 50:00:00, and which ends two hours later with the plate at 14 K and rising, gets a forecast of 56:45:41. It only has the cautions on floors and ~.
- **An assumed floor.** A fridge whose mixing chamber never gets below 25 K is given 49:04:47 from its first 30 hours, with the caution on floors.
- **One bad first reading.** With one stage reading 325 K in the first row, 7 of 30 drawn noisy runs had an unmarked value over 25% out, at worst by four times with a residual of 0.8 K. Skipping that row by `--from` put that one right. One bad reading mid-run did no harm in 30 runs.
