# Notes

## Rules that must always hold
1. I'm never told to condense before the fitted pulse-tube plate stays below 4 K for the rest of the run.
2. I'm never told to condense at or before a row where my own log has the plate at 4 K or above, or a lower stage at 10 K or above, even a row after `--until`. In the fitted rows, a missing reading goes by that stage's latest real one, and is too warm if it has had none.
3. Every fitted capacity and conductance is positive.
4. A timestamp is accepted only as hours, minutes and seconds, with minutes and seconds under 60, and means exactly that many seconds.
5. A row whose time goes backwards is rejected, and the message names its line.
6. If my fridge behaves like the chain, a whole run's log from room temperature gives me its values, even with knees far from copper's. If it doesn't, the residuals show that. A whole run with a thermometer that only reads when cold gets its time, and its values or a ~. README.md gives the limits of all three.
7. I'm always warned when the fit begins with the plate at 80 K or below, since that may not settle the values.
8. I'm given no condensing time if the fitted rows show that the plate has leveled off well above 4 K, by itself or with all the stages together. Nor am I if the plate is last read after `--until`, at 4 K or above, and the rows up to the file's end show that it has leveled off.
9. A log whose plate hasn't cooled in the fitted rows never gets a condensing time.
10. A floor or a start that was assumed never looks like one that was fitted.
11. If the stage that's said not to settle has a fitted floor, and a stage below it has an assumed one, I'm warned.
12. Rows outside the fit are checked for bad lines, and never change a fitted value or a residual. Those before the fit begins count for nothing in any other rule either.
13. A missing reading isn't a temperature, even if it looks like one. Each stage goes by its real readings alone.
14. No logged row is ever lost inside another row's cell.

## Other rules
- `--stages` only looks at the columns after the first, so the time column's name neither matches nor counts as a repeat.
- An assumed floor is 3 K, or the stage's first real reading if that is lower. It's held tightly and not exactly, so it may print as 3.003. So is an assumed start, so 295 K may print as 295.2.
- A stage has fallen below 10 K only if its last real reading has. An earlier dip leaves its floor assumed.
- A value that the log says little about stays near a guess: copper's knee of 65 K, and the plate's capacity.
- Two rows may have the same time. Blank lines are skipped, but count toward line numbers.
- A timestamp's fields may have any number of digits.
- A reading that only rounds to 0, such as 1e-999, is refused and not taken as missing.
- If the fit never begins, or `--until` comes before it does, the log has too few rows. `--until` may equal `--from`, with the same result.
- If the fit is cold by the last fitted row and that row isn't, there's no condensing time, even if rows after `--until` are cold.
