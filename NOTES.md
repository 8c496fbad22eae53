# Notes

## Open questions
- Should a stall that only shows after `--until` withhold the time if the plate's thermometer was lost before then? The ticket asks for a plate reading after `--until`, so for now it doesn't.
- Are spaces "other text" before a quote? For now they aren't, so a cell such as ` "open"` is still refused with its line, since it may have been meant as a quoted one.

## Rules that must always hold
1. I'm never told to condense before the fitted pulse-tube plate stays below 4 K for the rest of the run.
2. I'm never told to condense at or before a moment when my own log has the plate at 4 K or above, or a lower stage at 10 K or above, even in a row after `--until`.
3. Every fitted capacity and conductance is positive.
4. A timestamp is accepted only as hours, minutes and seconds, with minutes and seconds under 60, and means exactly that many seconds.
5. A row whose time goes backwards is rejected, and the message names its line.
6. If my fridge behaves like the chain, which moves in steps of 20 seconds, a whole run's log from room temperature gives me its values, even with knees far from copper's. If it doesn't, the residuals show that, with two exceptions. Links that vary with temperature can leave unmarked values several times out, with no caution. And if a fridge differs only by cooling smoothly, about 5 runs in 100 have an unmarked value over 25% out, or 1 in 100 with 0.2% noise. A whole run with a thermometer that only reads when cold gets its time, and its values or a ~, apart from about 2 in 100. A log that ends sooner may rest on an assumed floor: a heat leak may not show until the log levels off, and until then the values can be wrong with small residuals. A fit that begins with the plate at 80 K or below, after a precool or mid-run, may not settle the values, even unmarked ones, and I'm always warned of that. A log with missing readings may rest on an assumed start or floor in the same way. README.md gives the other limits.
7. If my log's fitted rows show that the plate has leveled off well above 4 K, I'm given no condensing time. "Well above" has no fixed limit: the fitted floor decides. That covers a fridge that has stopped, with every stage below 20 K and within 2% of where it was 20 minutes before. Nor am I given one if the plate is last read after `--until`, at 4 K or above, and the rows up to the file's end show that it has leveled off.
8. A floor that was assumed never looks like one that was fitted.
9. If the stage that's said not to settle has a fitted floor, and a stage below it has an assumed one, I'm warned.
10. A log whose plate hasn't cooled in the fitted rows never gets a condensing time.
11. I'm never told to condense at or before a fitted row where a stage's latest real reading is too warm, or where it has had none.
12. A start that was assumed never looks like one that was fitted.
13. Rows before the fit begins are checked for bad lines, and then count for nothing, in any rule.
14. A missing reading isn't a temperature, even if it looks like one. Each stage goes by its real readings alone.
15. Readings after `--until` never change a fitted value or a residual. Their rows are still checked for bad lines.
16. No logged row is ever lost inside another row's cell.

## Other rules
- The plate's capacity at 300 K is given and not fitted. It sets the scale, which temperatures can't.
- Condensing also waits for every lower stage to stay below 10 K.
- One backwards row refuses the whole log.
- Without `--stages`, a log with more than 8 columns after the time is refused.
- `--stages` only looks at the columns after the first, so the time column's name neither matches nor counts as a repeat.
- `--missing` may be given several times, and each adds a marker.
- An assumed floor is 3 K, or the stage's first real reading if that is lower. It's held tightly and not exactly, so it may print as 3.003. So is an assumed start, so 295 K may print as 295.2.
- A stage has fallen below 10 K only if its last real reading has. An earlier dip leaves its floor assumed.
- A value that the log says little about stays near a guess: copper's knee of 65 K, and the plate's capacity.
- Two rows may have the same time. Blank lines are skipped, but count toward line numbers.
- A timestamp's fields may have any number of digits, and its hours may be up to 999,999,999.
- A reading that's neither missing nor above 0 K is refused with its line. So is one that only rounds to 0, such as 1e-999.
- A log needs fitted rows at six different times. If the fit never begins, or `--until` comes before it does, the log has too few rows. `--until` may equal `--from`, with the same result.
- If the fit is cold by the last fitted row and that row isn't, there's no condensing time, even if rows after `--until` are cold.
