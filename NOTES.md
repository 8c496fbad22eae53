# Notes

## Open questions
- **Should a plate count as leveled off while a lower stage is still falling?** Each stage is judged by itself, so it does. A healthy plate that a slow stage holds almost steady then gets too high a floor, and no condensing time, until the log is longer.
- **Should the search start from a better guess after a deep precool?** A fall that's over within a few rows, such as 50 K to 6.5 K logged every five minutes, can leave the values far out and marked ~, which falls short of rule 6. A better guess would shift the values of other logs too.

## Rules that must always hold
1. I'm never told to condense before the fitted pulse-tube plate stays below 4 K for the rest of the run.
2. I'm never told to condense at or before a moment when my own log has the plate at 4 K or above.
3. Every fitted capacity and conductance is positive.
4. A timestamp is accepted only as hours, minutes and seconds, with minutes and seconds under 60, and means exactly that many seconds.
5. A row whose time goes backwards is rejected, and the message names its line.
6. If my fridge behaves like the chain, the fit finds its values. If it doesn't, the residuals show that. The limit is an assumed floor: a heat leak may not show until the log levels off, and until then the values can be wrong with small residuals.
7. If my log shows that the plate has leveled off well above 4 K, I'm given no condensing time.
8. A floor that was assumed never looks like one that was fitted.

## Other rules
- The plate's capacity at 300 K is given and not fitted. It sets the scale, which temperatures can't.
- Condensing also waits for every lower stage to stay below 10 K.
- One backwards row refuses the whole log.
- A log with more than 8 stages is refused.
- An assumed floor is 3 K, or the stage's first reading if that is lower.
- A stage has fallen below 10 K only if its last reading has. An earlier dip leaves its floor assumed.
- A value that the log says little about stays near a guess: copper's knee of 65 K, and the plate's capacity.
- Two rows may have the same time. Blank lines are skipped, but count toward line numbers.
- A timestamp's fields may have any number of digits, and its hours may be up to 999,999,999.
- A blank reading, or one that isn't above 0 K, is refused with its line.
- A log needs rows at six different times, and a plate that gets colder than its first reading.
