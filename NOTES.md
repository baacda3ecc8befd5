# Notes

## Open questions about the spec
- **Is a limit for an average year, or for the worst one?** An average year of the record. One hot
  summer can pass a limit that the average meets: on four years of the example's records, a table at
  2.50 m averages 416 hot minutes, but has 1,531 in 2004. To plan for that summer, give just its year.
- **Should uneven records stop a plan?** They only get a warning, and only if whole months or hours of
  the day are thin. Holes that follow the heat or the tide can pass unnoticed: if the thermometer
  drops out from 28 °C, those 416 hot minutes become 0. Missing minutes could be counted against
  each limit instead, which would turn more batches away.
- **Should a level that jumps be refused?** It isn't. A station's marker such as -9.999 or 0.000 is
  counted as a level, and so is a last line that was cut short. Three months of -9.999 in four years
  take that table from 81.4% submerged to 76.4%, with no warning.
- **Should `--water` or `--air` take several files?** If an option is repeated, only the last counts.
  With a file for each year, the only sign is the dates in the first line. It could be refused.
- **May a batch be split between plots?** Yes, but it's placed whole or not at all.
- **Who gives way when there isn't room for every batch?** The one that's listed later.
- **How do age and targets relate?** The farmer gives a target for each range of ages. A batch keeps
  its age's target for the whole plan, even if it's a month from the next range.
- **Does a short low tide count as workable?** Yes. Every minute counts, at any day of the week. For a
  table at 1.50 m, about 7% of the time that the water is low enough comes in spells of under an hour.

## Rules that must always hold
1. The minute counts are exactly what I'd get by checking each minute against each height.
2. Raising a table never increases its time underwater.
3. No plot receives more bags than it holds.
4. Every batch that's assigned meets its exposure and access limits, at a height that its plot's
   tables can be set to.
5. No bag goes missing: a batch is placed in full, or I'm told that it wasn't.
6. A batch is only turned away if it really can't fit, and the conflict that I'm shown is real.
7. A hole in the records is never counted as if it had been measured, and a minute that has both a
   level and a temperature is counted just once.

## Other rules that a user would notice
- Table heights are whole centimetres from -30 to 30 m. Levels are rounded to the millimetre, and
  temperatures to a hundredth of a degree.
- A level outside -30 to 30 m or a temperature outside -90 to 60 °C is refused, since it's most likely
  a station's marker for a missing value.
- A time needs `Z` or an offset. One that repeats or goes back is refused, and fractions of a second
  are dropped. Blank lines and lines that start with `#` are skipped in the two records. So is a line
  with a valid time and no value, even if it's out of order.
- Interpolation is a straight line, so hourly levels shave up to about 3% of the tide's amplitude off
  high and low water. A gap option can be at most 24 hours.
- A year is 365.25 days. Yearly hot minutes are rounded up, and workable minutes down.
- A warning names each month that has under three quarters of the best month's coverage. Another does
  the same for the hours of the day, in UTC. Neither changes the figures or the exit code.
- `heights` goes from the lowest water to the highest in steps of 0.10 m, unless it's told otherwise.
  It knows no ground, so its workable minutes ignore the wading depth.
- Ages and limits include both their ends. Targets' ages can't overlap, every batch needs a target,
  and no limit may be blank: write 0, 100 or 525960 for none.
- Plots' names are unique, and so are batches', whatever their case, the width of their spaces or the
  way an accent was typed. Each has at most a billion bags, and only a plot may have none.
- In the farm's three files, columns may be in any order, and extra ones are ignored. A row can be
  at most 1 MiB.
- Of equally good heights, the lowest is used. Of batches with the same target, the earlier get the
  better plots. Nothing tries to keep a batch on one plot.
- The room that's reported for a batch is what the earlier batches left. Later ones may then take it.
