# Notes

## Open questions about the spec
None.

## Rules that must always hold
1. The minute counts, the worst year, the hot spell and the wait are exactly what I'd get by checking
   each minute against each height, from a pipe or a file, on any number of cores.
2. Raising a table never increases its time underwater, never lowers its worst year or its hot spell,
   and never lengthens its wait.
3. No plot receives more bags than it holds.
4. Every batch that's assigned meets all its limits, at a height that its plot's tables can be set
   to. Limits come before rounding, so a plot where no notch meets them all doesn't suit the batch.
5. No bag goes missing: every batch that I list is placed in full, or I'm told that it wasn't, or the
   run is refused.
6. A batch is only turned away if it really can't fit, and every conflict that I'm shown is real.
7. A hole in the records is never counted as if it had been measured, and a minute that has both a
   level and a temperature is counted just once.
8. Every file that I name is read, or the run is refused.
9. I'm warned of every stretch of still water or still air of a day or more, just once, with its true
   ends, and of nothing shorter, from a pipe or a file, on any number of cores.
10. Every limit in my targets is used, or the run is refused.
11. Every table in a plan has its legs on one of its plot's notches: `min_legs_m`, and each whole
    `--leg-step` above that, as far as `max_legs_m`.
12. A row's figures are exactly those of the height in that row.
13. I'm warned if under three quarters of the minutes are counted, from the first that has a level or
    a temperature to the last that has either.

## Other rules that a user would notice
- An option that takes a value is refused if it's given twice, even with the same value, in either
  form, and before or after the command.
- Table heights are whole centimetres from -30 to 30 m. Levels are rounded to the millimetre, and
  temperatures to a hundredth of a degree.
- A level outside -30 to 30 m or a temperature outside -90 to 60 °C is refused, since it's most likely
  a station's marker for a missing value.
- A level that jumps isn't refused, and a last line that was cut short counts if it can be read.
- A time needs `Z` or an offset. One that repeats or goes back is refused, and fractions of a second
  are dropped. Blank lines and lines that start with `#` are skipped in the two records. So is a line
  with a valid time and no value, even if it's out of order.
- Interpolation is a straight line, so hourly levels shave up to about 3% of the tide's amplitude off
  high and low water. A gap option can be at most 24 hours.
- A year is 365.25 days. Yearly hot minutes are rounded up, and workable minutes down.
- The limits on time submerged and on minutes per year are for an average year of the record. Only
  those on the worst year, the hot spell and the wait guard against one bad summer or one long wait.
- Uneven records get a warning, and don't stop a plan. One names each month that has under three
  quarters of the best month's coverage. Another does the same for the hours of the day, in UTC.
  Holes that follow the heat or the tide may pass unwarned.
- Still water and still air count measured and interpolated minutes alike, and a hole in their own
  record or a different value ends them. Each stretch gets one line, with its value and its first and
  last minutes in UTC. The water's come first and then the air's, each in order of time, before the
  other warnings.
- Warnings go to standard error, and change neither the figures nor the exit code. A run that's
  refused prints only its error.
- Short low tides count in the workable minutes, even if they're too short for a visit. Both can be
  on any day of the week.
- A run that the records' start, their end or a hole cuts short is only a visit if what's left is long
  enough. A wait is 0.0 days if every counted minute is in a visit. Days are printed without commas.
- `heights` goes from the lowest water to the highest in steps of 0.10 m, unless it's told otherwise.
  It knows no ground, so its workable minutes and its waits ignore the wading depth.
- Ages and limits include both their ends. Targets' ages can't overlap, every batch needs a target,
  and no limit may be blank. For no limit on an average, write 0, 100 or 525960. For no limit on the
  worst year, the hot spell or the wait, write `none`, in lower case. Those three have no upper bound.
- `plan` shows the worst year, the hot spell and the wait if the targets have a column for any of
  them, even if it says `none` in every row.
- A batch keeps its age's target for the whole plan, even if it's a month from the next range.
- A batch may be split between plots. When there isn't room for every batch, the one that's listed
  later gives way.
- A plot or a batch has at most a billion bags, and only a plot may have none.
- In the farm's three files, columns may be in any order. A limit's name in upper case is an unknown
  column, and only the first unknown one is named. A row can be at most 1 MiB. A CR by itself in a
  quoted cell counts as running onto another line.
- Of equally good notches on a plot, the lowest is used, however far down it is. Of batches with the
  same target, the earlier get the better plots. Nothing tries to keep a batch on one plot.
- A plot's conflicts are those of its notches: its highest table is its top notch, and the heights
  that two limits need are notches. Conflicts "on any plot" are to the centimetre, whatever the step.
- Pairs of limits that conflict go by the limit that needs a lower table, and then by the other. The
  limits on the worst cases follow those on averages.
- The room that's reported for a batch is what the earlier batches left. Later ones may then take it.
