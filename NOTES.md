# Notes

## Rules that must always hold
1. A row's minute counts, worst year, hot spell and wait are exactly what I'd get by checking each
   minute against that row's height, from a pipe or a file, on any number of cores.
2. Raising a table never increases its time underwater, never lowers its worst year or its hot spell,
   and never lengthens its wait.
3. No plot receives more bags than it holds.
4. Every batch that's assigned meets all its limits, with its legs on one of its plot's notches:
   `min_legs_m`, and each whole `--leg-step` above that, as far as `max_legs_m`. Limits come before
   rounding, so a plot where no notch meets them all doesn't suit the batch.
5. No bag goes missing: every batch that I list is placed in full, or I'm told that it wasn't, or the
   run is refused.
6. A batch is only turned away if it really can't fit, and every conflict that I'm shown is real.
7. A hole in the records is never counted as if it had been measured, and a minute that has both a
   level and a temperature is counted just once.
8. Every file that I name is read and every limit in my targets is used, or the run is refused.
9. I'm warned of every stretch of still water or still air of a day or more, just once, with its true
   ends, and of nothing shorter, from a pipe or a file, on any number of cores. I'm also warned if
   under three quarters of the minutes are counted, from the first that has a level or a temperature
   to the last that has either.

## Other rules that a user would notice
### The records
- Levels are rounded to the millimetre, and temperatures to a hundredth of a degree. A level outside
  -30 to 30 m or a temperature outside -90 to 60 °C is refused, since it's most likely a station's
  marker for a missing value.
- A time needs `Z` or an offset. One that repeats or goes back is refused, and fractions of a second
  are dropped. A leap second that's followed by midnight counts as a repeat.
- Blank lines and lines that start with `#` are skipped. So is a line with a valid time and no value,
  even if it's out of order. A last line that was cut short counts if it can be read.
- Interpolation is a straight line, so hourly levels shave up to about 3% of the tide's amplitude off
  high and low water. A gap option can be at most 24 hours.

### The farm's files
- Columns may be in any order, and a row can be at most 1 MiB.
- A cell that runs onto another line is refused, even in a header or an ignored column, since a stray
  `"` could hide a row. So is a CR by itself in a quoted cell. A ditto mark is written `""""`.
- In the targets, a heading may begin with `note` in any case, but a limit's name in upper case is an
  unknown column. Only the first unknown one is named.
- Names are the same whatever their case, the width of their spaces or the way an accent was typed.
  U+2018, U+2019 and U+02BC count as the straight apostrophe, and the invisible U+00AD, U+200B to
  U+200D, U+2060 and U+FEFF are ignored. Other names that look alike stay different. Names are printed
  as they were typed.
- Ages and limits include both their ends. Targets' ages can't overlap, and every batch needs a target.
- No limit may be blank. For no limit on an average, write 0, 100 or 525960. For no limit on a worst
  case, write `none`, in lower case. Limits on the worst cases have no upper bound.
- A plot or a batch has at most a billion bags, and only a plot may have none.

### The figures
- Table heights are whole centimetres from -30 to 30 m.
- A year is 365.25 days. Yearly hot minutes are rounded up, and workable minutes down.
- The summary's gaps are only those between the first and last counted minutes.
- The worst year is in UTC, and a part year isn't scaled up. A hot spell can cross a new year.
- A visit can be on any day of the week. A hole ends a hot spell or a run of workable minutes. A run
  that a hole or either end of the records cuts short is only a visit if what's left is long enough.
- A wait may be before the first visit or after the last, and a hole neither ends it nor adds to it.
  It's rounded up to a tenth of a day, and is 0.0 if every counted minute is in a visit. Days are
  printed without commas, and `never` meets only a limit of `none`.
- `plan` shows the worst cases if the targets have a column for any of them, even one that's all `none`.
- `heights` goes from the lowest water to the highest in steps of 0.10 m, unless it's told otherwise.
  It knows no ground, so its workable minutes and its waits ignore the wading depth.

### The warnings
- Warnings go to standard error, and change neither the figures nor the exit code. A run that's
  refused prints only its error. They come in this order: still water, still air, thin months, thin
  hours, and too few minutes counted.
- Water or air is still when 1,440 or more minutes in a row have the same rounded value, measured or
  interpolated, whatever the other record has. A hole in its own record ends a stretch. Each gets one
  line, in order of time, with its value and its first and last minutes in UTC.
- A month or an hour of the day, in UTC, is thin if it has under three quarters of the best one's
  coverage. One warning names all such months, and another all such hours.

### The plan
- A batch keeps its age's target for the whole plan, even if it's a month from the next range.
- An earlier batch may be moved to a worse plot to let a later one in.
- Plots are compared to a millionth of the time, so two that are closer count as equally good.
- Of batches with the same target, the earlier get the better plots. Nothing tries to keep a batch on
  one plot.
- Of equally good notches on a plot, the lowest is used. Plots are compared at their notches too.
- If a batch has conflicts "on any plot", just those are shown. They're to the centimetre, whatever the
  step, while a plot's highest table is its top notch.
- Pairs of limits that conflict go by the limit that needs a lower table, and then by the other. The
  limits on the worst cases follow those on averages.
- The room that's reported for a batch is what the earlier batches left. Later ones may then take it.

### The command line
- An option that takes a value is refused if it's given twice, even with the same value, in either
  form, and before or after the command.
- `--visit` is in whole minutes from 1m to 24h, and `--leg-step` in whole centimetres from 0.01 to 1.00 m.
- Losing the help exits with 3, as losing the figures does, but a lost warning doesn't.
