# Reviews

## 2027-01-07, of commit 7e71b94
**I found no bug.**

### What I tried
- 240 random pairs of records against a separate count of every minute, which shares only the sun's
  formulas. They mixed offsets, spacings, quotes, decimal commas, negative levels, holes, still water
  and long comments. Each was read from a file and a pipe, with and without `--worst`.
- Up to eight random farms on each, with limits that are met exactly, up to 70 targets and steps from
  1 cm to 1 m, against trying every notch and a separate flow solver. The heights, figures, refusals,
  room and total distance from the ideals all agreed.
- Odd sheets and options: byte-order marks, stray quotes, thousands separators, names that look alike,
  the largest numbers, the poles, and the years 0 and 9999.
- Files that are doubled, swapped, linked or cut short, or are truncated, replaced or added to while
  they're read, and the program's output as its input.
- Thirty years at every minute (0.6 s with `--worst`), 10,000 batches on 2,000 plots with 120 targets
  (1.8 s), and 2,000 targets on 500 plots (2.2 s).

### For the owner to decide
None of these breaks a written rule, but each could hurt. They use the example farm and its ten years
of records, and the worst come first. **The first six get no warning.**

1. **A failed thermometer makes every table look safe.** With the air at `0.0` from June to September,
   or left empty from 28 °C up, there are no hot minutes at all. With example/worst_targets.csv, spat-26
   then goes at 2.67 m, where its worst year is really 1,824 minutes against a limit of 1,500. README.md
   names the empty values, but not the stuck thermometer. Should still air be warned of, as water is?
2. **Sparse readings pass the limits on the worst heat.** With a level every 70 minutes, only those
   minutes count, and the summary's count of gaps is the only hint. spat-26 again goes at 2.67 m, with a
   spell of 1 minute (really 251) and a worst year of 25, beside an average year of 694. Should a plan
   with those limits warn, or refuse, when most minutes are missing?
3. **Some misspelt limits are dropped.** Head the three columns of worst_targets.csv
   `worst_year_hot_min` and `wait_days`, as the output does, and `max hot spell min`. The plan is then
   the one with no such limits. `max-wait-days` and `maximum_wait_days` are ignored too. Should the
   targets' ignored columns be named, or more of them refused?
4. **Short markers count as low tides.** With the gauge at `0.000` from 10:00 to 11:50 on three days a
   month, Le Chenal's wait falls from 24.8 to 11.0 days, and it takes 1,000 bags whose limit is 16.
   Should a level that jumps by metres be warned of?
5. **A slip in batches.csv can lose bags,** if the file is still valid CSV. Each of these exits with 0.
   - With a `note` column, ditto marks in `b,6,200,"` and `c,6,300,"` make one note of two lines. Batch c
     is never mentioned.
   - With that column, `spat,6,1,400` is one bag, with the note 400.
   - The example's file, less its last two bytes, has 90 bags for 900, and "Placed 4 of 4 batches."
6. **Hourly levels understate a low table's heat and work.** At 1.90 m they give 257 hot and 15,648
   workable minutes a year, where levels every ten minutes give 281 and 17,390. NOTES.md's 3% is of the
   tide, and these are off by about 10%.
7. **A longer step can turn away the most important batch.** With worst_targets.csv and
   `--leg-step 0.20`, spat-26 isn't placed, though it fits at 2.47 m. This is the open question in
   NOTES.md. I'd keep the rule, since the nearer notch, at 2.50 m, is too hot.
8. **Conflicts "on any plot" hide those of the plots.** With only La Grève and spat limited to 100 hot
   minutes, just two clashes between limits are shown. Relax that to 800, and only then is the plot
   said to be too high as well.
9. **The warning about months can be untrue as it's worded.** Thirteen months with no gap get "the
   records have little or nothing for February, ..., December". Those are complete, and January is
   there twice. The figures do lean towards January, but the words send the farmer looking for holes.

## 2027-01-07, a second review, of commit 145aa5c
**I found no bug.** I looked where the review above didn't, and its nine gaps still stand.

### What I tried
- 300 farms on the ten years of records, with 2 to 65 targets, many ties, up to a billion bags, and
  chains in which each batch pushes the rest along. No way of moving bags came nearer the ideals, by a
  separate search with exact distances. Adding 70 unused targets, which brings in the other solver,
  changed no plan (265 tried).
- 40 files of 120,000 levels, 1 to 60 seconds apart, in local time with three ways to write an offset,
  some across a change of the clocks. Each printed the same as its copy in UTC, on 1, 3 and 16 cores.
- 480 mistakes put about where those files are cut into pieces: repeats, overlaps, a second header, runs
  of zero bytes and a wrong year. The message and its line were always the same as from a pipe.
- A year's daylight against the sun's height at each minute, by other formulas, in 1846 and 2100, at the
  date line, in the south and in the Arctic. The totals were within 14 minutes.
- Files that are gzipped, in UTF-16 or have CR alone, ragged rows, and control codes in names. Five pipes
  at once, one pipe named twice, a slow reader, a limit on the output's size, and odd `STET_CORES`.
- 10,000 batches on 2,000 plots, with 3 to 365 targets and up to three times too many bags (at most 2.8 s).

### For the owner to decide
These use the example farm and its records, and the worst come first. The first three use
example/worst_targets.csv, where spat-26 belongs at 2.47 m, with a limit of 1,500 hot minutes in any
year. **None but the last gets a warning or an error.**

1. **A short air file discards most of the water, "leaving out 0 in gaps".** With ten years of water
   and the air of 2002 alone, spat-26 goes at 2.68 m with a worst year of 0 (really 1,833). The summary's
   dates are the only hint. Should there be a warning when much of either file isn't used, or when the
   worst year is that of just one?
2. **A gauge that dries out at low water raises the tables.** With levels under 1.50 m left empty, as
   README.md advises for missing ones, only 3% of the minutes are lost. But spat-26 goes at 2.71 m, with a
   worst year of 1,494 (really 1,877). Also 800 bags of market-24 go to La Grève. You've accepted that
   such holes may pass unwarned, and this is what it can cost.
3. **Air at every third hour shaves the heat,** though the default `--air-gap` allows it. spat-26 goes at
   2.51 m, with a worst year of 1,499 (really 1,545). With every sixth hour and `--air-gap 6h`, it's
   2.61 m and 1,418 (really over 1,700). NOTES.md only names this loss for the tide.
4. **A plot that's listed twice can be filled twice,** if the names differ by a curly apostrophe, a soft
   hyphen or a zero-width space. Add `Ar Roc’h` to the plots and `m2,32,1500` to the batches, and with
   example/targets.csv that plot gets 2,800 bags for its 1,500. Should such names count as the same?
5. **`#` doesn't take out a plot or a batch,** though it does a line of the records. `# Penfoul,1.90,...`
   is a plot called "# Penfoul", and gets 2,000 bags. Should such a row be skipped, or refused?
6. **An invisible character can drop a limit.** A zero-width space before `max_wait_days` makes it an
   extra column, and so do two byte-order marks if it comes first. Le Chenal then takes 1,000 bags, with
   a wait of 24.8 days against 16. Naming the ignored columns, as in 3 of the first review, would show it.
7. **The most important batch gets no say in which plot it has.** With example/targets.csv and the batches
   `first,18,1000` and `last,6,2000`, the first is moved from Penfoul to Le Chenal, at 92.0% for an ideal
   of 85, to let the last in. And spat-26 with 2,001 bags is turned away for one bag, while late-spat-26
   takes its room. Both follow the written rules.
8. **A lost warning doesn't exit with 3.** With a dead gauge and standard error on a full disk, the run
   prints its figures and exits with 0. Does "output was lost" include the warnings?
9. **Plots are only compared to a millionth of the time.** For an ideal of 90%, tables
   fixed at 2.09 and 1.97 m are 50,072.6 and 50,071.4 minutes off in ten years, and whichever plot is
   listed first is used. That's harmless, but README.md's "as near as they can" doesn't mention it.
10. **A leap second can get a file refused.** After `2016-12-31T23:59:60Z`, `2017-01-01T00:00:00Z` "isn't
    later than the one before it". Only a gauge that logs that very second would meet this.
