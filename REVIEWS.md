# Reviews

## 2027-01-07, of commit 7e71b94
**I found no bug.**

### What I tried
- 240 random pairs of records against a separate count of every minute, which shares only the sun's
  formulas. They mixed offsets, spacings, quotes, decimal commas, negative levels, holes, still water
  and long comments. Each was read from a file and a pipe, with and without `--worst`.
- Up to eight random farms on each, with limits that are met exactly, up to 70 targets and steps from
  1 cm to 1 m, against trying every notch and a separate flow solver. The heights, figures, refusals,
  room and total distance from the ideals all agreed.
- Odd sheets and options: byte-order marks, stray quotes, thousands separators, names that look alike,
  the largest numbers, the poles, and the years 0 and 9999.
- Files that are doubled, swapped, linked or cut short, or are truncated, replaced or added to while
  they're read, and the program's output as its input.
- Thirty years at every minute (0.6 s with `--worst`), 10,000 batches on 2,000 plots with 120 targets
  (1.8 s), and 2,000 targets on 500 plots (2.2 s).

### For the owner to decide
None of these breaks a written rule, but each could hurt. They use the example farm and its ten years
of records, and the worst come first. **The first six get no warning.**

1. **A failed thermometer makes every table look safe.** With the air at `0.0` from June to September,
   or left empty from 28 °C up, there are no hot minutes at all. With example/worst_targets.csv, spat-26
   then goes at 2.67 m, where its worst year is really 1,824 minutes against a limit of 1,500. README.md
   names the empty values, but not the stuck thermometer. Should still air be warned of, as water is?
2. **Sparse readings pass the limits on the worst heat.** With a level every 70 minutes, only those
   minutes count, and the summary's count of gaps is the only hint. spat-26 again goes at 2.67 m, with a
   spell of 1 minute (really 251) and a worst year of 25, beside an average year of 694. Should a plan
   with those limits warn, or refuse, when most minutes are missing?
3. **Some misspelt limits are dropped.** Head the three columns of worst_targets.csv
   `worst_year_hot_min` and `wait_days`, as the output does, and `max hot spell min`. The plan is then
   the one with no such limits. `max-wait-days` and `maximum_wait_days` are ignored too. Should the
   targets' ignored columns be named, or more of them refused?
4. **Short markers count as low tides.** With the gauge at `0.000` from 10:00 to 11:50 on three days a
   month, Le Chenal's wait falls from 24.8 to 11.0 days, and it takes 1,000 bags whose limit is 16.
   Should a level that jumps by metres be warned of?
5. **A slip in batches.csv can lose bags,** if the file is still valid CSV. Each of these exits with 0.
   - With a `note` column, ditto marks in `b,6,200,"` and `c,6,300,"` make one note of two lines. Batch c
     is never mentioned.
   - With that column, `spat,6,1,400` is one bag, with the note 400.
   - The example's file, less its last two bytes, has 90 bags for 900, and "Placed 4 of 4 batches."
6. **Hourly levels understate a low table's heat and work.** At 1.90 m they give 257 hot and 15,648
   workable minutes a year, where levels every ten minutes give 281 and 17,390. NOTES.md's 3% is of the
   tide, and these are off by about 10%.
7. **A longer step can turn away the most important batch.** With worst_targets.csv and
   `--leg-step 0.20`, spat-26 isn't placed, though it fits at 2.47 m. This is the open question in
   NOTES.md. I'd keep the rule, since the nearer notch, at 2.50 m, is too hot.
8. **Conflicts "on any plot" hide those of the plots.** With only La Grève and spat limited to 100 hot
   minutes, just two clashes between limits are shown. Relax that to 800, and only then is the plot
   said to be too high as well.
9. **The warning about months can be untrue as it's worded.** Thirteen months with no gap get "the
   records have little or nothing for February, ..., December". Those are complete, and January is
   there twice. The figures do lean towards January, but the words send the farmer looking for holes.
