# Oyster Table Heights

`oysters` tallies years of water levels against trestle heights. For each height it counts the
minutes submerged (feeding), dry in hot air, and workable in daylight. It then assigns batches to
plots and heights, and says which requirements conflict when one won't fit.

## Try it

This builds the program, makes up ten years of records like Brest's, and plans the example farm.

    stet build -o oysters
    python3 example/make_records.py
    records='--water water.csv --air air.csv --latitude 48.39 --longitude -4.49'
    ./oysters heights $records --from 2 --to 3 --step 0.5
    ./oysters plan $records --plots example/plots.csv --targets example/targets.csv --batches example/batches.csv

`heights` prints:

    Counted 5,254,474 minutes from 2001-01-01 to 2010-12-31, leaving out 4,347 in gaps.

    height_m  submerged_min  hot_dry_min  workable_min  submerged_pct  hot_min_per_year  work_min_per_year
        2.00        4754853         3314        211330           90.5               332              21153
        2.50        4281258         5799        437798           81.5               581              43822
        3.00        3726444         8436        717849           70.9               845              71854

`plan` prints:

    Counted 5,254,474 minutes from 2001-01-01 to 2010-12-31, leaving out 4,347 in gaps.

    batch          plot       bags  height_m  legs_m  submerged_pct  hot_min_per_year  work_min_per_year
    spat-26        Penfoul    1400      2.67    0.77           77.9               675              53033
    half-grown-25  Penfoul     600      2.32    0.42           85.0               488              34806
    half-grown-25  Le Chenal  1000      1.90    0.80           92.0               281              17390
    market-24      Ar Roc'h   1300      3.70    1.00           57.3              1200             104649

    plot       bags  holds
    Le Chenal  1000   1200
    Penfoul    2000   2000
    Ar Roc'h   1300   1500
    La Grève      0    800

    Placed 3 of 4 batches.

    Not placed: late-spat-26 (900 bags, 3 months old)
      There's room for 200 of its bags.
      It competes with earlier batches, which need 3,000: spat-26, half-grown-25.
      The plots that suit it or them hold 3,200: Le Chenal, Penfoul.
      On Le Chenal: it needs at most 90.0% submerged, but the highest table gets 92.0%.
      On Le Chenal: it needs at least 35,000 workable min/year, but the highest table gets 17,390.
      On Ar Roc'h: it needs at least 70.0% submerged, but the lowest table gets 68.7%.
      On Ar Roc'h: it needs at most 800 hot min/year, but the lowest table gets 893.
      On La Grève: it needs at least 70.0% submerged, but the lowest table gets 50.6%.
      On La Grève: it needs at most 800 hot min/year, but the lowest table gets 1,407.

The exit code is 0 on success, 1 if a batch wasn't placed, 2 for bad input and 3 if output was lost.

## The files

All are CSV in UTF-8, with a header. Semicolons with decimal commas work too. Water and ground have
to be measured from the same datum.

| Option | Columns |
|-|-|
| `--water` | `time,level_m`, in order of time, as in `2024-07-01T14:30:00Z,4.217` |
| `--air` | `time,air_c`, likewise. In both, leave a missing value empty |
| `--plots` | `plot,ground_m,min_legs_m,max_legs_m,bags`. A table's height is the ground plus its legs |
| `--targets` | `from_months,to_months,min_submerged_pct,ideal_submerged_pct,max_submerged_pct,max_hot_min_per_year,min_work_min_per_year` |
| `--batches` | `batch,age_months,bags`, with the most important first |

## How it counts and plans

- Readings are interpolated to each minute, across up to an hour for water (`--water-gap`) and three
  for air (`--air-gap`). A minute only counts if both are known. Yearly figures are averages over
  those minutes, and there's a warning if some months are poorly covered.
- A table is **submerged** when the water is above its top, and **hot and dry** when it isn't and the
  air is at least 28 °C (`--hot`). It's **workable** from sunrise to sunset while the water is at
  least 0.10 m below its top (`--clearance`). In a plan, the water on the plot also has to be at most
  0.80 m deep (`--wade`).
- Each batch is accepted in turn if all its bags fit beside the earlier ones, which may move. It can
  be split between plots, and one plot can have tables at several heights. The accepted bags go as
  near to their ideal time submerged as they can, in total.

## Speed

Vector code checks and reads lines that are a minute apart, and finds each minute's lowest dry
height. A running total then gives every centimetre at once. A large file is read on every core,
unless `STET_CORES` says to use fewer.

On four cores, thirty years of levels at every minute (426 MB, already in the system's cache) take
under 20 ms and 5 MB. Over half of that time is the system's, to hand over the bytes. Planning 2,000
batches on 500 plots adds about 4 ms, and 10,000 on 2,000 adds 20, plus the time to write the output.
Lines with quotes or extra decimals take a few times longer. Water that comes from a pipe is read on
one core and kept in memory, at about 2 MB a year.

`python3 bench/season.py FOLDER ROUNDS PROGRAM...` times builds on such a load, and checks that they
print the same.

## What's proved and what's tested

**Proved,** taking the minute counts as given:
- Raising a table never increases its counted time underwater.
- Every assigned batch meets all four of its limits, with no rounding, at a height that its plot allows.
- A plot is only ruled out for a target if none of its heights meets the limits. Otherwise no height
  there that meets them is nearer the ideal than the one that's found.
- A limit that's found to be out of reach is met at no height there. Two that are found to clash are
  only met on opposite sides of the heights that are named.

**Checked on every run,** by checks that are proved right, before a plan is printed:
- No plot receives more bags than it holds.
- Each batch is placed in full, or else has no bags placed and is listed as turned away.

**Only tested:**
- The minute counts match a plain version exactly, on generated minutes. Submerged and hot minutes
  also match a separate count of twenty years of files, and of three at every minute, at every centimetre.
- The fast ways to read a file, and reading it in pieces, give the same minutes or the same first
  mistake as reading it a line at a time.
- A batch is only turned away if it can't fit, the batches and plots that are blamed are the right
  ones, and the plan is the nearest to the ideals. These are compared with trying every way on small
  farms, and with a general network-flow library on larger ones.
- A plot that's ruled out always has a conflict to show.
- Reading the files, interpolation, gaps, sunrise and sunset, the wading depth, and the printed text.
