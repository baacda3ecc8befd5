# Oyster Table Heights

`oysters` tallies years of water levels against trestle heights. For each height it counts the
minutes submerged (feeding), dry in hot air, and workable in daylight, and can find the worst year,
hot spell and wait. It then assigns batches to plots and heights, and says which requirements conflict
when one won't fit.

## Try it

This builds the program, makes up ten years of records like Brest's, and plans the example farm.

    stet build -o oysters
    python3 example/make_records.py
    records='--water water.csv --air air.csv --latitude 48.39 --longitude -4.49'
    ./oysters heights $records --from 2 --to 3 --step 0.5
    ./oysters plan $records --plots example/plots.csv --targets example/targets.csv --batches example/batches.csv

`heights` prints:

    Counted 5,254,474 minutes from 2001-01-01 to 2010-12-31, leaving out 4,347 in gaps.

    height_m  submerged_min  hot_dry_min  workable_min  submerged_pct  hot_min_per_year  work_min_per_year
        2.00        4754853         3314        211330           90.5               332              21153
        2.50        4281258         5799        437798           81.5               581              43822
        3.00        3726444         8436        717849           70.9               845              71854

`plan` prints:

    Counted 5,254,474 minutes from 2001-01-01 to 2010-12-31, leaving out 4,347 in gaps.

    batch          plot       bags  height_m  legs_m  submerged_pct  hot_min_per_year  work_min_per_year
    spat-26        Penfoul    1400      2.67    0.77           77.9               675              53033
    half-grown-25  Penfoul     600      2.32    0.42           85.0               488              34806
    half-grown-25  Le Chenal  1000      1.90    0.80           92.0               281              17390
    market-24      Ar Roc'h   1300      3.70    1.00           57.3              1200             104649

    plot       bags  holds
    Le Chenal  1000   1200
    Penfoul    2000   2000
    Ar Roc'h   1300   1500
    La Grève      0    800

    Placed 3 of 4 batches.

    Not placed: late-spat-26 (900 bags, 3 months old)
      There's room for 200 of its bags.
      It competes with earlier batches, which need 3,000: spat-26, half-grown-25.
      The plots that suit it or them hold 3,200: Le Chenal, Penfoul.
      On Le Chenal: it needs at most 90.0% submerged, but the highest table gets 92.0%.
      On Le Chenal: it needs at least 35,000 workable min/year, but the highest table gets 17,390.
      On Ar Roc'h: it needs at least 70.0% submerged, but the lowest table gets 68.7%.
      On Ar Roc'h: it needs at most 800 hot min/year, but the lowest table gets 893.
      On La Grève: it needs at least 70.0% submerged, but the lowest table gets 50.6%.
      On La Grève: it needs at most 800 hot min/year, but the lowest table gets 1,407.

The exit code is 0 on success, 1 if a batch wasn't placed, 2 for bad input and 3 if output was lost,
even if that was just the help.

## The worst summer and the longest wait

Averages hide one bad summer. With `--worst`, both commands add three columns:

    ./oysters heights $records --from 2 --to 3 --step 0.5 --worst

    height_m  ...  hot_min_per_year  work_min_per_year  worst_year_hot_min  hot_spell_min  wait_days
        2.00  ...               332              21153                 953            201       23.8
        2.50  ...               581              43822                1533            237        9.8
        3.00  ...               845              71854                2204            275        6.8

- `worst_year_hot_min` is the most hot dry minutes in one calendar year, in UTC. A part year isn't
  scaled up.
- `hot_spell_min` is the most hot dry minutes in a row, even across a new year.
- `wait_days` is the longest wait between two visits, before the first or after the last. A visit is
  a run of workable minutes that lasts at least an hour (`--visit`, in whole minutes from 1m to 24h).
  The wait is rounded up to a tenth of a day, and is `never` if there's no visit at all.

**A hole in the records can hide a spell, a hot summer or a visit.** It ends a spell or a run of
workable minutes, and its own heat isn't counted, so both heat figures may be too low. It neither
ends a wait nor adds to it, so the real wait may have been shorter or longer.

To limit these, give the targets any of the columns `max_worst_year_hot_min`, `max_hot_spell_min` and
`max_wait_days`, with `none` in a row that has no limit. `plan` then shows all three figures. A figure
that equals its limit meets it, and `never` meets only `none`. This allows spat 1,500 minutes in a
year and 240 in a spell, and half-grown oysters a wait of 16 days:

    ./oysters plan $records --plots example/plots.csv --targets example/worst_targets.csv --batches example/batches.csv

Now spat-26 goes 20 cm lower, and Le Chenal no longer suits half-grown-25:

    batch      plot      bags  height_m  ...  worst_year_hot_min  hot_spell_min  wait_days
    spat-26    Penfoul   1400      2.47  ...                1487            234        9.9
    market-24  Ar Roc'h  1300      3.70  ...                2805            334        2.7
    ...
    Not placed: half-grown-25 (1,600 bags, 18 months old)
      There's room for 600 of its bags.
      It competes with earlier batches, which need 1,400: spat-26.
      The plots that suit it or them hold 2,000: Penfoul.
      On Le Chenal: it needs at most 16.0 days between visits, but the highest table gets 24.8.
      ...

## Legs that adjust in notches

`plan` sets legs to the centimetre, unless `--leg-step` gives the distance between their notches, in
whole centimetres from 0.01 to 1.00 m. A plot's notches are its `min_legs_m` and each whole step above
that, as far as its `max_legs_m`.

    ./oysters plan $records --plots example/plots.csv --targets example/targets.csv --batches example/batches.csv --leg-step 0.10

Penfoul's legs of 0.77 and 0.42 m become 0.80 and 0.40, and every figure is for the rounded height:

    batch          plot       bags  height_m  legs_m  submerged_pct  hot_min_per_year  work_min_per_year
    spat-26        Penfoul    1400      2.70    0.80           77.3               689              54745
    half-grown-25  Penfoul     600      2.30    0.40           85.4               478              33884
    ...

A batch gets the notch whose time submerged is nearest its ideal, or the lowest of those that are as
near. Plots are compared at their notches too.

**Rounding never breaks a limit.** A notch that would is passed over, even if it's nearer the ideal.
With example/worst_targets.csv, spat-26 goes down from 2.47 to 2.40 m, since 2.50 would be too hot. If
no notch on a plot meets every limit, the batch goes elsewhere or is turned away, so a longer step can
place fewer batches. A plot's conflicts are then about its notches. Its highest table is its top notch,
and a line like this one means that only heights between two notches would do:

    On Penfoul: at least 77.5% submerged needs 2.60 m or lower, but at most 79.0% submerged needs 2.70 m or higher.

## The files

All are CSV in UTF-8, with a header. Semicolons with decimal commas work too. Water and ground have
to be measured from the same datum.

| Option | Columns |
|-|-|
| `--water` | `time,level_m`, in order of time, as in `2024-07-01T14:30:00Z,4.217` |
| `--air` | `time,air_c`, likewise. In both, leave a missing value empty |
| `--plots` | `plot,ground_m,min_legs_m,max_legs_m,bags`. A table's height is the ground plus its legs |
| `--targets` | `from_months,to_months,min_submerged_pct,ideal_submerged_pct,max_submerged_pct,max_hot_min_per_year,min_work_min_per_year`, and any of `max_worst_year_hot_min,max_hot_spell_min,max_wait_days` |
| `--batches` | `batch,age_months,bags`, with the most important first |

Extra columns in the plots and the batches are ignored. In the targets, any unknown column is refused,
since it may be meant as a limit. Only one whose heading is blank or begins with `note`, in any case,
is ignored there, whatever it holds.

In those three files, a cell that runs onto another line is refused, even in a header or an ignored
column, since a stray `"` could hide a row. Quoted cells within one line are fine, so a ditto mark is
written `""""`, as a spreadsheet saves it.

A plot or a batch that's listed twice is refused. Names are the same whatever their case, the width of
their spaces or the way an accent was typed. U+2018, U+2019 and U+02BC count as the straight apostrophe,
so `Ar Roc’h` is `Ar Roc'h`, and the invisible U+00AD, U+200B to U+200D, U+2060 and U+FEFF are ignored.
**Other names that look alike stay different,** such as `Ar Roc´h`, or one with a zero for an O. Names
are printed as they were typed.

Each option takes one file or value, and is refused if it's given twice. To join yearly files into
one, name them in order of time, and keep just the first one's header:

    awk 'NR == 1 || FNR > 1' 2001.csv 2002.csv 2003.csv > water.csv

They need the same separator, and each needs its header on its first line.

## How it counts and plans

- Readings are interpolated to each minute, across up to an hour for water (`--water-gap`) and three
  for air (`--air-gap`). A minute only counts if both are known. Yearly figures are averages over
  those minutes, and there's a warning if some months or hours of the day have far fewer than the
  others. Holes that follow the heat or the tide may pass unwarned: a thermometer that drops out from
  28 °C can make every table look safe from the heat.
- Take the span from the first minute that has a level or a temperature to the last that has either.
  If under three quarters of its minutes count, whatever the reason, the last warning says how many
  do, since the figures may miss the worst heat. Ten years of water with one of air get it, but eight
  of air don't, even if the other two were the hottest. The summary's gaps are only those between the
  first and last counted minutes.
- The water is **still** when it has the same level, to the millimetre, at 1,440 or more minutes in a
  row, whether or not they have a temperature. Each such stretch gets a warning, since the gauge may
  have failed, but it's still counted. So if your gauge writes a marker such as 0.000 or -9.999, leave
  those values empty. Markers that last less than a day are counted as levels, unannounced.
- The air is **still** likewise, when it has the same temperature, to the hundredth, at 1,440 or more
  minutes in a row, whether or not they have a level. A hole in the air ends a stretch. Each gets a
  warning, since the thermometer may have failed, and is still counted. Air that sticks for under a
  day gets no warning, even if it does so every afternoon.
- A table is **submerged** when the water is above its top, and **hot and dry** when it isn't and the
  air is at least 28 °C (`--hot`). It's **workable** from sunrise to sunset while the water is at
  least 0.10 m below its top (`--clearance`). In a plan, the water on the plot also has to be at most
  0.80 m deep (`--wade`).
- Each batch is accepted in turn if all its bags fit beside the earlier ones, which may move. It can
  be split between plots, and one plot can have tables at several heights. The accepted bags go as
  near to their ideal time submerged as they can, in total.

## What can mislead you

- Hourly levels can understate a low table's heat and work by about 10%, and air at every third hour
  shaves the worst year.
- A gauge that dries out at low water leads to tables that are too high.
- The warning about months also comes when whole months are covered unevenly, as in thirteen months
  with no hole.
- `#` doesn't take out a plot or a batch, but becomes part of its name.
- Write no comma in a number of bags. Before an empty extra column, `1,400` can be read as one bag.

## Speed

Vector code checks and reads lines that are a minute apart, and finds each minute's lowest dry
height. A running total then gives every centimetre at once. A large file is read on every core,
unless `STET_CORES` says to use fewer.

On four cores, thirty years of levels at every minute (426 MB, already in the system's cache) take
under 20 ms and 5 MB. Over half of that time is the system's, to hand over the bytes. Planning 2,000
batches on 500 plots adds about 4 ms, and 10,000 on 2,000 adds 20, plus the time to write the output.
Lines with quotes or extra decimals take a few times longer. Water that comes from a pipe is read on
one core and kept in memory, at about 2 MB a year.

The worst cases need the minutes in order, so for those the water is read on one core, and a file
still isn't kept in memory. Thirty years then take about 0.6 s, even on 500 plots. Levels that jump
about in constant heat take 0.9 s, and lines with quotes or extra decimals 1.7 s.

`python3 bench/season.py FOLDER ROUNDS PROGRAM...` times builds on such a load, and checks that they
print the same.

## What's proved and what's tested

The proofs compare the program with a plain version that checks each minute against each height. It's
in src/plain.stet, src/plain_series.stet and src/plain_worst.stet.

Three gaps apply to all the proofs and checks below:
- They cover each stage by itself. Reading the files and the options, and passing them from one stage
  to the next, is only tested.
- They stop before printing. Working out what's printed from the proved counts and plan is only
  tested. That includes a row's legs and figures, the totals of bags, and which conflicts and earlier
  batches are listed.
- They speak only of the minutes that were counted. A hole or a faulty gauge or thermometer can skew
  any figure, so a batch can meet a limit in the records and break it on the shore.

**Proved of the counting,** taking sunrise, sunset and the calendar as given:
- Each minute at a reading, or between two that are close enough, gets one value, on the straight line
  between them. A minute in a hole gets none. The same holds where two parts of a file meet.
- The minutes that are counted are just those with both a level and a temperature, each with its own
  level, heat and light. The summary and the warnings about months and hours use those same minutes.
- At every height, the submerged, hot dry and workable counts are exactly the plain version's, with
  the clearance and any wading depth.
- So are the worst year, the hot spell and the wait. No hot spell or wait in the counted minutes is
  longer than its figure.
- Raising a table never increases its time underwater, never lowers its worst year or its hot spell,
  and never lengthens its wait.
- Every stretch of still water or still air is found just once, in order of time and with its true
  ends, and nothing shorter than a day is. That holds on any number of cores, so long as no minute is
  given two levels or two temperatures.
- The span that the counted minutes are compared with goes from the first minute that has a level or
  a temperature to the last that has either. The comparison itself is only tested.

**Proved of the planning:**
- Every assigned batch is on one of its plot's notches, and meets all its limits there, with no
  rounding. For time submerged and minutes per year, it's the average that meets the limit, and one
  year may not.
- Of the plot's notches that meet those limits, the batch gets the one that's nearest its ideal, or the
  lowest of those that are as near. That it gets the best plot is only tested.
- A plot is only ruled out for a batch if none of its notches meets the limits.
- A plot has a conflict just when it's ruled out, and every limit or pair of limits that's to blame is
  found. Not all are printed: if a batch has conflicts "on any plot", just those are shown.
- When a limit is out of reach, no notch on the plot meets it. The figure that's given is the best that
  any notch gets, rounded against the limit, and "no visit" means that none gets one.
- When two limits clash, one is met just at the notches up to the first height that's named, and the
  other just at those from the second height up.

**Checked on every run,** by checks that are proved to miss nothing. If one failed, the program would
stop with exit code 101 before it printed a result. That they never fail is only tested.
- No minute is counted twice, however the files were shared between the cores.
- The worst cases are found from all the counted minutes, in order of time.
- No plot receives more bags than it holds.
- Each batch is placed in full, or else has no bags placed and is listed once as turned away.
- A batch is only turned away if it can't fit beside the earlier accepted batches. However those were
  moved among the plots and notches that suit them, it would have no more room than is reported.
- That batch and the earlier ones that it competes with can only use the plots that are named. Its room
  is what those plots hold, less what those batches need.

**Only tested:**
- Parsing the files, cutting them into pieces, and passing the pieces and the options from one stage
  to the next. The fast ways to read a file, and reading it in pieces, give the same minutes or the
  same first mistake as reading it a line at a time.
- Reading every line of the farm's files as a row, or refusing the first whose cell runs on.
- Giving each batch the target for its age, and refusing a plot or a batch that's listed twice.
- Reading the limits on the worst cases, and refusing one that's blank or negative, or an unknown
  column in the targets.
- Reading `--leg-step` and giving it to each plot, and printing the figures of each row's own height.
- Refusing an option that's given twice, and the exit code for lost output.
- Which months and hours are warned of, when too few minutes are said to count, and which heights
  get a row.
- The warnings of still water and still air, against a look at every minute, from a pipe and from a
  file on one core or several.
- Sunrise and sunset, against an almanac and against other formulas.
- All the room that's reported can really be had, no bystander is blamed, and the plan is the nearest
  to the ideals. These are compared with trying every way on small farms, and with a general
  network-flow library on larger ones.
- The printed text, including the order of conflicts, and when wading is named as the cause of one.
- The whole program, against a separate count in test/plain.py. Every figure in the rows of `heights`
  matches at every centimetre up to 9 m, on twenty years of files, on three at every minute, and on
  two that are full of holes. That count uses the same formulas for the sun, and checks them against
  NOAA's to a minute. A plan of 2,000 batches is checked against it too, for its heights, figures
  and refusals, at steps of 1, 10 and 25 cm.
- The printed worst cases, against a look at every minute in test/worst.py, from a pipe and from a
  file on one core or several. So are the figures and the conflicts in a plan with 300 sets of limits,
  at steps of 1, 8 and 20 cm.
