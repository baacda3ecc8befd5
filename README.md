# Oyster Table Heights

`oysters` helps a farmer choose a plot and a table height for each batch of oysters. A low table stays
under water for longer, so the oysters feed more and are spared the heat, but it leaves less time to
work on them. The program weighs these against each other, minute by minute, over years of water
levels and air temperatures. When a batch won't fit, it says which requirements conflict.

## Plan the example farm

These commands build the program, make up ten years of records like Brest's, and plan the farm in
example/. Run them in this folder.

    stet build -o oysters
    python3 example/make_records.py
    records='--water water.csv --air air.csv --latitude 48.39 --longitude -4.49'
    farm='--plots example/plots.csv --batches example/batches.csv'
    ./oysters plan $records $farm --targets example/targets.csv

The plan gives each batch its plot and the length of its legs, and explains the one that's left over:

    Counted 5,254,474 minutes from 2001-01-01 to 2010-12-31, leaving out 4,347 in gaps.

    batch          plot       bags  height_m  legs_m  submerged_pct  hot_min_per_year  work_min_per_year
    spat-26        Penfoul    1400      2.67    0.77           77.9               675              53033
    half-grown-25  Penfoul     600      2.32    0.42           85.0               488              34806
    half-grown-25  Le Chenal  1000      1.90    0.80           92.0               281              17390
    market-24      Ar Roc'h   1300      3.70    1.00           57.3              1200             104649

    plot       bags  holds
    Le Chenal  1000   1200
    Penfoul    2000   2000
    Ar Roc'h   1300   1500
    La Grève      0    800

    Placed 3 of 4 batches.

    Not placed: late-spat-26 (900 bags, 3 months old)
      There's room for 200 of its bags.
      It competes with earlier batches, which need 3,000: spat-26, half-grown-25.
      The plots that suit it or them hold 3,200: Le Chenal, Penfoul.
      On Le Chenal: it needs at most 90.0% submerged, but the highest table gets 92.0%.
      On Le Chenal: it needs at least 35,000 workable min/year, but the highest table gets 17,390.
      On Ar Roc'h: it needs at least 70.0% submerged, but the lowest table gets 68.7%.
      On Ar Roc'h: it needs at most 800 hot min/year, but the lowest table gets 893.
      On La Grève: it needs at least 70.0% submerged, but the lowest table gets 50.6%.
      On La Grève: it needs at most 800 hot min/year, but the lowest table gets 1,407.

A table is **submerged** when the water is above its top. It's **hot** when it's dry and the air is at
least 28 °C (`--hot`). It's **workable** from sunrise to sunset, however briefly, while the water is at
least 0.10 m below its top (`--clearance`) and at most 0.80 m deep on the plot (`--wade`). These
figures, and the limits on them, are for an average year.

Each batch is accepted in turn if all its bags fit beside the earlier ones, which may move. It can be
split between plots, and one plot can have tables at several heights. The accepted bags go as near to
their ideal time submerged as they can, in total.

The exit code is 0 on success, 1 if a batch wasn't placed, 2 for bad input and 3 if output was lost.

## Plan your own farm

Give your farm's latitude and longitude, and five CSV files in UTF-8, each with a header. Semicolons
with decimal commas work too. Water and ground have to be measured from the same datum.

| Option | What the file holds | Columns |
|-|-|-|
| `--water` | It has levels in order of time, as in `2024-07-01T14:30:00Z,4.217`. | `time,level_m` |
| `--air` | It has temperatures, likewise. | `time,air_c` |
| `--plots` | It lists the plots. A table's height is the ground plus its legs. | `plot,ground_m,min_legs_m,max_legs_m,bags` |
| `--targets` | It gives the limits for each range of ages. | `from_months,to_months,min_submerged_pct,ideal_submerged_pct,max_submerged_pct,max_hot_min_per_year,min_work_min_per_year` |
| `--batches` | It lists the batches, with the most important first. | `batch,age_months,bags` |

Leave a missing level or temperature empty. Readings are interpolated across up to an hour for water
(`--water-gap`) and three for air (`--air-gap`), and a minute only counts if both are known.

Extra columns in the plots and the batches are ignored. In the targets they're refused, since one may
be a misspelt limit, unless the heading is blank or begins with `note`. A plot or a batch that's listed
twice is refused too.

Each option takes one file. Join yearly files in order of time, like this, if they have the same
separator and each starts with its header:

    awk 'NR == 1 || FNR > 1' 2001.csv 2002.csv 2003.csv > water.csv

### Compare heights, and see the worst summer

To choose your limits, see what each height gets. Averages hide one bad summer, so `--worst` adds three
columns to either command.

    ./oysters heights $records --from 2 --to 3 --step 0.5 --worst

It prints:

    Counted 5,254,474 minutes from 2001-01-01 to 2010-12-31, leaving out 4,347 in gaps.

    height_m  submerged_min  hot_dry_min  workable_min  submerged_pct  hot_min_per_year  work_min_per_year  worst_year_hot_min  hot_spell_min  wait_days
        2.00        4754853         3314        211330           90.5               332              21153                 953            201       23.8
        2.50        4281258         5799        437798           81.5               581              43822                1533            237        9.8
        3.00        3726444         8436        717849           70.9               845              71854                2204            275        6.8

The **worst year** is the most hot minutes in one calendar year, and the **hot spell** is the most in a
row. The **wait** is the longest time without a visit, which is an hour of workable minutes in a row
(`--visit`). It's `never` if there's no visit at all.

To limit these, give the targets any of the columns `max_worst_year_hot_min`, `max_hot_spell_min` and
`max_wait_days`, with `none` in a row that has no limit. With these targets, spat-26 goes 20 cm lower,
and half-grown-25 no longer fits:

    ./oysters plan $records $farm --targets example/worst_targets.csv

### Set legs in notches

Legs are set to the centimetre, unless `--leg-step` gives the distance between their notches, which
start at each plot's `min_legs_m`. Here Penfoul's legs of 0.77 and 0.42 m become 0.80 and 0.40:

    ./oysters plan $records $farm --targets example/targets.csv --leg-step 0.10

A notch that would break a limit is passed over, even if it's nearer the ideal, so a longer step can
place fewer batches. The conflicts on a plot then speak of its notches.

## What can mislead you

A plan is only as good as its records, so a batch can meet a limit in them and break it on the shore.
You're warned if the water or the air stays the same for a day or more, if some months or hours have
far fewer minutes than the others, or if under three quarters of the records' span is counted. The plan
is still made, from the same minutes. The warning about months also comes when whole months are covered
unevenly, as in thirteen months with no hole.

These may get no warning:
- A hole in the records can hide a hot spell, a hot summer or a visit. A thermometer that drops out from
  28 °C makes every table look safe, and a gauge that dries out at low water leads to tables that are
  too high.
- A level that jumps, a marker such as 0.000 or a thermometer that sticks is counted as real, with no
  warning if it lasts under a day.
- Hourly levels can understate a low table's heat and work by about 10%, and air at every third hour
  shaves the worst year.
- `#` doesn't take out a plot or a batch, but becomes part of its name.
- Before an empty extra column, `1,400` can be read as one bag, so write `1400`.

NOTES.md has the finer rules.

## What's proved and what's only tested

The proofs cover each stage by itself. They speak only of the minutes that were counted, take the sun
and the calendar as given, and stop before printing.

**These are proved for every input:**
- Just the minutes with both a level and a temperature are counted, and none in a hole.
- At every height, the three counts, the worst year, the hot spell and the wait are exactly those of a
  plain version that checks each minute.
- Raising a table never increases its time underwater, never lowers its worst year or its hot spell,
  and never lengthens its wait.
- Every assigned batch meets all its limits on one of its plot's notches, and no other notch there that
  meets them is nearer its ideal.
- A plot is only ruled out if none of its notches meets the limits. Every limit or pair of limits
  that's to blame is then found, and each is a real conflict.
- Every day or more of still water or still air is found just once, with its true ends, so long as no
  minute is given two values.

**These are checked on every run,** by checks that are proved to miss nothing. If one failed, the
program would stop with exit code 101 before it printed a result. That they never fail is only tested.
- No minute is counted twice, and the worst cases are found in order of time.
- No plot receives more bags than it holds.
- Each batch is placed in full or turned away, and it's only turned away if it can't fit beside the
  earlier accepted batches, however those are moved.

**The rest is only tested:**
- Tests cover reading the files and the options, giving each batch its age's target, and passing all
  of that from one stage to the next.
- They compare sunrise and sunset with an almanac and with other formulas.
- They check that the plan is the nearest to the ideals, and that the room it reports can really be had,
  by trying every way on small farms and against a network-flow library on larger ones.
- They cover all that's printed, including a row's legs and figures, which conflicts are listed, the
  warnings about months, hours and unused minutes, and the exit codes.
- They compare the built program with a separate count in Python, on up to twenty years of records.

## For programmers

src/main.stet is the command. A plan goes through these files in src/:

| Stage | Where to start |
|-|-|
| Read the farm | farm_files.stet has the sheets' rules, and sheets.stet reads their CSV. |
| Count the minutes | record.stet lines up the records, and tally.stet counts them with vector code. |
| Warn | warnings.stet has every warning, in order. |
| Choose heights | search.stet finds the best notch, with notches.stet and limits.stet. |
| Share out the plots | plan.stet calls allocation.stet, and checks its answer. |
| Print | report.stet has the tables, and explain.stet the batches that are turned away. |

The plain versions in src/plain*.stet and test/plain.py have to stay apart from the code that they
check. A module's tests are beside it, src/end_to_end/ tests the whole command by subject, and the
scripts in test/ run the built program. To check a change, run `stet prove --thorough` and then
`stet test --thorough --scripts`.

On four cores, thirty years of levels at every minute take well under a tenth of a second once the
system has cached them, and `STET_CORES` can say to use fewer. The worst cases need the minutes in
order, so they use one core, for about 0.7 s. Water from a pipe is read on one core too, and kept in
memory at about 2 MB a year. `python3 bench/season.py FOLDER ROUNDS PROGRAM...` times builds on a large
farm, and checks that they print the same.
