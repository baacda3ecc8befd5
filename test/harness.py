"""Runs the built program on the files in the current folder. Lengths are in centimetres."""
import os
import subprocess
from pathlib import Path

EXAMPLE = Path(__file__).resolve().parent.parent / "example"
LATITUDE, LONGITUDE = 48.39, -4.49
RECORDS = f"--water water.csv --air air.csv --latitude {LATITUDE} --longitude {LONGITUDE}".split()

TARGET_COLUMNS = ["from_months", "to_months", "min_submerged_pct", "ideal_submerged_pct", "max_submerged_pct",
                  "max_hot_min_per_year", "min_work_min_per_year",
                  "max_worst_year_hot_min", "max_hot_spell_min", "max_wait_days"]


def metres(length):
    return f"{length / 100:.2f}"


def centimetres(printed):
    return round(100 * float(printed))


def run(arguments, exit_code, warnings=(), **options):
    """Checks the exit code and the warnings, and returns the output."""
    done = subprocess.run([os.environ["PROGRAM"], *arguments, *RECORDS], capture_output=True, text=True, **options)
    # A development build's runtime says so when it skips a library's slow check.
    errors = [line for line in done.stderr.splitlines() if not line.startswith("note: Testing a `require`")]
    assert (done.returncode, errors) == (exit_code, list(warnings)), (arguments, done.returncode, errors)
    return done.stdout


def check_however_read(arguments, warnings, piped="water.csv"):
    """Checks that the same is printed on any number of cores, and with one record from a pipe."""
    expected = run(arguments, 0, warnings)
    for cores in "1", "2", "3":
        assert run(arguments, 0, warnings, env={**os.environ, "STET_CORES": cores}) == expected, cores

    os.rename(piped, "readings")
    os.mkfifo(piped)
    with subprocess.Popen(["timeout", "60", "cp", "readings", piped]):
        assert run(arguments, 0, warnings) == expected
    os.replace("readings", piped)


def write_sheet(path, columns, rows):
    Path(path).write_text("".join(",".join(map(str, row)) + "\n" for row in [columns, *rows]))


def write_farm(plots, targets, batches):
    """Each row is in the order of its sheet's columns. The targets may leave out the worst cases."""
    write_sheet("plots.csv", ["plot", "ground_m", "min_legs_m", "max_legs_m", "bags"],
                [(name, *map(metres, lengths), bags) for name, *lengths, bags in plots])
    write_sheet("targets.csv", TARGET_COLUMNS[:len(targets[0])], targets)
    write_sheet("batches.csv", ["batch", "age_months", "bags"], batches)


def plan(exit_code, warnings=(), folder=".", wade=None, leg_step=None):
    """Plans the farm in this folder, and returns the output."""
    sheets = [f"--{name}={folder}/{name}.csv" for name in ("plots", "targets", "batches")]
    lengths = {"--wade": wade, "--leg-step": leg_step}
    options = [f"{name}={metres(length)}" for name, length in lengths.items() if length is not None]
    return run(["plan", *sheets, *options], exit_code, warnings)
