"""Times builds of the program on a cooperative's planning for a season, and compares their output.

usage: season.py FOLDER ROUNDS PROGRAM...

The first run makes up about 1 GB of records in FOLDER. The load is `heights` at every centimetre
and `plan` at four wading depths, on records in UTC and then on the same ones in French form.
"""
import hashlib
import os
import random
import statistics
import subprocess
import sys
import time
from datetime import datetime, timedelta
from pathlib import Path

EXAMPLE = Path(__file__).resolve().parent.parent / "example"
SHEETS = "--plots plots.csv --targets targets.csv --batches batches.csv"
COMMANDS = ["heights --step 0.01"] + [f"plan {SHEETS} --wade {wade}" for wade in (0.6, 0.8, 1.0, 1.2)]
LOAD = [
    f"{command} --water water{form}.csv --air air{form}.csv --latitude 48.39 --longitude -4.49".split()
    for form in ("", "-fr") for command in COMMANDS
]


def write_in_french(name):
    with open(f"{name}.csv") as lines, open(f"{name}-fr.csv", "w") as french:
        french.write(next(lines).replace(",", ";"))
        hour = local_hour = None
        for line in lines:
            if line[:13] != hour:
                hour = line[:13]
                local_hour = (datetime.fromisoformat(f"{hour}:00") + timedelta(hours=1)).isoformat()[:13]
            french.write(f"{local_hour}{line[13:19]}+01:00;{line[21:].replace('.', ',')}")


def write_farm():
    rng = random.Random(56)
    with open("plots.csv", "w") as plots:
        plots.write("plot,ground_m,min_legs_m,max_legs_m,bags\n")
        for at in range(500):
            ground, legs = rng.randint(100, 380) / 100, rng.choice([0.8, 0.9, 1.0, 1.2])
            plots.write(f"Grève {at},{ground:.2f},0.40,{legs:.2f},{rng.randint(200, 1100)}\n")
    with open("targets.csv", "w") as targets:
        targets.write((EXAMPLE / "targets.csv").read_text().splitlines()[0] + "\n")
        for at in range(12):
            ideal = 86 - 3 * at
            targets.write(f"{4 * at},{4 * at + 3},{ideal - 10},{ideal},{ideal + 8},"
                          f"{700 + 80 * at},{15000 + 5500 * at}\n")
    with open("batches.csv", "w") as batches:
        batches.write("batch,age_months,bags\n")
        for at in range(2000):
            batches.write(f"lot-{at},{rng.randrange(48)},{rng.randint(20, 308)}\n")


def run(program, arguments):
    """Returns the milliseconds, and the exit code with a digest of what was printed."""
    with open("out.txt", "wb") as out:
        start = time.perf_counter()
        code = subprocess.run([program, *arguments], stdout=out, stderr=out).returncode
        elapsed = time.perf_counter() - start
    with open("out.txt", "rb") as out:
        return 1000 * elapsed, (code, hashlib.sha256(out.read()).digest())


folder, rounds, *programs = sys.argv[1:]
programs = [Path(program).resolve() for program in programs]
os.makedirs(folder, exist_ok=True)
os.chdir(folder)
if not os.path.exists("air-fr.csv"):
    subprocess.run([sys.executable, EXAMPLE / "make_records.py", "30", "1"], check=True)
    write_in_french("water")
    write_in_french("air")
write_farm()

times, answers = {program: [[] for _ in LOAD] for program in programs}, {}
for _ in range(int(rounds)):
    for at, arguments in enumerate(LOAD):
        for program in programs:
            elapsed, answer = run(program, arguments)
            times[program][at].append(elapsed)
            assert answers.setdefault(at, answer) == answer, f"{program} differs on {arguments}"

for program in programs:
    medians = [statistics.median(each) for each in times[program]]
    print(f"{program.name}: {sum(medians):.0f} ms =", " + ".join(f"{each:.1f}" for each in medians))
