#!/bin/sh
# Tests the output and exit codes of the built program, $PROGRAM. It runs in an empty folder.
set -eu

# Runs a command, saves what it prints in the files out and err, and checks its exit code.
expect_exit() {
  expected_code=$1
  shift
  code=0
  "$@" > out 2> err || code=$?
  if [ "$code" != "$expected_code" ]; then
    echo "$*: expected exit code $expected_code, but got $code: $(cat err)"
    exit 1
  fi
}

expect_text() {
  grep -qF -- "$2" "$1" || { echo "expected '$2' in $1, but got: $(cat "$1")"; exit 1; }
}

printf 'time,level_m\n2024-07-01T12:00:00Z,4\n2024-07-01T13:00:00Z,3.4\n' > water
printf 'time,air_c\n2024-07-01T12:00:00Z,30\n2024-07-01T13:00:00Z,30\n' > air
site='--latitude 48.39 --longitude -4.49'

expect_exit 0 "$PROGRAM" heights --water water --air air $site
expect_text out '3.70             30           31            21'

# One writer fills two pipes in turn, and the first has more than a pipe can hold.
mkfifo water_pipe air_pipe
{ { cat water; yes '# A comment' | head -n 20000; } > water_pipe; cat air > air_pipe; } &
expect_exit 0 "$PROGRAM" heights --water water_pipe --air air_pipe $site
expect_text out '3.70             30           31            21'

# Files are joined as README.md says, even if one's last line has no end.
printf 'time,level_m\n2024-07-01T12:00:00Z,4' > earlier
printf 'time,level_m\n2024-07-01T13:00:00Z,3.4\n' > later
awk 'NR == 1 || FNR > 1' earlier later > joined
expect_exit 0 "$PROGRAM" heights --water joined --air air $site
expect_text out '3.70             30           31            21'

expect_exit 2 "$PROGRAM" heights --water missing --air air $site
expect_text err 'no such file or folder'

expect_exit 0 "$PROGRAM" --help
expect_text out usage

# Whatever is printed, losing it exits with 3 and says so.
to_full_disk() { "$PROGRAM" "$@" > /dev/full; }
to_closed_output() { "$PROGRAM" "$@" >&-; }
printf 'plot,ground_m,min_legs_m,max_legs_m,bags\nPenfoul,3,0.4,1,100\n' > plots
printf 'batch,age_months,bags\nspat,6,60\n' > batches
cp "$(dirname "$0")/../example/targets.csv" targets
records="--water water --air air $site"
for lose in to_full_disk to_closed_output; do
  for arguments in "heights $records" "plan $records --plots plots --targets targets --batches batches" \
    --help -h help 'heights --help' 'heights -h' 'help heights' 'plan --help' 'plan -h' 'help plan'; do
    expect_exit 3 $lose $arguments
    expect_text err 'oysters: the output is incomplete'
  done
done
