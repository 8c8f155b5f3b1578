# Helpers for the scripts that run the built program, $PROGRAM.

failed=0

# Stops the script unless the exit code $3 is $2. $1 describes the run.
expect_code() {
  [ "$3" = "$2" ] || { echo "$1: expected exit code $2, but got $3"; cat err; exit 1; }
}

# Checks the plan $2, and expects the exit code $1. The output is saved in the files out and err.
expect_exit() {
  code=0
  "$PROGRAM" "$2" > out 2> err || code=$?
  expect_code "$2" "$1" "$code"
}

# Runs the program with the arguments after $2, sends its report to the file $1, expects the exit
# code $2, and sets `milliseconds` to the CPU time.
measure_into() {
  report=$1 expected=$2 code=0
  shift 2
  ("$PROGRAM" "$@" > "$report" 2> err || code=$?; times > cpu; exit "$code") || code=$?
  expect_code "$*" "$expected" "$code"
  milliseconds=$(awk -F '[ms ]+' 'NR == 2 { printf "%d", (($1 + $3) * 60 + $2 + $4) * 1000 }' cpu)
}

# The same, for a report that isn't kept.
measure() { measure_into /dev/null "$@"; }

# Sets `failed` if the last run, which $1 describes, took over $2 times as long as $3 milliseconds.
expect_within() {
  if [ "$milliseconds" -gt $(($2 * $3 + 100)) ]; then
    echo "$1: $milliseconds ms is over $2 times $3 ms"
    failed=1
  fi
}

# Sets `drawn` to a number from $1 to $2, and moves `seed` on.
draw() {
  seed=$((seed * 48271 % 2147483647))
  drawn=$(($1 + seed % ($2 - $1 + 1)))
}

# Copies its input, with the lines in an order that depends on `seed`.
shuffle() {
  awk -v seed="$seed" '{ seed = seed * 48271 % 2147483647; print seed, $0 }' |
    sort -n | cut -d ' ' -f 2-
}
