# Helpers for the scripts that compare CPU times of the built program, $PROGRAM.

failed=0

# Runs the program with the arguments after $1, expects the exit code $1, and sets `milliseconds`.
measure() {
  expected=$1 code=0
  shift
  ("$PROGRAM" "$@" > /dev/null || code=$?; times > cpu; exit "$code") || code=$?
  [ "$code" = "$expected" ] || { echo "$*: expected exit code $expected, but got $code"; exit 1; }
  milliseconds=$(awk -F '[ms ]+' 'NR == 2 { printf "%d", (($1 + $3) * 60 + $2 + $4) * 1000 }' cpu)
}

# Sets `failed` if the last run, which $1 describes, took over $2 times as long as $3 milliseconds.
expect_within() {
  if [ "$milliseconds" -gt $(($2 * $3 + 100)) ]; then
    echo "$1: $milliseconds ms is over $2 times $3 ms"
    failed=1
  fi
}

# Sets `drawn` to a number from $1 to $2, and moves `seed` on.
draw() {
  seed=$((seed * 48271 % 2147483647))
  drawn=$(($1 + seed % ($2 - $1 + 1)))
}

# Copies its input, with the lines in an order that depends on `seed`.
shuffle() {
  awk -v seed="$seed" '{ seed = seed * 48271 % 2147483647; print seed, $0 }' |
    sort -n | cut -d ' ' -f 2-
}
