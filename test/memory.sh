#!/bin/sh
# Holds the built program, $PROGRAM, to its rule on memory. The tests in src/memory.tests choose their
# own allowance for --largest-first, so only this one sees the 200 MB that a real run gets.
set -eu
. "$(dirname "$0")/helpers"
ulimit -t 60

if ! /usr/bin/time -f %M -o peak true 2> err; then
  echo "measuring memory takes GNU time" > "$SKIP_FILE"
  exit 0
fi

# All 4,498,500 pairs of these writers collide. To keep them all would take about twice the allowance.
writers=3000

# These are in bytes. The allowance is spelled out, so that changing the program's can't change it.
program_itself=10000000
allowance=200000000

# Runs the program with the arguments after $1, and sets `failed` if it ever held over $1 bytes.
expect_memory_within() {
  limit=$1 code=0
  shift
  /usr/bin/time -f %M -o peak "$PROGRAM" "$@" > /dev/null 2> err || code=$?
  expect_code "$*" 1 "$code"
  bytes=$(($(tail -n 1 peak) * 1024))
  if [ "$bytes" -gt "$limit" ]; then
    echo "$*: it took $bytes bytes, but may take only $limit"
    failed=1
  fi
}

cat > short_counts <<PLAN
array 9000
writer w grid $writers step 1 start 0 spacing 1 block 5000 count 1
PLAN

# These counts are above 2^128, so fewer pairs fit.
longest="9223372036854775807 9223372036854775807"
cat > long_counts <<PLAN
array 9000 $longest
writer w grid $writers 1 1 step 1 0 0 start 0 0 0 spacing 1 1 1 block 5000 $longest count 1 1 1
PLAN

for plan in short_counts long_counts; do
  expect_memory_within $((program_itself + writers * 1024)) "$plan"
  expect_memory_within $((program_itself + writers * 4096 + allowance)) --largest-first "$plan"
done

exit "$failed"
