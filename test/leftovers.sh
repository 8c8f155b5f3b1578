#!/bin/sh
# Times the built program, $PROGRAM, on plans in which an earlier job's grid is left over. Pass
# `full` to run them at the sizes that were reported as slow.
set -eu
. "$(dirname "$0")/helpers"
ulimit -t 120

if [ "${1:-}" = full ]; then
  steps=4096 periods=8 side=8192 ranks=32
else
  steps=2048 periods=1 side=3000 ranks=14
fi

# The readers take later time steps than those that `old` writes.
array="array 4096 4096 100_000"
once="spacing 1 1 1 count 1 1 1"
tile="writer tile grid 64 64 1 step 64 64 0 start 0 0 0 block 64 64 100_000 $once"
old="writer old grid 1 1 $steps step 0 0 1 start 0 0 0 block 4096 4096 1 $once"
slice="reader slice grid 1 4096 $periods step 0 1 10_000 start 0 0 20_000 block 4096 1 10_000 $once"
all="reader all start 0 0 0 block 4096 4096 100_000 $once"

printf '%s\n' "$array" "$old" "$tile" "$slice" > old_first
printf '%s\n' "$array" "$tile" "$old" "$slice" > old_last
printf '%s\n' "$array" "$tile" "$old" "$slice" "$all" > read_whole
measure 1 old_first
swapped=$milliseconds
for plan in old_last read_whole; do
  measure 1 "$plan"
  expect_within "$plan" 2 "$swapped"
done

# Each reader meets every column, and each column collides with every leftover row.
once="spacing 1 1 count 1 1"
cat > columns <<PLAN
array $((2 * side)) $side
writer col grid 1 $side step 0 1 start 0 0 block $((2 * side)) 1 $once
writer old grid $side 1 step 1 0 start 0 0 block 1 $side $once
reader row grid $side 1 step 1 0 start $side 0 block 1 $side $once
PLAN
grep -v "^reader" columns > no_readers
grep -v "^writer old" columns > no_leftovers
measure 1 no_readers
sum=$milliseconds
measure 0 no_leftovers
sum=$((sum + milliseconds))
measure 1 columns
expect_within columns 2 "$sum"

# Every pair from the two grids collides, and counting its cells takes a while.
fewer=$((ranks - 1))
shape="1_000_000_000 1_000_000_000"
cat > two_grids <<PLAN
array $shape
writer w grid $ranks $ranks step 64 64 start 0 0 spacing $((ranks * 64)) $((ranks * 64)) \
block 64 64 stop $shape
writer v grid $fewer $fewer step 101 101 start 0 0 spacing $((fewer * 101)) $((fewer * 101)) \
block 101 101 stop $shape
PLAN
measure 1 two_grids
plain=$milliseconds
measure 1 --largest-first two_grids
expect_within two_grids 2 "$plain"

exit "$failed"
