#!/bin/sh
# Runs the built program, $PROGRAM, on the largest grids.
set -eu
. "$(dirname "$0")/helpers"

# Each run takes a second or two. One that makes a refused grid's members is stopped.
ulimit -t 20

expect_refusal() {
  expect_exit 2 "$1"
  [ ! -s out ] || { echo "$1: expected no report"; exit 1; }
  echo "slices: $2" | diff - err
}

# The last block on each axis has 32 positions, and goes to the ranks numbered 26.
cat > ragged <<'PLAN'
array 100_000 100_000
writer w  grid 32 32  step 64 64  start 0 0  spacing 2048 2048  block 64 64  stop 100_000 100_000
reader corner  start 99_968 99_968  spacing 1 1  block 1 1  stop 100_000 100_000
PLAN
expect_exit 0 ragged
diff - out <<'REPORT'
Array: 100,000 x 100,000 (10,000,000,000 cells)
Workers: 1,024 writers, 1 reader

Collisions: none

Reader corner: 1,024 cells
  w[26,26] supplies 1,024 cells, first at [99968, 99968]

Coverage: full. Every cell has exactly one writer.
REPORT

# Exactly 1,000,000 members, and then a writer that isn't one.
cat > most <<'PLAN'
array 999 1000
reader r grid 1000 1000 step 1 1 start 0 0 spacing 0 0 block 1 1 stop 999 1000
writer all start 0 0 spacing 1 1 block 999 1000 count 1 1
PLAN
expect_exit 0 most
mv out report

awk 'BEGIN {
  print "array 999 1000"
  for (row = 0; row < 1000; row++) for (column = 0; column < 1000; column++)
    print "reader r[" row "," column "] start", row, column, "spacing 0 0 block 1 1 stop 999 1000"
  print "writer all start 0 0 spacing 1 1 block 999 1000 count 1 1"
}' > written_out
expect_exit 0 written_out
cmp report out

too_many="a plan's grids may have at most 1,000,000 members in all"
cp most one_more
echo "writer idle grid 1 1 step 0 0 start 0 0 spacing 1 1 block 0 0 count 0 0" >> one_more
expect_refusal one_more "line 4: $too_many"

# The product of this grid's numbers would have 1,900,000 digits.
on_each_axis() { yes "$1" | head -n 100000 | tr '\n' ' '; }
ones=$(on_each_axis 1)
{
  echo "array $ones"
  echo "writer w grid $(on_each_axis 9223372036854775807) step $ones start $ones spacing $ones" \
    "block $ones count $ones"
} > vast
expect_refusal vast "line 2: $too_many"
