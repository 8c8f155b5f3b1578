#!/bin/sh
# When the time goes on counting the pairs' cells, --largest-first mustn't double it. This compares
# the CPU times of the built program, $PROGRAM, with the option and without, on two jobs that deal
# out one array in blocks of different sizes. Pass a number to draw other layouts, or set FULL_SIZE
# to enlarge the fixed one.
set -eu
. "$(dirname "$0")/helpers"
if [ -n "${FULL_SIZE:-}" ]; then ulimit -t 120; else ulimit -t 60; fi

seed=${1:-1}

# Times the plan in the file $1, which $2 describes, both ways.
expect_no_doubling() {
  measure 1 "$1"
  plain=$milliseconds
  measure 1 --largest-first "$1"
  expect_within "$2" 2 "$plain"
}

# Prints the writers of the job $1. The first axis is dealt out, and each takes all of the second.
job() {
  draw 180 260; ranks=$drawn
  draw 1000 100000; block=$drawn
  for at in $(seq 0 $((ranks - 1))); do
    echo "writer $1$at start $((at * block)) 0 spacing $((ranks * block)) 1 block $block $width" \
      "stop $length $width"
  done
}

# The second width takes the counts past 64 bits.
for width in 1 9223372036854775807; do
  for order in cat shuffle; do
    draw 1000000 1000000000; length=$((drawn * 1000000))
    job new > writers
    job old >> writers
    { echo "array $length $width"; "$order" < writers; } > plan
    expect_no_doubling plan "width $width, order $order"
  done
done

# These jobs are grids on two axes, and every pair from the two of them collides.
if [ -n "${FULL_SIZE:-}" ]; then ranks=32; else ranks=14; fi
fewer=$((ranks - 1))
shape="1_000_000_000 1_000_000_000"
cat > two_grids <<PLAN
array $shape
writer w grid $ranks $ranks step 64 64 start 0 0 spacing $((ranks * 64)) $((ranks * 64)) \
block 64 64 stop $shape
writer v grid $fewer $fewer step 101 101 start 0 0 spacing $((fewer * 101)) $((fewer * 101)) \
block 101 101 stop $shape
PLAN
expect_no_doubling two_grids "two grids"

exit "$failed"
