#!/bin/sh
# When the time goes on counting the pairs' cells, --largest-first mustn't double it. This draws two
# jobs that deal out one array in blocks of different sizes, and compares the CPU times of the built
# program, $PROGRAM, with the option and without. Pass a number to draw other layouts.
set -eu
. "$(dirname "$0")/helpers"
ulimit -t 60

seed=${1:-1}

# Prints the writers of the job $1. The first axis is dealt out, and each takes all of the second.
job() {
  draw 180 260; ranks=$drawn
  draw 1000 100000; block=$drawn
  for at in $(seq 0 $((ranks - 1))); do
    echo "writer $1$at start $((at * block)) 0 spacing $((ranks * block)) 1 block $block $width" \
      "stop $length $width"
  done
}

# The second width takes the counts past 64 bits.
for width in 1 9223372036854775807; do
  for order in cat shuffle; do
    draw 1000000 1000000000; length=$((drawn * 1000000))
    job new > writers
    job old >> writers
    { echo "array $length $width"; "$order" < writers; } > plan
    measure 1 plan
    plain=$milliseconds
    measure 1 --largest-first plan
    expect_within "width $width, order $order" 2 "$plain"
  done
done

exit "$failed"
