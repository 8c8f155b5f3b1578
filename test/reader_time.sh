#!/bin/sh
# Readers and collisions that have nothing to do with each other should take about the sum of their
# times, whatever order the writers are in. This draws a job with its readers, and leftover writers
# that collide with all of its writers, and compares the CPU times of the built program, $PROGRAM.
# Pass a number to draw other layouts.
set -eu
. "$(dirname "$0")/helpers"
ulimit -t 60

most_times_slower=3
seed=${1:-1}

# The array is a square field over time. The job's tiles write it at every step, in $1 rounds of
# blocks along each side. The leftovers write all of it at early steps, and the readers take a line
# of it at later ones.
draw_layout() {
  rounds=$1
  draw 28 36; rows=$drawn
  draw 32 64; block=$drawn
  draw 900 1100; leftovers=$drawn
  draw 1 3; early_steps=$drawn
  side=$((rows * block * rounds))
  late=$((leftovers * early_steps))
  periods=$((6000 / side + 1))
  steps=$((late + periods * 10))

  tiles_from 0 > tiles
  for at in $(seq 0 $((leftovers - 1))); do
    echo "writer old$at start 0 0 $at spacing 1 1 $leftovers block $side $side 1" \
      "count 1 1 $early_steps"
  done > old

  echo "reader line grid 1 $side $periods step 0 1 10 start 0 0 $late spacing 1 1 1" \
    "block $side 1 10 count 1 1 1" > lines
}

# Prints the tiles, which begin at the step $1.
tiles_from() {
  for row in $(seq 0 $((rows - 1))); do
    for column in $(seq 0 $((rows - 1))); do
      echo "writer tile${row}_$column start $((row * block)) $((column * block)) $1" \
        "spacing $((rows * block)) $((rows * block)) 1 block $block $block $((steps - $1))" \
        "count $rounds $rounds 1"
    done
  done
}

# Prints the writers in the order $1.
writers() {
  case $1 in
    old_first) cat old tiles ;;
    old_last) cat tiles old ;;
    shuffled) cat tiles old | shuffle ;;
  esac
}

# Prints the readers, with the extra ones $1, which the leftovers do supply. The whole array's is
# warned by any pair, and the probe only by the last tile's.
readers() {
  once="spacing 1 1 1 count 1 1 1"
  all="reader all start 0 0 0 block $side $side $steps $once"
  probe="reader probe start $((side - 1)) $((side - 1)) 0 block 1 1 $steps $once"
  case $1 in
    none) cat lines ;;
    all_around) echo "$all"; cat lines; echo "$all" | sed 's/all/again/' ;;
    probe) echo "$probe"; cat lines ;;
  esac
}

for layout in 1 2; do
  draw_layout "$layout"
  array="array $side $side $steps"
  { echo "$array"; cat tiles old; } > no_readers
  { echo "$array"; tiles_from "$late"; cat old lines; } > no_collisions
  measure 1 no_readers
  sum=$milliseconds
  measure 0 no_collisions
  sum=$((sum + milliseconds))

  for order in old_first old_last shuffled; do
    for extra in none all_around probe; do
      { echo "$array"; writers "$order"; readers "$extra"; } > plan
      measure 1 plan
      expect_within "layout $layout, $order, extra readers: $extra" "$most_times_slower" "$sum"
    done
  done
done

exit "$failed"
