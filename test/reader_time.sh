#!/bin/sh
# Readers and collisions that have nothing to do with each other should take about the sum of their
# times, whatever order the writers are in. This compares the CPU times of the built program,
# $PROGRAM, on jobs with readers, and with leftover writers that collide with all of the job's.
# Pass a number to draw other layouts, or set FULL_SIZE to enlarge the two fixed ones.
set -eu
. "$(dirname "$0")/helpers"
if [ -n "${FULL_SIZE:-}" ]; then ulimit -t 120; else ulimit -t 60; fi

most_times_slower=3
seed=${1:-1}

# The array is a square field over time. The job's tiles write it at every step, in $1 rounds of
# blocks along each side. The leftovers write all of it at early steps, and the readers take a line
# of it at later ones.
draw_layout() {
  rounds=$1
  draw 28 36; rows=$drawn
  draw 32 64; block=$drawn
  draw 900 1100; leftovers=$drawn
  draw 1 3; early_steps=$drawn
  side=$((rows * block * rounds))
  late=$((leftovers * early_steps))
  periods=$((6000 / side + 1))
  steps=$((late + periods * 10))

  tiles_from 0 > tiles
  for at in $(seq 0 $((leftovers - 1))); do
    echo "writer old$at start 0 0 $at spacing 1 1 $leftovers block $side $side 1" \
      "count 1 1 $early_steps"
  done > old

  echo "reader line grid 1 $side $periods step 0 1 10 start 0 0 $late spacing 1 1 1" \
    "block $side 1 10 count 1 1 1" > lines
}

# Prints the tiles, which begin at the step $1.
tiles_from() {
  for row in $(seq 0 $((rows - 1))); do
    for column in $(seq 0 $((rows - 1))); do
      echo "writer tile${row}_$column start $((row * block)) $((column * block)) $1" \
        "spacing $((rows * block)) $((rows * block)) 1 block $block $block $((steps - $1))" \
        "count $rounds $rounds 1"
    done
  done
}

# Prints the writers in the order $1.
writers() {
  case $1 in
    old_first) cat old tiles ;;
    old_last) cat tiles old ;;
    shuffled) cat tiles old | shuffle ;;
  esac
}

# Prints the readers, with the extra ones $1, which the leftovers do supply. The whole array's is
# warned by any pair, and the probe only by the last tile's.
readers() {
  once="spacing 1 1 1 count 1 1 1"
  all="reader all start 0 0 0 block $side $side $steps $once"
  probe="reader probe start $((side - 1)) $((side - 1)) 0 block 1 1 $steps $once"
  case $1 in
    none) cat lines ;;
    all_around) echo "$all"; cat lines; echo "$all" | sed 's/all/again/' ;;
    probe) echo "$probe"; cat lines ;;
  esac
}

check_drawn_layout() {
  draw_layout "$1"
  array="array $side $side $steps"
  { echo "$array"; cat tiles old; } > no_readers
  { echo "$array"; tiles_from "$late"; cat old lines; } > no_collisions
  measure 1 no_readers
  sum=$milliseconds
  measure 0 no_collisions
  sum=$((sum + milliseconds))

  for order in old_first old_last shuffled; do
    for extra in none all_around probe; do
      { echo "$array"; writers "$order"; readers "$extra"; } > plan
      measure 1 plan
      expect_within "layout $1, $order, extra readers: $extra" "$most_times_slower" "$sum"
    done
  done
}

# Leftovers write the first $1 time steps, and the readers take $2 later periods. Neither the order
# of the writers nor a reader of the whole array may double the time.
check_tiles() {
  array="array 4096 4096 100_000"
  once="spacing 1 1 1 count 1 1 1"
  tile="writer tile grid 64 64 1 step 64 64 0 start 0 0 0 block 64 64 100_000 $once"
  old="writer old grid 1 1 $1 step 0 0 1 start 0 0 0 block 4096 4096 1 $once"
  slice="reader slice grid 1 4096 $2 step 0 1 10_000 start 0 0 20_000 block 4096 1 10_000 $once"
  all="reader all start 0 0 0 block 4096 4096 100_000 $once"

  printf '%s\n' "$array" "$old" "$tile" "$slice" > old_first
  printf '%s\n' "$array" "$tile" "$old" "$slice" > old_last
  printf '%s\n' "$array" "$tile" "$old" "$slice" "$all" > read_whole
  measure 1 old_first
  swapped=$milliseconds
  for plan in old_last read_whole; do
    measure 1 "$plan"
    expect_within "$plan" 2 "$swapped"
  done
}

# Each of $1 readers meets each of $1 columns, and each column collides with $1 leftover rows.
check_columns() {
  once="spacing 1 1 count 1 1"
  cat > columns <<PLAN
array $((2 * $1)) $1
writer col grid 1 $1 step 0 1 start 0 0 block $((2 * $1)) 1 $once
writer old grid $1 1 step 1 0 start 0 0 block 1 $1 $once
reader row grid $1 1 step 1 0 start $1 0 block 1 $1 $once
PLAN
  grep -v "^reader" columns > no_readers
  grep -v "^writer old" columns > no_leftovers
  measure 1 no_readers
  sum=$milliseconds
  measure 0 no_leftovers
  sum=$((sum + milliseconds))
  measure 1 columns
  expect_within columns 2 "$sum"
}

check_drawn_layout 1
check_drawn_layout 2
if [ -n "${FULL_SIZE:-}" ]; then
  check_tiles 4096 8
  check_columns 8192
else
  check_tiles 2048 1
  check_columns 3000
fi

exit "$failed"
