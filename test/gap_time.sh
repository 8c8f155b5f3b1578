#!/bin/sh
# Wherever a gap is, finding it for each reader mustn't take many times as long as counting the
# reader's suppliers does. This draws layouts that are fully covered, breaks each in several ways,
# and compares the CPU times of the built program, $PROGRAM. Pass a number to draw other layouts.
set -eu
. "$(dirname "$0")/helpers"
ulimit -t 60

most_times_slower=15
seed=${1:-1}

# Writers take blocks in turn, for some rounds. Readers do too, but their blocks are another size.
draw_layout() {
  draw 200 300; writers=$drawn
  draw 1000 100000; block=$drawn
  draw 1000000 1000000000; rounds=$drawn
  draw 50 1000; readers=$drawn
  draw 1000 100000; read_block=$drawn
  draw 0 $((writers - 1)); victim=$drawn
  draw $((rounds / 4)) $((rounds - 1)); turning_point=$drawn
  spacing=$((writers * block))
  length=$((rounds * spacing))
}

# Prints writer $1's blocks of size $2 for the rounds from $3 up to $4.
writer() {
  echo "writer w$1_$3 start $(($1 * block + $3 * spacing)) spacing $spacing block $2" \
    "count $(($4 - $3))"
}

# Prints the layout with the mistake $1. Only 15 of the readers are listed, to keep it quick.
plan() {
  echo "array $length"
  for at in $(seq 0 $((writers - 1))); do
    [ "$at" = "$victim" ] && who=victim || who=other
    case $1,$who in
      missing,victim) ;;
      starts_late,victim) writer "$at" "$block" "$turning_point" "$rounds" ;;
      stops_early,victim | all_stop_early,*) writer "$at" "$block" 0 "$turning_point" ;;
      uneven_ends,*) writer "$at" "$block" 0 $((rounds - at * (rounds / 2 / writers))) ;;
      short_block,victim) writer "$at" $((block - 1)) 0 "$rounds" ;;
      pauses,victim)
        writer "$at" "$block" 0 $((turning_point / 2))
        writer "$at" "$block" "$turning_point" "$rounds" ;;
      short_block_later,victim)
        writer "$at" "$block" 0 "$turning_point"
        writer "$at" $((block - 1)) "$turning_point" "$rounds" ;;
      *) writer "$at" "$block" 0 "$rounds" ;;
    esac
  done

  for at in $(seq 0 14); do
    echo "reader r$at start $((at * read_block)) spacing $((readers * read_block))" \
      "block $read_block count $((length / (readers * read_block)))"
  done
}

for layout in 1 2 3; do
  draw_layout
  plan none > covered
  measure_into out 0 covered
  covered=$milliseconds
  for mistake in missing starts_late stops_early all_stop_early uneven_ends short_block pauses \
    short_block_later; do
    plan "$mistake" > "$mistake"
    measure_into out 1 "$mistake"
    grep -q "^  No writer for " out || { echo "$mistake: no reader has a gap"; exit 1; }
    expect_within "layout $layout, $mistake" "$most_times_slower" "$covered"
  done
done

exit "$failed"
