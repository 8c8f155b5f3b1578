#!/bin/sh
# Runs the built program, $PROGRAM, on arrays that are far too large to list.
set -eu

# Checks a plan, saves the report in the file out, and tests the exit code.
expect_exit() {
  code=0
  "$PROGRAM" "$2" > out || code=$?
  [ "$code" = "$1" ] || { echo "$2: expected exit code $1, but got $code"; exit 1; }
}

expect_line() {
  grep -qxF -- "$1" out || { echo "expected '$1', but the report ends:"; tail out; exit 1; }
}

# A 64 by 64 grid of writers takes blocks of 1,000 by 1,000 cells in turn, 10^12 times on each axis.
echo "array 64000000000000000 64000000000000000" > grid
for row in $(seq 0 63); do
  for column in $(seq 0 63); do
    echo "writer w${row}_$column start $((row * 1000)) $((column * 1000)) spacing 64000 64000" \
      "block 1000 1000 count 1000000000000 1000000000000"
  done
done >> grid

expect_exit 0 grid
expect_line "Collisions: none"
expect_line "Coverage: full. Every cell has exactly one writer."

grep -v "w40_7 " grid > missing
expect_exit 1 missing
expect_line "Coverage: not full. No writer for 1,000,000,000,000,000,000,000,000,000,000 cells,\
 such as [40000, 7000]."

cp grid extra
echo "writer extra start 63999999999999999 0 spacing 1 1 block 1 1 count 1 1" >> extra
expect_exit 1 extra
expect_line "  w63_0 and extra share 1 cell, first at [63999999999999999, 0]"

# The longest axis, with the spacings that are slowest for Euclid's algorithm. They're coprime, so
# over their product the two patterns share 1,000,000,000 x 1,000,000,000 cells.
cat > longest <<'PLAN'
array 9223372036854775807
writer a start 0 spacing 2971215073 block 1000000000 count 1836311903
writer b start 0 spacing 1836311903 block 1000000000 count 2971215073
PLAN
expect_exit 1 longest
expect_line "  a and b share 1,000,000,000,000,000,000 cells, first at [0]"

# A report that can't be written mustn't pass for a verdict.
if [ -w /dev/full ]; then
  code=0
  "$PROGRAM" longest > /dev/full 2> err || code=$?
  [ "$code" = 3 ] || { echo "lost output: expected exit code 3, but got $code"; exit 1; }
fi
