#!/bin/sh
# Runs the built program, $PROGRAM, on arrays that are far too large to list.
set -eu
. "$(dirname "$0")/helpers"

# Each run takes a second or so. One that visits cells or blocks is stopped, and fails the test.
ulimit -t 20

expect_line() {
  grep -qxF -- "$1" out || { echo "expected '$1', but the report ends:"; tail out; exit 1; }
}

# Compares all that the report says about a reader with standard input.
expect_reader() {
  sed -n "/^Reader $1:/,/^\$/p" out | grep . > section
  diff - section || { echo "the report on reader $1 is wrong"; exit 1; }
}

# A 64 by 64 grid of writers takes blocks of 1,000 by 1,000 cells in turn, 10^12 times on each axis.
echo "array 64000000000000000 64000000000000000" > grid
for row in $(seq 0 63); do
  for column in $(seq 0 63); do
    echo "writer w${row}_$column start $((row * 1000)) $((column * 1000)) spacing 64000 64000" \
      "block 1000 1000 count 1000000000000 1000000000000"
  done
done >> grid

expect_exit 0 grid
expect_line "Collisions: none"
expect_line "Coverage: full. Every cell has exactly one writer."

grep -v "w40_7 " grid > missing
expect_exit 1 missing
expect_line "Coverage: not full. No writer for 1,000,000,000,000,000,000,000,000,000,000 cells,\
 such as [40000, 7000]."

cp grid extra
echo "writer extra start 63999999999999999 0 spacing 1 1 block 1 1 count 1 1" >> extra
expect_exit 1 extra
expect_line "  w63_0 and extra share 1 cell, first at [63999999999999999, 0]"

# One reader takes every cell, as blocks of one. The other takes both sides of the seam between the
# first two rows of writers. Its spacing on the second axis is 1 more than theirs, so it drifts
# through their 64 columns, and spends 1,000 of every 64,000 steps in each.
cat > readers <<'PLAN'
reader all  start 0 0   spacing 1 1         block 1 1 count 64000000000000000 64000000000000000
reader seam start 999 0 spacing 64000 64001 block 2 1 count 1000000000000 640000000000
PLAN

all_suppliers() {
  echo "Reader all: 4,096,000,000,000,000,000,000,000,000,000,000 cells"
  for row in $(seq 0 63); do
    for column in $(seq 0 63); do
      echo "  w${row}_$column supplies 1,000,000,000,000,000,000,000,000,000,000 cells,\
 first at [$((row * 1000)), $((column * 1000))]"
    done
  done
}

seam_suppliers() {
  echo "Reader seam: 1,280,000,000,000,000,000,000,000 cells"
  for row in 0 1; do
    for column in $(seq 0 63); do
      echo "  w${row}_$column supplies 10,000,000,000,000,000,000,000 cells,\
 first at [$((999 + row)), $((column * 1000 * 64001))]"
    done
  done
}

cat grid readers > supplied
expect_exit 0 supplied
all_suppliers | expect_reader all
seam_suppliers | expect_reader seam

grep -v "w1_7 " supplied > starved
expect_exit 1 starved
{
  all_suppliers | grep -v "w1_7 "
  echo "  No writer for 1,000,000,000,000,000,000,000,000,000,000 cells, such as [1000, 7000]."
} | expect_reader all
{
  seam_suppliers | grep -v "w1_7 "
  echo "  No writer for 10,000,000,000,000,000,000,000 cells, such as [1000, 448007000]."
} | expect_reader seam

# A second writer for the seam's very last cell takes one from the number that's surely unwritten.
cp starved contested
echo "writer extra start 63999999999937000 40960639999935999 spacing 1 1 block 1 1 count 1 1" \
  >> contested
expect_exit 1 contested
{
  seam_suppliers | grep -v "w1_7 "
  echo "  extra supplies 1 cell, first at [63999999999937000, 40960639999935999]"
  echo "  Some of these writers collide, so their counts may overlap and hide gaps."
  echo "  No writer for at least 9,999,999,999,999,999,999,999 cells, such as [1000, 448007000]."
} | expect_reader seam

# The longest axis, with the spacings that are slowest for Euclid's algorithm. They're coprime, so
# over their product the two patterns share 1,000,000,000 x 1,000,000,000 cells.
cat > longest <<'PLAN'
array 9223372036854775807
writer a start 0 spacing 2971215073 block 1000000000 count 1836311903
writer b start 0 spacing 1836311903 block 1000000000 count 2971215073
PLAN
expect_exit 1 longest
expect_line "  a and b share 1,000,000,000,000,000,000 cells, first at [0]"

# The same two patterns as a writer and a reader. The reader's second block misses the writer's.
sed 's/writer b/reader b/' longest > longest_read
expect_exit 1 longest_read
expect_reader b <<'REPORT'
Reader b: 2,971,215,073,000,000,000 cells
  a supplies 1,000,000,000,000,000,000 cells, first at [0]
  No writer for 1,971,215,073,000,000,000 cells, such as [1836311903].
REPORT

# A reader's only gap is the last of its 2^62 blocks, so the search has to cross the whole axis.
cat > last_block <<'PLAN'
array 9223372036854775807
writer a start 0 spacing 4 block 1 count 2305843009213693952
writer b start 1 spacing 4 block 2 count 2305843009213693951
reader r start 0 spacing 2 block 1 count 4611686018427387904
PLAN
expect_exit 1 last_block
expect_reader r <<'REPORT'
Reader r: 4,611,686,018,427,387,904 cells
  a supplies 2,305,843,009,213,693,952 cells, first at [0]
  b supplies 2,305,843,009,213,693,951 cells, first at [2]
  No writer for 1 cell, such as [9223372036854775806].
REPORT

# The writers' count is rounded down, so the array's tail has no writer, and each reader has a gap.
{
  echo "array 1000000000000000"
  for at in $(seq 0 1023); do
    echo "writer w$at start $((at * 65536)) spacing 67108864 block 65536 count 14901161"
  done
  for at in $(seq 0 29); do
    echo "reader r$at start $((at * 1000)) spacing 100000 block 1000 count 10000000000"
  done
} > no_tail
expect_exit 1 no_tail
expect_line "  No writer for 130,000 cells, such as [999999987000000]."
expect_line "  No writer for 130,000 cells, such as [999999987029000]."

# Nobody's start has its rank, so every pair collides. The report is too large to save.
{
  echo "array 4096000"
  for at in $(seq 0 4095); do echo "writer w$at start 0 spacing 4096 block 1 count 1000"; done
} > no_ranks
"$PROGRAM" no_ranks | sed -n '4,5p; 8386564,$p' > out
diff - out <<'REPORT'
Collisions: 8,386,560
  w0 and w1 share 1,000 cells, first at [0]
  w4094 and w4095 share 1,000 cells, first at [0]

Coverage: not full. Writers collide, which may hide gaps.
REPORT

# Every writer collides with 100 strays, and only the last reader meets one. Comparing each reader's
# 4,096 suppliers with each other would take over a minute.
{
  echo "array 4096000"
  for at in $(seq 0 4095); do echo "writer w$at start $at spacing 4096 block 1 count 1000"; done
  for at in $(seq 900 999); do
    echo "writer stray$at start $((at * 4096)) spacing 1 block 4096 count 1"
  done
  for at in $(seq 0 900); do
    echo "reader r$at start $((at * 4096)) spacing 1 block 4096 count 1"
  done
} > strays
"$PROGRAM" strays | grep -v -e " share " -e " supplies " | grep -B 1 "Some of these" > out
diff - out <<'REPORT'
Reader r900: 4,096 cells
  Some of these writers collide, so their counts may overlap and hide gaps.
REPORT
