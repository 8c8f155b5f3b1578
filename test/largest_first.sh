#!/bin/sh
# Runs the built program, $PROGRAM, with --largest-first, on plans with many collisions.
set -eu
export LC_ALL=C

# Each run takes a second or two. One that compares all the writers for each pair is stopped.
ulimit -t 20

# Sorts each list in a report by its counts, which are padded so that they compare as text.
sort_lists() {
  awk '{
    count = $2 == "and" && $4 == "share" ? $5 : $2 == "supplies" ? $3 : ""
    gsub(",", "", count)
    if (count == "" || last == "") list++
    last = count
    printf "%09d|%60s|%s\n", list, count, $0
  }' | sort -s -t '|' -k 1,1 -k 2,2r | cut -d '|' -f 3
}

# Checks a plan in which writers collide, with the option and without. The first report is saved in
# the file out, and has to be the second one with its lists sorted.
expect_sorted() {
  plain_code=0 code=0
  "$PROGRAM" "$1" > plain || plain_code=$?
  "$PROGRAM" --largest-first "$1" > out || code=$?
  [ "$plain_code $code" = "1 1" ] || { echo "$1: the exit codes are $plain_code and $code"; exit 1; }
  sort_lists < plain | cmp - out || { echo "$1: the report isn't the plain one, sorted"; exit 1; }
}

# The blocks are one row too long, and a writer is left over from an earlier job.
cat > seams <<'PLAN'
array 100_000 100_000
writer w    grid 32 32  step 64 64  start 0 0  spacing 2048 2048  block 65 64  stop 100_000 100_000
writer old  start 1024 1024  spacing 2048 2048  block 64 64  stop 100_000 100_000
PLAN
expect_sorted seams
sed -n 4,5p out > top
diff - top <<'REPORT'
Collisions: 1,026
  w[16,16] and old share 9,834,496 cells, first at [1024, 1024]
REPORT

# All 523,776 pairs collide. The counts are above 2^64, and many are equal.
cat > sliding <<'PLAN'
array 1031 1031 9223372036854775807
writer w grid 32 32 1 step 1 1 0 start 0 0 0 spacing 0 0 1 block 1000 1000 1 stop 1031 1031 9223372036854775807
reader r grid 3 3 1 step 505 505 0 start 0 0 0 spacing 0 0 1 block 20 20 1 stop 1031 1031 9223372036854775807
PLAN
expect_sorted sliding

# These 3,123,750 pairs take several batches, and most writers have pairs in each. The closer two
# writers are, the more they share.
printf '%s\n' "array 9000" "writer w grid 2500 step 1 start 0 spacing 1 block 5000 count 1" > close
awk 'BEGIN {
  for (apart = 1; apart < 2500; apart++) for (at = apart; at < 2500; at++)
    print "  w[" at - apart "] and w[" at "] share " 5000 - apart " cells first at [" at "]"
}' | cksum > expected
"$PROGRAM" --largest-first close | grep " share " | tr -d , | cksum | cmp - expected ||
  { echo "close: the pairs aren't in order"; exit 1; }

# Nobody's start has its rank, so all 8,386,560 pairs tie. That takes a few seconds only because a
# batch skips the writers that can't be in it.
cat > no_ranks <<'PLAN'
array 4096000
writer w grid 4096 step 0 start 0 spacing 4096 block 1 count 1000
PLAN
[ "$("$PROGRAM" --largest-first no_ranks | cksum)" = "$("$PROGRAM" no_ranks | cksum)" ] ||
  { echo "no_ranks: equal counts didn't keep their order"; exit 1; }
