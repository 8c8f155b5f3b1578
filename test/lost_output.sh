#!/bin/sh
# A report that's lost or cut short mustn't pass for a verdict. This runs the built program,
# $PROGRAM, with a full disk and with a closed pipe.
set -eu
. "$(dirname "$0")/helpers"
ulimit -t 20

# This report is only written as the program ends.
cat > short <<'PLAN'
array 9
writer w grid 2 step 4 start 0 spacing 1 block 5 count 1
PLAN

# These two are too long for a buffer or a pipe to hold, so they fail in the middle of a list.
cat > many_pairs <<'PLAN'
array 3000
writer w grid 1024 step 1 start 0 spacing 1 block 1024 count 1
PLAN
cat > many_suppliers <<'PLAN'
array 4096
writer w grid 4096 step 1 start 0 spacing 1 block 1 count 1
reader r grid 8 step 0 start 0 spacing 1 block 4096 count 1
PLAN

expect_3_on_full_disk() {
  [ -w /dev/full ] || return 0
  code=0
  "$PROGRAM" "$@" > /dev/full 2> err || code=$?
  expect_code "$* on a full disk" 3 "$code"
}

expect_141_on_closed_pipe() {
  { code=0; "$PROGRAM" "$@" 2> err || code=$?; echo "$code" > code; } | head -n 1 > out
  expect_code "$* on a closed pipe" 141 "$(cat code)"
}

for option in "" --largest-first; do
  for plan in short many_pairs many_suppliers; do expect_3_on_full_disk $option "$plan"; done
  for plan in many_pairs many_suppliers; do expect_141_on_closed_pipe $option "$plan"; done
done
