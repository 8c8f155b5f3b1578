#!/bin/sh
# Runs test/reader_time.sh and test/ranking_time.sh with their fixed plans at full size, which takes
# minutes. Set PROGRAM to the built program.
set -eu
tests=$(cd "$(dirname "$0")/../test" && pwd)
PROGRAM=$(realpath "$PROGRAM")
folder=$(mktemp -d)
trap 'rm -r "$folder"' EXIT
cd "$folder"
export FULL_SIZE=1
"$tests/reader_time.sh"
"$tests/ranking_time.sh"
