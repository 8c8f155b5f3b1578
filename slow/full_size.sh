#!/bin/sh
# Runs test/leftovers.sh at full size, which takes minutes. Set PROGRAM to the built program.
set -eu
tests=$(cd "$(dirname "$0")/../test" && pwd)
PROGRAM=$(realpath "$PROGRAM")
folder=$(mktemp -d)
trap 'rm -r "$folder"' EXIT
cd "$folder"
"$tests/leftovers.sh" full
