#!/usr/bin/env bash
# Runs README.md's examples as they're shown, with the built program, $PROGRAM, as chanmap.
set -eu

readme="$(dirname "$0")/../README.md"

chanmap() { "$PROGRAM" "$@"; }

# Prints the fenced blocks of one kind, such as sh, leaving out the first $2 of them.
blocks() {
  awk -v fence='```'"$1" -v skip="$2" '
    /^```/ { is_inside = $0 == fence && ++seen > skip; next }
    is_inside' "$readme"
}

# The first block of commands only builds the program.
blocks sh 1 > commands
. ./commands > printed
blocks text 0 > chart
test -s chart
head -n "$(wc -l < chart)" printed | diff chart -
test -s maps-day3/channels.csv

blocks description 0 > every-line.txt
chanmap every-line.txt > /dev/null
