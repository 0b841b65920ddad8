#!/usr/bin/env bash
# Runs the built program, $PROGRAM, on descriptions that aren't ordinary files.
set -eu

printf 'bank A sockets=4\nstrip S contacts=4\ngroup S5 S1 S2\ngroup S01 S3 S4\n' > ward.txt
{ cat ward.txt; echo decimals 6; } > in
"$PROGRAM" in --out wanted > /dev/null
printf 'Bank  Sockets  Channels  Cable  Contacts  Notes\nA     1..4     1..4      S/1    S1..4\n' > chart

# Checks that this path gives the same chart and files as `in` does.
saves() {
  "$PROGRAM" "$@" --out maps > printed
  cmp printed chart
  diff -r maps wanted
  rm -r maps
}

saves <(cat ward.txt; echo decimals 6)
cat in | saves /dev/fd/0
