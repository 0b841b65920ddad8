#!/usr/bin/env bash
# Runs the built program, $PROGRAM, on descriptions that aren't ordinary files.
set -eu

printf 'bank A sockets=4\nstrip S contacts=4\ngroup S5 S1 S2\ngroup S01 S3 S4\n' > ward.txt
{ cat ward.txt; echo decimals 6; } > in
"$PROGRAM" in --out wanted > /dev/null
printf 'Bank  Sockets  Channels  Cable  Contacts  Notes\nA     1..4     1..4      S/1    S1..4\n' > chart

# Checks that this path gives the same chart and files as `in` does.
saves() {
  "$PROGRAM" "$@" --out maps > printed
  cmp printed chart
  diff -r maps wanted
  rm -r maps
}

saves <(cat ward.txt; echo decimals 6)
cat in | saves /dev/fd/0

# Checks that the folder `own` is refused, and keeps the description that this path leads to. That
# has a draft's name, so nothing else would stop it from being removed.
mkdir own
held=own/.chanmap-draft-7-banks.svg
cp in $held
refuses() {
  code=0
  "$PROGRAM" "$1" --out own --replace > /dev/null 2> message || code=$?
  [ "$code" = 2 ]
  grep -q 'own holds the description' message
  cmp in $held
}

# A descriptor may be a pipe, a file, or a file that has no name any more, as a here-document's is.
for path in /dev/stdin /dev/fd/0 /dev/fd/3; do
  cat in | saves $path 3<&0
  cp -R wanted maps
  cat in | saves $path --replace 3<&0
  saves $path < in 3<&0
  cp in gone
  { rm gone; saves $path; } < gone 3<&0
  refuses $path < $held 3<&0
done

mkfifo pipe own/pipe
cat in > pipe &
saves pipe
cat in > own/pipe &
refuses own/pipe
