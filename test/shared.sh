#!/bin/sh
# Runs the built program, $PROGRAM, on real folders that are shared or worked in.
set -eu
. "$(dirname "$0")/helpers.sh"

printf 'bank A sockets=4\nstrip S contacts=3\n' > in

# Prints each different mode, owner and group among the paths.
rights() { ls -ldn "$@" | awk '{ print $1, $3, $4 }' | sort -u; }

# Only root may give a folder to a group that it isn't in.
mkdir maps
chgrp 50 maps 2> /dev/null || chgrp "$(id -G | awk '{ print $NF }')" maps
chmod 2770 maps
folder="$(ls -di maps) $(rights maps)"

check_save() {
  "$PROGRAM" in --out maps "$@" > /dev/null
  same "$(ls -di maps) $(rights maps)" "$folder"
  touch maps/any
  same "$(rights maps/*)" "$(rights maps/any)"
  rm maps/any
}

(umask 027; check_save)
(umask 002; check_save --replace)

# A terminal that's in the folder sees the files, however the folder is named.
for name in . ./ ../here "$PWD/here"; do
  mkdir here
  (
    cd here
    "$PROGRAM" ../in --out "$name" > /dev/null
    diff -r . ../maps
    "$PROGRAM" ../in --out "$name" --replace > /dev/null
    diff -r . ../maps
  )
  rm -r here
done
