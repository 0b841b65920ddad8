#!/bin/sh
# Runs the built program, $PROGRAM, on real folders and links, to see which ones it will write to.
set -eu

printf 'bank A sockets=4\nstrip S contacts=3\n' > in
printf 'bank A sockets=4\nstrip T contacts=2\n' > other

refused() {
  code=0
  "$PROGRAM" "$@" > /dev/null 2>&1 || code=$?
  [ "$code" = 2 ] || { echo "expected '$*' to exit with 2, but got $code"; exit 1; }
}

# An empty folder needs no --replace, and a missing parent isn't made.
mkdir maps
"$PROGRAM" in --out maps > chart
cmp chart maps/plug-chart.txt
refused in --out missing/maps
[ ! -e missing ]

# A link to a folder is refused, and so is . when it holds the description.
ln -s maps link
refused other --out link --replace
refused other --out link/ --replace
[ -L link ]
refused in --out . --replace

# A hidden file isn't the program's, and nor is a link that has one of its files' names.
echo notes > maps/.notes
refused other --out maps --replace
mv maps/.notes notes
ln -sf ../notes maps/channels.csv
refused other --out maps --replace
[ -L maps/channels.csv ]
[ "$(cat notes)" = notes ]
cmp chart maps/plug-chart.txt

# The description is found in the folder even if it's named through a link.
mkdir own
cp in own/channels.csv
ln -s own/channels.csv alias
refused alias --out own --replace
cmp in own/channels.csv
