#!/bin/sh
# Runs the built program, $PROGRAM, in an empty folder: examples/ward.txt, then large amplifiers.
set -eu
. "$(dirname "$0")/helpers.sh"

example="$(dirname "$0")/../examples/ward.txt"

# Checks that a weight table has this many recipes, that each adds up to zero, and that only good
# channels have weight. Decimals are added without their points, so that the sum is exact.
check_weights() {
  same "$(awk -F, '
    NR == FNR { status[$1] = $3; next }
    FNR > 1 {
      gsub(/[.]/, "")
      sum = 0
      for (i = 3; i <= NF; i++) { sum += $i; if ($i != 0 && status[i - 2] != "good") bad++ }
      if (sum != 0) bad++
      rows++
    }
    END { print rows + 0, bad + 0 }' "$1/channels.csv" "$1/weights-$2.csv")" "$3 0"
}

"$PROGRAM" "$example" --out maps > chart
diff chart maps/plug-chart.txt
same "$(ls maps | wc -l | tr -d ' ')" 9
check_weights maps bipolar 83  # G has 42 pairs, F has 31, and the strips have 10.
check_weights maps common-average 62
check_weights maps electrode-average 62
check_weights maps group-average 17

# The same description gives the same bytes, and replacing them has to be asked for.
cp -R maps first
code=0
"$PROGRAM" "$example" --out maps > /dev/null 2>&1 || code=$?
same "$code" 2
"$PROGRAM" "$example" --out maps/ --replace > /dev/null
diff -r first maps

# These cables fill all 1,024 sockets, and don't fit in the order they're listed.
for name in A B C D E F G H I J K L M N O P; do
  echo "bank $name sockets=64" >> banks
  echo "strip S$name contacts=10" >> strips
  echo "grid G$name rows=6 columns=9 first=top-left along=rows cables=18" >> grids
  echo "faulty G${name}1" >> grids
done
cat banks strips grids > large.txt
"$PROGRAM" large.txt --out large > /dev/null
same "$(grep -c ',good,' large/channels.csv)" 1008
same "$(cut -d, -f4,6 large/channels.csv | sed 1d | sort -u | wc -l | tr -d ' ')" 64
check_weights large bipolar 1600
check_weights large common-average 1008
echo 'decimals 9' >> large.txt
"$PROGRAM" large.txt --out large --replace > /dev/null
check_weights large common-average 1008

# The most sockets and contacts that a description may have.
printf 'bank A sockets=8192\ngrid G rows=64 columns=128 first=top-left along=rows\n' > largest.txt
"$PROGRAM" largest.txt --out largest > /dev/null
same "$(grep -c ',good,' largest/channels.csv)" 8192
same "$(grep -c '^G' largest/weights-bipolar.csv)" 16192
same "$(grep -c '^avg' largest/weights-common-average.csv)" 8192

# With the fewest decimals, each of those contacts still counts. The first row stands for the rest.
echo 'decimals 4' >> largest.txt
"$PROGRAM" largest.txt --out largest --replace > /dev/null
same "$(grep -c '^avg[^,]*,1,' largest/weights-common-average.csv)" 8192
same "$(sed -n '2{p;q;}' largest/weights-common-average.csv | cut -d, -f3- | tr , '\n' |
  LC_ALL=C sort | uniq -c | awk '{ printf "%s*%s ", $1, $2 }')" '1*-0.9999 6383*0.0001 1808*0.0002 '
rm -r largest

# The README's routine, with as many cables as can fit, and a last line that hasn't ended.
printf 'bank A sockets=8192\ngrid G rows=64 columns=128 first=top-left along=rows cables=1
unplugged G/1 G/2 G/3\nplug G/1 bank=A socket=100\naux ECG bank=A socket=32\ndead A 5' > frozen.txt
"$PROGRAM" frozen.txt > chart
"$PROGRAM" frozen.txt --freeze >> frozen.txt
same "$(grep -c '^plug' frozen.txt)" 8190
"$PROGRAM" frozen.txt | diff chart -
"$PROGRAM" frozen.txt --freeze > again
test ! -s again
echo 'unplugged G/4' >> frozen.txt
"$PROGRAM" frozen.txt > later
grep -v ' G/4\( \|$\)' chart > others
grep -v ' G/4\( \|$\)' later | diff others -
