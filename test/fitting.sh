#!/bin/sh
# Runs the built program, $PROGRAM, on large amplifiers that are nearly full.
set -eu

charts="$(dirname "$0")/charts"

# Writes a description to `in`, and gives the program ten seconds of the processor to answer. It
# takes the number of banks, their size, each dead BANK:SOCKET, and each strip's CONTACTS:PINS.
fit() {
  {
    for bank in $(seq "$1"); do echo "bank B$bank sockets=$2"; done
    for dead in $3; do echo "dead B${dead%:*} ${dead#*:}"; done
    for strip in $4; do echo "strip S${strip#*:}_ contacts=${strip%:*} cables=${strip#*:}"; done
  } > in
  code=0
  (ulimit -t 10; exec "$PROGRAM" in > chart 2> message) || code=$?
}

wrong() { cat in message; echo "expected $1, but it exited with $code"; exit 1; }

has_fitted() { [ "$code" = 0 ]; }

was_refused() { [ "$code" = 1 ] && [ ! -s chart ] && grep -q split message; }

fit 32 32 '4:23 6:1 7:16 15:19 20:4 29:26 30:13 32:28' \
  '32:4 35:5 42:6 48:8 70:10 72:12 112:14 120:15 112:16 162:18 200:20'
has_fitted || wrong 'a chart'
diff "$charts/eleven-spare.txt" chart

fit 32 64 '1:42 2:43' '12:4 20:5 48:6 80:8 60:10 444:12 126:14 435:15 64:16 342:18 60:20 352:32'
has_fitted || wrong 'a chart'
diff "$charts/exactly-full.txt" chart

fit 32 32 '2:23 6:25 11:21 15:13 18:6 20:31 21:30 30:3' \
  '16:4 25:5 90:6 40:8 40:10 48:12 210:14 60:15 64:16 72:18 340:20'
was_refused || wrong 'a refusal'

# A thousand like those, with up to 16 dead sockets and 27 to spare. The generator is written out so
# that every awk draws the same ones.
awk '
  function below(n) { seed = seed * 16807 % 2147483647; return seed % n }
  BEGIN {
    seed = 1
    split("4 5 6 8 10 12 14 15 16 18 20 32", sizes)
    for (trial = 0; trial < 1000; trial++) {
      sockets = 32 * (1 + below(2))
      dead = below(17)
      printf "%d|", sockets
      for (i = 0; i < dead; i++) { bank = 1 + below(32); printf "%d:%d ", bank, 1 + below(sockets) }
      printf "|"
      for (i = 1; i <= 12; i++) contacts[i] = 0
      for (room = 32 * sockets - dead - below(25); room >= 4;) {
        i = 1 + below(sockets == 32 ? 11 : 12)
        if (sizes[i] <= room) { contacts[i] += sizes[i]; room -= sizes[i] }
      }
      for (i = 1; i <= 12; i++) if (contacts[i] > 0) printf "%d:%d ", contacts[i], sizes[i]
      print ""
    }
  }' > drawn

fits=0
while IFS='|' read -r sockets dead_sockets strips; do
  fit 32 "$sockets" "$dead_sockets" "$strips"
  if has_fitted; then fits=$((fits + 1)); else was_refused || wrong 'a chart or a refusal'; fi
done < drawn
[ "$fits" = 866 ] || { echo "expected 866 to fit, but $fits did"; exit 1; }
