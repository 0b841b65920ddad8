# Notes

## Open questions about the spec

- **Which way round is an average recipe?** SPEC.md speaks of subtracting a contact's signal *from*
  a group average. Most EEG software does the opposite, and the two differ in sign. The program
  follows SPEC.md unless the description says `polarity contact-minus-average`, and each recipe's
  name shows what it computes. Should the usual way be the default?
- **What makes a contact unconnected?** Here, only a cable that the description calls `unplugged`.
  If the other cables don't all fit, the program refuses, and doesn't choose which to leave out.
- **Which analysis software reads the files?** SPEC.md names none, so the tables are plain CSV.

## Rules that must always hold

1. Each connected contact has exactly one channel, and no two contacts share one.
2. A cable is never split between socket banks.
3. If there's a way to plug in all the cables, I get it. If there's none, I'm told so.
4. A neighbor pair is two contacts side by side on one electrode. It never jumps between electrodes
   or wraps around a grid's edge.
5. A faulty contact gets no weight.
6. Each recipe's weights add up to exactly zero.
7. My output folder never holds a mix of two runs' files, and nothing else of mine is overwritten.
