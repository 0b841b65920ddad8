# Reviews

## 2027-01-08, at 3aa7807

Two bugs, neither of which gives a wrong answer or loses data.

### What was tried
- 2,500 random descriptions with every kind of line, against a model written for this review, with
  exact fractions. 521 couldn't fit, and 227 needed their cables rearranged. Every refusal, channel,
  pair and weight agreed, in whole numbers and decimals, and appending `--freeze` changed no byte.
- About 70,000 nearly full amplifiers, of up to 2,048 sockets, for the time that fitting takes.
- The limits: 8,192 banks, electrodes or `plug` lines, and 8,192 contacts with `decimals 4`.
- Odd numbers, names, encodings and line ends, a description given twice, pipes and links.
- 300 runs killed at random moments, and 30 rounds of four runs at once. No files were mixed or half
  written, and `--replace` always mended the folder.
- The diagrams were checked only for being well-formed XML, and weren't looked at.

### Bugs
**1. Fitting a large, exactly full amplifier can take many minutes, where a second would do.**

    {
      for b in $(seq 32); do echo "bank B$b sockets=64"; done
      printf 'dead B1 42\ndead B2 43\n'
      for c in 12:4 20:5 48:6 80:8 60:10 444:12 126:14 435:15 64:16 342:18 60:20 352:32; do
        echo "strip S${c#*:}_ contacts=${c%:*} cables=${c#*:}"
      done
    } > tmp/full.txt
    tmp/main tmp/full.txt

It should print a chart within seconds. This is a quarter of the size limit, and the cables do fit:
a short script found a way in a second, and the program accepted it as `plug` lines. The program had
printed nothing when it was stopped after 7.5 minutes. A similar case with 24 banks took 80 seconds.
README.md warns of slow fitting, but its example is 11 seconds. Such cases are rare: 13 of 1,200 with
24 or 32 banks took over 5 seconds, and none with 16 banks or fewer did.

**2. A description from the shell's `<(…)` can be charted, but not saved.** In bash:

    tmp/main <(cat examples/ward.txt; echo decimals 6) --out tmp/maps

It should save the nine files, since the description is valid and can be read. The same command
works without `--out`, and `--out` works with a named pipe or a pipe into /dev/stdin. The program
says `chanmap: /dev/fd/63: access is denied`, exits with 2, and saves nothing.

### For the owner to decide
Each of these was seen, and follows from a rule or a gap that README.md or NOTES.md states.
- **Should `--replace` remove a file that someone has edited?** A note added at the end of
  plug-chart.txt was lost with no warning. So was a hand-made electrodes.svg that began with the
  usual `<svg xmlns='http://www.w3.org/2000/svg'`, alone in a folder that no run had used. Without
  `--replace`, the program called it an earlier run's file, and advised `--replace`.
- **Is the known gap in `--replace` acceptable?** A script that wrote over an old file while the old
  files were being removed lost its text in 30 runs of 30, each with exit 0. A person would have to
  be very unlucky.
- **Should a group be allowed a contact's label as its name?** If the name is forgotten, as in
  `group S1 S2 S3`, the result is an average of only S2 and S3, called `avg(S1)`, with no warning.
- **Should `faulty S #2` be accepted?** `#2` is a comment, so all of S becomes faulty. The chart and
  a warning do show that.
- **Is a warning enough when `--freeze` is cut short?** `socket=12` cut to `socket=1` is a valid line
  for the wrong sockets. The run that fails says so, but later runs accept the line.
- **Is `decimals 4` fine enough for a large average?** With 117 contacts, equal weights are written
  as 0.0085 and 0.0086. With 8,192 they're 0.0001 and 0.0002, so some contacts count double. Both
  are within the ticket's bound.
