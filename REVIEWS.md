# Reviews

The bugs in the reviews at 3aa7807 and be83628 are fixed, and the owner has settled their questions.
A hand-made diagram is now kept, a group can't have a contact's label, and the rest stay as they were.

## 2027-01-08, at 3aa7807

Two bugs, neither of which gives a wrong answer or loses data.

### What was tried
- 2,500 random descriptions with every kind of line, against a model written for this review, with
  exact fractions. 521 couldn't fit, and 227 needed their cables rearranged. Every refusal, channel,
  pair and weight agreed, in whole numbers and decimals, and appending `--freeze` changed no byte.
- About 70,000 nearly full amplifiers, of up to 2,048 sockets, for the time that fitting takes.
- The limits: 8,192 banks, electrodes or `plug` lines, and 8,192 contacts with `decimals 4`.
- Odd numbers, names, encodings and line ends, a description given twice, pipes and links.
- 300 runs killed at random moments, and 30 rounds of four runs at once. No files were mixed or half
  written, and `--replace` always mended the folder.
- The diagrams were checked only for being well-formed XML, and weren't looked at.

### Bugs
**1. Fitting a large, exactly full amplifier can take many minutes, where a second would do.**

    {
      for b in $(seq 32); do echo "bank B$b sockets=64"; done
      printf 'dead B1 42\ndead B2 43\n'
      for c in 12:4 20:5 48:6 80:8 60:10 444:12 126:14 435:15 64:16 342:18 60:20 352:32; do
        echo "strip S${c#*:}_ contacts=${c%:*} cables=${c#*:}"
      done
    } > tmp/full.txt
    tmp/main tmp/full.txt

It should print a chart within seconds. This is a quarter of the size limit, and the cables do fit:
a short script found a way in a second, and the program accepted it as `plug` lines. The program had
printed nothing when it was stopped after 7.5 minutes. A similar case with 24 banks took 80 seconds.
README.md warns of slow fitting, but its example is 11 seconds. Such cases are rare: 13 of 1,200 with
24 or 32 banks took over 5 seconds, and none with 16 banks or fewer did.

**2. A description from the shell's `<(…)` can be charted, but not saved.** In bash:

    tmp/main <(cat examples/ward.txt; echo decimals 6) --out tmp/maps

It should save the nine files, since the description is valid and can be read. The same command
works without `--out`, and `--out` works with a named pipe or a pipe into /dev/stdin. The program
says `chanmap: /dev/fd/63: access is denied`, exits with 2, and saves nothing.

### For the owner to decide
Each of these was seen, and follows from a rule or a gap that README.md or NOTES.md states.
- **Should `--replace` remove a file that someone has edited?** A note added at the end of
  plug-chart.txt was lost with no warning. So was a hand-made electrodes.svg that began with the
  usual `<svg xmlns='http://www.w3.org/2000/svg'`, alone in a folder that no run had used. Without
  `--replace`, the program called it an earlier run's file, and advised `--replace`.
- **Is the known gap in `--replace` acceptable?** A script that wrote over an old file while the old
  files were being removed lost its text in 30 runs of 30, each with exit 0. A person would have to
  be very unlucky.
- **Should a group be allowed a contact's label as its name?** If the name is forgotten, as in
  `group S1 S2 S3`, the result is an average of only S2 and S3, called `avg(S1)`, with no warning.
- **Should `faulty S #2` be accepted?** `#2` is a comment, so all of S becomes faulty. The chart and
  a warning do show that.
- **Is a warning enough when `--freeze` is cut short?** `socket=12` cut to `socket=1` is a valid line
  for the wrong sockets. The run that fails says so, but later runs accept the line.
- **Is `decimals 4` fine enough for a large average?** With 117 contacts, equal weights are written
  as 0.0085 and 0.0086. With 8,192 they're 0.0001 and 0.0002, so some contacts count double. Both
  are within the ticket's bound.

## 2027-01-08, at be83628

A second review of the same code, which looked where the first didn't. It found one bug, which gives
no wrong answer and loses no data. The two above are still open.

### What was tried
- Both diagrams were rendered and looked at, with a snaking grid, a reversed strip, spare pins, and
  faulty, unplugged, held, aux and dead parts. They agreed with the chart, and nothing was cut off.
  In banks.svg, a label as long as `HIPPOCAMPUS10` touches its socket's edges, but can be read.
- About 1,500 runs of `--replace` with a system call made to fail, as by a full disk, a refusal or a
  disk with no locks. None left mixed or half-written files, exit 0 always meant the nine new files,
  and the next run always mended the folder. Stet's runtime panics, with the old files intact, if
  every `fcntl` fails, which no user should meet.
- 30,000 descriptions with typing slips, odd characters, or moved or repeated lines. None panicked,
  and none had a mistake before the line that was reported.
- About 150,000 amplifiers of 256 to 1,024 sockets, most with dead sockets, for the time that fitting
  takes. None of 768 sockets or fewer took 2 seconds.
- Closed or full output streams, output sent into the folder, paths that aren't UTF-8 or go through
  links, one output folder inside another, and 4,096 aux lines with 512 groups.

### Bugs
**1. With a few dead sockets, fitting can take minutes and gigabytes, even with sockets to spare.**

    {
      for b in $(seq 32); do echo "bank B$b sockets=32"; done
      for d in 4:23 6:1 7:16 15:19 20:4 29:26 30:13 32:28; do echo "dead B${d%:*} ${d#*:}"; done
      for c in 32:4 35:5 42:6 48:8 70:10 72:12 112:14 120:15 112:16 162:18 200:20; do
        echo "strip S${c#*:}_ contacts=${c%:*} cables=${c#*:}"
      done
    } > tmp/dead.txt
    tmp/main tmp/dead.txt

It should print a chart within seconds. The cables need 1,005 of the 1,016 free sockets. A short
script found a fit in under a second, and the program accepted it as `plug` lines. Left to find one
itself, the program took about two minutes and 2.7 GB of memory. A case with 16 dead sockets and 24
to spare took as long, and 3.5 GB. One with 4 dead sockets took 51 seconds to be refused.

This is akin to the first review's bug 1, but the amplifier is half the size and isn't exactly full,
so try any cure on both. README.md warns of the time, but not of the memory. Of about 14,500 nearly
full cases with 1,024 sockets, 4 to 40 of them dead, 46 took over 5 seconds and 16 over 30. All 46
had 32 banks.

Not counted, since no real user would have it: with an electrode name of 2,100 letters, `--replace`
refuses the program's own plug-chart.txt.

### For the owner to decide
Each of these was seen, and follows from a rule that README.md or NOTES.md states.
- **Should `--replace` warn when contacts change channels?** Save `bank A sockets=16` with strips S
  and T of 4 contacts, forget `--freeze`, add `dead A 2`, and replace. All eight contacts move up two
  channels, and S2 isn't faulty. If the real cables stay put, the recipe `S1-S2` now computes S3 − S4.
  The new chart shows the new sockets, but there's no warning, and the old chart is gone.
- **Should `--replace` respect a file's own permissions?** Files protected by `chmod 400` were
  replaced with no warning, and came back readable by everyone, as 644.
- **Should a working contact that's in no bipolar recipe get a warning?** A strip S of 5 with
  `faulty S2 S4` gives a bipolar table with no rows, and no warning, as a missing average would get.
