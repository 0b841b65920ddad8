# chanmap

`chanmap` plans how electrodes are plugged into an amplifier for a research recording, and writes
the channel files that analysis software needs. You describe your electrode strips, grids and
amplifier in a text file. It prints a *plug chart*, which says where each cable goes, and it can save
that with channel tables, weight tables and labeled diagrams.

- An *electrode* is a strip or a grid of numbered *contacts*, which reach the amplifier on one or
  more cables.
- A *bank* is a block of the amplifier's sockets. Each socket takes one of a cable's pins, and is
  recorded as one numbered *channel*. A cable is never split between banks.
- A *recipe* says how to work out one signal from the channels, such as a contact less its neighbor,
  or a group's average less a contact. It gives each channel a *weight*.
- A *montage* is a set of recipes of one kind, such as those for every two neighbors. Each montage is
  saved as a weight table.

## A first run

From the top of this project, build the program and go to a folder where you can try it.

```sh
stet build -o tmp/chanmap
export PATH="$PWD/tmp:$PATH"
mkdir -p tmp/try && cd tmp/try
```

Write a description, and give it to the program. This one has two banks, a grid on two cables, and a
strip with a faulty contact.

```sh
cat > ward.txt <<'END'
bank A sockets=16
bank B sockets=16
grid G rows=4 columns=5 first=top-left along=rows cables=10
strip S contacts=4 cables=6
faulty S2
END
chanmap ward.txt --out maps
```

It saves nine files in the folder `maps`, and prints this chart.

```text
Bank  Sockets  Channels  Cable    Contacts  Notes
A     1..10    1..10     G/1      G1..10
A     11..16   11..16    S/1      S1..4     faulty: S2; 2 spare pins at the end

B     1..10    17..26    G/2      G11..20
B     11..16   27..32    (empty)
```

`G/1` is the grid's first cable. It carries contacts G1 to G10, and goes in sockets 1 to 10 of
bank A, with pin 1 in the lowest. `G/2` doesn't fit in the rest of that bank, so it goes in bank B.

Without `--out`, the program only prints the chart. To save over an earlier run's files, add
`--replace`. The description may also be a pipe, as in this line for bash.

```sh
chanmap <(cat ward.txt; echo decimals 6) --out maps --replace
```

The program exits with 1 if the description is wrong or its cables can't fit. It exits with 2 if an
option is wrong, or a file can't be read or saved.

Before you use the files for a real recording, know these three things, which are explained below.
- **Averages have the opposite sign to what most EEG software expects,** unless you add a `polarity`
  line.
- **Each row of weights has to be divided by its `divisor`,** unless you add a `decimals` line.
- **Changing the description may move cables to other channels,** unless you first use `--freeze`.

## The description

Each line starts with a word that says what it lists. This description has every kind of line, and
examples/ward.txt is a larger one.

```description
bank A sockets=32                 # A word that starts with # begins a comment.
bank B sockets=16
grid G rows=4 columns=8 first=bottom-left along=rows cables=16
strip AT contacts=6 cables=8      # This cable has two spare pins.
strip PT contacts=8 first=right cables=4

faulty G11 G23..24 AT6
unplugged PT/2                    # This is PT's second cable.
group Temporal AT PT G1..8
polarity contact-minus-average
decimals 6

plug G/2 bank=A socket=17
aux ECG bank=B socket=16
dead B 5 14..15
```

| Line | What it does |
|-|-|
| `bank` | It names a bank, and gives its number of `sockets=`. Channels are numbered through the banks in the order they're listed. A description needs at least one bank, and one strip or grid. |
| `strip` | It names an electrode that has one row, and gives its number of `contacts=`. It may also have `first=` and `cables=`. |
| `grid` | It names a rectangular electrode, and gives its `rows=`, `columns=`, `first=` and `along=`. It may also have `snake=` and `cables=`. |
| `faulty` | It lists contacts that keep their channels but get no weight. `G5` is one, `G5..8` is a range, and `G` is the whole electrode. |
| `unplugged` | It lists cables that are left out. Their contacts have no channel. |
| `group` | It gives a name, and then contacts to average together. The name can't match, in any case, a contact's label, even an unplugged one's. With a strip S of four, `S5` and `S01` are still good names. |
| `polarity` | It sets the sign of the recipes for averages. That's `average-minus-contact` by default, or else `contact-minus-average`, **which is what most EEG software expects**. |
| `decimals` | It has the four weight tables written already divided, with this many digits after the point, from 4 to 9. It may come anywhere, but only once. |
| `plug` | It *fixes* a cable with pin 1 in that socket, and its other pins, even spare ones, following in that bank. If the cable is also `unplugged`, its sockets are *held*: they stay empty, and nothing else may use them. |
| `aux` | It gives one socket to another signal, whose channel has that label and no weight. The name can't match, in any case, another aux, a contact's label, `recipe` or `divisor`. |
| `dead` | It names a bank, and then its broken sockets, which keep their channel numbers. Only a `plug` line can put a pin in one, and a contact that's plugged in there is faulty. |

| Setting | What it says |
|-|-|
| `first=` | It says where contact 1 is. For a grid, that's `top-left`, `top-right`, `bottom-left` or `bottom-right`. For a strip, it's `left` by default, or `right`. |
| `along=` | It says whether a grid's numbers run along its `rows` or its `columns`. |
| `snake=` | With `yes`, the numbers turn back at the end of each row or column. With `no`, the default, they start again from the same side. |
| `cables=` | It gives the pins on each cable, as one size for all, such as `16`, or as a list, such as `10,10,12`. By default there's one cable. A pin that has no contact is *spare*. |

A socket is *free* unless it's fixed, held, aux or dead. Cables with no `plug` line are taken in
listed order, and each takes the lowest channels where it fits whole, in adjacent free sockets of
one bank. If that fails, only those cables are rearranged. If they still can't all fit, the
description is refused.

It's a mistake to give a cable two `plug` lines, to give a socket to two `plug` or `aux` lines, or to
put an aux in a dead socket. The later line is the one that's reported.

All the banks together may have at most 8,192 sockets. All the electrodes together may have at most
8,192 contacts, counting faulty and unplugged ones, but not spare pins. The line that takes either
total past its limit is reported as a mistake.

## Keeping cables where they are

A cable with no `plug` line may get other channels when the description changes. So once the cables
are plugged in as the chart says, and **before you change the description,** fix them all.

```sh
chanmap ward.txt --freeze >> ward.txt     # Note the >>, since > would empty the file.
echo 'unplugged G/1' >> ward.txt          # Days later, a cable is taken out.
chanmap ward.txt --out maps-day3          # Every other contact keeps its channel.
```

In place of the chart, `--freeze` prints an empty line, and then a `plug` line for each plugged-in
cable that has none. Appending them changes nothing in the chart or the files. It prints nothing if
there's no such cable or the description is refused, so run it again whenever you add a cable. It
can't be used with `--out`. If it says that its lines weren't printed in full, as on a full disk,
remove the last one, which may be cut short, before you run it again.

## The files

| File | What it has |
|-|-|
| plug-chart.txt | This is the chart. Aux, dead and held sockets have rows of their own. |
| channels.csv | It gives each channel's socket, cable, contact and place, and says whether it's `good`, `faulty`, a `spare` pin, `aux`, `dead` with no pin, or `empty`, as a held one is. |
| neighbors.csv | It lists each two neighbors, with their channels, and says whether they're `compared`, `faulty` or `unplugged`. |
| weights-bipolar.csv | Each recipe is a contact less its higher-numbered neighbor in a row or a column. |
| weights-common-average.csv | Each recipe sets a contact against the average of all the contacts. |
| weights-electrode-average.csv | Each recipe sets a contact against its own electrode's average. |
| weights-group-average.csv | Each recipe sets a contact of a named group against that group's average. |
| electrodes.svg, banks.svg | These are labeled diagrams of the electrodes and the sockets. |

A weight table has a row for each recipe, and a column for each amplifier channel. Each row's
weights add up to exactly zero. **With no `decimals` line, they're whole numbers, and you have to
divide each row by its `divisor`.** An average includes the contact that's set against it, so this
row, from a description with `polarity contact-minus-average`, means S1 − (S1 + S2 + S3) / 3:

    recipe,divisor,S1,S2,S3,unused.4
    S1-avg(S),3,2,-1,-1,0

With a `decimals` line, every divisor is `1`, so a table can be used as it stands. A zero weight is
still `0`, and every other has one digit before the point. With `decimals 4`, that row is:

    S1-avg(S),1,0.6667,-0.3334,-0.3333,0

Each weight differs from the true one by less than one in its last place. It isn't always the
nearest, and equal weights may be written differently, because the row still has to add up to exactly
zero. Otherwise, some of a signal that all the contacts share would be left in the result. The line
changes no other file, and `--replace` replaces either form of table with the other.

## The output folder

The folder has to be new or empty, or with `--replace`, hold only an earlier run's files. It may be
`.`. An existing folder stays the same folder, with its owner, group and permissions, and the files
get the group and permissions of any new file there. A file or folder of another name is never
removed or changed. If one arrives during a run, the run either finishes or refuses.

The program knows its files by their names and how they begin. **One that begins as the program's
does is replaced, even if it was edited or made read-only.** The chart and the tables are known by
their first headings. A diagram counts only if its first two lines are those that the program writes
under that name, apart from the sizes. Any other file gets the folder refused.

A run writes its nine files as hidden drafts, `.chanmap-draft-NUMBER-NAME`, then removes the old
files, and then gives the drafts their names.
- A run that's refused before it starts writing changes nothing.
- A failure while the drafts are written, such as a full disk, leaves all the old files.
- **A run that fails or is killed while it puts the files in place may leave only some of the old
  files, only some of the new, or none.** It never leaves both old and new, or a half-written file
  under one of the nine names.
- After any of those failures, running again with `--replace` gives exactly the nine files. It
  removes any drafts that were left.
- A second run waits for the first. Where the disk's locks don't reach it, as from another machine,
  either run may exit with 2 instead.

**There's one known and accepted gap.** `--replace` checks the old files again once the drafts are
written, and then removes them by name. A file that someone saves over one of them between those two
steps is removed too.

## Time and memory

A thousand channels take about a tenth of a second. Weight tables grow with the square of the
channels, so 8,192 take about 5 seconds and 500 MB of disk, or with `decimals 9`, 9 seconds and
1.9 GB. With `--replace`, the disk needs room for both the old files and the new.

Fitting is nearly always quick, but the search never gives up, so it has no upper limit. These are
the worst that were measured, on random amplifiers that were nearly or exactly full, with up to 40
dead sockets. The usual cables are twelve sizes from 4 to 32 pins.

| Banks | Cables | Worst time | Worst memory |
|-|-|-|-|
| 32 to 256 of one size: 32, 64 or 128 sockets | usual | 0.03 seconds, in 75,000 tries | under 15 MB |
| 32 or 128, of mixed sizes | usual | 4 seconds | 40 MB |
| 32 of 64 | up to 20 sizes, from 3 to 32 pins | 5 seconds | under 15 MB |
| 8 of 1,024 | usual | 10 seconds | under 15 MB |
| 64 of 128, or 32 of 256 | 20 to 100 sizes | **no answer in 4 minutes,** in 5 of 900 tries | 76 MB by then, and growing |

If a description is slow, give some of its cables `plug` lines, which takes them out of the search.

## What is proved

`stet prove` proves these for every description that's accepted. A contact *works* if it's plugged in
and isn't faulty. The proofs about channels and recipes start from the equipment as the program has
understood it, and stop before anything is written. The next section has the steps on either side.

About channels and cables:
- There are at most 8,192 sockets and 8,192 contacts.
- Each connected contact has exactly one channel, an unplugged one has none, and no socket is used
  twice.
- Every socket has a channel, used or not, and the channels run through the banks in order.
- All of a cable's pins, even spare ones, are in one bank, in order, with no gaps.
- A fixed cable that's plugged in is exactly where its line says. No cable has a pin in a held or
  aux socket, and only a fixed one can have a pin in a dead socket.
- A long search for a fit takes a shortcut: it prices the cables that are left, and backs up if
  they're worth more than the remaining free sockets could hold. That never rules out cables that can
  fit, whatever the prices.

Three parts of those rules are checked on every run: no socket is given two pins, no cable runs
outside its bank, and a cable with no `plug` line stays within its free sockets. For these, what's
proved is that the program would stop, before printing or saving anything, rather than break one.

About recipes:
- A contact is faulty exactly if it's listed as faulty, or plugged into a dead socket.
- No group has a name that the program takes for a contact's label.
- Each bipolar recipe is a contact less a higher-numbered one on the same electrode, one step away
  in a row or a column. Every two such contacts that both work have exactly one recipe.
- An average takes in each of its group's working contacts once and no others, and is divided by
  their number. Each of them has one recipe, with the sign that `polarity` asks for, unless there
  are fewer than two. The common group is all the contacts, and an electrode's is its own.
- In every montage, only working contacts get weight, and each recipe's weights add up to exactly
  zero. No held, aux or dead channel gets any.
- With `decimals`, each recipe's rounded weights still add up to exactly zero. Each differs from the
  true one by less than one in its last place. A zero stays zero, and no other weight becomes zero or
  changes its sign.

About saving:
- Saving never writes over a file. It removes only names that begin with `.chanmap-draft-` and, if
  it's told to replace, the nine files' names.
- Saving changes nothing in the folder until it has checked what's there.
- No draft gets its real name if a write or a removal has failed, and nothing is written once one
  has its name. Before that, every write and removal is followed by a flush to disk.

## What is only tested

`stet test --scripts` runs the tests. Many of them compare the program with a separate model,
src/model.tests, on random descriptions. Those have tight banks, mixed cable sizes, ranges, several
groups and both polarities, and half have `plug`, `aux` and `dead` lines. The comparisons test that:
- A good description is accepted. A program that refused them all would meet every proof.
- The description is read correctly, including which contacts are faulty, unplugged or in a named
  group, which sockets a line names, and which names count as a contact's label. Comments and line
  ends don't change its meaning.
- Each contact gets the right row and column, so that no pair wraps around a grid's edge, and each
  cable gets the right contacts and number of pins.
- A fit is found whenever there is one, and cables stay in order when they can. The search is also
  compared with trying every arrangement, and given larger cases that are known to fit.
- The channels and weights are written correctly. That covers the chart, the CSV, the recipes' names,
  which averages go in which table, the rounded weights' digits, the neighbor table, and the labels,
  lines and colors of both diagrams.
- The right warnings are given about averages.
- Adding a `decimals` line anywhere changes only the weight tables, and not what's accepted, the
  chart, the other files, the warnings or what `--freeze` prints.
- Appending what `--freeze` prints changes no byte of the chart or files.

Other tests, on chosen or random cases, check that:
- Each mistake gets the right message. The line that passes a limit is the one refused, and one that
  just reaches it isn't.
- No two recipes or channels have the same name.
- The search chooses the arrangement that it always has, with or without its shortcut, and answers
  each of a thousand nearly full amplifiers of 32 banks within ten seconds.
- The right folders are refused, the right files count as the program's, and only `--replace`
  replaces them. The folder is checked again before the old files go.
- The right files are written, removed and flushed. The folder holds only one run's files, each of
  them whole, even after a kill, a power cut or two runs at once, and the rest of what's said of the
  output folder above is true.
- A piped description is saved as a file's is.
- This page's examples run, and the first prints the chart that's shown.
