# chanmap

Turns a description of electrode strips, grids and amplifier banks into a plug chart, channel and
weight tables, and labeled diagrams, for research recordings.

    stet build                                        # writes tmp/main
    tmp/main examples/ward.txt                        # prints the plug chart
    tmp/main examples/ward.txt --out tmp/maps         # also saves all the files
    tmp/main examples/ward.txt --out tmp/maps --replace

It exits with 1 if the description is wrong or its cables can't fit, and with 2 for a wrong option
or a file that can't be read or saved.

## The description

    bank A sockets=32                 # Channels are numbered through the banks in this order.
    bank B sockets=16
    grid G rows=4 columns=8 first=bottom-left along=rows cables=16
    strip AT contacts=6 cables=8      # This cable has two spare pins.
    strip PT contacts=8 first=right cables=4

    faulty G11 G23..24 AT6
    unplugged PT/2                    # PT's second cable
    group Temporal AT PT G1..8
    polarity contact-minus-average

| Word | Meaning |
|-|-|
| `first=` | Where contact 1 is: `top-left`, `top-right`, `bottom-left` or `bottom-right`. For a strip, `left` (the default) or `right`. |
| `along=` | Whether a grid's numbers run along its `rows` or its `columns`. |
| `snake=yes` | The numbers turn back at the end of each row or column. By default they start again from the same side. |
| `cables=` | The pins on each cable: one size for all, as in `16`, or a list, as in `10,10,12`. By default there's one cable. |
| `faulty` | Contacts that keep their channels but get no weight. `G5` is one, `G5..8` a range and `G` the whole electrode. |
| `unplugged` | Cables that are left out. Their contacts have no channel. |
| `group` | A name, and then contacts to average together. |
| `polarity` | The sign of average recipes: `average-minus-contact` (the default), or `contact-minus-average`, **which is what most EEG software expects**. |

## The files

| File | What it has |
|-|-|
| plug-chart.txt | Which cable goes in which sockets. Pin 1 goes in the lowest. |
| channels.csv | Each channel's socket, cable, contact and place, and whether it's `good`, `faulty`, a `spare` pin or `empty`. |
| neighbors.csv | Each two neighbors, their channels, and whether they're `compared`, `faulty` or `unplugged`. |
| weights-bipolar.csv | Each contact less its higher-numbered neighbor, along rows and columns. |
| weights-common-average.csv | Each contact against the average of all the contacts. |
| weights-electrode-average.csv | Each contact against its own electrode's average. |
| weights-group-average.csv | Each contact of a named group against that group's average. |
| electrodes.svg, banks.svg | Labeled diagrams of the electrodes and the sockets. |

A weight table has a row for each recipe, and a column for each amplifier channel. Weights are whole
numbers, so that they add up to exactly zero. **Divide each row by its `divisor`.** This row means
S1 − (S1 + S2 + S3) / 3:

    recipe,divisor,S1,S2,S3,unused.4
    S1-avg(S),3,2,-1,-1,0

## How sure it is

**Proved,** for every description that's accepted:
- Each connected contact has exactly one channel, an unplugged one has none, and no socket is used
  twice.
- A cable's pins are in one bank, in order, with no gaps.
- Each bipolar recipe compares two contacts of one electrode that are one step apart in a row or a
  column, and every two such contacts that both work have a recipe.
- In every montage, only connected contacts that aren't faulty get weight, and each recipe's weights
  add up to exactly zero.

**Checked on every run:** no bank is given more pins than it has sockets.

**Only tested:**
- Reading the description, including which contacts are faulty or unplugged, and placing each number
  by its corner and direction.
- Which contacts go into each average, its sign and divisor, and writing the CSV. The channel and
  weight tables are compared with a separate model on random descriptions.
- That a fit is found whenever there is one. This is compared with trying every arrangement.
- The plug chart, the neighbor table and the diagrams.
- That the folder holds one run's files, even after a kill, a power cut or two runs at once.

A thousand channels take about a tenth of a second. Weight tables grow with the square of the
channels, and fitting can take much longer if dozens of banks must be filled almost exactly.
