# Notes

## Rules that must always hold

1. Each connected contact has exactly one channel, and no two contacts share one.
2. A cable is never split between socket banks.
3. If there's a way to plug in all the cables, I get it. If there's none, I'm told so.
4. A description gets the arrangement that it has always had, since my cables are plugged in that
   way.
5. A fixed cable that's plugged in is exactly where its `plug` line says, whatever else changes. No
   other cable has a pin in a held, aux or dead socket.
6. Appending what `--freeze` prints changes no byte of the chart or files.
7. A neighbor pair is two contacts side by side on one electrode. It never jumps between electrodes
   or wraps around a grid's edge.
8. A faulty contact gets no weight, and nor does a held, aux or dead channel.
9. Each recipe's weights add up to exactly zero, as they're written, even in decimals. One that's
   written in decimals differs from the true one by less than one in its last place.
10. A valid `decimals` line never gets a description refused, and changes only the weight tables.
11. No group has a contact's label as its name.
12. A description that's too large is refused on its line, and never crashes the program.
13. My output folder stays the same folder, and never holds a mix of two runs' files, or a
    half-written one under a real name. `--replace` takes every file that the program wrote, and
    nothing else of mine is removed or changed: neither a file of another name, whenever it arrives,
    nor a diagram that begins differently.

## Other rules

These are the ones that neither SPEC.md nor README.md gives.

### The description
- A line ends at LF, CR LF, CR, or any of Unicode's other line breaks, such as a form feed.
- Only the first mistake is reported. Wherever two lines conflict, the later is the mistake.
- A name starts with a letter, and has only ASCII letters, digits, `_` and `'`. An electrode's can't
  end in a digit.
- Two banks, or two electrodes or groups, can't have names that differ only in case. No electrode or
  group can be called `all`, in any case, since that's the common average's name.
- An aux may have a bank's, an electrode's or a group's name, or one like `G01`, which isn't `G1`. It
  can't have the label of an unplugged contact.
- A bank or an electrode is listed before any line that names it, and is named in the same case.
- A second `plug` line for a cable is a mistake even if it says the same as the first.
- A cable's size is at most 2,147,483,647, which is only so that the arithmetic can't overflow.

### Cables and sockets
- Cables take an electrode's contacts in number order. Only the last may have spare pins, which take
  up sockets. One electrode's cables may be in different banks.
- Even when they're rearranged, the cables with no `plug` line fill each stretch of free sockets from
  its start, in the order they're listed.
- If they can't fit, the message counts only those cables and the free sockets. It says so if there's
  any `plug`, `aux` or `dead` line.
- A dead socket with a pin in it is shown everywhere as that faulty contact or spare pin, and not as
  dead. One that's held is shown as dead, and doesn't make the unplugged cable's contact faulty.

### Recipes and files
- The same description always gives the same files.
- The tables are plain CSV, and not any one analysis program's format.
- No pair bridges a faulty or unplugged contact.
- In neighbors.csv, a pair with a faulty contact is `faulty`, even if one of the two is unplugged.
  The plug chart names only the faulty contacts of cables that are plugged in.
- An average with fewer than two working contacts has no recipes. For an electrode or a named group,
  that prints a warning on standard error, even with `--freeze`. A weight table with no recipes has
  just its header.
- With `decimals`, what's rounded is a row's running total, in channel order, to the nearest, with
  halves going up. Each weight is the step from the total before it. So all of a group's rows use the
  same rounded average, while the other polarity may change a last digit as well as the sign.

### The output folder
- The folder's parent has to exist. The folder can't be a link, though `LINK/.` names the folder
  itself, and it can't hold the description.
- A diagram's sizes may be any whole numbers. Any other change to its first two lines, even to their
  spaces or line ends, makes it mine.
- A plain file that's named exactly as a draft is the program's, whatever it holds. A folder with
  only drafts counts as empty.
- A first run that fails while it writes leaves the folder that it made.
