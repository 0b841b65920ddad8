# Notes

## Rules that must always hold

1. Each connected contact has exactly one channel, and no two contacts share one.
2. A cable is never split between socket banks.
3. If there's a way to plug in all the cables, I get it. If there's none, I'm told so.
4. A neighbor pair is two contacts side by side on one electrode. It never jumps between electrodes
   or wraps around a grid's edge.
5. A faulty contact gets no weight.
6. Each recipe's weights add up to exactly zero, as they're written, even in decimals.
7. My output folder never holds a mix of two runs' files, or a half-written one under a real name,
   and nothing else of mine is overwritten.
8. Saving never removes or changes a file of any other name, whenever it arrives, and my folder
   stays the same folder.
9. A description that's too large is refused on its line, and never crashes the program.
10. A fixed cable that's plugged in is exactly where its `plug` line says, whatever else changes.
11. No other cable has a pin in a held, aux or dead socket, and no such channel ever gets weight.
12. Appending what `--freeze` prints changes no byte of the chart or files.
13. A weight that's written in decimals differs from the true one by less than one in its last place.
14. A valid `decimals` line never gets a description refused, and changes only the weight tables.
15. `--replace` takes every file that the program wrote, and never removes a diagram that begins
    differently.
16. No group has a contact's label as its name.
17. A description gets the arrangement that it has always had, since my cables are plugged in that way.

## Other rules

- The default polarity is `average-minus-contact`, although most EEG software uses the other.
- If the cables can't all fit, the program refuses. Only `unplugged` leaves one out.
- The search for a fit never gives up, however long it takes.
- The tables are plain CSV, and not any one analysis program's format.
- Cables with no `plug` line are taken in the order they're listed, and each takes the lowest
  channels where it fits whole, in adjacent free sockets of one bank. A socket is free unless it's
  fixed, held, aux or dead. If that fails, any of those cables may move to make a fit. So adding an
  electrode at the end moves no other cable unless room is tight, while unplugging a cable that has
  no `plug` line can move others that have none.
- Those cables fill each stretch of free sockets from its start, in the order they're listed. One
  electrode's cables may be in different banks.
- If they can't fit, the message counts only those cables and the free sockets. It says so if there's
  any `plug`, `aux` or `dead` line.
- Cables take an electrode's contacts in number order. Only the last may have spare pins, which take
  up sockets.
- The same description always gives the same files.
- Diagonal contacts aren't neighbors, and no pair bridges a faulty or unplugged contact.
- In neighbors.csv, a pair with a faulty contact is `faulty`, even if one of the two is unplugged.
  The plug chart names only the faulty contacts of cables that are plugged in.
- An average includes the contact that's set against it. A contact that a group lists twice counts
  once.
- An average with fewer than two working contacts has no recipes. For an electrode or a named group,
  that prints a warning. A weight table with no recipes has just its header.
- With `decimals`, what's rounded is a row's running total, in channel order, to the nearest, with
  halves going up. Each weight is the step from the total before it. So all of a group's rows use the
  same rounded average, while the other polarity may change a last digit as well as the sign.
- A name starts with a letter, and has only ASCII letters, digits, `_` and `'`. An electrode's can't
  end in a digit. Two banks, or two electrodes or groups, can't have names that differ only in case.
  No electrode or group can be called `all`, in any case, since that's the common average's name.
- A line ends at LF, CR LF, CR, or any of Unicode's other line breaks, such as a form feed.
- An aux's name can't match, in any case, another aux, `recipe`, `divisor` or a contact's label, even
  an unplugged one's. It may be a bank's, an electrode's or a group's, and `G01` isn't `G1`.
- A bank or an electrode is listed before any line that names it, and is named in the same case.
  Only the first mistake is reported. Where two lines conflict, the later is the mistake.
- A second `plug` line for a cable is a mistake, even if it says the same.
- A dead socket with a pin in it is shown everywhere as that faulty contact or spare pin, and not as
  dead. One that's held is shown as dead, and doesn't make the unplugged cable's contact faulty.
- `--freeze` still prints any warnings, on standard error.
- A cable's size is at most 2,147,483,647, which is only so that the arithmetic can't overflow.
- `--out` takes a new or empty folder whose parent exists, and not a link. `.` and `LINK/.` name the
  folder itself. With `--replace`, it also takes a folder that has only this program's files in it,
  and not the description. It looks before it writes the files, and again before it puts them in
  place.
- A diagram's sizes may be any whole numbers, and it's still the program's. Any other change to its
  first two lines, even to their spaces or line ends, makes it mine.
- A plain file that's named exactly as a draft is the program's, whatever it holds. A folder with
  only drafts counts as empty.
- A first run that fails while it writes leaves the folder that it made.
