# Which Disks Can Die

This command helps you plan storage for a few computers. You draw your machines, their disks and the
blocks on each disk in a text file, and say which blocks are parity and which make up each file. The
command then tries the loss of each machine and each pair of disks. It reports how much usable space
you have, which files each failure would lose, and the order in which to rebuild the rest.

## Running it

From the top of this project, build the command and run it on an example:

    stet build -o tmp/which-disks
    tmp/which-disks examples/home.txt

That file holds this plan:

```text
# Three computers. Blocks with the same label are copies.

+-----------+-----------+-----+
|   attic   |   desk    | pi  |
+-----+-----+-----+-----+-----+
| sda | sdb | ssd | hdd | usb |
+-----+-----+-----+-----+-----+
| A1  | A2  | T   | A3  | P1  |
| T   |     | S   |     | P2  |
+-----+-----+-----+-----+-----+

block size = 500 GB

parity P1 = A1 + A2
parity P2 = A2 + A3

file photos  = A1 A2 A3
file taxes   = T
file scratch = S
```

Its [report](examples/home.report) begins:

```text
Usable space: 5 blocks (2,500 GB)
Space taken:  8 blocks (4,000 GB) = 5 data + 1 extra copy + 2 parity

Losing one machine: 2 of 3 safe
  attic  safe
  desk   LOSES scratch
  pi     safe

Losing two disks: 3 of 10 safe
  attic:sda + attic:sdb  safe
  attic:sda + desk:ssd   LOSES taxes, scratch
  attic:sda + desk:hdd   safe
  attic:sda + pi:usb     LOSES photos
  attic:sdb + desk:ssd   LOSES scratch
  attic:sdb + desk:hdd   safe
  attic:sdb + pi:usb     LOSES photos
  desk:ssd + desk:hdd    LOSES scratch
  desk:ssd + pi:usb      LOSES scratch
  desk:hdd + pi:usb      LOSES photos

If machine attic dies (sda, sdb)
  No files are lost.
  1.  solve  A2 on attic:sdb  from A3 on desk:hdd + P2 on pi:usb
  2.  copy   T on attic:sda   from T on desk:ssd
  3.  solve  A1 on attic:sda  from A2 on attic:sdb + P1 on pi:usb

If machine desk dies (ssd, hdd)
  Lost file: scratch (missing S)
  1.  copy   T on desk:ssd   from T on attic:sda
  2.  solve  A3 on desk:hdd  from A2 on attic:sdb + P2 on pi:usb
```

A failure is "safe" when it loses no file.

Each step writes to the disks that replace the dead ones. `copy` reads another copy, `solve` gets a
group's missing members from the rest of it, and `recompute` makes one parity block from its
members.

Add `--summary` to leave out the rebuilding orders, or `--first NAME` to get one file back first. If
you name no plan, it's read from standard input.

    tmp/which-disks --summary < examples/home.txt
    tmp/which-disks --first taxes examples/home.txt

The exit code is 0 after a report, even one with losses, 1 for a mistake in the plan, 2 for a wrong
option, an unknown name after `--first` or unreadable input, and 3 if the report couldn't be
written. If a pipe's reader stops early, as `head` does, the command ends quietly with 141.

## Drawing your first plan

A plan can be as small as this:

```text
| attic     | pi  |
| sda | sdb | usb |
| A   | B   | P   |
| T   |     | T   |

parity P = A + B
file photos = A B
file taxes = T
```

- The first row names the machines, the second names their disks, and every later row holds blocks.
  Don't add a title row or a row of sizes. A line that starts with `#` is a comment.
- Draw all machines side by side, with no blank line inside the drawing.
- Put a wall, `|`, on each side of every name and block. A machine's heading spans its disks, and a
  block's walls line up with its disk's. Use spaces, not tabs. A blank cell holds nothing.
- Each machine and disk needs a name, with a letter, a digit or an emoji in it. Machines need
  different names, and so do the disks of one machine. Every machine needs a disk.
- A block's label is one word of letters, digits, `_`, `-` and `.`. Repeat a label to draw a copy.
- `parity P = A + B` marks a group, in which any one of P, A and B follows from the others. With
  `parity P Q = A B C`, any two do. Groups may overlap, but each is solved alone.
- `file NAME = A B` names a file. A data block that's in no file is reported as `block A`.
- `block size = 500 GB` is optional. Sizes are in bytes, so a unit that starts with a capital and
  ends with a small `b`, such as `Gb` or `Tib`, is refused as bits. `gb` and `tib` are bytes.

Some wrong drawings are misread and not refused, so read [Limits](#limits) before you rely on a
report.

## Getting one file back first

With `--first NAME`, the steps that write any of that file's blocks come first in each section. The
others follow, and each part keeps its usual order. Only the order and the numbers change. NAME is
as the report prints it, as in `--first "tax returns"` or `--first "block C"`. If it starts with a
dash, write `--first=-old`.

A step can't read a block that isn't back yet, so any steps that the file's steps need come first
too. In [this plan](examples/first.txt), T is solved from the restored copy of A:

```text
| attic     | desk | pi  |
| sda | sdb | hdd  | usb |
| M   | A   | A    | M   |
| T   |     |      | P   |

parity P = A + T
file music = M
file films = A
file taxes = T
```

So its [report](examples/first.report) with `--first taxes` has A ahead of T, and leaves M for last:

```text
If machine attic dies (sda, sdb)
  No files are lost.
  1.  copy   A on attic:sdb  from A on desk:hdd
  2.  solve  T on attic:sda  from A on attic:sdb + P on pi:usb
  3.  copy   M on attic:sda  from M on pi:usb
```

## RAID 6 and erasure codes

A group can have any number of parity blocks. This is [RAID 6](examples/raid6.txt):

```text
| nas                    |
| d1 | d2 | d3 | d4 | d5 |
| A  | B  | C  | P  | Q  |

parity P Q = A B C
file photos = A B C
```

Its [report](examples/raid6.report) has all ten pairs of disks as safe, with steps such as:

```text
If nas:d1 and nas:d2 die
  No files are lost.
  1.  solve  A on nas:d1, B on nas:d2  from C on nas:d3 + P on nas:d4 + Q on nas:d5
```

With several parity blocks, `+` means "read together", not XOR. As in Reed-Solomon, a group restores
its missing members if it has at least as many different readable parity blocks, and otherwise
restores none. Copies of a parity block count as one.

Keep a group's parity on one line. What one group restores can unlock another, but two lines are
never solved together. If lines have the same members, the report's first paragraph ends with a
hint:

```text
Same members, but solved apart: P, Q (for RAID 6, use one parity line)
```

## Borders, corners and boxes

A drawing needs none of these, so you can skip this section if yours only has walls.

- Borders are drawn with `-`, `=` or box-drawing characters. Walls may be box-drawing characters
  too.
- A name may be set in its border. Where strokes touch the walls at both ends of a machine's or
  disk's cell, they and the spaces beside them aren't part of the name. So `+==attic==+` and
  `┌─ attic ───┐` are both `attic`, but `| -old- |` is `-old-`. Labels keep their strokes.
- A `+` is a corner only where it ends a border: one with no text, such as `+---+`, or one with text
  set in it, such as `+-- attic --+`. Any other `+` is part of the name, as in `| DS920+-main |`.
  Where it could be either, as in `+-- DS920+-main --+` or `| a+-b-+c |`, the drawing is refused.
- A row of blank cells above the disks' names is refused, unless it pads a row of names and borders
  give both of those rows a box of their own.
- A box below the first row of blocks could be another machine, so each disk's column is checked by
  itself, whatever is beside or around it. Two box edges across the column start a new box, unless a
  cell of that disk, even a blank one, is between them. That box lasts until the next such pair. If
  it has three or more labels, the drawing is refused. Otherwise its labels are blocks.

## Limits

**A title row, a row of disk sizes or a missing row of names is misread.** The first two rows of
text are always the machines and the disks, and every later row is blocks. Where the walls line up,
names or sizes then count as usable space, or blocks are taken for names, and a failure may wrongly
be called safe. Put titles and sizes in comments, and check the report's disks and its line "Data
blocks in no file".

- The same goes for a machine that's drawn under another, unless a blank line sets it apart, or it
  starts a new box with three or more labels in one disk's column. So it's read as blocks if it
  shares an edge with the machine above, has no blocks, or has its names in boxes of their own.
- **A second shelf of disks under the first may be read as blocks,** since a disk's name and one
  block are only two labels. Draw all of a machine's disks in one row.
- **A table with a border under every row can be refused as another machine,** if it has a cell
  that's drawn as `| --- |`, or blank cells with no wall between them. Neither counts as a disk's
  cell, so the borders above and below it start a new box. Leave each such cell blank, between its
  own walls. A lone dash, as in `|  -  |`, counts as blank.
- A blank row that shares a box with just one row of text is padding, and a row such as `| -- |` is
  a border. If either was meant as names, the next row is read as those names.
- The `+` in `| a+--+b |` or `+-a-+-b-+` is always a corner, so each of those has two names.
- All blocks are the same size. Draw a larger file as more blocks.
- A data block needn't be in a file, so a stray label, or parity whose line was forgotten, is data.
- Labels and names are compared character by character, so case matters, though an accent is the
  same however it's typed. A Latin A, a Cyrillic А and the `--A--` in `+--A--+` are three blocks,
  and two names may differ by just an invisible character.
- A file's name may have a comma, so the summary's `LOSES a, b` may be one file or two. The
  failure's own section has a line for each.

## What's proved, and what's tested

A proved rule holds for every input, while a tested one has only been tried on many. `stet prove`
checks the proofs, and `stet test --scripts` runs the tests.

The proofs start once each line has been cut into its pieces, and stop before the report is worded.
They don't rule out a panic.

### Proved about reading a plan

- Every row and every parity, file or size line is used once, in order. Only blank lines, comments
  and rows with no text are passed over.
- The plan has exactly the disks and blocks in those rows. Each disk is in the one machine whose
  heading spans it, and each block is on the one disk whose walls it shares.
- Rows that don't line up like that are refused, and so are two machines, or two disks of a machine,
  whose names have exactly the same characters. Once rows are taken as one drawing and line up,
  they're only refused for a name, a label or a machine with no disk.
- The plan has exactly the groups, files and size on the other lines, each with all of the blocks
  after its `=`.
- Those blocks are all drawn. No block is in a group twice, no parity block has two groups of its
  own or depends on itself, and a file holds only data.

### Proved about each failure

- The lists of failures have each machine and each pair of different disks exactly once, and nothing
  else. A machine's failure takes all of its disks and no others.
- Each rebuilding step reads only blocks that survived or were restored earlier.
- A step reads one copy, or all of a group's members, or the members that it doesn't restore and
  exactly one different parity block for each that it does. It reads nothing more.
- Every step gives back the right contents, whatever the blocks hold. If its group has one parity
  block, the XOR of its members, they're the XOR of its sources. With several, the sources leave
  just one answer, given a code such as Reed-Solomon, in which any change to a group changes more
  blocks than it has parity blocks. That Reed-Solomon is such a code is only tested.
- One parity block never restores two unknowns, whether in one step or in several.
- If a group is missing no more blocks than it has parity blocks, they all come back.
- The search ends, and no other order of such steps would have saved a block that it calls lost.
  Solving two groups together might, but that's never tried.
- A file is lost exactly when one of its blocks is, and every data block counts toward some file.
  Only the listed files, and the data blocks that are in none of them, can be called lost.
- The set of blocks that's counted as usable space has each data block once, and no parity.

### Proved about `--first`

- No step is added, dropped, repeated or changed, and each still reads only blocks that survived or
  were restored earlier. With no file to put first, the order stays as it is.
- The steps that write the file's blocks come first, along with any steps that they need, and the
  rest follow. Each part keeps its order.
- A name finds the file that has it, and finds nothing if no file does.

That order needn't be the quickest for the file. A step keeps its sources, so it may wait for a
restored copy of a block even though another copy survived.

### Checked on every run

A plan is refused unless its block size can be added up over all the blocks, no name has a wall
inside it, and no two things that can be called lost share a name.

### Only tested

- Tests cover how the text is cut into lines, a row at its walls, and any other line into its words.
  That includes which column a wall is in, which `+` is a corner, leaving a border out of a name,
  which characters make a name or a label, the words before an `=` (a line's parity blocks among
  them), and reading a size.
- They check that valid parity, file and size lines are accepted, and how each mistake is worded.
- They check that a blank row of names is refused, and so is a second drawing that's set apart from
  the first or starts a new box. Limits, above, has the drawings in which these can't be seen.
- They check which of the valid orders is the usual one, which copy, group or parity blocks a step
  uses, and which of a block's places it writes first.
- They check that the options are read, that the blocks of the file that `--first` names are passed
  on, and that the verdicts and losses are printed the same with it.
- They check that a data block in no file gets the right name, such as `block C`.
- They check how the report is put together, with its counts, its sizes in bytes, its hints and each
  step's verb.

The tests draw random plans in many styles. They check that each reads back as it was drawn, and is
refused once a wall or a name leaves a doubt. After random typos, a plan has to be refused or read
just as a separate, plain reader has it. Every line of its report is compared with a separate model,
apart from padding, and the printed steps are carried out with XOR and a real Reed-Solomon code.
Both are done with `--first` too. A script runs 48 disks of 100 blocks, and 100 groups of 20 members
and 20 parity blocks. Other tests try every short name of letters, pluses and strokes, and random
stacks of boxes side by side.
