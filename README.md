# Which Disks Can Die

Reads a drawing of data and parity blocks on disks and machines. It tries the loss of each machine
and each pair of disks, and reports usable space, lost files and the order to rebuild in.

    stet build -o tmp/which-disks
    tmp/which-disks examples/home.txt
    tmp/which-disks --summary < examples/home.txt    # leaves out the rebuilding orders
    tmp/which-disks --first taxes examples/home.txt  # gets that file back first

That plan is:

```text
# Three computers. Blocks with the same label are copies.

+-----------+-----------+-----+
|   attic   |   desk    | pi  |
+-----+-----+-----+-----+-----+
| sda | sdb | ssd | hdd | usb |
+-----+-----+-----+-----+-----+
| A1  | A2  | T   | A3  | P1  |
| T   |     | S   |     | P2  |
+-----+-----+-----+-----+-----+

block size = 500 GB

parity P1 = A1 + A2
parity P2 = A2 + A3

file photos  = A1 A2 A3
file taxes   = T
file scratch = S
```

Its [report](examples/home.report) begins:

```text
Usable space: 5 blocks (2,500 GB)
Space taken:  8 blocks (4,000 GB) = 5 data + 1 extra copy + 2 parity

Losing one machine: 2 of 3 safe
  attic  safe
  desk   LOSES scratch
  pi     safe

Losing two disks: 3 of 10 safe
  attic:sda + attic:sdb  safe
  attic:sda + desk:ssd   LOSES taxes, scratch
  attic:sda + desk:hdd   safe
  attic:sda + pi:usb     LOSES photos
  attic:sdb + desk:ssd   LOSES scratch
  attic:sdb + desk:hdd   safe
  attic:sdb + pi:usb     LOSES photos
  desk:ssd + desk:hdd    LOSES scratch
  desk:ssd + pi:usb      LOSES scratch
  desk:hdd + pi:usb      LOSES photos

If machine attic dies (sda, sdb)
  No files are lost.
  1.  solve  A2 on attic:sdb  from A3 on desk:hdd + P2 on pi:usb
  2.  copy   T on attic:sda   from T on desk:ssd
  3.  solve  A1 on attic:sda  from A2 on attic:sdb + P1 on pi:usb

If machine desk dies (ssd, hdd)
  Lost file: scratch (missing S)
  1.  copy   T on desk:ssd   from T on attic:sda
  2.  solve  A3 on desk:hdd  from A2 on attic:sdb + P2 on pi:usb
```

Each step writes to the disks that replace the dead ones. `copy` reads another copy, `solve` gets a
group's missing members from the rest of it, and `recompute` makes one parity block from its
members.

The exit code is 0 after a report, even one with losses, 1 for a mistake in the plan, 2 for a wrong
option, an unknown name after `--first` or unreadable input, and 3 if the report couldn't be
written. If a pipe's reader stops early, as `head` does, the command ends quietly with 141.

## Getting one file back first

With `--first NAME`, the steps that write any of that file's blocks come first in each section. The
others follow, and each part keeps its usual order. Only the order and the numbers change. NAME is
as the report prints it, as in `--first "tax returns"` or `--first "block C"`. If it starts with a
dash, write `--first=-old`.

A step can't read a block that isn't back yet, so any steps that the file's steps need come first
too. In [this plan](examples/first.txt), T is solved from the restored copy of A:

```text
| attic     | desk | pi  |
| sda | sdb | hdd  | usb |
| M   | A   | A    | M   |
| T   |     |      | P   |

parity P = A + T
file music = M
file films = A
file taxes = T
```

So its [report](examples/first.report) with `--first taxes` has A ahead of T, and leaves M for last:

```text
If machine attic dies (sda, sdb)
  No files are lost.
  1.  copy   A on attic:sdb  from A on desk:hdd
  2.  solve  T on attic:sda  from A on attic:sdb + P on pi:usb
  3.  copy   M on attic:sda  from M on pi:usb
```

## RAID 6 and erasure codes

A group can have any number of parity blocks. This is [RAID 6](examples/raid6.txt):

```text
| nas                    |
| d1 | d2 | d3 | d4 | d5 |
| A  | B  | C  | P  | Q  |

parity P Q = A B C
file photos = A B C
```

Its [report](examples/raid6.report) has all ten pairs of disks as safe, with steps such as:

```text
If nas:d1 and nas:d2 die
  No files are lost.
  1.  solve  A on nas:d1, B on nas:d2  from C on nas:d3 + P on nas:d4 + Q on nas:d5
```

With several parity blocks, `+` means "read together", not XOR. As in Reed-Solomon, a group restores
its missing members if it has at least as many different readable parity blocks, and otherwise
restores none.

Keep a group's parity on one line. What one group restores can unlock another, but two lines are
never solved together. If lines have the same members, the report's first paragraph ends with a
hint:

```text
Same members, but solved apart: P, Q (for RAID 6, use one parity line)
```

## Drawing a plan

- The first row has machines, the second has disks, and the rest have blocks. A heading spans its
  machine's disks, and a block's walls line up with its disk's. Use spaces, not tabs.
- Walls are `|` or box-drawing characters. Borders are optional, and are drawn with `-`, `=` or
  box-drawing characters. Blank cells hold nothing.
- A name may be set in its border. Where strokes touch the walls at both ends of a machine's or
  disk's cell, they and the spaces beside them aren't part of the name. So `+==attic==+` and
  `┌─ attic ───┐` are both `attic`, but `| -old- |` is `-old-`. Labels keep their strokes.
- A `+` is a corner only where it ends a border: one with no text, such as `+---+`, or one with text
  set in it, such as `+-- attic --+`. Any other `+` is part of the name, as in `| DS920+-main |`.
  Where it could be either, as in `+-- DS920+-main --+` or `| a+-b-+c |`, the drawing is refused.
- Each machine and disk needs a name, with a letter, a digit or an emoji in it. A row of blank cells
  above the disks' names is refused, unless it pads a row of names and borders give both of those
  rows a box of their own.
- A label is one word of letters, digits, `_`, `-` and `.`. Repeat a label to draw a copy.
- `parity P = A + B` marks a group, in which any one of P, A and B follows from the others. With
  `parity P Q = A B C`, any two do. Groups may overlap, but each is solved alone.
- `file NAME = A B` names a file. A data block that's in no file is reported as `block A`.
- `block size = 500 GB` is optional. Sizes are in bytes, so a unit that starts with a capital and
  ends with a small `b`, such as `Gb` or `Tib`, is refused as bits. `gb` and `tib` are bytes.
- Draw all machines side by side, with one row for each name. Every row below those is blocks.
- Each disk's column is checked by itself, whatever is beside or around it. Below the first row of
  blocks, two box edges across it start a new box, unless a cell of that disk, even a blank one, is
  between them. That box lasts until the next such pair. With three or more labels it could be
  another machine, so the drawing is refused. Otherwise its labels are blocks.
- A line that starts with `#` is a comment.

## Limits

**A title row, a row of disk sizes or a missing row of names is misread.** The first two rows of
text are always the machines and the disks, and every later row is blocks. Where the walls line up,
names or sizes then count as usable space, or blocks are taken for names, and a failure may wrongly
be called safe. Put titles and sizes in comments, and check the report's disks and its line "Data
blocks in no file".

- The same goes for a machine that's drawn under another, unless a blank line sets it apart, or it
  starts a new box with three or more labels in one disk's column. So it's read as blocks if it
  shares an edge with the machine above, has no blocks, or has its names in boxes of their own.
- **A second shelf of disks under the first may be read as blocks,** since a disk's name and one
  block are only two labels. Draw all of a machine's disks in one row.
- A blank row that shares a box with just one row of text is padding, and a row such as `| -- |` is
  a border. If either was meant as names, the next row is read as those names.
- The `+` in `| a+--+b |` or `+-a-+-b-+` is always a corner, so each of those has two names.
- All blocks are the same size. Draw a larger file as more blocks.
- A data block needn't be in a file, so a stray label, or parity whose line was forgotten, is data.
- Labels and names are compared character by character, though an accent is the same however it's
  typed. So a Latin A, a Cyrillic А and the `--A--` in `+--A--+` are three blocks, and two names may
  differ by just an invisible character.
- A file's name may have a comma, so the summary's `LOSES a, b` may be one file or two. The
  failure's own section has a line for each.

## What's proved, and what's tested

The proofs start once each line has been cut into its pieces, and stop before the report is worded.
They don't rule out a panic.

Proved about reading a plan:

- Every row and every parity, file or size line is used once, in order. Only blank lines, comments
  and rows with no text are passed over.
- The plan has exactly the disks and blocks in those rows. Each disk is in the one machine whose
  heading spans it, and each block is on the one disk whose walls it shares.
- Rows that don't line up like that are refused, and so are two machines, or two disks of a machine,
  whose names have exactly the same characters. Once rows are taken as one drawing and line up,
  they're only refused for a name, a label or a machine with no disk.
- The plan has exactly the groups, files and size on the other lines, each with all of the blocks
  after its `=`.
- Those blocks are all drawn. No block is in a group twice, no parity block has two groups of its
  own or depends on itself, and a file holds only data.

Proved about each failure:

- The lists of failures have each machine and each pair of different disks exactly once, and nothing
  else. A machine's failure takes all of its disks and no others.
- Each rebuilding step reads only blocks that survived or were restored earlier.
- A step reads one copy, or all of a group's members, or the members that it doesn't restore and
  exactly one different parity block for each that it does. It reads nothing more.
- Every step gives back the right contents, whatever the blocks hold. If its group has one parity
  block, the XOR of its members, they're the XOR of its sources. With several, the sources leave
  just one answer, given a code such as Reed-Solomon, in which any change to a group changes more
  blocks than it has parity blocks. That Reed-Solomon is such a code is only tested.
- One parity block never restores two unknowns, whether in one step or in several.
- If a group is missing no more blocks than it has parity blocks, they all come back.
- The search ends, and no other order of such steps would have saved a block that it calls lost.
  Solving two groups together might, but that's never tried.
- A file is lost exactly when one of its blocks is, and every data block counts toward some file.
  Only the listed files, and the data blocks that are in none of them, can be called lost.
- The set of blocks that's counted as usable space has each data block once, and no parity.

Proved about `--first`:

- No step is added, dropped, repeated or changed, and each still reads only blocks that survived or
  were restored earlier. With no file to put first, the order stays as it is.
- The steps that write the file's blocks come first, along with any steps that they need, and the
  rest follow. Each part keeps its order.
- A name finds the file that has it, and finds nothing if no file does.

That order needn't be the quickest for the file. A step keeps its sources, so it may wait for a
restored copy of a block even though another copy survived.

Only tested:

- Cutting the text into lines, a row at its walls, and any other line into its words. That includes
  which `+` is a corner, leaving a border out of a name, which characters make a name or a label,
  the words before an `=` (a line's parity blocks among them), and reading a size.
- That valid parity, file and size lines are accepted, and the wording of each mistake.
- That a blank row of names is refused, and so is a second drawing that's set apart from the first
  or starts a new box. Limits, above, has the drawings in which these can't be seen.
- Which of the valid orders is the usual one, which copy, group or parity blocks a step uses, and
  which of a block's places it writes first.
- Reading the options, passing on the blocks of the file that `--first` names, and that the verdicts
  and losses are printed the same with it.
- That a data block in no file gets the right name, such as `block C`.
- Putting the report together, with its counts, its sizes in bytes, its hints and each step's verb.

The tests draw random plans in many styles. They check that each reads back as it was drawn, and is
refused once a wall or a name leaves a doubt. After random typos, a plan has to be refused or read
just as a separate, plain reader has it. Every line of its report is compared with a separate model,
apart from padding, and the printed steps are carried out with XOR and a real Reed-Solomon code. Both
are done with `--first` too. A script runs 48 disks of 100 blocks, and 100 groups of 20 members and
20 parity blocks. Other tests try every short name of letters, pluses and strokes, and random stacks
of boxes side by side.

Checked on every run, and the plan is refused otherwise: the block size can be added up over all the
blocks, no name has a wall inside it, and no two things that can be called lost share a name.
