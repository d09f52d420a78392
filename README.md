# Which Disks Can Die

Reads a drawing of data and parity blocks on disks and machines. It tries the loss of each machine
and each pair of disks, and reports usable space, lost files and the order to rebuild in.

    stet build -o tmp/which-disks
    tmp/which-disks examples/home.txt
    tmp/which-disks --summary < examples/home.txt    # leaves out the rebuilding orders

That plan is:

```text
# Three computers. Blocks with the same label are copies.

+-----------+-----------+-----+
|   attic   |   desk    | pi  |
+-----+-----+-----+-----+-----+
| sda | sdb | ssd | hdd | usb |
+-----+-----+-----+-----+-----+
| A1  | A2  | T   | A3  | P1  |
| T   |     | S   |     | P2  |
+-----+-----+-----+-----+-----+

block size = 500 GB

parity P1 = A1 + A2
parity P2 = A2 + A3

file photos  = A1 A2 A3
file taxes   = T
file scratch = S
```

Its [report](examples/home.report) begins:

```text
Usable space: 5 blocks (2,500 GB)
Space taken:  8 blocks (4,000 GB) = 5 data + 1 extra copy + 2 parity

Losing one machine: 2 of 3 safe
  attic  safe
  desk   LOSES scratch
  pi     safe

Losing two disks: 3 of 10 safe
  attic:sda + attic:sdb  safe
  attic:sda + desk:ssd   LOSES taxes, scratch
  attic:sda + desk:hdd   safe
  attic:sda + pi:usb     LOSES photos
  attic:sdb + desk:ssd   LOSES scratch
  attic:sdb + desk:hdd   safe
  attic:sdb + pi:usb     LOSES photos
  desk:ssd + desk:hdd    LOSES scratch
  desk:ssd + pi:usb      LOSES scratch
  desk:hdd + pi:usb      LOSES photos

If machine attic dies (sda, sdb)
  No files are lost.
  1.  solve  A2 on attic:sdb  from A3 on desk:hdd + P2 on pi:usb
  2.  copy   T on attic:sda   from T on desk:ssd
  3.  solve  A1 on attic:sda  from A2 on attic:sdb + P1 on pi:usb

If machine desk dies (ssd, hdd)
  Lost file: scratch (missing S)
  1.  copy   T on desk:ssd   from T on attic:sda
  2.  solve  A3 on desk:hdd  from A2 on attic:sdb + P2 on pi:usb
```

Each step writes a block to the disk that replaces a dead one. `copy` reads another copy, `solve`
gets a missing member from the rest of its group, and `recompute` makes parity from its members.

The exit code is 0 after a report, even one with losses, 1 for a mistake in the plan, 2 for a wrong
option or unreadable input, and 3 if the report couldn't be written.

## Drawing a plan

- The first row has machines, the second has disks, and the rest have blocks. A heading spans its
  machine's disks, and a block's walls line up with its disk's. Use spaces, not tabs.
- Walls are `|` or box-drawing characters. Borders are optional, and blank cells hold nothing.
- A label is one word of letters, digits, `_`, `-` and `.`. Repeat a label to draw a copy.
- `parity P = A + B` marks a group, in which any one of P, A and B follows from the others. Groups
  may overlap, but each is solved alone, so two groups over the same blocks don't act as RAID 6.
- `file NAME = A B` names a file. A data block that's in no file is reported as `block A`.
- `block size = 500 GB` is optional. All blocks are the same size.
- A line that starts with `#` is a comment.

## What's proved, and what's tested

Proved, for every layout of blocks:

- The lists of failures have every machine and every pair of disks. A machine's failure takes all of
  its disks and no others.
- Each rebuilding step reads only blocks that survived or were restored earlier.
- A parity step reads every other block of its group, and one parity block never restores two
  unknowns, whether in one step or in several.
- The search ends, and no other order of such steps would have saved a block that it calls lost.
- A file is lost exactly when one of its blocks is, and every data block counts toward some file.
- The set of blocks that's counted as usable space has each data block once, and no parity.
- Once a row has been cut at its walls, each disk gets the machine whose heading spans it, and each
  block gets the disk whose walls it shares.

Only tested: finding the walls, reading the other lines, refusing mistakes, sizes in bytes, and
putting the printed report together. One test draws random plans, compares their reports with a
separate model, and carries out the printed steps with XOR. A script runs 48 disks of 100 blocks.
