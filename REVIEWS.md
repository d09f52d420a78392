# Reviews

## 2027-01-09, after `--first`
**No bug found.**

Tried, on the built program:
- 4,000 random plans with copies, nested groups and several parity blocks, with and without
  `--first`, against a model written for this review. Usable space, verdicts and lost files agreed,
  and every step could be carried out. The order with `--first` was as README.md says. One plan was
  checked by hand, since it has a block twice on one disk, and the report can't tell the two apart.
- 20,000 plans with typos and odd characters, and the examples cut short at every character. None
  panicked, and no refusal came with part of a report.
- `--first` with 27 odd file names, and with a missing, empty, unknown or second name. Every name
  that a report printed was found. Also 24 ways to write a block size.
- CRLF, UTF-16, a link, a pipe, a folder, a plan given twice, a report fed back in, and a closed or
  full output.
- Size: 200 disks take 0.6 s. 240,000 blocks on 12 disks take 10 s, or 12 s with `--first`.

### For the owner to decide
README.md or NOTES.md names each of the first three, so they aren't bugs, but they could hurt.

1. **A missing row of names can give a wrong "safe", with no warning.** Here the machines' row was
   forgotten. The report says "Losing one machine: 2 of 2 safe", though losing sda loses A. It has no
   line "Data blocks in no file", so only disks called `sda:A` and `sdb:B` give it away. Disk names
   drawn as `| -- |` do the same. A title, a row of sizes or a stacked machine adds false usable
   space, but that line does show it.

       | sda | sdb |
       | A   | B   |
       | C   | C   |
       file x = C

2. **`--first` can leave a file until last, though it needn't wait.** If machine a dies below,
   `--first taxes` copies F1, F2 and F3, and only then solves T, from those new copies. T could be
   step 1 if it read the copies on b. The ticket says both that the file comes first and that each
   step reads what it does today, and here the two can't both hold. May `--first` change a step's
   sources to surviving copies? This goes with the open question in NOTES.md.

       | a  | b  | c |
       | 1  | 1  | 1 |
       | F1 | F1 | P |
       | F2 | F2 |   |
       | F3 | F3 |   |
       | T  |    |   |
       parity P = F1 F2 F3 T
       file films = F1 F2 F3
       file taxes = T

3. **Labels that look alike are different blocks.** A Latin A mirrored by a Cyrillic А is reported
   as 2 usable blocks, where 1 was meant. The verdicts err toward loss.

4. **A long chain of groups is slow if it has to be solved from the bottom up.** With
   `parity P0 = A0 A1`, `parity P1 = A1 A2` and so on, every A on one disk, and only the last A on
   another, 1,000 groups take 0.1 s, 4,000 take 1.9 s and 10,000 take 13 s. Nobody would draw that
   by hand, so it isn't counted as a bug.

## 2027-01-09, second review: names and ways of drawing
**Three bugs found**, all in reading the drawing. The first gives a wrong "safe". All three have
since been fixed.

Tried, on the built program, where the review above didn't look:
- About 4,000 machine, disk and file names with one or two punctuation marks inside, and 17 machine
  names with other scripts, accents or emoji. Only bug 1 was misread.
- 3,000 random drawings of separate boxes, nested or free-standing and of uneven heights, against
  what was drawn. None was misread, but 77 were refused, with bug 3's message.
- Stacked machines and disks, Markdown rules, names inside borders, and a column of row headings.
- Odd line breaks in comments, a byte order mark in mid-file, `--`, two plans, a path that isn't
  UTF-8, and a closed input.
- One very large group, and 2,000 copies of each block.

### Bugs
1. **A `+-` in a machine's name splits it in two, and losing it is called safe.**

       | DS920+-main | desk |
       | bay1 | bay2 | ssd  |
       | T    | T    |      |
       file taxes = T

   Right: `1 of 2 safe`, with `DS920+-main  LOSES taxes`. README.md says that walls are `|` or
   box-drawing characters, so both copies of T are under one heading, and SPEC.md says that losing a
   machine loses every disk under its heading. If the name is unclear, NOTES.md's rule 7 refuses it.

   The program exits with 0 and no warning, and prints:

       Losing one machine: 3 of 3 safe
         DS920  safe
         -main  safe
         desk   safe

   It does the same with borders, with `│` walls, and with `-+`, `+=` or `=+`, when the `+` is right
   above a wall between disks. `DS920+ main` is read correctly. With the `+` elsewhere, as in
   `| DS920+-2  |` over `| sda | sdb |`, the plan is refused with "disk 'sdb' isn't wholly under one
   machine's heading", though it is. An empty disk called `EVO+-2` is tried as two, `EVO` and `-2`.

2. **A machine in its own box under another is read as blocks, if a taller one stands beside them.**

       +-----+  +-----+
       | pi  |  | nas |
       | usb |  | sda |
       | A   |  | A   |
       +-----+  | B   |
       +-----+  | C   |
       | mac |  | D   |
       | ssd |  +-----+
       | B   |
       +-----+
       file f = A B C D

   Right: refused, with exit code 1. NOTES.md refuses a box of three rows whose top edge is straight
   under another's bottom edge, and README.md's limit on stacked machines doesn't apply to one that
   "has its own box". It is refused if nas ends level with pi.

   The program exits with 0, and reports `Usable space: 6 blocks` where there are 4, and
   `pi  LOSES block mac, block ssd`. It never tries mac or its disk. Two stacked boxes are also
   misread if a line with just a `|` joins them, like a cable, or if a frame goes around both.

3. **One machine is refused as a second drawing, if its blocks' boxes are out of step.**

       | nas     |
       | a | | b |
       +---+ +---+
       | A | | C |
       +---+ +---+
       +---+ +---+
       | B | | D |
       +---+ |   |
       +---+ +---+
       | E | +---+
       +---+ | F |
             +---+

   Right: a report with 6 usable blocks. Every wall lines up, and no box of blocks has three rows, so
   no rule in README.md or NOTES.md refuses it. It's accepted once D's box is as short as the others.

   The program exits with 1: "line 7: draw all machines side by side, in one drawing with no blank
   lines". The drawing has one machine and no blank line, so that doesn't say what to change.

### For the owner to decide
The four points of the review above are still open. These two are new.

1. **One very large group is slow when it can't be solved.** Deal `A0` to `A21599`, and then 2,400
   parity blocks, row by row over 12 disks, and put them all on one parity line. The report takes
   128 s, against 1.1 s with the same drawing in 200 groups. 48 disks of 100 blocks, in one group
   with 100 parity blocks, take 18 s. A PAR2 set has this shape, but only a script would draw it, so
   it isn't counted as a bug.

2. **A second shelf of disks is read as blocks on the first.** NOTES.md allows this, since the lower
   box has only two rows, but README.md's Limits only warn of stacked machines. Here sdc and sdd are
   never tried, and count as usable space: 4 blocks, where 2 were meant.

       | nas       |
       | sda | sdb |
       | A   | B   |
       +-----+-----+
       +-----+-----+
       | sdc | sdd |
       | B   | A   |
       +-----+-----+
