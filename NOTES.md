# Notes

## Rules that must always hold
1. Losing a machine loses every disk under its heading, whatever its name, and no other.
2. Every machine and every pair of disks is tried, exactly once.
3. Each rebuilding step uses only blocks that survived or were restored earlier.
4. One parity block never restores two unknowns: a group never brings back more members than the
   different parity blocks that it reads.
5. I'm told that a file is lost exactly when one of its blocks can't be brought back by any order of
   steps.
6. Usable space counts each distinct data block exactly once, and no parity.
7. My first two rows of text are taken as the machines and the disks. My drawing is refused if a
   disk then isn't wholly under one heading, or a block doesn't have both walls of one disk. It's
   also refused for an unclear `+` or a blank row of names, as README.md describes them. A title row
   or a missing row of names isn't caught if the walls still line up.
8. Each rebuilding step gives back what its blocks held before the failure.
9. The report is about the plan that I wrote, with no disk, block, group member or file left out.
10. `--first` changes only the order and numbers of the steps. None is added, dropped or repeated,
    and the verdicts and losses stay the same.
11. Below the first row of blocks, a new box with three or more labels in one disk's column is
    refused, whatever is beside or around it. So is a row of text after a blank line, or a parity,
    file or size line, has ended the drawing. Any other machine that's drawn under another is read
    as blocks, if its walls line up and its names could be labels.

## Other rules

### The drawing
- Machines may have gaps between them, and disks may end at different heights or be empty. A drawing
  with no block is refused.
- A border with no text may stop short of the next wall, as in `| A +-- |`. But if it touches text
  or is a lone dash after text, as in `| C++-- |` and `| a +- |`, it's part of the name.
- In a row of names, a corner is unclear if the name beside it has no border of its own, and either
  runs into a border with text (`| a+-b-+`) or could be inside a longer border (`|-- a+--|`). Spaces
  settle it in `| a+-b +-- c --+`. A label has no `+`, so a row of blocks isn't refused for this.
- A wall with an accent or an invisible character joined to it is refused.
- A box edge is a border across a disk's column with no upright wall at either side, so `|---|` and
  `+---|` aren't edges. It needn't have corners, and `+--mac--+` is an edge and then a label. A
  blank cell has both of its disk's walls, and no wall or border between them.
- "The first row of blocks" is the first with a label on any disk. Of several boxes that could be
  machines, the one whose first label is highest is reported.

### The other lines
- Parity, file and size lines go above or below the drawing, and may end with a `#` comment. Their
  blocks are separated by spaces, commas or `+`, and can't be on a line twice.
- A parity block can be a member of a group on a later line.
- Files may share a block, but not a name. That includes `block A`, while a data block A is in no
  file.
- A block size has up to three decimals and a unit from B to PB or PiB. Totals stay in that unit.
- A plan is UTF-8 with no control characters. Only its first mistake is reported.

### The steps
- Every block that can be restored goes back where it was. That includes extra copies, parity, and
  the remaining blocks of a lost file.
- Steps go through the drawing row by row, and around again as long as that restores something. A
  block comes from its first readable copy in the drawing, and otherwise from the first group that
  works. A group gives back its own parity only by `recompute`.
- One `solve` step restores all of a group's members that have no readable copy. The one whose turn
  it is goes to that place, and each other to its first place in the drawing. Further copies wait
  for their own turns. The step lists its targets, then the readable members, and then the first
  readable parity blocks, each in the line's order.
- With `--first`, extra copies, shared blocks and what's left of a lost file all count as the
  file's, and so does a `solve` with any of its blocks as a target. A `recompute` only comes first
  if it's needed.

### The report and the options
- Parity lines that have the same members, in any order, get one hint between them. The hints, and
  the blocks in a hint or after "Lost parity", are in the order that they were written.
- The name after `--first` is checked even with `--summary`, but a mistake in the plan is reported
  ahead of it. A second `--first`, or one with no name, exits with 2 before the plan is read.
