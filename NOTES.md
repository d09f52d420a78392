# Notes

## Open questions
- **Should `| a+--+b |` and `+-a-+-b-+` be refused?** Each could be one name, which rule 1 would
  keep whole. But each `+` there ends a border just as in `+-- attic --+==desk==+` or `+---+`, which
  have to be read as corners. So they're two names, and README.md lists that as a limit.
- **Is `+--mac--+` a box edge, below the first blocks?** It's a label, as it always was, but it's
  also how the top of a machine is drawn. For rule 11 it counts as an edge and then a label. So it's
  refused if it comes straight after another edge and its box has two more labels.

## Rules that must always hold
1. Losing a machine loses every disk under its heading, whatever its name, and no other.
2. Every machine and every pair of disks is tried, exactly once.
3. Each rebuilding step uses only blocks that survived or were restored earlier.
4. One parity block never restores two unknowns: a group never brings back more members than the
   different parity blocks that it reads.
5. I'm told that a file is lost exactly when one of its blocks can't be brought back by any order of
   steps.
6. Usable space counts each distinct data block exactly once, and no parity.
7. If it isn't clear which disk a block is on, or which machine a disk is in, my drawing is refused.
8. Each rebuilding step gives back what its blocks held before the failure.
9. The report is about the plan that I wrote, with no disk, block, group member or file left out.
10. `--first` changes only the order and numbers of the steps. None is added, dropped or repeated,
    and the verdicts and losses stay the same.
11. A box that could be another machine is refused, whatever stands beside it.

## Other rules
- A dead disk is replaced by an empty one, and every block that can be restored goes back where it
  was. That includes extra copies, parity, and the remaining blocks of a lost file.
- A failure is "safe" when it loses no file.
- Steps go through the drawing row by row, and around again as long as that restores something. A
  block comes from a copy if one is readable by then, and otherwise from the first group that works.
  Where several copies are readable, a step reads the first in the drawing.
- A group restores its missing members if it has at least as many different readable parity blocks,
  and otherwise restores none. A member with a readable copy isn't missing, and copies of a parity
  block count as one. What one group restores can unlock another, but two are never solved together.
- One `solve` step restores all of a group's missing members. The one whose turn it is goes to that
  place, and each other to its first place in the drawing. Further copies wait for their own turns.
- A `solve` step lists its targets in the line's order. It reads the readable members, and then the
  first readable parity blocks, one for each target, both in the line's order.
- A group gives back its own parity only by `recompute`, one block to a step, from all its members.
- With `--first`, extra copies, shared blocks and what's left of a lost file all count as the
  file's, and so does a `solve` with any of its blocks as a target. A `recompute` only comes first
  if it's needed. A step keeps its sources, even where another copy would spare it the wait.
- The name after `--first` is checked even with `--summary`, but a mistake in the plan is reported
  ahead of it. A second `--first`, or one with no name, exits with 2 before the plan is read.
- "Lost parity" lists blocks in the order of their lines, and then in each line's order.
- Parity lines that have the same members, in any order, get a hint at the end of the report's first
  paragraph. It lists their parity blocks as written. Each such set of lines gets one hint, in the
  order of their first lines.
- Labels and names are case-sensitive, but an accent is the same however it's typed.
- Machines and files need distinct names. Disks only need to differ within their machine.
- An empty disk is still tried. A machine with no disk, or a drawing with no block, is refused.
- A border with no text may stop short of the next wall, as in `| A +-- |`. But if it touches text
  or is a lone dash after text, as in `| C++-- |` and `| a +- |`, it's part of the name.
- In a row of names, a corner is refused if the name beside it has no border of its own, and either
  runs into a border with text (`| a+-b-+`) or could be inside a longer border (`|-- a+--|`). Spaces
  settle it in `| a+-b +-- c --+`. A label has no `+`, so a row of blocks isn't refused for this.
- A wall with an accent or an invisible character joined to it is refused.
- Machines may be drawn with gaps between them, and disks may end at different heights.
- A plan has one drawing, which a blank line or a parity, file or size line ends. A later row is
  refused.
- A box edge is a border across a disk's column with no upright wall at either side, so `|---|` and
  `+---|` aren't edges. It needn't have corners. A blank cell has both of its disk's walls, and no
  wall or border between them.
- "The first row of blocks" is the first with a label on any disk. Of several boxes that could be
  machines, the one whose first label is highest is reported.
- Parity, file and size lines go above or below the drawing, and may end with a `#` comment. Their
  blocks are separated by spaces, commas or `+`, have to be drawn, and can't be on a line twice.
- A parity line marks one group, with one or more parity blocks. Each of those has just that group
  of its own. It can be a member of groups on later lines, but not part of a file.
- Files may share a block. A file can't be called `block A` while a data block A is in no file.
- A block size has up to three decimals and a unit from B to PB or PiB. Totals stay in that unit,
  and a size whose total is too large to hold is refused.
- A plan is UTF-8 with no control characters. Only its first mistake is reported.
