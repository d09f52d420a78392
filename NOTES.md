# Notes

## Open questions
- **Should two parity blocks over the same group restore two missing members, as RAID 6 does?** The
  spec gives a parity block one missing member, so groups are never solved together. Such a plan is
  reported as losing files that real RAID 6 would keep, which is the safe way to be wrong.
  Likewise, with `P = A B` and `Q = A B C`, C is lost along with A and B, though P + Q gives it.
- **Can blocks differ in size?** The spec gives no sizes, so all blocks are the same size. A larger
  file is drawn as more blocks.
- **What does a drawing look like?** The spec gives no syntax. README.md has the one that was chosen.
- **Should padding around names be refused altogether?** A blank row that shares a box with just one
  row of text is read as padding. If it was meant as names left blank, the next row is read as those
  names. So it is if the row of names is left out, or drawn as a border such as `| -- |`.
- **Should every data block have to be in a file?** Some drawings can't be told from ones with more
  blocks: a machine under another with a shared border, no border or a box for each row, a title
  above the machines, or a disk's size on a line under its name. Where the walls line up, names count
  as usable space, and only the line "Data blocks in no file" shows it. Requiring file lines would
  refuse them.
- **Should names and labels that look alike be refused?** They're compared character by character.
  So a Latin A, a Cyrillic А and the `--A--` in `+--A--+` are three blocks, and two machines' names
  may differ by just an invisible character.
- **Should a file's name be allowed a comma?** It is, so the summary's `LOSES a, b` may be one file
  or two. The failure's own section has a line for each.

## Rules that must always hold
1. Losing a machine loses every disk under its heading, and no other.
2. Every machine and every pair of disks is tried, exactly once.
3. Each rebuilding step uses only blocks that survived or were restored earlier.
4. One parity block never restores two unknowns.
5. I'm told that a file is lost exactly when one of its blocks can't be brought back.
6. Usable space counts each distinct data block exactly once, and no parity.
7. If it isn't clear which disk a block is on, or which machine a disk is in, my drawing is refused.
8. Each rebuilding step gives back what its block held before the failure.
9. The report is about the plan that I wrote, with no disk, block, group member or file left out.

## Other rules
- A dead disk is replaced by an empty one, and every block that can be restored goes back where it
  was. That includes extra copies, parity, and the remaining blocks of a lost file.
- A failure is "safe" when it loses no file.
- Steps go through the drawing row by row, and around again as long as that restores something. A
  block comes from a copy if one is readable by then, and otherwise from the first group that works.
  Where several copies are readable, a step reads the first in the drawing.
- Labels and names are case-sensitive, but an accent is the same however it's typed.
- Machines and files need distinct names. Disks only need to differ within their machine.
- An empty disk is still tried. A machine with no disk, or a drawing with no block, is refused.
- A wall with an accent or an invisible character joined to it is refused.
- Machines may be drawn with gaps between them, and disks may end at different heights.
- A plan has one drawing, which a blank line or a parity, file or size line ends. A later row is
  refused. So is a box of three or more rows below the first blocks, with its own top edge straight
  under the bottom edge of another. Otherwise, every row below the disks' names is read as blocks.
- Parity, file and size lines go above or below the drawing, and may end with a `#` comment. Their
  blocks are separated by spaces, commas or `+`, have to be drawn, and can't be listed twice.
- A parity block has one group of its own. It can be a member of groups on later lines, but not part
  of a file.
- Files may share a block. A file can't be called `block A` while a data block A is in no file.
- A block size has up to three decimals and a unit from B to PB or PiB. Totals stay in that unit, and
  a size whose total is too large to hold is refused.
- A plan is UTF-8 with no control characters. Only its first mistake is reported.
