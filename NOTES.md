# Notes

## Open questions
- **Should two parity blocks over the same group restore two missing members, as RAID 6 does?** The
  spec gives a parity block one missing member, so groups are never solved together. Such a plan is
  reported as losing files that real RAID 6 would keep, which is the safe way to be wrong.
- **Can blocks differ in size?** The spec gives no sizes, so all blocks are the same size. A larger
  file is drawn as more blocks.
- **What does a drawing look like?** The spec gives no syntax. README.md has the one that was chosen.

## Rules that must always hold
1. Losing a machine loses every disk under its heading, and no other.
2. Every machine and every pair of disks is tried.
3. Each rebuilding step uses only blocks that survived or were restored earlier.
4. One parity block never restores two unknowns.
5. I'm told that a file is lost exactly when one of its blocks can't be brought back.
6. Usable space counts each distinct data block exactly once, and no parity.
7. If it isn't clear which disk a block is on, or which machine a disk is in, my drawing is refused.
