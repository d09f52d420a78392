// Terms that only the proofs in failure.stet need.
part of failure

// The pairs are the disks at `positions`, which all differ, and come before (first, second).
spec fn are_pairs_before(
  disks: [Disk],
  pairs: [Failure],
  positions: [(Int, Int)],
  first: Int,
  second: Int,
) -> Bool {
  positions.size == pairs.size
    and positions.all_distinct(both => both)
    and every at, both in positions {
      0 <= both.0 < both.1 < disks.size
        and (both.0 < first or (both.0 == first and both.1 < second))
        and pairs[at] == :pair(disks[both.0], disks[both.1])
    }
}
