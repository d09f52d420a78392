// The failures that are tried, and the disks that each one takes.
import ./layout { Disk }

part proofs/failure

pub type Failure = machine(Text) | pair(Disk, Disk)

pub fn Failure.kills(self, disk: Disk) -> Bool {
  claim if self is :machine(name) { result == (disk.machine == name) }
  claim if self is :pair(first, second) { result == [first, second].has(disk) }

  match self {
    :machine(name) => disk.machine == name
    :pair(first, second) => disk == first or disk == second
  }
}

pub fn of_each_machine(disks: [Disk]) -> List<Failure> {
  claim every disk in disks { result.has(:machine(disk.machine)) }
  claim every failure in result {
    any disk in disks { failure == :machine(disk.machine) }
  }

  claim result.all_distinct(failure => failure)

  Set.of(disks.map(disk => disk.machine)).keys().map(name => Failure.machine(name))
}

pub fn of_each_pair(disks: [Disk]) -> List<Failure> {
  claim every first in 0..disks.size {
    every second in first + 1..disks.size { result.has(:pair(disks[first], disks[second])) }
  }

  claim every failure in result {
    failure is :pair(first, second) and disks.has(first) and disks.has(second)
  }

  claim 2 * result.size == disks.size * (disks.size - 1)

  // No pair comes twice, or both ways around. So no disk is paired with itself either.
  claim if disks.all_distinct(disk => disk) {
    result.all_distinct(failure => failure) and every failure in result {
      failure is :pair(first, second) and not result.has(:pair(second, first))
    }
  }

  var pairs = List<Failure>()
  spec var positions = List<(Int, Int)>()
  for first in 0..disks.size {
    invariant 2 * pairs.size == first * (2 * disks.size - first - 1)

    for second in first + 1..disks.size {
      invariant are_pairs_before(disks, pairs, positions, first, second)

      pairs.push(:pair(disks[first], disks[second]))
      spec positions = positions + [(first, second)]
    }
  }

  pairs
}
