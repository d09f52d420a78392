// The failures that are tried, and the disks that each one takes.
import ./layout { Disk }

pub type Failure = machine(Text) | pair(Disk, Disk)

pub fn Failure.kills(self, disk: Disk) -> Bool {
  claim if self is :machine(name) { result == (disk.machine == name) }
  claim if self is :pair(first, second) { result == [first, second].has(disk) }

  match self {
    :machine(name) => disk.machine == name
    :pair(first, second) => disk == first or disk == second
  }
}

pub fn of_each_machine(disks: [Disk]) -> List<Failure> {
  claim every disk in disks { result.has(:machine(disk.machine)) }

  Set.of(disks.map(disk => disk.machine)).keys().map(name => Failure.machine(name))
}

pub fn of_each_pair(disks: [Disk]) -> List<Failure> {
  claim every first in 0..disks.size {
    every second in first + 1..disks.size { result.has(:pair(disks[first], disks[second])) }
  }

  var pairs = List<Failure>()
  for first in 0..disks.size {
    for second in first + 1..disks.size { pairs.push(:pair(disks[first], disks[second])) }
  }

  pairs
}
