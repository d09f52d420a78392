import ./samples { disk_named }

fn three_disks() -> List<Disk> {
  ["attic:sda", "attic:sdb", "desk:sda"].map(name => disk_named(name))
}

fn killed_by(failure: Failure) -> Text {
  three_disks().filter(disk => failure.kills(disk)).map(disk => disk.full_name()).join(" ")
}

test "each machine fails once, and takes all of its disks and no others" {
  expect of_each_machine(three_disks()).map(killed_by) == ["attic:sda attic:sdb", "desk:sda"]
}

test "each pair of disks fails once" {
  expect of_each_pair(three_disks()).map(killed_by)
    == ["attic:sda attic:sdb", "attic:sda desk:sda", "attic:sdb desk:sda"]
}

expect of_each_pair([disk_named("attic:sda")]).is_empty()
