Usable space: 2 blocks
Space taken:  4 blocks = 2 data + 0 extra copies + 2 parity
Same members, but solved apart: P, Q (for RAID 6, use one parity line)

Losing one machine: 0 of 1 safe
  nas  LOSES f

Losing two disks: 5 of 6 safe
  nas:d1 + nas:d2  LOSES f
  nas:d1 + nas:d3  safe
  nas:d1 + nas:d4  safe
  nas:d2 + nas:d3  safe
  nas:d2 + nas:d4  safe
  nas:d3 + nas:d4  safe
