Usable space: 12 blocks (24 TB)
Space taken:  18 blocks (36 TB) = 12 data + 0 extra copies + 6 parity

Losing one machine: 2 of 3 safe
  attic  LOSES mail, music
  desk   safe
  pi     safe

Losing two disks: 11 of 15 safe
  attic:sda + attic:sdb  LOSES mail, music
  attic:sda + desk:ssd   LOSES mail, notes, music
  attic:sda + desk:hdd   LOSES mail, music
  attic:sda + pi:u1      LOSES mail, music
  attic:sda + pi:u2      safe
  attic:sdb + desk:ssd   safe
  attic:sdb + desk:hdd   safe
  attic:sdb + pi:u1      safe
  attic:sdb + pi:u2      safe
  desk:ssd + desk:hdd    safe
  desk:ssd + pi:u1       safe
  desk:ssd + pi:u2       safe
  desk:hdd + pi:u1       safe
  desk:hdd + pi:u2       safe
  pi:u1 + pi:u2          safe
