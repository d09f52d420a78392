Usable space: 6 blocks
Space taken:  6 blocks = 6 data + 0 extra copies + 0 parity
Data blocks in no file: A, C, B, D, E, F

Losing one machine: 0 of 1 safe
  nas  LOSES block A, block C, block B, block D, block E, block F

Losing two disks: 0 of 1 safe
  nas:a + nas:b  LOSES block A, block C, block B, block D, block E, block F
