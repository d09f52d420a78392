Usable space: 2 blocks (3 TiB)
Space taken:  4 blocks (6 TiB) = 2 data + 1 extra copy + 1 parity
Data blocks in no file: B

Losing one machine: 0 of 1 safe
  laptop  LOSES notes, block B

Losing two disks: nothing to try

If machine laptop dies (ssd)
  Lost file: notes (missing A)
  Lost file: block B (missing B)
  Lost parity: P
  Nothing to rebuild.
