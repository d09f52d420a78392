Usable space: 2 blocks
Space taken:  3 blocks = 2 data + 1 extra copy + 0 parity
Data blocks in no file: A, B

Losing one machine: 1 of 2 safe
  a  LOSES block B
  b  safe

Losing two disks: 0 of 1 safe
  a:1 + b:1  LOSES block A, block B
