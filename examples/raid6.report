Usable space: 3 blocks
Space taken:  5 blocks = 3 data + 0 extra copies + 2 parity

Losing one machine: 0 of 1 safe
  nas  LOSES photos

Losing two disks: 10 of 10 safe
  nas:d1 + nas:d2  safe
  nas:d1 + nas:d3  safe
  nas:d1 + nas:d4  safe
  nas:d1 + nas:d5  safe
  nas:d2 + nas:d3  safe
  nas:d2 + nas:d4  safe
  nas:d2 + nas:d5  safe
  nas:d3 + nas:d4  safe
  nas:d3 + nas:d5  safe
  nas:d4 + nas:d5  safe

If machine nas dies (d1, d2, d3, d4, d5)
  Lost file: photos (missing A, B, C)
  Lost parity: P, Q
  Nothing to rebuild.

If nas:d1 and nas:d2 die
  No files are lost.
  1.  solve  A on nas:d1, B on nas:d2  from C on nas:d3 + P on nas:d4 + Q on nas:d5

If nas:d1 and nas:d3 die
  No files are lost.
  1.  solve  A on nas:d1, C on nas:d3  from B on nas:d2 + P on nas:d4 + Q on nas:d5

If nas:d1 and nas:d4 die
  No files are lost.
  1.  solve      A on nas:d1  from B on nas:d2 + C on nas:d3 + Q on nas:d5
  2.  recompute  P on nas:d4  from A on nas:d1 + B on nas:d2 + C on nas:d3

If nas:d1 and nas:d5 die
  No files are lost.
  1.  solve      A on nas:d1  from B on nas:d2 + C on nas:d3 + P on nas:d4
  2.  recompute  Q on nas:d5  from A on nas:d1 + B on nas:d2 + C on nas:d3

If nas:d2 and nas:d3 die
  No files are lost.
  1.  solve  B on nas:d2, C on nas:d3  from A on nas:d1 + P on nas:d4 + Q on nas:d5

If nas:d2 and nas:d4 die
  No files are lost.
  1.  solve      B on nas:d2  from A on nas:d1 + C on nas:d3 + Q on nas:d5
  2.  recompute  P on nas:d4  from A on nas:d1 + B on nas:d2 + C on nas:d3

If nas:d2 and nas:d5 die
  No files are lost.
  1.  solve      B on nas:d2  from A on nas:d1 + C on nas:d3 + P on nas:d4
  2.  recompute  Q on nas:d5  from A on nas:d1 + B on nas:d2 + C on nas:d3

If nas:d3 and nas:d4 die
  No files are lost.
  1.  solve      C on nas:d3  from A on nas:d1 + B on nas:d2 + Q on nas:d5
  2.  recompute  P on nas:d4  from A on nas:d1 + B on nas:d2 + C on nas:d3

If nas:d3 and nas:d5 die
  No files are lost.
  1.  solve      C on nas:d3  from A on nas:d1 + B on nas:d2 + P on nas:d4
  2.  recompute  Q on nas:d5  from A on nas:d1 + B on nas:d2 + C on nas:d3

If nas:d4 and nas:d5 die
  No files are lost.
  1.  recompute  P on nas:d4  from A on nas:d1 + B on nas:d2 + C on nas:d3
  2.  recompute  Q on nas:d5  from A on nas:d1 + B on nas:d2 + C on nas:d3
