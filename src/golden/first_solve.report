Usable space: 6 blocks
Space taken:  12 blocks = 6 data + 0 extra copies + 6 parity

Losing one machine: 0 of 1 safe
  nas  LOSES films, tax returns

Losing two disks: 6 of 6 safe
  nas:d1 + nas:d2  safe
  nas:d1 + nas:d3  safe
  nas:d1 + nas:d4  safe
  nas:d2 + nas:d3  safe
  nas:d2 + nas:d4  safe
  nas:d3 + nas:d4  safe

If machine nas dies (d1, d2, d3, d4)
  Lost file: films (missing A, B, C, E)
  Lost file: tax returns (missing D, F)
  Lost parity: P1, Q1, P2, Q2, P3, Q3
  Nothing to rebuild.

If nas:d1 and nas:d2 die
  No files are lost.
  1.  solve      E on nas:d1, F on nas:d2  from P3 on nas:d3 + Q3 on nas:d4
  2.  solve      A on nas:d1, B on nas:d2  from P1 on nas:d3 + Q1 on nas:d4
  3.  recompute  P2 on nas:d1              from C on nas:d3 + D on nas:d4
  4.  recompute  Q2 on nas:d2              from C on nas:d3 + D on nas:d4

If nas:d1 and nas:d3 die
  No files are lost.
  1.  solve      A on nas:d1   from B on nas:d2 + Q1 on nas:d4
  2.  recompute  P1 on nas:d3  from A on nas:d1 + B on nas:d2
  3.  solve      C on nas:d3   from D on nas:d4 + Q2 on nas:d2
  4.  solve      E on nas:d1   from F on nas:d2 + Q3 on nas:d4
  5.  recompute  P3 on nas:d3  from E on nas:d1 + F on nas:d2
  6.  recompute  P2 on nas:d1  from C on nas:d3 + D on nas:d4

If nas:d1 and nas:d4 die
  No files are lost.
  1.  solve      D on nas:d4   from C on nas:d3 + Q2 on nas:d2
  2.  solve      A on nas:d1   from B on nas:d2 + P1 on nas:d3
  3.  recompute  Q1 on nas:d4  from A on nas:d1 + B on nas:d2
  4.  solve      E on nas:d1   from F on nas:d2 + P3 on nas:d3
  5.  recompute  Q3 on nas:d4  from E on nas:d1 + F on nas:d2
  6.  recompute  P2 on nas:d1  from C on nas:d3 + D on nas:d4

If nas:d2 and nas:d3 die
  No files are lost.
  1.  solve      F on nas:d2   from E on nas:d1 + Q3 on nas:d4
  2.  solve      B on nas:d2   from A on nas:d1 + Q1 on nas:d4
  3.  recompute  P1 on nas:d3  from A on nas:d1 + B on nas:d2
  4.  solve      C on nas:d3   from D on nas:d4 + P2 on nas:d1
  5.  recompute  P3 on nas:d3  from E on nas:d1 + F on nas:d2
  6.  recompute  Q2 on nas:d2  from C on nas:d3 + D on nas:d4

If nas:d2 and nas:d4 die
  No files are lost.
  1.  solve      D on nas:d4   from C on nas:d3 + P2 on nas:d1
  2.  solve      F on nas:d2   from E on nas:d1 + P3 on nas:d3
  3.  solve      B on nas:d2   from A on nas:d1 + P1 on nas:d3
  4.  recompute  Q1 on nas:d4  from A on nas:d1 + B on nas:d2
  5.  recompute  Q3 on nas:d4  from E on nas:d1 + F on nas:d2
  6.  recompute  Q2 on nas:d2  from C on nas:d3 + D on nas:d4

If nas:d3 and nas:d4 die
  No files are lost.
  1.  solve      C on nas:d3, D on nas:d4  from P2 on nas:d1 + Q2 on nas:d2
  2.  recompute  P1 on nas:d3              from A on nas:d1 + B on nas:d2
  3.  recompute  Q1 on nas:d4              from A on nas:d1 + B on nas:d2
  4.  recompute  P3 on nas:d3              from E on nas:d1 + F on nas:d2
  5.  recompute  Q3 on nas:d4              from E on nas:d1 + F on nas:d2
