Usable space: 4 blocks
Space taken:  9 blocks = 4 data + 2 extra copies + 3 parity

Losing one machine: 1 of 2 safe
  a  safe
  b  LOSES g

Losing two disks: 1 of 3 safe
  a:x + a:y  safe
  a:x + b:z  LOSES f, g
  a:y + b:z  LOSES g

If machine a dies (x, y)
  No files are lost.
  1.  solve  Q on a:x            from E on b:z + S on b:z
  2.  solve  A on a:x, B on a:x  from C on b:z + P on b:z + Q on a:x
  3.  copy   A on a:y            from A on a:x
  4.  copy   B on a:y            from B on a:x

If machine b dies (z)
  Lost file: g (missing E)
  Lost parity: S
  1.  solve      C on b:z  from A on a:x + B on a:y + Q on a:x
  2.  recompute  P on b:z  from A on a:x + B on a:y + C on b:z

If a:x and a:y die
  No files are lost.
  1.  solve  Q on a:x            from E on b:z + S on b:z
  2.  solve  A on a:x, B on a:x  from C on b:z + P on b:z + Q on a:x
  3.  copy   A on a:y            from A on a:x
  4.  copy   B on a:y            from B on a:x

If a:x and b:z die
  Lost file: f (missing C)
  Lost file: g (missing E)
  Lost parity: P, Q, S
  1.  copy  A on a:x  from A on a:y
  2.  copy  B on a:x  from B on a:y

If a:y and b:z die
  Lost file: g (missing E)
  Lost parity: S
  1.  copy       B on a:y  from B on a:x
  2.  copy       A on a:y  from A on a:x
  3.  solve      C on b:z  from A on a:x + B on a:y + Q on a:x
  4.  recompute  P on b:z  from A on a:x + B on a:y + C on b:z
