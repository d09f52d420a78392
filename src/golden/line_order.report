Usable space: 4 blocks
Space taken:  7 blocks = 4 data + 0 extra copies + 3 parity

Losing one machine: 3 of 3 safe
  a  safe
  b  safe
  c  safe

Losing two disks: 0 of 3 safe
  a:x + b:y  LOSES f, g
  a:x + c:z  LOSES f, g
  b:y + c:z  LOSES g

If machine a dies (x)
  No files are lost.
  1.  solve  C on a:x, B on a:x, A on a:x  from D on b:y + R on c:z + P on b:y + Q on c:z

If machine b dies (y)
  No files are lost.
  1.  solve      D on b:y  from C on a:x + B on a:x + A on a:x + R on c:z
  2.  recompute  P on b:y  from C on a:x + B on a:x + A on a:x + D on b:y

If machine c dies (z)
  No files are lost.
  1.  recompute  R on c:z  from C on a:x + B on a:x + A on a:x + D on b:y
  2.  recompute  Q on c:z  from C on a:x + B on a:x + A on a:x + D on b:y

If a:x and b:y die
  Lost file: f (missing A, B)
  Lost file: g (missing C, D)
  Lost parity: P
  Nothing to rebuild.

If a:x and c:z die
  Lost file: f (missing A, B)
  Lost file: g (missing C)
  Lost parity: R, Q
  Nothing to rebuild.

If b:y and c:z die
  Lost file: g (missing D)
  Lost parity: R, P, Q
  Nothing to rebuild.
