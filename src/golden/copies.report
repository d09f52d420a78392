Usable space: 4 blocks
Space taken:  8 blocks = 4 data + 1 extra copy + 3 parity

Losing one machine: 2 of 3 safe
  a  LOSES g
  b  safe
  c  safe

Losing two disks: 1 of 3 safe
  a:x + b:y  LOSES g
  a:x + c:z  LOSES f, g
  b:y + c:z  safe

If machine a dies (x)
  Lost file: g (missing B, D)
  Lost parity: Q
  1.  copy  A on a:x  from A on c:z

If machine b dies (y)
  No files are lost.
  1.  copy  P on b:y  from P on c:z

If machine c dies (z)
  No files are lost.
  1.  copy   P on c:z  from P on b:y
  2.  solve  C on c:z  from A on a:x + B on a:x + D on a:x + P on b:y
  3.  copy   A on c:z  from A on a:x

If a:x and b:y die
  Lost file: g (missing B, D)
  Lost parity: Q
  1.  copy  A on a:x  from A on c:z
  2.  copy  P on b:y  from P on c:z

If a:x and c:z die
  Lost file: f (missing A, C)
  Lost file: g (missing B, D)
  Lost parity: Q
  1.  copy  P on c:z  from P on b:y

If b:y and c:z die
  No files are lost.
  1.  solve      C on c:z  from A on a:x + B on a:x + D on a:x + Q on a:x
  2.  copy       A on c:z  from A on a:x
  3.  recompute  P on b:y  from A on a:x + B on a:x + C on c:z + D on a:x
  4.  copy       P on c:z  from P on b:y
