Usable space: 5 blocks
Space taken:  9 blocks = 5 data + 4 extra copies + 0 parity

Losing one machine: 1 of 2 safe
  attic  LOSES scratch
  desk   safe

Losing two disks: 0 of 3 safe
  attic:sda + attic:-old-  LOSES scratch
  attic:sda + desk:ssd     LOSES photos, scratch
  attic:-old- + desk:ssd   LOSES photos

If machine attic dies (sda, -old-)
  Lost file: scratch (missing E)
  1.  copy  A on attic:sda    from A on desk:ssd
  2.  copy  B on attic:-old-  from B on desk:ssd
  3.  copy  C on attic:sda    from C on desk:ssd
  4.  copy  D on attic:sda    from D on desk:ssd

If machine desk dies (ssd)
  No files are lost.
  1.  copy  A on desk:ssd  from A on attic:sda
  2.  copy  B on desk:ssd  from B on attic:-old-
  3.  copy  C on desk:ssd  from C on attic:sda
  4.  copy  D on desk:ssd  from D on attic:sda

If attic:sda and attic:-old- die
  Lost file: scratch (missing E)
  1.  copy  A on attic:sda    from A on desk:ssd
  2.  copy  B on attic:-old-  from B on desk:ssd
  3.  copy  C on attic:sda    from C on desk:ssd
  4.  copy  D on attic:sda    from D on desk:ssd

If attic:sda and desk:ssd die
  Lost file: photos (missing A, C, D)
  Lost file: scratch (missing E)
  1.  copy  B on desk:ssd  from B on attic:-old-

If attic:-old- and desk:ssd die
  Lost file: photos (missing B)
  1.  copy  A on desk:ssd  from A on attic:sda
  2.  copy  C on desk:ssd  from C on attic:sda
  3.  copy  D on desk:ssd  from D on attic:sda
