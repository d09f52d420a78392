Usable space: 3 blocks
Space taken:  6 blocks = 3 data + 1 extra copy + 2 parity

Losing one machine: 3 of 3 safe
  attic  safe
  desk   safe
  pi     safe

Losing two disks: 5 of 6 safe
  attic:sda + attic:sdb  safe
  attic:sda + desk:hdd   safe
  attic:sda + pi:usb     LOSES music, taxes
  attic:sdb + desk:hdd   safe
  attic:sdb + pi:usb     safe
  desk:hdd + pi:usb      safe

If machine attic dies (sda, sdb)
  No files are lost.
  1.  recompute  P on attic:sdb  from B on desk:hdd
  2.  solve      T on attic:sda  from P on attic:sdb + Q on pi:usb
  3.  copy       M on attic:sda  from M on pi:usb

If machine desk dies (hdd)
  No files are lost.
  1.  solve  B on desk:hdd  from P on attic:sdb

If machine pi dies (usb)
  No files are lost.
  1.  copy       M on pi:usb  from M on attic:sda
  2.  recompute  Q on pi:usb  from P on attic:sdb + T on attic:sda

If attic:sda and attic:sdb die
  No files are lost.
  1.  recompute  P on attic:sdb  from B on desk:hdd
  2.  solve      T on attic:sda  from P on attic:sdb + Q on pi:usb
  3.  copy       M on attic:sda  from M on pi:usb

If attic:sda and desk:hdd die
  No files are lost.
  1.  solve  T on attic:sda  from P on attic:sdb + Q on pi:usb
  2.  copy   M on attic:sda  from M on pi:usb
  3.  solve  B on desk:hdd   from P on attic:sdb

If attic:sda and pi:usb die
  Lost file: music (missing M)
  Lost file: taxes (missing T)
  Lost parity: Q
  Nothing to rebuild.

If attic:sdb and desk:hdd die
  No files are lost.
  1.  solve  P on attic:sdb  from T on attic:sda + Q on pi:usb
  2.  solve  B on desk:hdd   from P on attic:sdb

If attic:sdb and pi:usb die
  No files are lost.
  1.  recompute  P on attic:sdb  from B on desk:hdd
  2.  copy       M on pi:usb     from M on attic:sda
  3.  recompute  Q on pi:usb     from P on attic:sdb + T on attic:sda

If desk:hdd and pi:usb die
  No files are lost.
  1.  solve      B on desk:hdd  from P on attic:sdb
  2.  copy       M on pi:usb    from M on attic:sda
  3.  recompute  Q on pi:usb    from P on attic:sdb + T on attic:sda
