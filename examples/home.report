Usable space: 5 blocks (2,500 GB)
Space taken:  8 blocks (4,000 GB) = 5 data + 1 extra copy + 2 parity

Losing one machine: 2 of 3 safe
  attic  safe
  desk   LOSES scratch
  pi     safe

Losing two disks: 3 of 10 safe
  attic:sda + attic:sdb  safe
  attic:sda + desk:ssd   LOSES taxes, scratch
  attic:sda + desk:hdd   safe
  attic:sda + pi:usb     LOSES photos
  attic:sdb + desk:ssd   LOSES scratch
  attic:sdb + desk:hdd   safe
  attic:sdb + pi:usb     LOSES photos
  desk:ssd + desk:hdd    LOSES scratch
  desk:ssd + pi:usb      LOSES scratch
  desk:hdd + pi:usb      LOSES photos

If machine attic dies (sda, sdb)
  No files are lost.
  1.  solve  A2 on attic:sdb  from A3 on desk:hdd + P2 on pi:usb
  2.  copy   T on attic:sda   from T on desk:ssd
  3.  solve  A1 on attic:sda  from A2 on attic:sdb + P1 on pi:usb

If machine desk dies (ssd, hdd)
  Lost file: scratch (missing S)
  1.  copy   T on desk:ssd   from T on attic:sda
  2.  solve  A3 on desk:hdd  from A2 on attic:sdb + P2 on pi:usb

If machine pi dies (usb)
  No files are lost.
  1.  recompute  P1 on pi:usb  from A1 on attic:sda + A2 on attic:sdb
  2.  recompute  P2 on pi:usb  from A2 on attic:sdb + A3 on desk:hdd

If attic:sda and attic:sdb die
  No files are lost.
  1.  solve  A2 on attic:sdb  from A3 on desk:hdd + P2 on pi:usb
  2.  copy   T on attic:sda   from T on desk:ssd
  3.  solve  A1 on attic:sda  from A2 on attic:sdb + P1 on pi:usb

If attic:sda and desk:ssd die
  Lost file: taxes (missing T)
  Lost file: scratch (missing S)
  1.  solve  A1 on attic:sda  from A2 on attic:sdb + P1 on pi:usb

If attic:sda and desk:hdd die
  No files are lost.
  1.  solve  A1 on attic:sda  from A2 on attic:sdb + P1 on pi:usb
  2.  solve  A3 on desk:hdd   from A2 on attic:sdb + P2 on pi:usb
  3.  copy   T on attic:sda   from T on desk:ssd

If attic:sda and pi:usb die
  Lost file: photos (missing A1)
  Lost parity: P1
  1.  copy       T on attic:sda  from T on desk:ssd
  2.  recompute  P2 on pi:usb    from A2 on attic:sdb + A3 on desk:hdd

If attic:sdb and desk:ssd die
  Lost file: scratch (missing S)
  1.  solve  A2 on attic:sdb  from A1 on attic:sda + P1 on pi:usb
  2.  copy   T on desk:ssd    from T on attic:sda

If attic:sdb and desk:hdd die
  No files are lost.
  1.  solve  A2 on attic:sdb  from A1 on attic:sda + P1 on pi:usb
  2.  solve  A3 on desk:hdd   from A2 on attic:sdb + P2 on pi:usb

If attic:sdb and pi:usb die
  Lost file: photos (missing A2)
  Lost parity: P1, P2
  Nothing to rebuild.

If desk:ssd and desk:hdd die
  Lost file: scratch (missing S)
  1.  copy   T on desk:ssd   from T on attic:sda
  2.  solve  A3 on desk:hdd  from A2 on attic:sdb + P2 on pi:usb

If desk:ssd and pi:usb die
  Lost file: scratch (missing S)
  1.  copy       T on desk:ssd  from T on attic:sda
  2.  recompute  P1 on pi:usb   from A1 on attic:sda + A2 on attic:sdb
  3.  recompute  P2 on pi:usb   from A2 on attic:sdb + A3 on desk:hdd

If desk:hdd and pi:usb die
  Lost file: photos (missing A3)
  Lost parity: P2
  1.  recompute  P1 on pi:usb  from A1 on attic:sda + A2 on attic:sdb
