Usable space: 3 blocks
Space taken:  5 blocks = 3 data + 1 extra copy + 1 parity

Losing one machine: 1 of 2 safe
  attic  LOSES photos
  pi     safe

Losing two disks: 0 of 3 safe
  attic:sda + attic:sdb  LOSES photos
  attic:sda + pi:usb     LOSES photos, taxes
  attic:sdb + pi:usb     LOSES photos

If machine attic dies (sda, sdb)
  Lost file: photos (missing A1, A2)
  1.  copy  T on attic:sda  from T on pi:usb

If machine pi dies (usb)
  No files are lost.
  1.  copy       T on pi:usb  from T on attic:sda
  2.  recompute  P on pi:usb  from A1 on attic:sda + A2 on attic:sdb

If attic:sda and attic:sdb die
  Lost file: photos (missing A1, A2)
  1.  copy  T on attic:sda  from T on pi:usb

If attic:sda and pi:usb die
  Lost file: photos (missing A1)
  Lost file: taxes (missing T)
  Lost parity: P
  Nothing to rebuild.

If attic:sdb and pi:usb die
  Lost file: photos (missing A2)
  Lost parity: P
  1.  copy  T on pi:usb  from T on attic:sda
