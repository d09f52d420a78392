Usable space: 3 blocks
Space taken:  6 blocks = 3 data + 3 extra copies + 0 parity

Losing one machine: 2 of 2 safe
  desk  safe
  pi    safe

Losing two disks: 0 of 1 safe
  desk:ssd + pi:usb  LOSES photos, album

If machine desk dies (ssd)
  No files are lost.
  1.  copy  B on desk:ssd  from B on pi:usb
  2.  copy  C on desk:ssd  from C on pi:usb
  3.  copy  A on desk:ssd  from A on pi:usb

If machine pi dies (usb)
  No files are lost.
  1.  copy  B on pi:usb  from B on desk:ssd
  2.  copy  C on pi:usb  from C on desk:ssd
  3.  copy  A on pi:usb  from A on desk:ssd

If desk:ssd and pi:usb die
  Lost file: photos (missing A, C)
  Lost file: album (missing C, B)
  Nothing to rebuild.
