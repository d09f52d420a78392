Usable space: 4 blocks
Space taken:  9 blocks = 4 data + 5 extra copies + 0 parity

Losing one machine: 1 of 2 safe
  desk  LOSES work
  pi    safe

Losing two disks: 0 of 3 safe
  desk:ssd + desk:hdd  LOSES work
  desk:ssd + pi:usb    LOSES work
  desk:hdd + pi:usb    LOSES work

If machine desk dies (ssd, hdd)
  Lost file: work (missing W3)
  1.  copy  W2 on desk:hdd  from W2 on pi:usb
  2.  copy  W1 on desk:ssd  from W1 on pi:usb
  3.  copy  W2 on desk:ssd  from W2 on desk:hdd
  4.  copy  M on desk:ssd   from M on pi:usb
  5.  copy  M on desk:hdd   from M on desk:ssd

If machine pi dies (usb)
  No files are lost.
  1.  copy  W2 on pi:usb  from W2 on desk:hdd
  2.  copy  W1 on pi:usb  from W1 on desk:ssd
  3.  copy  M on pi:usb   from M on desk:ssd

If desk:ssd and desk:hdd die
  Lost file: work (missing W3)
  1.  copy  W2 on desk:hdd  from W2 on pi:usb
  2.  copy  W1 on desk:ssd  from W1 on pi:usb
  3.  copy  W2 on desk:ssd  from W2 on desk:hdd
  4.  copy  M on desk:ssd   from M on pi:usb
  5.  copy  M on desk:hdd   from M on desk:ssd

If desk:ssd and pi:usb die
  Lost file: work (missing W1)
  1.  copy  W2 on pi:usb    from W2 on desk:hdd
  2.  copy  W2 on desk:ssd  from W2 on desk:hdd
  3.  copy  M on desk:ssd   from M on desk:hdd
  4.  copy  M on pi:usb     from M on desk:ssd

If desk:hdd and pi:usb die
  Lost file: work (missing W3)
  1.  copy  W2 on desk:hdd  from W2 on desk:ssd
  2.  copy  W2 on pi:usb    from W2 on desk:hdd
  3.  copy  W1 on pi:usb    from W1 on desk:ssd
  4.  copy  M on pi:usb     from M on desk:ssd
  5.  copy  M on desk:hdd   from M on desk:ssd
