Usable space: 9 blocks
Space taken:  14 blocks = 9 data + 5 extra copies + 0 parity

Losing one machine: 1 of 2 safe
  attic  LOSES scratch
  pi     safe

Losing two disks: 0 of 3 safe
  attic:sda + attic:sdb  LOSES scratch
  attic:sda + pi:usb     LOSES photos
  attic:sdb + pi:usb     LOSES scratch
