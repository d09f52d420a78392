Usable space: 3 blocks
Space taken:  5 blocks = 3 data + 1 extra copy + 1 parity

Losing one machine: 1 of 2 safe
  attic  LOSES photos
  pi     safe

Losing two disks: 0 of 3 safe
  attic:sda + attic:sdb  LOSES photos
  attic:sda + pi:usb     LOSES photos, taxes
  attic:sdb + pi:usb     LOSES photos
