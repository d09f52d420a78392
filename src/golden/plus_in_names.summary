Usable space: 2 blocks
Space taken:  3 blocks = 2 data + 1 extra copy + 0 parity

Losing one machine: 1 of 2 safe
  C++-box  safe
  a=+b     LOSES g

Losing two disks: 2 of 6 safe
  C++-box:sda + C++-box:EVO+-2  safe
  C++-box:sda + a=+b:x-+y       LOSES f
  C++-box:sda + a=+b:z          LOSES g
  C++-box:EVO+-2 + a=+b:x-+y    safe
  C++-box:EVO+-2 + a=+b:z       LOSES g
  a=+b:x-+y + a=+b:z            LOSES g
