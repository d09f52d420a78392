Usable space: 1 block
Space taken:  2 blocks = 1 data + 1 extra copy + 0 parity

Losing one machine: 1 of 2 safe
  DS920+-main  LOSES taxes
  desk         safe

Losing two disks: 2 of 3 safe
  DS920+-main:bay1 + DS920+-main:bay2  LOSES taxes
  DS920+-main:bay1 + desk:ssd          safe
  DS920+-main:bay2 + desk:ssd          safe

If machine DS920+-main dies (bay1, bay2)
  Lost file: taxes (missing T)
  Nothing to rebuild.

If machine desk dies (ssd)
  No files are lost.
  Nothing to rebuild.

If DS920+-main:bay1 and DS920+-main:bay2 die
  Lost file: taxes (missing T)
  Nothing to rebuild.

If DS920+-main:bay1 and desk:ssd die
  No files are lost.
  1.  copy  T on DS920+-main:bay1  from T on DS920+-main:bay2

If DS920+-main:bay2 and desk:ssd die
  No files are lost.
  1.  copy  T on DS920+-main:bay2  from T on DS920+-main:bay1
