+-----------+-----------+-----------+
|   attic   |   desk    |    pi     |
+-----+-----+-----+-----+-----+-----+
| sda | sdb | ssd | hdd | u1  | u2  |
+-----+-----+-----+-----+-----+-----+
| A1  | A2  | A3  | A4  | P1  | Q1  |
| P2  | Q2  | B1  | B2  | B3  | B4  |
| C1  | C2  | C3  | P3  | Q3  |     |
| C4  |     |     |     |     |     |
+-----+-----+-----+-----+-----+-----+

block size = 2 TB
parity P1, Q1 = A1 + A2 + A3 + A4
parity P2 + Q2 = B1, B2, B3, B4
parity P3 Q3 = C1 C2 C3 C4
file photos = A1 A2 A3 A4
file films = B1 B2 B3 B4
file mail = C1 C2
file notes = C3
file music = C4
