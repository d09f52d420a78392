# Three computers. Blocks with the same label are copies.

+-----------+-----------+-----+
|   attic   |   desk    | pi  |
+-----+-----+-----+-----+-----+
| sda | sdb | ssd | hdd | usb |
+-----+-----+-----+-----+-----+
| A1  | A2  | T   | A3  | P1  |
| T   |     | S   |     | P2  |
+-----+-----+-----+-----+-----+

block size = 500 GB

parity P1 = A1 + A2
parity P2 = A2 + A3

file photos  = A1 A2 A3
file taxes   = T
file scratch = S
