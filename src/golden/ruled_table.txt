+-----------+-----+
|   attic   | pi  |
+-----+-----+-----+
| sda | sdb | usb |
+-----+-----+-----+
| A   | B   | A   |
+-----+-----+-----+
| C   |  -  | C   |
+-----+-----+-----+
| D   | E   | D   |
+-----+-----+-----+
| F   | G   | F   |
+-----+-----+-----+
| H   | I   | H   |
+-----+-----+-----+
file photos = A C D F H
file scratch = B E G I
