+-----+  +-----+
| pi  |  | nas |
| usb |  | sda |
| A   |  | A   |
+-----+  | B   |
+-----+  | C   |
| mac |  | D   |
| ssd |  +-----+
| B   |
+-----+
file f = A B C D
