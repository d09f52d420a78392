+---------+
| +-----+ |
| | pi  | |
| | usb | |
| | A   | |
| +-----+ |
| +-----+ |
| | mac | |
| | ssd | |
| | A   | |
| +-----+ |
+---------+
file f = A
