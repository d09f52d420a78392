| attic     | pi  |
| sda | sdb | usb |
| A1  | A2  | P   |
| T   |     | T   |

parity P = A1 + A2
file photos = A1 A2
file taxes = T
