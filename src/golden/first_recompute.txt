| attic     | desk | pi  |
| sda | sdb | hdd  | usb |
| M   | P   | B    | M   |
| T   |     |      | Q   |

parity P = B
parity Q = P T
file music = M
file films = B
file taxes = T
