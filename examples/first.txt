| attic     | desk | pi  |
| sda | sdb | hdd  | usb |
| M   | A   | A    | M   |
| T   |     |      | P   |

parity P = A + T
file music = M
file films = A
file taxes = T
