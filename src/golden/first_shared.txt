| desk | pi  |
| ssd  | usb |
| A    | A   |
| B    | B   |
| C    | C   |

file photos = A C
file album = C B
