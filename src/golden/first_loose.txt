| desk | pi  |
| ssd  | usb |
| A    | A   |
| B    | C   |
| C    | B   |

file photos = A B
