| desk      | pi  |
| ssd | hdd | usb |
| M   | W2  | M   |
| W1  | M   | W2  |
| W2  | W3  | W1  |

file music = M
file work = W1 W2 W3
