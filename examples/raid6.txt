| nas                    |
| d1 | d2 | d3 | d4 | d5 |
| A  | B  | C  | P  | Q  |

parity P Q = A B C
file photos = A B C
