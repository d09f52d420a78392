| nas               |
| d1 | d2 | d3 | d4 |
| A  | B  | P  | Q  |

parity P = A B
parity Q = B A
file f = A B
