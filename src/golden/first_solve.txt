| nas               |
| d1 | d2 | d3 | d4 |
| A  | B  | P1 | Q1 |
| P2 | Q2 | C  | D  |
| E  | F  | P3 | Q3 |

parity P1 Q1 = A B
parity P2 Q2 = C D
parity P3 Q3 = E F
file films = A B C E
file tax returns = D F
