| a     | b |
| x | y | z |
| A | B | P |
| Q |   | S |
| B | A | E |
|   |   | C |

parity P Q = A B C
parity S = Q E
file f = A B C
file g = E
