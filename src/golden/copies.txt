| a | b | c |
| x | y | z |
| A | P | P |
| B |   | C |
| Q |   | A |
| D |   |   |

parity P Q = A B C D
file f = A C
file g = B D
