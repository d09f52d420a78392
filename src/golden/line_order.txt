| a | b | c |
| x | y | z |
| A | P | R |
| B | D | Q |
| C |   |   |

parity R P Q = C B A D
file f = A B
file g = C D
