| C++-box      | a=+b      |
| sda | EVO+-2 | x-+y | z  |
| A   |        | A    | B  |
file f = A
file g = B
