+-a-+-b-+
| 1 | 1 |
| A | A |
| B |   |
