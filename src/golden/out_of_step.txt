| nas     |
| a | | b |
+---+ +---+
| A | | C |
+---+ +---+
+---+ +---+
| B | | D |
+---+ |   |
+---+ +---+
| E | +---+
+---+ | F |
      +---+
