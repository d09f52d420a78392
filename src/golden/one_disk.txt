# Everything on one disk.
block size = 1.5tib  # roughly
parity P = A, B

┌────────┐
│ laptop │
├────────┤
│ ssd    │
├────────┤
│ A      │
# A comment doesn't end the drawing.
│ B      │
│ P      │
│ A      │
└────────┘
file notes = A
