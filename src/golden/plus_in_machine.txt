| DS920+-main | desk |
| bay1 | bay2 | ssd  |
| T    | T    |      |
file taxes = T
