fn sample() -> Screen {
  Screen.of([:upright, :text, :text, :plus_corner, :stroke], [1, 2, 0, 1, 1])
}

test "a wall's column is the width of all that's before it" { expect sample().walls() == [0, 3] }

test "a strip has a mark for each column, and spaces past the end of the line" {
  expect sample().strip(1, 5) == [:text, :text, :plus_corner, :stroke, :space]
}
