import ./reading { refusal }

// Writes each span between the columns of its walls, as in "0[A]4 4[B]8".
fn spans_of(text: Str) -> Text {
  Row.parse(1, text).spans.map(span => "{span.left}[{span.text}]{span.right}").join(" ")
}

expect spans_of("| A  |   | old pc |") == "0[A]5 9[old pc]18"
expect spans_of("  │ A ║ B ┃") == "2[A]6 6[B]10"
expect spans_of("|\u{a0}A\u{a0}|\u{a0}|") == "0[A]4"

test "a border has no spans" {
  expect spans_of(each("+---+===+", "|:--|--:|", "┌──┬──┐", "╚══╧══╝", "-----", "|   |")) == ""
}

test "a border is told from blank cells" {
  expect Row.parse(1, each("+-+", "└─┘  └─┘", "-----")).shape() == :border
  expect Row.parse(1, each("|-|", "| --- |", "| - - |", "├─┤   │")).shape() == :border
  expect Row.parse(1, each("|   |", "| - |-  |", "│ : │", "||")).shape() == :blank_cells
}

test "a + is a corner where it ends a border" {
  expect spans_of("| A +---+ B |") == "0[A]4 8[B]12"
  expect spans_of("|A+-+B+── ─+C|") == "0[A]2 4[B]6 11[C]13"
  expect spans_of("| A +--B--+=C=|") == "0[A]4 4[--B--]10 10[=C=]14"
  expect spans_of(each("| A +---", "| A +-- |", "| A +--:|", "| A +- - +--+")) == "0[A]4"
  expect spans_of(each("--+--", "  -+-", "| -+- |", "|:--+--:|", "+- +--+", "+───+")) == ""
}

test "any other + is part of the name" {
  name = each("DS920+", "DS920+-main", "a-+b", "a+=b", "a +-- b", "C++--", "a +-", "-+ a", "a+─b")
  expect spans_of("| {name} |") == "0[{name}]{name.char_count() + 3}"
  expect refusal("\n+-- a |") == "line 2: '+-- a' needs a | on each side"
}

test "walls are placed by screen column" {
  expect spans_of("| 書斎 | e\u{301} |") == "0[書斎]7 7[e\u{301}]11"
}

test "text outside the walls is refused, and so is a tab" {
  expect refusal("\n| A | B") == "line 2: 'B' needs a | on each side"
  expect refusal("\n- A | B |") == "line 2: '- A' needs a | on each side"
  expect refusal("\n\t| A |") == "line 2: use spaces in the drawing, since a tab has no fixed width"
}

test "a wall that has a mark joined to it isn't taken for part of a name" {
  expect refusal("\n" + each("| a |\u{fe0f} b |", "| a │\u{301} b |", "| a \u{600}| b |"))
    == "line 2: a wall has an accent or an invisible character joined to it, so type it again"
}

test "every kind of wall is one column wide" {
  for code in [Int('|'), Int('+')] + List.filled_by(0x80, at => 0x2500 + at) {
    wall = Char.of(u32(code)) else panic("these are all characters")
    expect unicode.display_width("{wall}") == 1
  }
}
