import ./plan { Plan }
import ./reading { machines_under, odd_names, refusal, spans_of }

expect spans_of("| A  |   | old pc |") == "0[A]5 9[old pc]18"
expect spans_of("  │ A ║ B ┃") == "2[A]6 6[B]10"
expect spans_of("|\u{a0}A\u{a0}|\u{a0}|") == "0[A]4"

test "a border has no spans" {
  expect spans_of(each("+---+===+", "|:--|--:|", "┌──┬──┐", "╚══╧══╝", "-----", "|   |")) == ""
}

test "a border is told from blank cells" {
  expect Row.parse(1, each("+-+", "└─┘  └─┘", "-----")).shape() == :border
  expect Row.parse(1, each("|-|", "| --- |", "| - - |", "├─┤   │")).shape() == :border
  expect Row.parse(1, each("|   |", "| - |-  |", "│ : │", "||")).shape() == :blank_cells
}

test "a row has text between two columns just if a span reaches in between them" {
  row = Row.parse(1, " |A| |BB|C|")
  for left in 0..12 {
    for right in left + 1..13 {
      expect row.has_text_between(left, right)
        == row.spans.any(span => span.left < right and left < span.right)
    }
  }
}

test "walls are placed by screen column" {
  expect spans_of("| 書斎 | e\u{301} |") == "0[書斎]7 7[e\u{301}]11"
}

test "text outside the walls is refused, and so is a tab" {
  expect refusal("\n| A | B") == "line 2: 'B' needs a | on each side"
  expect refusal("\n- A | B |") == "line 2: '- A' needs a | on each side"
  expect refusal("\n\t| A |") == "line 2: use spaces in the drawing, since a tab has no fixed width"
}

test "a wall that has a mark joined to it isn't taken for part of a name" {
  expect refusal("\n" + each("| a |\u{fe0f} b |", "| a │\u{301} b |", "| a \u{600}| b |"))
    == "line 2: a wall has an accent or an invisible character joined to it, so type it again"
}

test "every kind of wall is one column wide" {
  for code in [Int('|'), Int('+')] + List.filled_by(0x80, at => 0x2500 + at) {
    wall = Char.of(u32(code)) else panic("these are all characters")
    expect unicode.display_width("{wall}") == 1
  }
}

test "a border and the spaces beside it are no part of a name, and all the rest is" {
  (start, end) = each(("+-- ", " --+"), ("|= ", "  =-|"), ("┌─ ", " ───┐"), ("┏━┅ ", " ╌┓"))
  for name in odd_names() {
    if name.replace("=", "-").contains("+-") or name.replace("=", "-").contains("-+") { continue }
    expect machines_under(start + name + end, 3) == [name, name]
  }
}

test "strokes that don't touch both walls are part of a name" {
  for name in ["-old-", "=a", "─ a ─"] {
    for heading in ["| {name} |", "|{name}  |", "|  {name}|"] {
      expect machines_under(heading, 2) == [name, name]
    }
  }
}

test "names that only differ by their borders are the same" {
  expect refusal("+-a-+==a==+\n| 1 |  2  |\n| A |") == "line 1: two machines are called 'a'"
  expect refusal("| a        |\n| 1 +- 1 --+\n| A |") == "line 2: two disks are called 'a:1'"
}

test "a label keeps its border" {
  plan = Plan.parse("| a   |\n| 1   |\n+--A--+\n| A   |")
  expect plan.layout.data_blocks().keys() == ["--A--", "A"]
}
