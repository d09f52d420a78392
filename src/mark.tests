import ./plan { Plan }
import ./reading { machines_under, odd_names, refusal, spans_of, unclear_corner }

test "a + is a corner where it ends a border" {
  expect spans_of("| A +---+ B |") == "0[A]4 8[B]12"
  expect spans_of("|A+-+B+── ─+C|") == "0[A]2 4[B]6 11[C]13"
  expect spans_of("| A +--B--+=C=|") == "0[A]4 4[--B--]10 10[=C=]14"
  expect spans_of(each("| A +---", "| A +-- |", "| A +--:|", "| A +- - +--+")) == "0[A]4"
  expect spans_of(each("--+--", "  -+-", "| -+- |", "|:--+--:|", "+- +--+", "+───+")) == ""
}

test "any other + is part of the name" {
  name = each("DS920+", "DS920+-main", "a-+b", "a+=b", "a +-- b", "C++--", "a +-", "-+ a", "a+─b")
  expect spans_of("| {name} |") == "0[{name}]{name.char_count() + 3}"
  expect refusal("\n+-- a |") == "line 2: '+-- a' needs a | on each side"
}

test "a + that could be a corner or part of a name is refused, in either row of names" {
  names = each(
    "+-- DS920+-main --+",
    "┌── main-+DS920 ──┐",
    "+--DS920+--+",
    "|-- a +- b --|",
    "| a+-b-+c |",
    "| a +-- b+--+",
    "|1 +--+x-+y |",
    "| a +- - +-b |",
  )
  expect refusal("{names}\n|1|\n|A|") == "line 1: {unclear_corner}"
  expect refusal("|a|\n{names}\n|A|") == "line 2: {unclear_corner}"
}

test "an invisible character doesn't make a + unclear, unless there's text outside the walls" {
  expect refusal("|\u{200b}-a-+-b-|\n|1  |2  |\n|A  |") is none
  expect refusal("|\u{200b}-a-+-b-| x") == "line 1: {unclear_corner}"
  expect refusal("|-a-+-b-| x") == "line 1: 'x' needs a | on each side"
}

test "a + in a name can stand beside a corner" {
  plan = Plan.parse("| DS920+-main +---+ b |\n| EVO+-2 +----+   | 1 |\n| A      |")
  expect plan.layout.disks.map(disk => disk.full_name()) == ["DS920+-main:EVO+-2", "b:1"]
}

test "a corner beside a label leaves no doubt" {
  plan = Plan.parse("| a           |\n|1 |2  |3|4   |\n|-A+---+B+-C--+")
  expect plan.layout.data_blocks().keys() == ["-A", "B", "-C--"]
}

// Whether the name has a whole border in it, such as +-+ or +=a=+.
fn holds_a_border(name: Str) -> Bool {
  name.replace("=", "-").cut_text("+-").1 is some(rest) and "-{rest}".contains("-+")
}

test "a machine keeps every disk under its heading, whatever its name" {
  for name in odd_names() {
    for wall in 2..name.size + 2 {
      machines = machines_under("| {name} |", wall)
      if not holds_a_border(name) { expect machines == [name, name] }
      if machines is some([left, right]) { expect (name, left) == (name, right) }
    }
  }
}

test "a heading that's set in a border is one machine, or is refused" {
  (start, end) = each(("+-- ", " --+"), ("+=", "=+"), ("|- ", "-|"), ("┌─", "─┐"), ("┌─ ", " ─┐"))
  for name in odd_names() {
    heading = start + name + end

    // Two borders that meet, as in +-a-+-b-+, are two machines.
    dashed = heading.replace("=", "-").replace("─", "-")
    if dashed.contains("-+-") or dashed.contains("-++-") { continue }

    for wall in 2..heading.char_count() - 2 {
      if machines_under(heading, wall) is some([left, right]) {
        expect (heading, left) == (heading, right)
      }
    }
  }
}

test "a row starts with |, +, - or =, or with any box-drawing character" {
  for code in 0..0x3000 {
    char = Char.of(u32(code)) else panic("these are all characters")
    expect starts_row(char) == (char is '|' | '+' | '-' | '=' | '\u{2500}'..='\u{257f}')
  }
}

test "a bare border has strokes and no text" {
  expect is_bare_border([:stroke, :stroke])
  expect not is_bare_border([:stroke, each(:text, :plus), :stroke])
}
