// What the tests of reading a plan share.
import ./plan { Plan }
import ./row { Row }

// The messages that tests in several files expect.
pub const another_machine = "this box could be another machine, and machines go side by side"
pub const blank_names = "fill in the names here, or remove this row of blank cells"

pub const unclear_corner =
  "a + here could be a corner or part of a name, so draw the name as in | a+b |"

// Returns none if the plan is accepted.
pub fn refusal(plan: [u8]) -> Text? {
  _ = Plan.parse(plan) catch mistake { return mistake.describe() }
  none
}

// Writes each block with its disk, as in "A@attic:sda B@attic:sdb".
pub fn placed(plan: Str) -> Text {
  Plan.parse(plan).layout.cells.map(cell => "{cell.label}@{cell.disk.full_name()}").join(" ")
}

// Writes each span between the columns of its walls, as in "0[A]4 4[B]8".
pub fn spans_of(text: Str) -> Text {
  Row.parse(1, text).spans.map(span => "{span.left}[{span.text}]{span.right}").join(" ")
}

// Every name of up to five letters, pluses and strokes.
pub fn odd_names() -> List<Text> {
  var names = List<Text>(), longest: List<Text> = [""]
  for _ in 0..5 {
    longest = longest.flat_map(name => ["a", "+", "-", "="].map(next => name + next))
    names.extend(longest)
  }

  names.filter(name => name.has('a'))
}

// The heading is on top of two disks, and `wall` is the column of the wall between them.
pub fn machines_under(heading: Str, wall: Int) -> List<Text>? {
  row = "|" + "x".pad_end(wall - 1) + "|" + "y".pad_end(heading.char_count() - wall - 2) + "|"
  plan = Plan.parse([heading, row, row].join("\n")) catch _ { return none }
  plan.layout.disks.map(disk => disk.machine)
}
