import random
import ./plain_reader { Reading, read_plainly }
import ./random_models { pick, random_model }
import ./reading { refusal }
import ./sketch { Sketch, random_plan }

const mirror = """
  # Two machines.
  file notes = A

  +---+-------+
  | a | b     |
  | 1 | 1 | 2 |
  # A comment doesn't end the drawing.
  | A | A | B |
  | P |   |   |
  +---+---+---+
  parity P = A B
  """

test "the legend can be on either side of the drawing, in a file from any system" {
  plan = Plan.parse(each<Text>(mirror, "\u{feff}" + mirror.replace("\n", "\r\n")))
  expect plan.layout.disks.map(disk => disk.full_name()) == ["a:1", "b:1", "b:2"]
  expect plan.layout.data_blocks().keys() == ["A", "B"]
  expect plan.files == [File { name: "notes", blocks: ["A"] }]
  expect plan.loose_blocks() == ["B"]
}

test "an accent means the same however it was typed" {
  plan = Plan.parse("| a     |\n| 1 | 2 |\n| \u{e9} | e\u{301} |")
  expect plan.layout.data_blocks().size == 1
}

test "a file can't have the name that the report gives a block in no file" {
  drawing = "| a | b |\n| 1 | 1 |\n| A | B |\n"
  expect refusal(drawing + "file block A = B")
    == "'block A' is how the report names a block that's in no file, so give that file another name"
  expect refusal(drawing + "file block A = A") is none
}

expect refusal(['\n', 0xff]) == "line 2: the text isn't UTF-8"
expect refusal("| \u{1b}[2J |") == "line 1: the text has a control character"

expect refusal(mirror + "\nblock size = 9000000000000000 B")
  == "the block size is too large to add up, so give it in a larger unit"

test "a plan reads back as it was drawn, in any style" (seed: u64, as_on_another_system: Bool) {
  (model, text) = random_plan(seed)
  plan = Plan.parse(if as_on_another_system { "\u{feff}" + unicode.nfd(text) } else { text })
  expect plan.layout.disks.map(disk => (disk.machine, disk.name))
    == model.drives.map(drive => (drive.machine, drive.name))
  expect plan.layout.cells.map(cell => (cell.label, cell.disk.full_name()))
    == model.copies().map(((label, drive)) => (label, drive.title()))
  expect plan.layout.groups.map(group => (group.parities, group.members))
    == model.groups.map(group => (group.parities, group.members))
  expect plan.files == model.files.map((name, blocks) => File { name, blocks })
  expect plan.block_size.map(size => "{size.amount.text().without_trailing_zeros()} {size.unit}")
    == model.block_gigabytes.map(size => "{size} GB")
}

// Makes one slip of the kind that's made in an editor, to a character or to a whole line.
fn damaged(edit rng: random.Rng, text: Str) -> Text {
  if rng.chance(0.25) {
    var lines = text.split('\n').map(line => "{line}")
    line = lines.remove(rng.below(lines.size))
    for _ in 0..rng.below(3) { lines.insert(rng.below(lines.size + 1), line) }
    return lines.join("\n")
  }

  var chars = text.char_list()
  at = rng.below(chars.size + 1)
  if at < chars.size and rng.chance(0.7) { _ = chars.remove(at) }
  if rng.chance(0.7) {
    typed = if rng.chance(0.7) {
      pick(edit rng, "   |||+-=#,.:\t\nAP10│─箱".char_list())
    } else {
      Char(u8(rng.between(0x20, 0x7e)))
    }

    chars.insert(at, typed)
  }

  chars.map(char => "{char}").join("")
}

fn reading_of(text: Str) -> Reading? {
  plan = Plan.parse(text) catch _ { return none }
  Reading {
    disks: plan.layout.disks.map(disk => disk.full_name()),
    cells: plan.layout.cells.map(cell => "{cell.label} on {cell.disk.full_name()}"),
    groups: plan.layout.groups.map(group => (group.parities, group.members)),
    files: plan.files.map(file => (file.name, file.blocks)),
    size_in_thousandths: plan.block_size.map(size => (size.amount.units, size.unit)),
  }
}

// The punctuation and symbols of ASCII and Latin-1, and the dashes, bars and shades of Unicode.
const strokes = [
  (0x21, 0x2f),
  (0x3a, 0x40),
  (0x5b, 0x60),
  (0x7b, 0x7e),
  (0xaf, 0xb1),
  (0xb6, 0xb8),
  (0x2010, 0x2027),
  (0x2212, 0x2212),
  (0x23ba, 0x23bd),
  (0x2500, 0x259f),
]

test "a border never changes what a drawing means, whatever it's drawn with" {
  (low, high) = each(strokes)
  stroke = Char.of(u32(each(low..=high))) else panic("these are all characters")
  line = "{stroke}".repeat(3)
  var lines: List<Text> = ["| a | b |", "| 1 | 2 |", "| A | B |"]
  intended = reading_of(lines.join("\n"))
  lines.insert(each(0..=3), each("|{line}|{line}|", "|{line}{stroke}{line}|"))
  if reading_of(lines.join("\n")) is some(reading) { expect reading == intended }
}

test "a damaged plan is refused, or read as what it now says, just as a plain reader has it" (
  seed: u64,
) {
  var rng = random.new(seed)
  model = random_model(edit rng)
  intact = Sketch.of(edit rng, model).write(edit rng, model)
  expect read_plainly(intact) is not none
  for _ in 0..20 {
    var text = copy intact
    for _ in 0..rng.between(1, 3) { text = damaged(edit rng, text) }
    expect (text, reading_of(text)) == (text, read_plainly(text))
  }
}
