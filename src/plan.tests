import random
import ./model { pick, random_model }
import ./plain_reader { Reading, read_plainly }
import ./reading { refusal, unclear_corner }
import ./sketch { Frame, Sketch, random_plan }

const mirror = """
  # Two machines.
  file notes = A

  +---+-------+
  | a | b     |
  | 1 | 1 | 2 |
  # A comment doesn't end the drawing.
  | A | A | B |
  | P |   |   |
  +---+---+---+
  parity P = A B
  """

test "the legend can be on either side of the drawing, in a file from any system" {
  plan = Plan.parse(each<Text>(mirror, "\u{feff}" + mirror.replace("\n", "\r\n")))
  expect plan.layout.disks.map(disk => disk.full_name()) == ["a:1", "b:1", "b:2"]
  expect plan.layout.data_blocks().keys() == ["A", "B"]
  expect plan.files == [File { name: "notes", blocks: ["A"] }]
  expect plan.loose_blocks() == ["B"]
}

test "an accent means the same however it was typed" {
  plan = Plan.parse("| a     |\n| 1 | 2 |\n| \u{e9} | e\u{301} |")
  expect plan.layout.data_blocks().size == 1
}

test "a border of an unknown kind isn't taken for names" {
  advice = "isn't a name, which needs a letter or a digit, or a border, which is drawn with - or ="
  expect refusal("| a | b |\n|___|___|\n| 1 | 1 |\n| A | A |") == "line 2: '___' {advice}"
  expect refusal("|———————|\n| a | b |\n| 1 | 2 |\n| A | A |") == "line 1: '———————' {advice}"
}

test "a file can't have the name that the report gives a block in no file" {
  drawing = "| a | b |\n| 1 | 1 |\n| A | B |\n"
  expect refusal(drawing + "file block A = B")
    == "'block A' is how the report names a block that's in no file, so give that file another name"
  expect refusal(drawing + "file block A = A") is none
}

expect refusal(['\n', 0xff]) == "line 2: the text isn't UTF-8"
expect refusal("| \u{1b}[2J |") == "line 1: the text has a control character"

expect refusal(mirror + "\nblock size = 9000000000000000 B")
  == "the block size is too large to add up, so give it in a larger unit"

test "a plan reads back as it was drawn, in any style" (seed: u64, as_on_another_system: Bool) {
  (model, text) = random_plan(seed)
  plan = Plan.parse(if as_on_another_system { "\u{feff}" + unicode.nfd(text) } else { text })
  expect plan.layout.disks.map(disk => (disk.machine, disk.name))
    == model.drives.map(drive => (drive.machine, drive.name))
  expect plan.layout.cells.map(cell => (cell.label, cell.disk.full_name()))
    == model.copies().map(((label, drive)) => (label, drive.title()))
  expect plan.layout.groups.map(group => (group.parities, group.members))
    == model.groups.map(group => (group.parities, group.members))
  expect plan.files == model.files.map((name, blocks) => File { name, blocks })
  expect plan.block_size.map(size => "{size.amount.text().without_trailing_zeros()} {size.unit}")
    == model.block_gigabytes.map(size => "{size} GB")
}

// Ways to change one frame of a drawing, so that it's no longer clear what belongs where.
type Smudge = left_wall_moved_in | right_wall_moved_in | joined_to_next | text_erased

// Returns none if there's no next frame to join, or if the row would be blank and so be skipped.
fn smudged(sketch: Sketch, row: Int, at: Int, smudge: Smudge) -> Sketch? {
  var changed = copy sketch
  edit frames = changed.rows[row]
  match smudge {
    :left_wall_moved_in => frames[at].left += 1
    :right_wall_moved_in => frames[at].right -= 1
    :joined_to_next => {
      frames[at].right = (try frames.get(at + 1)).right
      _ = frames.remove(at + 1)
    }
    :text_erased => frames[at].text = ""
  }

  if frames.all(frame => frame.text.is_empty()) { return none }
  changed
}

// Some smudges only give another clear drawing, such as one with a block fewer.
fn leaves_a_doubt(sketch: Sketch, row: Int, frame: Frame, smudge: Smudge) -> Bool {
  match (row, smudge) {
    (0, :joined_to_next) => false
    (0, :right_wall_moved_in) => sketch.rows[1].any(disk => disk.right == frame.right)
    (0, _) => true
    (1, _) => sketch.rows[2..].any(blocks => {
      blocks.any(block => block.left == frame.left and not block.text.is_empty())
    })
    (_, :text_erased) => false
    else => not frame.text.is_empty()
  }
}

// A smudged disk may spoil its place under a heading, the blocks below it, or leave a machine bare.
fn complaints_about(row: Int) -> List<Text> {
  no_machine = "isn't wholly under one machine's heading"
  no_disk = "don't line up with a named disk's"
  match row {
    0 => [no_machine]
    1 => [no_machine, no_disk, "has no disk under it"]
    else => [no_disk]
  }
}

test "a drawing is refused if any one frame leaves a doubt" (seed: u64) {
  var rng = random.new(seed)
  model = random_model(edit rng)
  sketch = Sketch.of(edit rng, model)
  for row, frames in sketch.rows {
    for at, frame in frames {
      for smudge in Smudge.all {
        if not leaves_a_doubt(sketch, row, frame, smudge) { continue }
        changed = smudged(sketch, row, at, smudge) else continue
        message = refusal(changed.write(edit rng, model)) else "accepted"
        var complaints = complaints_about(row)

        // An erased name may be drawn as a border, tight against a name with a +, as in +--+x-+y.
        is_beside_plus = [at - 1, at + 1].any(beside => {
          frames.get(beside) is some(neighbor) and neighbor.text.has('+')
        })

        if smudge is :text_erased and is_beside_plus { complaints.push(unclear_corner) }
        expect complaints.any(complaint => message.ends_with(complaint))
      }
    }
  }
}

// Makes one slip of the kind that's made in an editor, to a character or to a whole line.
fn damaged(edit rng: random.Rng, text: Str) -> Text {
  if rng.chance(0.25) {
    var lines = text.split('\n').map(line => "{line}")
    line = lines.remove(rng.below(lines.size))
    for _ in 0..rng.below(3) { lines.insert(rng.below(lines.size + 1), line) }
    return lines.join("\n")
  }

  var chars = text.char_list()
  at = rng.below(chars.size + 1)
  if at < chars.size and rng.chance(0.7) { _ = chars.remove(at) }
  if rng.chance(0.7) {
    typed = if rng.chance(0.7) {
      pick(edit rng, "   |||+-=#,.:\t\nAP10│─箱".char_list())
    } else {
      Char(u8(rng.between(0x20, 0x7e)))
    }

    chars.insert(at, typed)
  }

  chars.map(char => "{char}").join("")
}

fn reading_of(text: Str) -> Reading? {
  plan = Plan.parse(text) catch _ { return none }
  Reading {
    disks: plan.layout.disks.map(disk => disk.full_name()),
    cells: plan.layout.cells.map(cell => "{cell.label} on {cell.disk.full_name()}"),
    groups: plan.layout.groups.map(group => (group.parities, group.members)),
    files: plan.files.map(file => (file.name, file.blocks)),
    size_in_thousandths: plan.block_size.map(size => (size.amount.units, size.unit)),
  }
}

// The punctuation and symbols of ASCII and Latin-1, and the dashes, bars and shades of Unicode.
const strokes = [
  (0x21, 0x2f),
  (0x3a, 0x40),
  (0x5b, 0x60),
  (0x7b, 0x7e),
  (0xaf, 0xb1),
  (0xb6, 0xb8),
  (0x2010, 0x2027),
  (0x2212, 0x2212),
  (0x23ba, 0x23bd),
  (0x2500, 0x259f),
]

test "a border never changes what a drawing means, whatever it's drawn with" {
  (low, high) = each(strokes)
  stroke = Char.of(u32(each(low..=high))) else panic("these are all characters")
  line = "{stroke}".repeat(3)
  var lines: List<Text> = ["| a | b |", "| 1 | 2 |", "| A | B |"]
  intended = reading_of(lines.join("\n"))
  lines.insert(each(0..=3), each("|{line}|{line}|", "|{line}{stroke}{line}|"))
  if reading_of(lines.join("\n")) is some(reading) { expect reading == intended }
}

test "a damaged plan is refused, or read as what it now says, just as a plain reader has it" (
  seed: u64,
) {
  var rng = random.new(seed)
  model = random_model(edit rng)
  intact = Sketch.of(edit rng, model).write(edit rng, model)
  expect read_plainly(intact) is not none
  for _ in 0..20 {
    var text = copy intact
    for _ in 0..rng.between(1, 3) { text = damaged(edit rng, text) }
    expect (text, reading_of(text)) == (text, read_plainly(text))
  }
}
