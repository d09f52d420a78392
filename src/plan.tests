import ./sketch { random_plan }

const mirror = """
  # Two machines.
  file notes = A

  +---+-------+
  | a | b     |
  | 1 | 1 | 2 |
  # A comment doesn't end the drawing.
  | A | A | B |
  | P |   |   |
  +---+---+---+
  parity P = A B
  """

fn refusal(input: [u8]) -> Text? {
  _ = Plan.parse(input) catch mistake { return mistake.describe() }
  none
}

test "the legend can be on either side of the drawing, in a file from any system" {
  plan = Plan.parse(each<Text>(mirror, "\u{feff}" + mirror.replace("\n", "\r\n")))
  expect plan.layout.disks.map(disk => disk.full_name()) == ["a:1", "b:1", "b:2"]
  expect plan.layout.data_blocks().keys() == ["A", "B"]
  expect plan.files == [File { name: "notes", blocks: ["A"] }]
  expect plan.loose_blocks() == ["B"]
}

test "an accent means the same however it was typed" {
  plan = Plan.parse("| a     |\n| 1 | 2 |\n| \u{e9} | e\u{301} |")
  expect plan.layout.data_blocks().size == 1
}

test "a second drawing isn't taken for more blocks" {
  expect refusal("| a |\n| 1 |\n| A |\n" + each("", "file x = A") + "\n| b |\n| 1 |\n| A |")
    == "line 5: draw all machines side by side, in one drawing with no blank lines"
}

expect refusal(['\n', 0xff]) == "line 2: the text isn't UTF-8"
expect refusal("| \u{1b}[2J |") == "line 1: the text has a control character"

expect refusal(mirror + "\nblock size = 9000000000000000 B")
  == "the block size is too large to add up, so give it in a larger unit"

test "a plan reads back as it was drawn, in any style" (seed: u64, as_on_another_system: Bool) {
  (model, text) = random_plan(seed)
  plan = Plan.parse(if as_on_another_system { "\u{feff}" + unicode.nfd(text) } else { text })
  expect plan.layout.disks.map(disk => (disk.machine, disk.name))
    == model.drives.map(drive => (drive.machine, drive.name))
  expect plan.layout.cells.map(cell => (cell.label, cell.disk.full_name()))
    == model.copies().map(((label, drive)) => (label, drive.title()))
  expect plan.layout.groups.map(group => (group.parity, group.members))
    == model.parities().map(block => (block.label, block.members))
  expect plan.files == model.files.map((name, blocks) => File { name, blocks })
  expect plan.block_size.map(size => "{size.amount.text().without_trailing_zeros()} {size.unit}")
    == model.block_gigabytes.map(size => "{size} GB")
}
