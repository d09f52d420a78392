import random
import ./plan { Plan }
import ./random_models { pick, random_model }
import ./reading { another_machine, blank_names, placed, refusal, unclear_corner }
import ./sketch { Sketch }

test "blocks aren't taken for the names of disks that were left blank" {
  drawing = """
    +---+---+
    | a | b |
    +---+---+
    {each("|   |   |", "| - | - |")}
    +---+---+
    | A | B |
    | C | C |
    +---+---+
    """
  expect refusal(drawing) == "line 4: {blank_names}"
}

test "names can be padded with blank rows inside boxes of their own" {
  expect placed("|   |\n| a |\n|   |\n|---|\n|   |\n| 1 |\n|   |\n|---|\n|   |\n| A |") == "A@a:1"
}

test "with no borders, blank rows can only be below the disks' names" {
  expect refusal("| a |\n|   |\n| A |\n| B |") == "line 2: {blank_names}"
  expect refusal("| a |\n| 1 |\n|   |\n| B |") is none
}

test "whichever row of names is left blank, no other row is read in its place" (seed: u64) {
  var rng = random.new(seed)
  model = random_model(edit rng)
  var sketch = Sketch.of(edit rng, model)
  sketch.rows.retain(frames => frames.any(frame => not frame.text.is_empty()))
  for edit frame in sketch.rows[each(0, 1)] { frame.text = pick(edit rng, [" ", " ", "-", ":"]) }

  // A blank row that shares a box with just one row of text is the same drawing as padding.
  if sketch.has_border[1] != sketch.has_border[2] { sketch.has_border[3] = false }
  expect refusal(sketch.write(edit rng, model)) is not none
}

const second_drawing = "draw all machines side by side, in one drawing with no blank lines"

test "a second drawing isn't taken for more blocks" {
  expect refusal("| a |\n| 1 |\n| A |\n" + each("", "file x = A") + "\n| b |\n| 1 |\n| A |")
    == "line 5: {second_drawing}"
}

test "a row with no text doesn't start a drawing, or a second one" {
  expect placed("+-+\n\n|a|\n|1|\n|A|\n\n+-+\n| |") == "A@a:1"
}

test "a mistake that shows on one line comes ahead of a later line's, and the rest come after" {
  expect refusal("| a+-b-+c |\n|1|\n|A|\n|x") == "line 1: {unclear_corner}"
  expect refusal("|a|\n\n| a+-b-+c |\n|x") == "line 3: {second_drawing}"

  two_faults = "|a|\n| |\n|1|\n|A|\n+-+\n+-+\n|B|\n|C|\n|D|"
  expect refusal(two_faults) == "line 2: {blank_names}"
  expect refusal(two_faults + "\n|x") == "line 10: 'x' needs a | on each side"
}

test "a machine in a box under another isn't taken for more blocks" {
  drawing = """
    +-------+
    | attic |
    | sda   |
    | A     |
    +-------+
    # The other one.
    +-------+
    | desk  |
    | sda   |
    | A     |
    +-------+
    """
  expect refusal(drawing) == "line 8: {another_machine}"
}

test "names and blocks can each have a box of their own" {
  boxes = ["a", "1", "A", "B", "C", "D"].map(text => "+---+\n| {text} |\n+---+")
  expect Plan.parse(boxes.join("\n")).layout.data_blocks().keys() == ["A", "B", "C", "D"]
}

test "disks that end one after another don't end the drawing" {
  drawing = """
    | a         |
    | 1 | 2 | 3 |
    | A | B | C |
    +---+   |   |
        +---+   |
            | D |
            | E |
            | F |
    """
  expect Plan.parse(drawing).layout.cells.size == 6
}

test "a machine that shares a wall with a taller one is refused too" {
  drawing = """
    | pi  | nas |
    | usb | sda |
    | A   | A   |
    +-----+ B   |
    +-----+ C   |
    | mac | D   |
    | ssd +-----+
    | B   |
    """
  expect refusal(drawing) == "line 6: {another_machine}"
}

test "a lower machine is refused if its name is in its edge, isn't a label or is wider" {
  upper = "| pi  |\n| usb |\n| A   |\n+-----+\n"
  for top in ["+-mac-+", "┌─mac─┐"] {
    expect refusal("{upper}{top}\n| ssd |\n| A   |") == "line 5: {another_machine}"
  }

  for lower in ["| a b |\n| ssd |\n| A   |", "| mac   |\n| a | b |\n| A | B |"] {
    expect refusal("{upper}+-------+\n{lower}") == "line 6: {another_machine}"
  }
}

test "the first blocks may have a box of their own, and so may a second shelf of two rows" {
  expect placed("|a|\n|1|\n| |\n+-+\n+-+\n|A|\n|B|\n|C|") == "A@a:1 B@a:1 C@a:1"
  expect placed("|a|\n|1|\n|A|\n+-+\n+-+\n|2|\n|B|") == "A@a:1 2@a:1 B@a:1"
}

test "between two borders, blank cells need walls of their own" {
  border = "\n+-+-+-+\n"
  above = ["|a    |", "|1|2|3|", "|A|B|C|"].join(border) + border
  below = border + ["|E|F|G|", "|H|I|J|", "|K|L|M|"].join(border)
  expect refusal(above + "|D| | |" + below) is none
  expect refusal(above + "|D|   |" + below) == "line 9: {another_machine}"
}

test "a disk whose wall is out of place isn't said to have a machine under it" {
  expect refusal("|a  |\n|1 |\n+---+\n|A  |\n+---+\n|   |\n+---+\n|B  |\n|C  |\n|D  |")
    == "line 4: the walls around 'A' don't line up with a named disk's"
}

test "of two boxed drawings, the lower is refused as a second one, whatever is between" (
  seed: u64,
) {
  var rng = random.new(seed)
  model = random_model(edit rng)
  upper = Sketch.of(edit rng, model)

  // The same shape again is the likeliest to pass for more blocks.
  other_model = random_model(edit rng)
  is_same_shape = each(true, false)
  lower = if is_same_shape { copy upper } else { Sketch.of(edit rng, other_model) }
  var lines = upper.boxed_lines(edit rng)
  between = List.filled_by<Text>(rng.below(3), _ => {
    pick(edit rng, ["# more", "+---+", "   |", "", "block size = 1 TB"])
  })

  lines.append(between + lower.boxed_lines(edit rng))
  message = refusal(lines.join("\n")) else "accepted"
  if between.has("") or between.has("block size = 1 TB") {
    expect message.ends_with(second_drawing)
  } else if is_same_shape {
    expect message.ends_with(another_machine)
  } else {
    // The lower box needn't be across any disk's column, or have three labels in one.
    expect message.ends_with(another_machine)
      or message.contains("don't line up with a named disk's")
      or message.contains("isn't a block's label")
  }
}

// The next test draws each disk as a stack of boxes, with no regard to the disks beside it. Each
// piece is one line of a disk's column, and is seven characters wide.
const edges: List<Text> = ["+-----+", "+=====+", "+--+--+", "└─────┘", "┌──┴──┐", " ----- "]
const blank_cells: List<Text> = ["|     |", "|  -  |", "│     │"]
const dividers: List<Text> = ["|-----|", "│═════│"]
const gap = "       "
const between_boxes: List<Text> = [gap, "   |   ", " |   | ", "|      "]

// `blocks` are as `placed` writes them. `suspects` has the position in `pieces` of the first label
// of each lower box with three or more.
data Stack { pieces: List<Text>, blocks: List<Text> = [], suspects: List<Int> = [] }

fn random_stack(edit rng: random.Rng, disk: Int) -> Stack {
  var stack = Stack { pieces: ["|  m{disk} |", "|  d{disk} |"] }
  stack.fill_box(edit rng, disk, rng.between(1, 4))
  for _ in 0..rng.below(4) {
    stack.pieces.push(pick(edit rng, edges))
    while rng.chance(0.3) { stack.pieces.push(pick(edit rng, between_boxes)) }
    stack.pieces.push(pick(edit rng, edges))
    while rng.chance(0.2) { stack.pieces.push(pick(edit rng, blank_cells)) }

    count = pick(edit rng, [0, 1, 1, 2, 2, 2, 3, 4])
    if count >= 3 { stack.suspects.push(stack.pieces.size) }
    stack.fill_box(edit rng, disk, count)
  }

  if rng.chance(0.5) { stack.pieces.push(pick(edit rng, edges)) }
  stack
}

// Labels in one box may have anything between them but two edges with no cell in between.
fn Stack.fill_box(edit self, edit rng: random.Rng, disk: Int, count: Int) {
  for at in 0..count {
    if at > 0 {
      (edge, blank, divider) =
        (pick(edit rng, edges), pick(edit rng, blank_cells), pick(edit rng, dividers))
      @pieces.append(pick<List<Text>>(edit rng, [
        [],
        [],
        [edge],
        [blank],
        [edge, blank, edge],
        [divider, divider],
        [divider, edge],
      ]))
    }

    label = "{disk}.{@blocks.size}"
    @pieces.push("|{label.pad_end(5)}|")
    @blocks.push("{label}@m{disk}:d{disk}")
  }
}

fn side_by_side(stacks: [Stack], is_framed: Bool) -> Text {
  height = stacks.map(stack => stack.pieces.size).max() else 0
  lines = List.filled_by<Text>(height, at => {
    line = stacks.map<Text>(stack => stack.pieces.get(at) else gap).join("  ")
    if is_framed { "| {line} |" } else if line.is_blank() { "# no gap" } else { line }
  })

  rim = if is_framed { "+{"-".repeat(9 * stacks.size)}+" } else { "" }
  ([rim] + lines + [rim]).join("\n")
}

test "a lower box is refused just if it has three labels, whatever is beside or around it" (
  seed: u64,
  is_framed: Bool,
) {
  var rng = random.new(seed)
  stacks = List.filled_by(rng.between(1, 4), disk => random_stack(edit rng, disk))
  drawing = side_by_side(stacks, is_framed)
  if stacks.flat_map(stack => stack.suspects).min() is some(at) {
    expect (drawing, refusal(drawing)) == (drawing, some("line {at + 2}: {another_machine}"))
  } else {
    blocks = placed(drawing).words().map(block => "{block}")
    expect (drawing, blocks.sorted()) == (drawing, stacks.flat_map(stack => stack.blocks).sorted())
  }
}
