// Draws each disk as a stack of boxes, with no regard to the disks beside it.
import random
import ./model { pick }
import ./reading { another_machine, placed, refusal }

// Each piece is one line of a disk's column, and is seven characters wide.
const edges: List<Text> = ["+-----+", "+=====+", "+--+--+", "└─────┘", "┌──┴──┐", " ----- "]
const blank_cells: List<Text> = ["|     |", "|  -  |", "│     │"]
const dividers: List<Text> = ["|-----|", "│═════│"]
const gap = "       "
const between_boxes: List<Text> = [gap, "   |   ", " |   | ", "|      "]

// `blocks` are as `placed` writes them. `suspects` has the position in `pieces` of the first label
// of each lower box with three or more.
data Stack { pieces: List<Text>, blocks: List<Text> = [], suspects: List<Int> = [] }

fn random_stack(edit rng: random.Rng, disk: Int) -> Stack {
  var stack = Stack { pieces: ["|  m{disk} |", "|  d{disk} |"] }
  stack.fill_box(edit rng, disk, rng.between(1, 4))
  for _ in 0..rng.below(4) {
    stack.pieces.push(pick(edit rng, edges))
    while rng.chance(0.3) { stack.pieces.push(pick(edit rng, between_boxes)) }
    stack.pieces.push(pick(edit rng, edges))
    while rng.chance(0.2) { stack.pieces.push(pick(edit rng, blank_cells)) }

    count = pick(edit rng, [0, 1, 1, 2, 2, 2, 3, 4])
    if count >= 3 { stack.suspects.push(stack.pieces.size) }
    stack.fill_box(edit rng, disk, count)
  }

  if rng.chance(0.5) { stack.pieces.push(pick(edit rng, edges)) }
  stack
}

// Labels in one box may have anything between them but two edges with no cell in between.
fn Stack.fill_box(edit self, edit rng: random.Rng, disk: Int, count: Int) {
  for at in 0..count {
    if at > 0 {
      (edge, blank, divider) =
        (pick(edit rng, edges), pick(edit rng, blank_cells), pick(edit rng, dividers))
      @pieces.append(pick<List<Text>>(edit rng, [
        [],
        [],
        [edge],
        [blank],
        [edge, blank, edge],
        [divider, divider],
        [divider, edge],
      ]))
    }

    label = "{disk}.{@blocks.size}"
    @pieces.push("|{label.pad_end(5)}|")
    @blocks.push("{label}@m{disk}:d{disk}")
  }
}

fn side_by_side(stacks: [Stack], is_framed: Bool) -> Text {
  height = stacks.map(stack => stack.pieces.size).max() else 0
  lines = List.filled_by<Text>(height, at => {
    line = stacks.map<Text>(stack => stack.pieces.get(at) else gap).join("  ")
    if is_framed { "| {line} |" } else if line.is_blank() { "# no gap" } else { line }
  })

  rim = if is_framed { "+{"-".repeat(9 * stacks.size)}+" } else { "" }
  ([rim] + lines + [rim]).join("\n")
}

test "a lower box is refused just if it has three labels, whatever is beside or around it" (
  seed: u64,
  is_framed: Bool,
) {
  var rng = random.new(seed)
  stacks = List.filled_by(rng.between(1, 4), disk => random_stack(edit rng, disk))
  drawing = side_by_side(stacks, is_framed)
  if stacks.flat_map(stack => stack.suspects).min() is some(at) {
    expect (drawing, refusal(drawing)) == (drawing, some("line {at + 2}: {another_machine}"))
  } else {
    blocks = placed(drawing).words().map(block => "{block}")
    expect (drawing, blocks.sorted()) == (drawing, stacks.flat_map(stack => stack.blocks).sorted())
  }
}

test "a machine that shares a wall with a taller one is refused too" {
  drawing = """
    | pi  | nas |
    | usb | sda |
    | A   | A   |
    +-----+ B   |
    +-----+ C   |
    | mac | D   |
    | ssd +-----+
    | B   |
    """
  expect refusal(drawing) == "line 6: {another_machine}"
}

test "a lower machine is refused if its name is in its edge, isn't a label or is wider" {
  upper = "| pi  |\n| usb |\n| A   |\n+-----+\n"
  for top in ["+-mac-+", "┌─mac─┐"] {
    expect refusal("{upper}{top}\n| ssd |\n| A   |") == "line 5: {another_machine}"
  }

  for lower in ["| a b |\n| ssd |\n| A   |", "| mac   |\n| a | b |\n| A | B |"] {
    expect refusal("{upper}+-------+\n{lower}") == "line 6: {another_machine}"
  }
}

test "the first blocks may have a box of their own, and so may a second shelf of two rows" {
  expect placed("|a|\n|1|\n| |\n+-+\n+-+\n|A|\n|B|\n|C|") == "A@a:1 B@a:1 C@a:1"
  expect placed("|a|\n|1|\n|A|\n+-+\n+-+\n|2|\n|B|") == "A@a:1 2@a:1 B@a:1"
}

test "a disk whose wall is out of place isn't said to have a machine under it" {
  expect refusal("|a  |\n|1 |\n+---+\n|A  |\n+---+\n|   |\n+---+\n|B  |\n|C  |\n|D  |")
    == "line 4: the walls around 'A' don't line up with a named disk's"
}
