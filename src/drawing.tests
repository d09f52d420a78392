import random
import ./plan { Plan }
import ./random_models { random_model }
import ./reading { placed, refusal, unclear_corner }
import ./sketch { Frame, Sketch }

test "a heading spans its disks, wherever its text is" {
  expect placed("| a         | b |\n| 1 | 2 | 3 | 1 |\n| A |   | B | A |\n|   | C |   |   |")
    == "A@a:1 B@a:3 A@b:1 C@a:2"
}

test "machines can stand apart, and disks can end at different heights" {
  expect placed("| a     |  | b |\n| 1 | 2 |  | 1 |\n+---+ A |  | B |\n    +---+  | C |")
    == "A@a:2 B@b:1 C@b:1"
}

test "an empty disk is still a disk" {
  expect Plan.parse("| a     |\n| 1 | 2 |\n| A |   |").layout.disks.size == 2
}

test "a disk needs exactly one heading" {
  expect refusal(each("| a   | b   |", "| a |   | b |", "| a |") + "\n| 1 | 2 | 3 |\n| A |")
    == "line 2: disk '2' isn't wholly under one machine's heading"
}

test "a block needs exactly one disk" {
  expect refusal("| a     |\n| 1 | 2 |\n" + each("| A     |", " | A |", "| A|", "|   |   | A |"))
    == "line 3: the walls around 'A' don't line up with a named disk's"
}

test "names have to tell machines and disks apart" {
  expect refusal("| a | a |\n| 1 | 2 |\n| A |") == "line 1: two machines are called 'a'"
  expect refusal("| a     |\n| 1 | 1 |\n| A |") == "line 2: two disks are called 'a:1'"
  expect refusal("| a | b |\n| 1 |   |\n| A |") == "line 1: machine 'b' has no disk under it"
}

test "a drawing needs a block" {
  expect refusal(each("", "| a |", "| a |\n| 1 |"))
    == "expected a drawing with a row of machines, a row of disks and then blocks"
}

test "a name has a letter, a digit or an emoji" {
  expect ["a", "C:", "#2", "(old)", "書斎", "①", "🍓", "🖥"].all(is_name)
  expect not ["?", "___", "~ ~", "▀▀", "\u{200b}"].any(is_name)
}

test "a border of an unknown kind isn't taken for names" {
  advice = "isn't a name, which needs a letter or a digit, or a border, which is drawn with - or ="
  expect refusal("| a | b |\n|___|___|\n| 1 | 1 |\n| A | A |") == "line 2: '___' {advice}"
  expect refusal("|———————|\n| a | b |\n| 1 | 2 |\n| A | A |") == "line 1: '———————' {advice}"
}

test "a label is one word" {
  expect ["A1", "7", "tax-2", "a_b.c", "写真", "हिंदी", "P₁"].all(is_label)
  expect not ["A B", "A'", "(A)", "A,B", "...", "A\u{200b}"].any(is_label)
  expect refusal("| a  |\n| 1  |\n| A' |")
    == "line 3: 'A'' isn't a block's label, which is one word such as A1 or tax-2"
}

// Ways to change one frame of a drawing, so that it's no longer clear what belongs where.
type Smudge = left_wall_moved_in | right_wall_moved_in | joined_to_next | text_erased

// Returns none if there's no next frame to join, or if the row would be blank and so be skipped.
fn smudged(sketch: Sketch, row: Int, at: Int, smudge: Smudge) -> Sketch? {
  var changed = copy sketch
  edit frames = changed.rows[row]
  match smudge {
    :left_wall_moved_in => frames[at].left += 1
    :right_wall_moved_in => frames[at].right -= 1
    :joined_to_next => {
      frames[at].right = (try frames.get(at + 1)).right
      _ = frames.remove(at + 1)
    }
    :text_erased => frames[at].text = ""
  }

  if frames.all(frame => frame.text.is_empty()) { return none }
  changed
}

// Some smudges only give another clear drawing, such as one with a block fewer.
fn leaves_a_doubt(sketch: Sketch, row: Int, frame: Frame, smudge: Smudge) -> Bool {
  match (row, smudge) {
    (0, :joined_to_next) => false
    (0, :right_wall_moved_in) => sketch.rows[1].any(disk => disk.right == frame.right)
    (0, _) => true
    (1, _) => sketch.rows[2..].any(blocks => {
      blocks.any(block => block.left == frame.left and not block.text.is_empty())
    })
    (_, :text_erased) => false
    else => not frame.text.is_empty()
  }
}

// A smudged disk may spoil its place under a heading, the blocks below it, or leave a machine bare.
fn complaints_about(row: Int) -> List<Text> {
  no_machine = "isn't wholly under one machine's heading"
  no_disk = "don't line up with a named disk's"
  match row {
    0 => [no_machine]
    1 => [no_machine, no_disk, "has no disk under it"]
    else => [no_disk]
  }
}

test "a drawing is refused if any one frame leaves a doubt" (seed: u64) {
  var rng = random.new(seed)
  model = random_model(edit rng)
  sketch = Sketch.of(edit rng, model)
  for row, frames in sketch.rows {
    for at, frame in frames {
      for smudge in Smudge.all {
        if not leaves_a_doubt(sketch, row, frame, smudge) { continue }
        changed = smudged(sketch, row, at, smudge) else continue
        message = refusal(changed.write(edit rng, model)) else "accepted"
        var complaints = complaints_about(row)

        // An erased name may be drawn as a border, tight against a name with a +, as in +--+x-+y.
        is_beside_plus = [at - 1, at + 1].any(beside => {
          frames.get(beside) is some(neighbor) and neighbor.text.has('+')
        })

        if smudge is :text_erased and is_beside_plus { complaints.push(unclear_corner) }
        expect complaints.any(complaint => message.ends_with(complaint))
      }
    }
  }
}
