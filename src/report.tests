// Draws random plans as text, and checks what's printed in two ways: against the model's report,
// and by carrying out the steps.
import random
import ./model { Model }
import ./random_models { pick }
import ./replay { follow_steps }
import ./sketch { random_plan }

// Takes out the padding that lines up a table. The example's report shows that.
fn unpadded(printed: Str) -> List<Text> {
  printed.lines().map(line => {
    "{if line.starts_with("  ") { "  " } else { "" }}{line.words().list().join(" ")}"
  })
}

// Without --first, and then with one of the model's files.
fn choices_of_first(model: Model, seed: u64) -> List<File?> {
  var rng = random.new(seed)
  [none, pick(edit rng, model.named_files().map((name, blocks) => File { name, blocks }))]
}

// As main does, this looks up the file's blocks in the plan by its name.
fn sections_of(plan: Plan, first: File?) -> List<Text> {
  var wanted = Set<Label>()
  if first is some(file) {
    wanted.extend((plan.file_named(file.name) else panic("it's a file")).blocks)
  }

  var sections = List<Text>()
  each_section(plan, wanted, text => sections.push(text))
  sections
}

test "every line of the report matches the model, with or without a file first" (seed: u64) {
  (model, text) = random_plan(seed)
  plan = Plan.parse(text)
  expect unpadded(summary(plan)) == model.summary_lines()

  for first in choices_of_first(model, seed) {
    sections = sections_of(plan, first)
    expect sections.size == model.losses().size
    for at, loss in model.losses() {
      expect unpadded(sections[at]) == model.section_lines(loss, first?.blocks else [])
    }
  }
}

// This doesn't use the model's own steps, so it would catch a mistake in the rules for them too.
// Carrying out a step fails if it reads a place that isn't back yet.
test "the printed steps put back all that can be restored, with or without a file first" (
  seed: u64,
) {
  (model, text) = random_plan(seed)
  plan = Plan.parse(text)
  for first in choices_of_first(model, seed) {
    sections = sections_of(plan, first)
    for at, loss in model.losses() {
      known = model.recoverable(loss.dead)
      restorable = loss.dead.flat_map(drive => {
        drive.labels().filter(label => known.has(label)).map(label => "{label} on {drive.title()}")
      })

      expect follow_steps(model, loss.dead, sections[at]).sorted() == restorable.sorted()
    }
  }
}

test "each set of lines with the same members gets one hint, after the loose blocks" {
  plan = Plan.parse("""
    | a                                     |
    | 1 | 2 | 3 | 4 | 5 | 6 | 7 | 8 | 9 | 0 |
    | A | B | C | P | Q | R | S | T | U | V |
    parity V = B C
    parity S R = A B
    parity U = A B C
    parity Q = B A
    parity P = C B
    parity T = A B
    """)
  expect summary(plan).lines()[2..6] == [
    "Data blocks in no file: A, B, C",
    "Same members, but solved apart: V, P (for RAID 6, use one parity line)",
    "Same members, but solved apart: S, R, Q, T (for RAID 6, use one parity line)",
    "",
  ]
}

const home: [u8] = embed "../examples/home.txt"

test "a damaged plan is refused or reported, with no panic" (edits: List<(u16, u8?)>) {
  var input = copy home
  for (position, new_byte) in edits.first_items(3) {
    at = Int(position) % input.size
    if new_byte is some(byte) { input[at] = byte } else { _ = input.remove(at) }
  }

  plan = Plan.parse(input) catch _ { return }
  expect summary(plan).starts_with("Usable space: ")
  each_section(plan, Set(), text => { expect text.starts_with("\nIf ") })
}
