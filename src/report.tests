// Draws random plans as text, and checks what's printed in two ways: against the model's report,
// and by carrying out the steps.
import random
import ./model { Model }
import ./random_models { pick }
import ./replay { follow_steps }
import ./sketch { random_plan }

// Takes out the padding that lines up a table. The example's report shows that.
fn unpadded(printed: Str) -> List<Text> {
  printed.lines().map(line => {
    "{if line.starts_with("  ") { "  " } else { "" }}{line.words().list().join(" ")}"
  })
}

fn sections_of(plan: Plan, first: Str? = none) -> List<Text> {
  var wanted = Set<Label>()
  if first is some(name) {
    wanted.extend((plan.file_named(name) else panic("it's a file")).blocks)
  }

  var sections = List<Text>()
  each_section(plan, wanted, text => sections.push(text))
  sections
}

test "every line of the report matches the model" (seed: u64) {
  (model, text) = random_plan(seed)
  plan = Plan.parse(text)
  expect unpadded(summary(plan)) == model.summary_lines()

  losses = model.machine_losses() + model.pair_losses()
  sections = sections_of(plan)
  expect sections.size == losses.size
  for at, loss in losses { expect unpadded(sections[at]) == model.section_lines(loss) }
}

test "with any file first, every line of each section matches the model" (seed: u64) {
  (model, text) = random_plan(seed)
  (name, labels) = model.random_file(seed)
  sections = sections_of(Plan.parse(text), name)
  losses = model.machine_losses() + model.pair_losses()
  expect sections.size == losses.size
  for at, loss in losses {
    expect unpadded(sections[at]) == model.section_lines(loss, labels)
  }
}

fn Model.random_file(self, seed: u64) -> (Text, List<Text>) {
  var rng = random.new(seed)
  pick(edit rng, @named_files().map((name, labels) => (name, labels)))
}

// This doesn't use the model's own steps, so it would catch a mistake in the rules for them too.
test "the printed steps put the right contents back, for all that can be restored" (seed: u64) {
  (model, text) = random_plan(seed)
  sections = sections_of(Plan.parse(text))
  for at, loss in model.machine_losses() + model.pair_losses() {
    known = model.recoverable(loss.dead)
    restorable = loss.dead.flat_map(drive => {
      drive.labels().filter(label => known.has(label)).map(label => "{label} on {drive.title()}")
    })

    expect follow_steps(model, loss.dead, sections[at]).sorted() == restorable.sorted()
  }
}

// Nor does this. Carrying out a step fails if it reads a place that isn't back yet.
test "with any file first, the printed steps still work, and write the same places" (seed: u64) {
  (model, text) = random_plan(seed)
  plan = Plan.parse(text)
  usual = sections_of(plan)
  reordered = sections_of(plan, model.random_file(seed).0)
  for at, loss in model.machine_losses() + model.pair_losses() {
    expect follow_steps(model, loss.dead, reordered[at]).sorted()
      == follow_steps(model, loss.dead, usual[at]).sorted()
  }
}

test "each set of lines with the same members gets one hint, after the loose blocks" {
  plan = Plan.parse("""
    | a                                     |
    | 1 | 2 | 3 | 4 | 5 | 6 | 7 | 8 | 9 | 0 |
    | A | B | C | P | Q | R | S | T | U | V |
    parity V = B C
    parity S R = A B
    parity U = A B C
    parity Q = B A
    parity P = C B
    parity T = A B
    """)
  expect summary(plan).lines()[2..6] == [
    "Data blocks in no file: A, B, C",
    "Same members, but solved apart: V, P (for RAID 6, use one parity line)",
    "Same members, but solved apart: S, R, Q, T (for RAID 6, use one parity line)",
    "",
  ]
}

const home: [u8] = embed "../examples/home.txt"

test "a damaged plan is refused or reported, with no panic" (edits: List<(u16, u8?)>) {
  var input = copy home
  for (position, new_byte) in edits.first_items(3) {
    at = Int(position) % input.size
    if new_byte is some(byte) { input[at] = byte } else { _ = input.remove(at) }
  }

  plan = Plan.parse(input) catch _ { return }
  expect summary(plan).starts_with("Usable space: ")
  each_section(plan, Set(), text => { expect text.starts_with("\nIf ") })
}
