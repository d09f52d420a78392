// Draws random plans as text, and checks what's printed against a model that's written from the
// spec. The model gives each block real contents, and carries out the printed steps with XOR.
import random

// A data block has no members.
data Block { label: Text, members: List<Text>, contents: u64 }

data Drive { machine: Text, name: Text, labels: List<Text> = [] }

data Model { blocks: List<Block>, drives: List<Drive>, files: Map<Text, List<Text>> }

fn Drive.title(self) -> Text { "{@machine}:{@name}" }

fn pick_some(edit rng: random.Rng, from: [Block]) -> List<Block> {
  var shuffled = copy from
  rng.shuffle(edit shuffled)
  shuffled.truncate(1 + rng.below(3))
  shuffled
}

fn random_model(seed: u64) -> Model {
  var rng = random.new(seed), model = Model { blocks: [], drives: [], files: Map() }
  for bit in 0..1 + rng.below(6) {
    model.blocks.push(Block { label: "D{bit}", members: [], contents: 1 << bit })
    model.files.get_or_insert("f{rng.below(4)}", []).push("D{bit}")
  }

  for number in 0..rng.below(6) {
    members = pick_some(edit rng, model.blocks)
    var contents: u64 = 0
    for member in members { contents ^= member.contents }
    model.blocks.push(Block {
      label: "P{number}",
      members: members.map(member => member.label),
      contents,
    })
  }

  for machine in 0..1 + rng.below(4) {
    for disk in 0..1 + rng.below(3) {
      model.drives.push(Drive { machine: "m{machine}", name: "d{disk}" })
    }
  }

  for block in model.blocks + pick_some(edit rng, model.blocks) {
    at = rng.below(model.drives.size)
    model.drives[at].labels.push(block.label)
  }

  model
}

fn Model.draw(self) -> Text {
  var text = "|"
  for machine, drives in @drives.group_by(drive => drive.machine) {
    text.add("{machine.pad_end(3 * drives.size - 1)}|")
  }

  text.add("\n|{@drives.map(drive => drive.name).join("|")}|\n")
  for height in 0..@drives.sum(drive => drive.labels.size) {
    for drive in @drives { text.add("|{drive.labels.get(height) else "  "}") }
    text.add("|\n")
  }

  for block in @blocks {
    if not block.members.is_empty() {
      text.add("parity {block.label} = {block.members.join(" ")}\n")
    }
  }

  for name, labels in @files { text.add("file {name} = {labels.join(" ")}\n") }
  text
}

fn Model.recoverable(self, dead: [Drive]) -> Set<Text> {
  var known = Set.of(@drives.filter(drive => not dead.has(drive)).flat_map(drive => drive.labels))
  for _ in @blocks {
    for parity in @blocks.filter(block => not block.members.is_empty()) {
      unknown = (parity.members + [parity.label]).filter(label => not known.has(label))
      if unknown.size == 1 { known.extend(unknown) }
    }
  }

  known
}

// Carries out a section's steps, and returns the places that they wrote, such as "D1 on m0:d2".
fn Model.follow_steps(self, dead: [Drive], printed: Str) -> List<Text> {
  contents = Map.of(@blocks, block => (block.label, block.contents))
  var stored = Map<Text, u64>(), written = List<Text>()
  for drive in @drives.filter(drive => not dead.has(drive)) {
    for label in drive.labels { stored["{label} on {drive.title()}"] = contents[label] }
  }

  for line in printed.lines() {
    (action, some(sources)) = line.cut_text(" from ") else continue
    [_, _, label, "on", disk] = action.words().list() else panic("a step has a target")
    var rebuilt: u64 = 0
    for source in sources.split_text(" + ") {
      expect stored.has(source)
      rebuilt ^= stored[source]
    }

    expect rebuilt == contents[label]
    stored["{label} on {disk}"] = rebuilt
    written.push("{label} on {disk}")
  }

  written
}

// Each failure's name in the summary, and the drives that it takes.
fn Model.failures(self) -> Map<Text, List<Drive>> {
  var failures = @drives.group_by(drive => drive.machine)
  for at, first in @drives {
    for second in @drives[at + 1..] {
      failures["{first.title()} + {second.title()}"] = [first, second]
    }
  }

  failures
}

test "the printed report matches the model, and its steps rebuild the right contents" (seed: u64) {
  model = random_model(seed)
  plan = Plan.parse(model.draw())
  printed = summary(plan)
  expect printed.starts_with(
    "Usable space: {model.blocks.count(block => block.members.is_empty())} block"
  )

  var sections = List<Text>(), expected = List<Text>()
  each_section(plan, text => sections.push(text))
  expect sections.size == model.failures().size
  for at, failure in model.failures().entry_list() {
    dead = failure.value
    known = model.recoverable(dead)
    lost = model.files.filter((_, labels) => not labels.all(label => known.has(label))).keys()
    verdict = if lost.is_empty() { "safe" } else { "LOSES {lost.join(", ")}" }
    expected.push("{failure.key} {verdict}")
    for name, _ in model.files {
      expect sections[at].contains("Lost file: {name} ") == lost.has(name)
    }

    restorable = dead.flat_map(drive => {
      drive.labels.filter(label => known.has(label)).map(label => "{label} on {drive.title()}")
    })

    expect model.follow_steps(dead, sections[at]).sorted() == restorable.sorted()
  }

  verdict_lines = printed.lines().filter(line => line.starts_with("  "))
  expect verdict_lines.map(line => line.words().list().join(" ")) == expected
}

const home: [u8] = embed "../examples/home.txt"

test "a damaged plan is refused or reported, with no panic" (edits: List<(u16, u8?)>) {
  var input = copy home
  for (position, new_byte) in edits.first_items(3) {
    at = Int(position) % input.size
    if new_byte is some(byte) { input[at] = byte } else { _ = input.remove(at) }
  }

  plan = Plan.parse(input) catch _ { return }
  expect summary(plan).starts_with("Usable space: ")
  each_section(plan, text => { expect text.starts_with("\nIf ") })
}
