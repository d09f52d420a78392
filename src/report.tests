// Draws random plans as text, and checks what's printed against a model that's written from the
// spec and NOTES.md. The model gives each block real contents, and carries out the printed steps
// with XOR and Reed-Solomon.
import random
import ./model { Drive, Model }
import ./random_models { pick }
import ./reed_solomon { decode, encode }
import ./sketch { random_plan }

// One failure, with its name in the summary and the heading of its section.
data Loss { name: Text, heading: Text, dead: List<Drive> }

// Two copies on one disk are printed alike, so a place has its position in the drawing too.
data Place { at: Int, label: Text, disk: Text }

data Action { verb: Text, targets: List<Place>, sources: List<Place> }

fn Action.text(self) -> Text {
  targets = @targets.map(place => "{place.label} on {place.disk}").join(", ")
  sources = @sources.map(place => "{place.label} on {place.disk}").join(" + ")
  "{@verb} {targets} from {sources}"
}

fn Model.machine_losses(self) -> List<Loss> {
  @drives.group_by(drive => drive.machine).map((name, dead) => {
    Loss {
      name,
      heading: "If machine {name} dies ({dead.map(drive => drive.name).join(", ")})",
      dead,
    }
  })
}

fn Model.pair_losses(self) -> List<Loss> {
  var losses = List<Loss>()
  for at, first in @drives {
    for second in @drives[at + 1..] {
      losses.push(Loss {
        name: "{first.title()} + {second.title()}",
        heading: "If {first.title()} and {second.title()} die",
        dead: [first, second],
      })
    }
  }

  losses
}

fn Model.recoverable(self, dead: [Drive]) -> Set<Text> {
  var known = Set.of(@drives.filter(drive => not dead.has(drive)).flat_map(drive => drive.labels()))
  for _ in @blocks {
    for group in @groups {
      missing = group.members.count(label => not known.has(label))
      if missing <= group.parities.count(label => known.has(label)) {
        known.extend(group.members + group.parities)
      }
    }
  }

  known
}

fn Model.is_parity(self, label: Str) -> Bool { @parities().any(parity => parity == label) }

fn Model.unfiled(self) -> List<Text> {
  Set.of(@copies().map(((label, _)) => label)).keys().filter(label => {
    not @is_parity(label) and not @files.any((_, labels) => labels.has(label))
  })
}

// Each name that the report can print, and its blocks.
fn Model.named_files(self) -> Map<Text, List<Text>> {
  var files = copy @files
  for label in @unfiled() { files["block {label}"] = [label] }
  files
}

// Each lost file's name, and its missing blocks.
fn Model.lost_files(self, dead: [Drive]) -> Map<Text, List<Text>> {
  known = @recoverable(dead)
  var files = @named_files()
  for _, edit labels in files { labels.retain(label => not known.has(label)) }
  files.filter((_, missing) => not missing.is_empty())
}

fn Model.space_of(self, count: Int) -> Text {
  size = if @block_gigabytes is some(each) { " ({(count * each).with_commas()} GB)" } else { "" }
  "{count} {if count == 1 { "block" } else { "blocks" }}{size}"
}

fn Model.summary_lines(self) -> List<Text> {
  usable = @blocks.size - @parities().size
  parity = @copies().count(((label, _)) => @is_parity(label))
  extra = @copies().count(((label, _)) => not @is_parity(label)) - usable
  var lines: List<Text> = [
    "Usable space: {@space_of(usable)}",
    "Space taken: {@space_of(@copies().size)} = {usable} data"
      + " + {extra} extra {if extra == 1 { "copy" } else { "copies" }} + {parity} parity",
  ]
  if not @unfiled().is_empty() {
    lines.push("Data blocks in no file: {@unfiled().join(", ")}")
  }

  for group in @groups {
    alike = @groups.filter(other => Set.of(other.members) == Set.of(group.members))
    if alike.size > 1 and alike[0] == group {
      parities = alike.flat_map(each => each.parities).join(", ")
      lines.push("Same members, but solved apart: {parities} (for RAID 6, use one parity line)")
    }
  }

  lines
    + @verdict_lines("Losing one machine", @machine_losses())
    + @verdict_lines("Losing two disks", @pair_losses())
}

fn Model.verdict_lines(self, title: Str, losses: [Loss]) -> List<Text> {
  if losses.is_empty() { return ["", "{title}: nothing to try"] }

  safe = losses.count(loss => @lost_files(loss.dead).is_empty())
  var lines: List<Text> = ["", "{title}: {safe} of {losses.size} safe"]
  for loss in losses {
    lost = @lost_files(loss.dead).keys()
    lines.push("  {loss.name} {if lost.is_empty() { "safe" } else { "LOSES {lost.join(", ")}" }}")
  }

  lines
}

fn Model.section_lines(self, loss: Loss, first: [Text] = []) -> List<Text> {
  var lines: List<Text> = ["", loss.heading]
  lost = @lost_files(loss.dead)
  if lost.is_empty() { lines.push("  No files are lost.") }
  for name, missing in lost {
    lines.push("  Lost file: {name} (missing {missing.join(", ")})")
  }

  known = @recoverable(loss.dead)
  lost_parity = @parities().filter(label => not known.has(label))
  if not lost_parity.is_empty() { lines.push("  Lost parity: {lost_parity.join(", ")}") }

  steps = with_first(first, @steps(loss.dead))
  if steps.is_empty() { lines.push("  Nothing to rebuild.") }
  for at, step in steps { lines.push("  {at + 1}. {step.text()}") }
  lines
}

// The steps that write any of the blocks come first. Another step only joins them if one of them
// would otherwise read a place before it's written.
fn with_first(first: [Text], steps: [Action]) -> List<Action> {
  var early = steps.filter(step => step.targets.any(place => first.has(place.label)))
  loop {
    late = steps.filter(step => not early.has(step))
    places_read = early.flat_map(step => step.sources)
    needed = late.first_where(step => step.targets.any(place => places_read.has(place)))
      else return early + late
    early = steps.filter(step => early.has(step) or step == needed)
  }
}

// Goes through the drawing row by row, and around again as long as that restores something.
fn Model.steps(self, dead: [Drive]) -> List<Action> {
  copies = @copies()
  var is_there = copies.map(((_, drive)) => not dead.has(drive)), steps = List<Action>()
  loop {
    taken = steps.size
    for at, (label, _) in copies {
      if is_there[at] { continue }

      var first_copies = Map<Text, Place>()
      for other, (found, on) in copies {
        if is_there[other] and not first_copies.has(found) {
          first_copies[found] = Place { at: other, label: found, disk: on.title() }
        }
      }

      (verb, targets, sources) = @way_to_restore(label, Set.of(first_copies.keys())) else continue
      var written = List<Place>()
      for target in targets {
        first_place = copies.find_where(((found, _)) => found == target) else panic("it's drawn")
        cell = if target == label { at } else { first_place }
        written.push(Place { at: cell, label: target, disk: copies[cell].1.title() })
        is_there[cell] = true
      }

      steps.push(Action {
        verb,
        targets: written,
        sources: sources.map(source => first_copies[source]),
      })
    }

    if steps.size == taken { return steps }
  }
}

// A block comes from a copy if there is one, and otherwise from the first group that works.
// Returns the verb, the targets and the sources.
fn Model.way_to_restore(self, label: Text, known: Set<Text>) -> (Text, List<Text>, List<Text>)? {
  if known.has(label) { return ("copy", [label], [label]) }

  for group in @groups {
    missing = group.members.filter(block => not known.has(block))
    if group.parities.has(label) and missing.is_empty() {
      return ("recompute", [label], group.members)
    }

    parities = group.parities.filter(block => known.has(block))
    if missing.has(label) and missing.size <= parities.size {
      members = group.members.filter(block => known.has(block))
      return ("solve", missing, members + parities[..missing.size])
    }
  }

  none
}

// Takes out the padding that lines up a table. The example's report shows that.
fn unpadded(printed: Str) -> List<Text> {
  printed.lines().map(line => {
    "{if line.starts_with("  ") { "  " } else { "" }}{line.words().list().join(" ")}"
  })
}

fn sections_of(plan: Plan, first: Str? = none) -> List<Text> {
  var wanted = Set<Label>()
  if first is some(name) {
    wanted.extend((plan.file_named(name) else panic("it's a file")).blocks)
  }

  var sections = List<Text>()
  each_section(plan, wanted, text => sections.push(text))
  sections
}

test "every line of the report matches the model" (seed: u64) {
  (model, text) = random_plan(seed)
  plan = Plan.parse(text)
  expect unpadded(summary(plan)) == model.summary_lines()

  losses = model.machine_losses() + model.pair_losses()
  sections = sections_of(plan)
  expect sections.size == losses.size
  for at, loss in losses { expect unpadded(sections[at]) == model.section_lines(loss) }
}

test "with any file first, every line of each section matches the model" (seed: u64) {
  (model, text) = random_plan(seed)
  (name, labels) = model.random_file(seed)
  sections = sections_of(Plan.parse(text), name)
  losses = model.machine_losses() + model.pair_losses()
  expect sections.size == losses.size
  for at, loss in losses {
    expect unpadded(sections[at]) == model.section_lines(loss, labels)
  }
}

fn Model.random_file(self, seed: u64) -> (Text, List<Text>) {
  var rng = random.new(seed)
  pick(edit rng, @named_files().map((name, labels) => (name, labels)))
}

fn label_at(place: Str) -> Text { place.cut(' ').0 }

// Returns what a step writes to each target, given only the blocks that it reads.
fn Model.carry_out(self, verb: Str, targets: [Text], read_blocks: Map<Text, u64>) -> List<u64> {
  sources = read_blocks.keys()
  if verb == "copy" { return read_blocks.values() }

  parity = if verb == "recompute" { targets[0] } else { sources[sources.size - 1] }
  group = @groups.first_where(each => each.parities.has(parity)) else panic("a step uses parity")
  expect sources.size == group.members.size
  if verb == "recompute" {
    position = group.parities.find(parity) else panic("this is its group")
    return [encode(position, group.members.map(member => read_blocks[member]))]
  }

  decode(
    group.members.map<u64?>(member => read_blocks.get(member)),
    group.parities.map<u64?>(block => read_blocks.get(block)),
  )
}

// Carries out a section's steps, and returns the places that they wrote, such as "A1 on attic:sda".
fn Model.follow_steps(self, dead: [Drive], printed: Str) -> List<Text> {
  contents = Map.of(@blocks, block => (block.label, block.contents))
  var stored = Map<Text, u64>(), written = List<Text>()
  for drive in @drives.filter(drive => not dead.has(drive)) {
    for label in drive.labels() { stored["{label} on {drive.title()}"] = contents[label] }
  }

  for line in printed.lines() {
    (action, some(sources)) = line.cut_text(" from ") else continue
    words = action.words().list()
    places = words[2..].join(" ").split_text(", ").map(place => "{place}")
    var read_blocks = Map<Text, u64>()
    for source in sources.split_text(" + ") {
      expect stored.has(source) and not read_blocks.has(label_at(source))
      read_blocks[label_at(source)] = stored[source]
    }

    targets = places.map(place => label_at(place))
    rebuilt = @carry_out(words[1], targets, read_blocks)
    expect rebuilt == targets.map(label => contents[label])
    for at, place in places { stored[place] = rebuilt[at] }
    written.append(places)
  }

  written
}

// This doesn't use the model's own steps, so it would catch a mistake in the rules for them too.
test "the printed steps put the right contents back, for all that can be restored" (seed: u64) {
  (model, text) = random_plan(seed)
  sections = sections_of(Plan.parse(text))
  for at, loss in model.machine_losses() + model.pair_losses() {
    known = model.recoverable(loss.dead)
    restorable = loss.dead.flat_map(drive => {
      drive.labels().filter(label => known.has(label)).map(label => "{label} on {drive.title()}")
    })

    expect model.follow_steps(loss.dead, sections[at]).sorted() == restorable.sorted()
  }
}

// Nor does this. Carrying out a step fails if it reads a place that isn't back yet.
test "with any file first, the printed steps still work, and write the same places" (seed: u64) {
  (model, text) = random_plan(seed)
  plan = Plan.parse(text)
  usual = sections_of(plan)
  reordered = sections_of(plan, model.random_file(seed).0)
  for at, loss in model.machine_losses() + model.pair_losses() {
    expect model.follow_steps(loss.dead, reordered[at]).sorted()
      == model.follow_steps(loss.dead, usual[at]).sorted()
  }
}

test "each set of lines with the same members gets one hint, after the loose blocks" {
  plan = Plan.parse("""
    | a                                     |
    | 1 | 2 | 3 | 4 | 5 | 6 | 7 | 8 | 9 | 0 |
    | A | B | C | P | Q | R | S | T | U | V |
    parity V = B C
    parity S R = A B
    parity U = A B C
    parity Q = B A
    parity P = C B
    parity T = A B
    """)
  expect summary(plan).lines()[2..6] == [
    "Data blocks in no file: A, B, C",
    "Same members, but solved apart: V, P (for RAID 6, use one parity line)",
    "Same members, but solved apart: S, R, Q, T (for RAID 6, use one parity line)",
    "",
  ]
}

const home: [u8] = embed "../examples/home.txt"

test "a damaged plan is refused or reported, with no panic" (edits: List<(u16, u8?)>) {
  var input = copy home
  for (position, new_byte) in edits.first_items(3) {
    at = Int(position) % input.size
    if new_byte is some(byte) { input[at] = byte } else { _ = input.remove(at) }
  }

  plan = Plan.parse(input) catch _ { return }
  expect summary(plan).starts_with("Usable space: ")
  each_section(plan, Set(), text => { expect text.starts_with("\nIf ") })
}
