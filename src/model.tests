// A plan as plain data, and the report that it should get. This model is written from the spec,
// README.md and NOTES.md, and shares no code with the program.

// Each data block's contents are a different byte, so no wrong step comes out right by chance.
pub data Block { label: Text, contents: u64 }

pub data ParityLine { parities: List<Text>, members: List<Text> }

// The slots go from top to bottom, and none is a blank cell. The last one is never blank.
pub data Drive { machine: Text, name: Text, slots: List<Text?> = [] }

pub data Model {
  blocks: List<Block> = [],
  groups: List<ParityLine> = [],
  drives: List<Drive> = [],
  files: Map<Text, List<Text>> = Map(),
  block_gigabytes: Int? = none,
}

pub fn Drive.title(self) -> Text { "{@machine}:{@name}" }

pub fn Drive.labels(self) -> List<Text> { @slots.filter_map(slot => slot) }

pub fn Model.parities(self) -> List<Text> { @groups.flat_map(group => group.parities) }

pub fn Model.height(self) -> Int { @drives.map(drive => drive.slots.size).max() else 0 }

// Each copy of a block and its drive, row by row.
pub fn Model.copies(self) -> List<(Text, Drive)> {
  var copies = List<(Text, Drive)>()
  for row in 0..@height() {
    for drive in @drives {
      if drive.slots.get(row) is some(some(label)) { copies.push((label, drive)) }
    }
  }

  copies
}

// One failure, with its name in the summary and the heading of its section.
pub data Loss { name: Text, heading: Text, dead: List<Drive> }

// Two copies on one disk are printed alike, so a place has its position in the drawing too.
data Place { at: Int, label: Text, disk: Text }

data Action { verb: Text, targets: List<Place>, sources: List<Place> }

fn Action.text(self) -> Text {
  targets = @targets.map(place => "{place.label} on {place.disk}").join(", ")
  sources = @sources.map(place => "{place.label} on {place.disk}").join(" + ")
  "{@verb} {targets} from {sources}"
}

pub fn Model.losses(self) -> List<Loss> { @machine_losses() + @pair_losses() }

fn Model.machine_losses(self) -> List<Loss> {
  @drives.group_by(drive => drive.machine).map((name, dead) => {
    Loss {
      name,
      heading: "If machine {name} dies ({dead.map(drive => drive.name).join(", ")})",
      dead,
    }
  })
}

fn Model.pair_losses(self) -> List<Loss> {
  var losses = List<Loss>()
  for at, first in @drives {
    for second in @drives[at + 1..] {
      losses.push(Loss {
        name: "{first.title()} + {second.title()}",
        heading: "If {first.title()} and {second.title()} die",
        dead: [first, second],
      })
    }
  }

  losses
}

pub fn Model.recoverable(self, dead: [Drive]) -> Set<Text> {
  var known = Set.of(@drives.filter(drive => not dead.has(drive)).flat_map(drive => drive.labels()))
  for _ in @blocks {
    for group in @groups {
      missing = group.members.count(label => not known.has(label))
      if missing <= group.parities.count(label => known.has(label)) {
        known.extend(group.members + group.parities)
      }
    }
  }

  known
}

fn Model.is_parity(self, label: Str) -> Bool { @parities().any(parity => parity == label) }

fn Model.unfiled(self) -> List<Text> {
  Set.of(@copies().map(((label, _)) => label)).keys().filter(label => {
    not @is_parity(label) and not @files.any((_, labels) => labels.has(label))
  })
}

// Each name that the report can print, and its blocks.
pub fn Model.named_files(self) -> Map<Text, List<Text>> {
  var files = copy @files
  for label in @unfiled() { files["block {label}"] = [label] }
  files
}

// Each lost file's name, and its missing blocks.
fn Model.lost_files(self, dead: [Drive]) -> Map<Text, List<Text>> {
  known = @recoverable(dead)
  var files = @named_files()
  for _, edit labels in files { labels.retain(label => not known.has(label)) }
  files.filter((_, missing) => not missing.is_empty())
}

fn Model.space_of(self, count: Int) -> Text {
  size = if @block_gigabytes is some(each) { " ({(count * each).with_commas()} GB)" } else { "" }
  "{count} {if count == 1 { "block" } else { "blocks" }}{size}"
}

pub fn Model.summary_lines(self) -> List<Text> {
  usable = @blocks.size - @parities().size
  parity = @copies().count(((label, _)) => @is_parity(label))
  extra = @copies().count(((label, _)) => not @is_parity(label)) - usable
  var lines: List<Text> = [
    "Usable space: {@space_of(usable)}",
    "Space taken: {@space_of(@copies().size)} = {usable} data"
      + " + {extra} extra {if extra == 1 { "copy" } else { "copies" }} + {parity} parity",
  ]
  if not @unfiled().is_empty() {
    lines.push("Data blocks in no file: {@unfiled().join(", ")}")
  }

  for group in @groups {
    alike = @groups.filter(other => Set.of(other.members) == Set.of(group.members))
    if alike.size > 1 and alike[0] == group {
      parities = alike.flat_map(each => each.parities).join(", ")
      lines.push("Same members, but solved apart: {parities} (for RAID 6, use one parity line)")
    }
  }

  lines
    + @verdict_lines("Losing one machine", @machine_losses())
    + @verdict_lines("Losing two disks", @pair_losses())
}

fn Model.verdict_lines(self, title: Str, losses: [Loss]) -> List<Text> {
  if losses.is_empty() { return ["", "{title}: nothing to try"] }

  safe = losses.count(loss => @lost_files(loss.dead).is_empty())
  var lines: List<Text> = ["", "{title}: {safe} of {losses.size} safe"]
  for loss in losses {
    lost = @lost_files(loss.dead).keys()
    lines.push("  {loss.name} {if lost.is_empty() { "safe" } else { "LOSES {lost.join(", ")}" }}")
  }

  lines
}

pub fn Model.section_lines(self, loss: Loss, first: [Text]) -> List<Text> {
  var lines: List<Text> = ["", loss.heading]
  lost = @lost_files(loss.dead)
  if lost.is_empty() { lines.push("  No files are lost.") }
  for name, missing in lost {
    lines.push("  Lost file: {name} (missing {missing.join(", ")})")
  }

  known = @recoverable(loss.dead)
  lost_parity = @parities().filter(label => not known.has(label))
  if not lost_parity.is_empty() { lines.push("  Lost parity: {lost_parity.join(", ")}") }

  steps = with_first(first, @steps(loss.dead))
  if steps.is_empty() { lines.push("  Nothing to rebuild.") }
  for at, step in steps { lines.push("  {at + 1}. {step.text()}") }
  lines
}

// The steps that write any of the blocks come first. Another step only joins them if one of them
// would otherwise read a place before it's written.
fn with_first(first: [Text], steps: [Action]) -> List<Action> {
  var early = steps.filter(step => step.targets.any(place => first.has(place.label)))
  loop {
    late = steps.filter(step => not early.has(step))
    places_read = early.flat_map(step => step.sources)
    needed = late.first_where(step => step.targets.any(place => places_read.has(place)))
      else return early + late
    early = steps.filter(step => early.has(step) or step == needed)
  }
}

// Goes through the drawing row by row, and around again as long as that restores something.
fn Model.steps(self, dead: [Drive]) -> List<Action> {
  copies = @copies()
  var is_there = copies.map(((_, drive)) => not dead.has(drive)), steps = List<Action>()
  loop {
    taken = steps.size
    for at, (label, _) in copies {
      if is_there[at] { continue }

      var first_copies = Map<Text, Place>()
      for other, (found, on) in copies {
        if is_there[other] and not first_copies.has(found) {
          first_copies[found] = Place { at: other, label: found, disk: on.title() }
        }
      }

      (verb, targets, sources) = @way_to_restore(label, Set.of(first_copies.keys())) else continue
      var written = List<Place>()
      for target in targets {
        first_place = copies.find_where(((found, _)) => found == target) else panic("it's drawn")
        cell = if target == label { at } else { first_place }
        written.push(Place { at: cell, label: target, disk: copies[cell].1.title() })
        is_there[cell] = true
      }

      steps.push(Action {
        verb,
        targets: written,
        sources: sources.map(source => first_copies[source]),
      })
    }

    if steps.size == taken { return steps }
  }
}

// A block comes from a copy if there is one, and otherwise from the first group that works.
// Returns the verb, the targets and the sources.
fn Model.way_to_restore(self, label: Text, known: Set<Text>) -> (Text, List<Text>, List<Text>)? {
  if known.has(label) { return ("copy", [label], [label]) }

  for group in @groups {
    missing = group.members.filter(block => not known.has(block))
    if group.parities.has(label) and missing.is_empty() {
      return ("recompute", [label], group.members)
    }

    parities = group.parities.filter(block => known.has(block))
    if missing.has(label) and missing.size <= parities.size {
      members = group.members.filter(block => known.has(block))
      return ("solve", missing, members + parities[..missing.size])
    }
  }

  none
}

// How many columns a character takes. Japanese is the only wide script that these plans use.
pub fn width_of(char: Char) -> Int {
  if char is '\u{4e00}'..='\u{9fff}' { 2 } else { 1 }
}
