// Words the results for a terminal.
import unicode
import ./block_size { BlockSize }
import ./failure { Failure, of_each_machine, of_each_pair }
import ./layout { Label, Layout }
import ./legend { File }
import ./outcome { Outcome }
import ./plan { Plan }
import ./priority { put_first }
import ./rebuild { Method, Step }

// Usable space, and then one line for each failure.
pub fn summary(plan: Plan) -> Text {
  layout = plan.layout
  files = plan.all_files()
  [
    space(plan) + hints(layout),
    verdicts("Losing one machine", layout, files, of_each_machine(layout.disks)),
    verdicts("Losing two disks", layout, files, of_each_pair(layout.disks)),
  ].join("\n")
}

fn space(plan: Plan) -> Text {
  data_blocks = plan.layout.data_blocks()
  usable = data_blocks.size
  drawn = plan.layout.cells.size
  parity = plan.layout.cells.count(cell => not data_blocks.has(cell.label))
  copies = (drawn - usable - parity).with_noun("extra copy", "extra copies")
  var text = "Usable space: {blocks(usable, plan.block_size)}\n"
  text.add("Space taken:  {blocks(drawn, plan.block_size)} = ")
  text.add("{usable.with_commas()} data + {copies} + {parity.with_commas()} parity\n")

  // A parity block whose line was forgotten counts as data, and this is where that shows.
  loose = plan.loose_blocks()
  if not loose.is_empty() { text.add("Data blocks in no file: {loose.join(", ")}\n") }
  text
}

// It's natural to write RAID 6 as two lines, but two lines are never solved together.
fn hints(layout: Layout) -> Text {
  var text = ""
  for _, alike in layout.groups.group_by(group => group.members.sorted()) {
    if alike.size == 1 { continue }
    parities = alike.flat_map(group => group.parities).join(", ")
    text.add("Same members, but solved apart: {parities} (for RAID 6, use one parity line)\n")
  }

  text
}

fn blocks(count: Int, block_size: BlockSize?) -> Text {
  counted = count.with_noun("block", "blocks")
  size = block_size else return counted
  total = size.total(count) else panic("Plan.parse checks that all the blocks can be added up")
  "{counted} ({total})"
}

fn verdicts(title: Str, layout: Layout, files: [File], failures: [Failure]) -> Text {
  if failures.is_empty() { return "{title}: nothing to try\n" }

  var rows = List<List<Text>>(), safe = 0
  for failure in failures {
    lost = Outcome.of(layout, files, failure).lost_files.map(file => file.name)
    if lost.is_empty() { safe += 1 }
    verdict = if lost.is_empty() { "safe" } else { "LOSES {lost.join(", ")}" }
    rows.push(["  {name_of(failure)}", verdict])
  }

  "{title}: {safe.with_commas()} of {failures.size.with_commas()} safe\n{unicode.format_table(rows, [])}"
}

fn name_of(failure: Failure) -> Text {
  match failure {
    :machine(name) => name
    :pair(first, second) => "{first.full_name()} + {second.full_name()}"
  }
}

// Passes on a section for each failure. There are about half as many as the square of the number of
// disks, so each is worked out again here, and not kept from the summary. The steps for the
// wanted blocks come first.
pub fn each_section<E>(plan: Plan, wanted: Set<Label>, handle: fn(Str) fails E) {
  files = plan.all_files()
  for failure in of_each_machine(plan.layout.disks) + of_each_pair(plan.layout.disks) {
    handle(section(plan.layout, failure, Outcome.of(plan.layout, files, failure), wanted))
  }
}

fn section(layout: Layout, failure: Failure, outcome: Outcome, wanted: Set<Label>) -> Text {
  lost = outcome.recovery.lost
  var text = "\n{heading(layout, failure)}\n"
  if outcome.lost_files.is_empty() { text.add("  No files are lost.\n") }
  for file in outcome.lost_files {
    missing = file.blocks.filter(block => lost.has(block))
    text.add("  Lost file: {file.name} (missing {missing.join(", ")})\n")
  }

  lost_parity = layout.groups.flat_map(group => group.parities.filter(parity => lost.has(parity)))
  if not lost_parity.is_empty() { text.add("  Lost parity: {lost_parity.join(", ")}\n") }
  text + order(layout, put_first(layout, wanted, outcome.recovery.steps))
}

fn heading(layout: Layout, failure: Failure) -> Text {
  match failure {
    :machine(name) => {
      disks = layout.disks.filter(disk => failure.kills(disk)).map(disk => disk.name)
      "If machine {name} dies ({disks.join(", ")})"
    }
    :pair(first, second) => "If {first.full_name()} and {second.full_name()} die"
  }
}

fn order(layout: Layout, steps: [Step]) -> Text {
  if steps.is_empty() { return "  Nothing to rebuild.\n" }

  var rows = List<List<Text>>()
  for at, step in steps {
    targets = step.targets.map(cell => place(layout, cell)).join(", ")
    sources = step.sources.map(cell => place(layout, cell)).join(" + ")
    rows.push(["  {at + 1}.", verb(step.method), targets, "from {sources}"])
  }

  unicode.format_table(rows, [:right])
}

table verb(method: Method) -> Str {
  :duplicate    => "copy"
  :solve(_)     => "solve"
  :recompute(_) => "recompute"
}

fn place(layout: Layout, cell: Size) -> Text {
  "{layout.cells[cell].label} on {layout.cells[cell].disk.full_name()}"
}
