// Words the results for a terminal.
import unicode
import ./failure { Failure, of_each_machine, of_each_pair }
import ./layout { Layout }
import ./legend { File }
import ./outcome { Outcome }
import ./plan { Plan }

// Usable space, and then one line for each failure.
pub fn summary(plan: Plan) -> Text {
  layout = plan.layout
  files = plan.all_files()
  [
    space(plan),
    verdicts("Losing one machine", layout, files, of_each_machine(layout.disks)),
    verdicts("Losing two disks", layout, files, of_each_pair(layout.disks)),
  ].join("\n")
}

fn space(plan: Plan) -> Text {
  data_blocks = plan.layout.data_blocks()
  usable = data_blocks.size
  drawn = plan.layout.cells.size
  parity = plan.layout.cells.count(cell => not data_blocks.has(cell.label))
  copies = (drawn - usable - parity).with_noun("extra copy", "extra copies")
  var text = "Usable space: {blocks(usable)}\n"
  text.add("Space taken:  {blocks(drawn)} = ")
  text.add("{usable.with_commas()} data + {copies} + {parity.with_commas()} parity\n")

  // A parity block whose line was forgotten counts as data, and this is where that shows.
  loose = plan.loose_blocks()
  if not loose.is_empty() { text.add("Data blocks in no file: {loose.join(", ")}\n") }
  text
}

fn blocks(count: Int) -> Text { count.with_noun("block", "blocks") }

fn verdicts(title: Str, layout: Layout, files: [File], failures: [Failure]) -> Text {
  if failures.is_empty() { return "{title}: nothing to try\n" }

  var rows = List<List<Text>>(), safe = 0
  for failure in failures {
    lost = Outcome.of(layout, files, failure).lost_files.map(file => file.name)
    if lost.is_empty() { safe += 1 }
    verdict = if lost.is_empty() { "safe" } else { "LOSES {lost.join(", ")}" }
    rows.push(["  {name_of(failure)}", verdict])
  }

  "{title}: {safe.with_commas()} of {failures.size.with_commas()} safe\n{unicode.format_table(rows, [])}"
}

fn name_of(failure: Failure) -> Text {
  match failure {
    :machine(name) => name
    :pair(first, second) => "{first.full_name()} + {second.full_name()}"
  }
}
