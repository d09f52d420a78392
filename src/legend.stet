// Reads the lines beside a drawing that say what its blocks are.
import unicode
import ./block_size { BlockSize }
import ./layout { Group, Label }
import ./mistake { Mistake }

pub data File { name: Text, blocks: List<Label> }

pub type Statement = parity(Group) | file(File) | block_size(BlockSize)

pub data Entry { line: Int, statement: Statement }

pub data Legend { groups: List<Group> = [], files: List<File> = [], block_size: BlockSize? = none }

pub fn Entry.parse(line: Int, text: Str) -> Entry {
  (subject, some(rest)) = text.cut('=') else fail not_understood(line)
  (value, _) = rest.cut('#')  // Before the =, a # is part of a file's name.
  words = unicode.words(subject)
  statement: Statement = match words {
    ["parity", parity] => :parity(Group { parity, members: read_labels(line, value) })
    ["file", _, ..] => :file(File { name: words[1..].join(" "), blocks: read_labels(line, value) })
    ["block", "size"] => :block_size(read_size(line, value))
    else => fail not_understood(line)
  }

  Entry { line, statement }
}

fn not_understood(line: Int) -> Mistake {
  Mistake(
    line,
    "expected a row that starts with |, 'parity P = A B', 'file NAME = A B' or 'block size = 1 TB'",
  )
}

fn read_size(line: Int, text: Str) -> BlockSize {
  BlockSize.parse(text) else fail Mistake(line, "expected a size such as 500 GB or 1.125 TiB")
}

fn read_labels(line: Int, text: Str) -> List<Label> {
  var labels = Set<Label>()
  for label in unicode.words(text.replace("+", " ").replace(",", " ")) {
    if not labels.add(label) { fail Mistake(line, "'{label}' is listed twice") }
  }

  if labels.is_empty() {
    fail Mistake(line, "expected at least one block after the =")
  }

  labels.into_list()
}

// Checks the entries against each other, and against the labels in the drawing.
pub fn Legend.of(entries: [Entry], drawn: Set<Label>) -> Legend {
  parity_lines = find_parity_lines(entries)
  var legend = Legend {}, file_names = Set<Text>()
  for Entry { line, statement } in entries {
    match statement {
      :parity(group) => {
        check_drawn(line, group.labels(), drawn)

        // This rules out parity that depends on itself, which could never have been computed.
        for member in group.members {
          if parity_lines.get(member) is some(defined) and defined >= line {
            fail Mistake(line, "parity '{member}' has to be defined above any group that covers it")
          }
        }

        legend.groups.push(group)
      }
      :file(file) => {
        check_drawn(line, file.blocks, drawn)
        if file.blocks.first_where(block => parity_lines.has(block)) is some(block) {
          fail Mistake(line, "'{block}' is parity, so it can't be part of a file")
        }

        if not file_names.add(file.name) {
          fail Mistake(line, "two files are called '{file.name}'")
        }

        legend.files.push(file)
      }
      :block_size(size) => {
        if legend.block_size is not none { fail Mistake(line, "the block size is given twice") }
        legend.block_size = size
      }
    }
  }

  legend
}

fn find_parity_lines(entries: [Entry]) -> Map<Label, Int> {
  var lines = Map<Label, Int>()
  for entry in entries {
    :parity(group) = entry.statement else continue
    if lines.get(group.parity) is some(first) {
      fail Mistake(entry.line, "parity '{group.parity}' already has a group, on line {first}")
    }

    lines[group.parity] = entry.line
  }

  lines
}

fn check_drawn(line: Int, labels: [Label], drawn: Set<Label>) {
  for label in labels {
    if not drawn.has(label) { fail Mistake(line, "'{label}' isn't on any disk") }
  }
}
