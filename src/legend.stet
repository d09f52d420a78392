// Reads the lines beside a drawing that say what its blocks are.
import unicode
import ./block_size { BlockSize }
import ./layout { Group, Label, share_no_parity }
import ./mistake { Mistake }

pub data File { name: Text, blocks: List<Label> }

pub type Statement = parity(Group) | file(File) | block_size(BlockSize)

pub type Entry { pub readonly line: Int, pub readonly statement: Statement }
  claim if @statement is :parity(group) {
    not group.parities.is_empty()
      and group.parities.all_distinct(label => label)
      and group.members.all_distinct(label => label)
  }

pub data Legend { groups: List<Group> = [], files: List<File> = [], block_size: BlockSize? = none }

pub fn Entry.parse(line: Int, text: Str) -> Entry {
  claim if succeeds { result.line == line }

  // A group or a file gets every word between the = and any comment.
  claim if succeeds and text.cut('=').1 is some(after) {
    match result.statement {
      :parity(group) => group.members == words_listed(after.cut('#').0)
      :file(file) => file.blocks == words_listed(after.cut('#').0)
      :block_size(_) => true
    }
  }

  (subject, some(rest)) = text.cut('=') else fail not_understood(line)
  (value, _) = rest.cut('#')  // Before the =, a # is part of a file's name.
  words = unicode.words(subject)
  statement: Statement = match words {
    ["parity", ..] => {
      parities = read_labels(line, words[1..].join(" "))
      if parities.is_empty() { fail not_understood(line) }
      :parity(Group { parities, members: read_blocks(line, value) })
    }
    ["file", _, ..] => :file(File { name: words[1..].join(" "), blocks: read_blocks(line, value) })
    ["block", "size"] => :block_size(BlockSize.parse(line, value))
    else => fail not_understood(line)
  }

  Entry { line, statement }
}

fn not_understood(line: Int) -> Mistake {
  Mistake(
    line,
    "expected a row that starts with |, 'parity P = A B', 'file NAME = A B' or 'block size = 1 TB'",
  )
}

fn read_blocks(line: Int, text: Str) -> List<Label> {
  blocks = read_labels(line, text)
  if blocks.is_empty() {
    fail Mistake(line, "expected at least one block after the =")
  }

  blocks
}

fn read_labels(line: Int, text: Str) -> List<Label> {
  claim if succeeds {
    result == words_listed(text) and result.all_distinct(label => label)
  }

  var labels = Set<Label>()
  for at, label in words_listed(text) {
    invariant labels.keys() == words_listed(text)[..at]

    if not labels.add(label) { fail Mistake(line, "'{label}' is listed twice") }
  }

  labels.into_list()
}

fn words_listed(text: Str) -> List<Text> {
  unicode.words(text.replace("+", " ").replace(",", " ")).map(word => "{word}")
}

pub spec fn groups_in(entries: [Entry]) -> [Group] {
  entries.filter_map(entry => if entry.statement is :parity(group) { some(group) } else { none })
}

pub spec fn files_in(entries: [Entry]) -> [File] {
  entries.filter_map(entry => if entry.statement is :file(file) { some(file) } else { none })
}

pub spec fn sizes_in(entries: [Entry]) -> [BlockSize] {
  entries.filter_map(entry => if entry.statement is :block_size(size) { some(size) } else { none })
}

// Whether these are exactly the groups, the files and the size that the entries give, in order.
pub spec fn is_listed_as(
  entries: [Entry],
  groups: [Group],
  files: [File],
  size: BlockSize?,
) -> Bool {
  groups == groups_in(entries)
    and files == files_in(entries)
    and sizes_in(entries).size <= 1
    and size == sizes_in(entries).first()
}

// Checks the entries against each other, and against the labels in the drawing.
pub fn Legend.of(entries: [Entry], drawn: Set<Label>) -> Legend {
  claim if succeeds {
    is_listed_as(entries, result.groups, result.files, result.block_size)
  }

  claim if succeeds { share_no_parity(result.groups) }
  claim if succeeds {
    every group in result.groups {
      not group.parities.is_empty() and group.has_no_repeats() and every label: Label {
        if group.has(label) { drawn.has(label) }
      }
    }
  }

  // A group only covers parity from the lines above it, so no parity depends on itself.
  claim if succeeds {
    every entry in entries {
      every other in entries {
        if entry.statement is :parity(group) and other.statement is :parity(covered) {
          every member in group.members {
            if covered.parities.has(member) { other.line < entry.line }
          }
        }
      }
    }
  }

  claim if succeeds { result.files.all_distinct(file => file.name) }
  claim if succeeds {
    every file in result.files {
      every block in file.blocks {
        drawn.has(block) and not result.groups.any(group => group.parities.has(block))
      }
    }
  }

  parity_lines = find_parity_lines(entries)
  var legend = Legend {}, file_names = Set<Text>()
  for Entry { line, statement } in entries {
    invariant every file in legend.files {
      every block in file.blocks { drawn.has(block) and not parity_lines.has(block) }
    }

    match statement {
      :parity(group) => {
        check_drawn(line, group.labels(), drawn)

        // This rules out parity that depends on itself, which could never have been computed.
        for member in group.members {
          if parity_lines.get(member) is some(defined) and defined >= line {
            fail Mistake(line, "parity '{member}' has to be defined above any group that covers it")
          }
        }

        legend.groups.push(group)
      }
      :file(file) => {
        check_drawn(line, file.blocks, drawn)
        if file.blocks.first_where(block => parity_lines.has(block)) is some(block) {
          fail Mistake(line, "'{block}' is parity, so it can't be part of a file")
        }

        if not file_names.add(file.name) {
          fail Mistake(line, "two files are called '{file.name}'")
        }

        legend.files.push(file)
      }
      :block_size(size) => {
        if legend.block_size is not none { fail Mistake(line, "the block size is given twice") }
        legend.block_size = size
      }
    }
  }

  legend
}

fn find_parity_lines(entries: [Entry]) -> Map<Label, Int> {
  claim if succeeds { share_no_parity(groups_in(entries)) }
  claim if succeeds {
    every entry in entries {
      if entry.statement is :parity(group) {
        every parity in group.parities { result.get(parity) == entry.line }
      }
    }
  }

  var lines = Map<Label, Int>()
  for at, entry in entries {
    invariant share_no_parity(groups_in(entries[..at]))
    invariant every group in groups_in(entries[..at]) {
      every parity in group.parities { lines.has(parity) }
    }

    :parity(group) = entry.statement else continue
    spec before = lines
    for done, parity in group.parities {
      invariant every label: Label {
        lines.get(label)
          == if group.parities[..done].has(label) { some(entry.line) } else { before.get(label) }
      }

      invariant every label in group.parities[..done] { not before.has(label) }

      if lines.get(parity) is some(first) {
        fail Mistake(entry.line, "parity '{parity}' already has a group, on line {first}")
      }

      lines[parity] = entry.line
    }
  }

  lines
}

fn check_drawn(line: Int, labels: [Label], drawn: Set<Label>) {
  claim succeeds == labels.all(label => drawn.has(label))

  for label in labels {
    if not drawn.has(label) { fail Mistake(line, "'{label}' isn't on any disk") }
  }
}
