// Reads a whole storage plan, which is a drawing and its legend.
import unicode
import ./block_size { BlockSize }
import ./drawing { Drawing, has_clear_names, is_drawn_as }
import ./layout { Label, Layout }
import ./legend { Entry, File, Legend, is_listed_as }
import ./mark { starts_row }
import ./mistake { Mistake }
import ./outline { Outline }
import ./row { Row }

pub type Plan {
  pub readonly layout: Layout,
  pub readonly files: List<File>,
  pub readonly block_size: BlockSize?,
}
  claim every file in @files {
    every block in file.blocks { @layout.is_data(block) }
  }

pub fn Plan.parse(input: [u8]) -> Plan {
  // The plan has just what its rows and its entries say.
  claim if succeeds {
    read_lines(input) returns (rows, entries)
      and is_drawn_as(rows, result.layout.disks, result.layout.cells)
      and has_clear_names(rows[0], result.layout.disks)
      and is_listed_as(entries, result.layout.groups, result.files, result.block_size)
  }

  // A name in the report stands for just one file, or for one block that's in no file.
  claim if succeeds { result.all_files().all_distinct(file => file.name) }

  (rows, entries) = read_lines(input)
  drawing = Drawing.parse(rows)
  legend = Legend.of(entries, Set.of(drawing.cells.map(cell => cell.label)))
  if legend.block_size is some(size) and size.total(drawing.cells.size) is none {
    fail Mistake(none, "the block size is too large to add up, so give it in a larger unit")
  }

  layout = Layout.new(drawing.disks, drawing.cells, legend.groups)
  plan = Plan { layout, files: legend.files, block_size: legend.block_size }
  check_reported_names(plan.all_files())
  plan
}

// The legend's files already differ, so a clash is with the name that a loose block is given.
fn check_reported_names(files: [File]) {
  claim succeeds == files.all_distinct(file => file.name)

  var names = Set<Text>()
  for file in files {
    if not names.add(file.name) {
      fail Mistake(
        none,
        "'{file.name}' is how the report names a block that's in no file, so give that file another name",
      )
    }
  }
}

// The data blocks that no file line names.
pub fn Plan.loose_blocks(self) -> List<Label> {
  claim every label: Label {
    result.has(label) == (@layout.is_data(label) and not @files.any(file => file.blocks.has(label)))
  }

  var filed = Set<Label>()
  for at, file in @files {
    // Without this, the proof needs a long search.
    invariant every label: Label {
      filed.has(label) == @files[..at].any(done => done.blocks.has(label))
    }

    filed.extend(file.blocks)
  }

  @layout.data_blocks().difference(filed).into_list()
}

// Each loose block counts as a file of its own, so that no loss of data goes unreported.
pub fn Plan.all_files(self) -> List<File> {
  claim every file in @files { result.has(file) }
  claim every label: Label {
    if @layout.is_data(label) { result.any(file => file.blocks.has(label)) }
  }

  claim every file in result {
    every block in file.blocks { @layout.is_data(block) }
  }

  // Nothing else can be reported lost.
  claim every file in result {
    @files.has(file)
      or (file.blocks.size == 1 and not @files.any(listed => listed.blocks.has(file.blocks[0])))
  }

  @files + @loose_blocks().map(label => File { name: "block {label}", blocks: [label] })
}

// Finds a file by its name in the report. As in the plan, an accent may be typed either way.
pub fn Plan.file_named(self, name: Str) -> File? {
  claim (result is not none) == @all_files().any(file => file.name == unicode.nfc(name))
  claim if result is some(file) { @all_files().has(file) and file.name == unicode.nfc(name) }

  normalized = unicode.nfc(name)
  @all_files().first_where(file => file.name == normalized)
}

type Line = blank | comment | row(Row) | entry(Entry)

fn read_lines(input: [u8]) -> (List<Row>, List<Entry>) {
  claim if succeeds { are_read_from(split_lines(input), result.0, result.1) }

  var outline = Outline.new(), entries = List<Entry>()
  lines = split_lines(input)
  for index, bytes in lines {
    match read_line(index + 1, bytes) {
      :comment => {}
      :blank => outline.add_break()
      :row(row) => outline.add_row(row)
      :entry(entry) => {
        outline.add_break()
        entries.push(entry)
      }
    }
  }

  (outline.finish(), entries)
}

// Whether each row with text and each entry in the lines is there once, in order, and nothing else
// is.
spec fn are_read_from(lines: [[u8]], rows: [Row], entries: [Entry]) -> Bool {
  (every index, bytes in lines {
    read_line(index + 1, bytes) returns line and match line {
      :row(row) => row.spans.is_empty() or rows.has(row)
      :entry(entry) => entries.has(entry)
      :blank | :comment => true
    }
  })
    and (every at, row in rows {
      1 <= row.line <= lines.size
        and read_line(row.line, lines[row.line - 1]) returns :row(found)
        and found == row
        and not row.spans.is_empty()
        and (at == 0 or rows[at - 1].line < row.line)
    })
    and (every at, entry in entries {
      1 <= entry.line <= lines.size
        and read_line(entry.line, lines[entry.line - 1]) returns :entry(found)
        and found == entry
        and (at == 0 or entries[at - 1].line < entry.line)
    })
}

fn split_lines(input: [u8]) -> List<[u8]> {
  (input.strip_prefix("\u{feff}") else input).split('\n').list()
}

fn read_line(number: Int, bytes: [u8]) -> Line {
  claim if succeeds and result is :row(row) { row.line == number }
  claim if succeeds and result is :entry(entry) { entry.line == number }

  // Only a blank line or a comment is passed over.
  claim if succeeds {
    decode_line(number, bytes) returns decoded and match result {
      :blank => unicode.trim(decoded).chars.first() is none
      :comment => unicode.trim(decoded).chars.first() == '#'
      :row(row) => Row.parse(number, decoded) returns parsed and parsed == row
      :entry(entry) => Entry.parse(number, decoded) returns parsed and parsed == entry
    }
  }

  text = decode_line(number, bytes)
  first = unicode.trim(text).chars.first() else return :blank
  if first == '#' { return :comment }
  if starts_row(first) { :row(Row.parse(number, text)) } else { :entry(Entry.parse(number, text)) }
}

// Names end up in the report, so they mustn't be able to control a terminal. They're normalized so
// that an accent means the same however it was typed.
fn decode_line(line: Int, bytes: [u8]) -> Text {
  text = bytes.trim_end().utf8() else fail Mistake(line, "the text isn't UTF-8")
  if text.chars.any(char => char != '\t' and char.is_unsafe_to_print()) {
    fail Mistake(line, "the text has a control character")
  }

  unicode.nfc(text)
}
