// Reads a whole storage plan, which is a drawing and its legend.
import unicode
import ./block_size { BlockSize }
import ./drawing { Drawing }
import ./layout { Label, Layout }
import ./legend { Entry, File, Legend }
import ./mistake { Mistake }
import ./row { Row, starts_row }

pub data Plan { layout: Layout, files: List<File>, block_size: BlockSize? }

pub fn Plan.parse(input: [u8]) -> Plan {
  (rows, entries) = read_lines(input)
  drawing = Drawing.parse(rows)
  legend = Legend.of(entries, Set.of(drawing.cells.map(cell => cell.label)))
  if legend.block_size is some(size) and size.total(drawing.cells.size) is none {
    fail Mistake(none, "the block size is too large to add up, so give it in a larger unit")
  }

  layout = Layout.new(drawing.disks, drawing.cells, legend.groups)
  Plan { layout, files: legend.files, block_size: legend.block_size }
}

// The data blocks that no file line names.
pub fn Plan.loose_blocks(self) -> List<Label> {
  claim every label: Label {
    result.has(label) == (@layout.is_data(label) and not @files.any(file => file.blocks.has(label)))
  }

  var filed = Set<Label>()
  for file in @files { filed.extend(file.blocks) }
  @layout.data_blocks().difference(filed).into_list()
}

// Each loose block counts as a file of its own, so that no loss of data goes unreported.
pub fn Plan.all_files(self) -> List<File> {
  claim every file in @files { result.has(file) }
  claim every label: Label {
    if @layout.is_data(label) { result.any(file => file.blocks.has(label)) }
  }

  @files + @loose_blocks().map(label => File { name: "block {label}", blocks: [label] })
}

fn read_lines(input: [u8]) -> (List<Row>, List<Entry>) {
  var rows = List<Row>(), entries = List<Entry>(), drawing_has_ended = false
  without_mark = input.strip_prefix("\u{feff}") else input
  for index, bytes in without_mark.split('\n').list() {
    line = index + 1
    text = decode_line(line, bytes)
    match unicode.trim(text).chars.first() {
      some('#') => {}
      some(first) if starts_row(first) => {
        row = Row.parse(line, text)
        if row.spans.is_empty() { continue }

        // A second drawing's headings would otherwise be read as blocks on the first one's disks.
        if drawing_has_ended {
          fail Mistake(line, "draw all machines side by side, in one drawing with no blank lines")
        }

        rows.push(row)
      }
      other => {
        if other is not none { entries.push(Entry.parse(line, text)) }
        drawing_has_ended = not rows.is_empty()
      }
    }
  }

  (rows, entries)
}

// Names end up in the report, so they mustn't be able to control a terminal. They're normalized so
// that an accent means the same however it was typed.
fn decode_line(line: Int, bytes: [u8]) -> Text {
  text = bytes.trim_end().utf8() else fail Mistake(line, "the text isn't UTF-8")
  if text.chars.any(char => char != '\t' and char.is_unsafe_to_print()) {
    fail Mistake(line, "the text has a control character")
  }

  unicode.nfc(text)
}
