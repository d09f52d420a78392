// Reads a drawing's rows: machine headings, then disk names, then blocks.
import unicode
import ./layout { Cell, Disk }
import ./mistake { Mistake }
import ./row { Row, Span }

pub data Drawing { disks: List<Disk>, cells: List<Cell> }

pub fn Drawing.parse(rows: [Row]) -> Drawing {
  [headings, columns, _, ..] = rows else fail Mistake(
    none,
    "expected a drawing with a row of machines, a row of disks and then blocks",
  )

  disks = read_disks(headings, columns)
  check_names(headings, columns, disks)
  Drawing { cells: rows[2..].flat_map(row => read_cells(columns, disks, row)), disks }
}

fn read_disks(headings: Row, columns: Row) -> List<Disk> {
  claim if succeeds { result.size == columns.spans.size }

  // Each disk belongs to the machine whose heading spans its whole column.
  claim if succeeds {
    every at, column in columns.spans {
      result[at].name == column.text and any heading in headings.spans {
        heading.text == result[at].machine
          and heading.left <= column.left
          and column.right <= heading.right
      }
    }
  }

  columns.spans.map(column => {
    heading = headings.spans.first_where(span => covers(span, column)) else fail Mistake(
      columns.line,
      "disk '{column.text}' isn't wholly under one machine's heading",
    )
    Disk { machine: heading.text, name: column.text }
  })
}

fn covers(heading: Span, column: Span) -> Bool {
  heading.left <= column.left and column.right <= heading.right
}

// Machines and disks are told apart by name, so two with the same name would fail as one.
fn check_names(headings: Row, columns: Row, disks: [Disk]) {
  var machines = Set<Text>(), full_names = Set<Text>()
  for heading in headings.spans {
    if not machines.add(heading.text) {
      fail Mistake(headings.line, "two machines are called '{heading.text}'")
    }

    if not disks.any(disk => disk.machine == heading.text) {
      fail Mistake(headings.line, "machine '{heading.text}' has no disk under it")
    }
  }

  for disk in disks {
    if not full_names.add(disk.full_name()) {
      fail Mistake(columns.line, "two disks are called '{disk.full_name()}'")
    }
  }
}

fn read_cells(columns: Row, disks: [Disk], row: Row) -> List<Cell> {
  require disks.size == columns.spans.size
  claim if succeeds { result.size == row.spans.size }

  // Each block is on the disk whose walls it shares.
  claim if succeeds {
    every at, block in row.spans {
      result[at].label == block.text and any disk, column in columns.spans {
        result[at].disk == disks[disk] and column.left == block.left and column.right == block.right
      }
    }
  }

  row.spans.map(block => {
    disk = columns.spans.find_where(
      column => column.left == block.left and column.right == block.right
    )
      else fail Mistake(
        row.line,
        "the walls around '{block.text}' don't line up with a named disk's",
      )
    if not is_label(block.text) {
      fail Mistake(
        row.line,
        "'{block.text}' isn't a block's label, which is one word such as A1 or tax-2",
      )
    }

    Cell { disk: disks[disk], label: block.text }
  })
}

// A' and (A) are refused. Someone who meant them as copies of A would be told that they had more
// usable space than they do.
fn is_label(text: Str) -> Bool {
  text.chars.any(char => unicode.is_letter(char) or unicode.is_digit(char))
    and text.chars.all(char => char is '_' | '-' | '.' or is_word_char(char))
}

fn is_word_char(char: Char) -> Bool {
  not (char.is_space()
    or unicode.is_punctuation_or_symbol(char)
    or unicode.is_default_ignorable(char))
}
