// Reads a drawing's rows: machine headings, then disk names, then blocks.
import unicode
import ./layout { Cell, Disk }
import ./mistake { Mistake }
import ./row { Row, Span }

pub data Drawing { disks: List<Disk>, cells: List<Cell> }

// Whether each disk is wholly under a heading, and each block has the walls of a disk.
pub spec fn lines_up(rows: [Row]) -> Bool {
  rows.size >= 3
    and are_under_headings(rows[0], rows[1])
    and every row in rows[2..] { are_in_columns(rows[1], row) }
}

pub spec fn are_under_headings(headings: Row, disk_names: Row) -> Bool {
  every column in disk_names.spans {
    any heading in headings.spans {
      heading.left <= column.left and column.right <= heading.right
    }
  }
}

pub spec fn are_in_columns(disk_names: Row, row: Row) -> Bool {
  every block in row.spans {
    any column in disk_names.spans { column.left == block.left and column.right == block.right }
  }
}

// Whether these are exactly the disks and the blocks that the rows show, in the same order.
pub spec fn is_drawn_as(rows: [Row], disks: [Disk], cells: [Cell]) -> Bool {
  lines_up(rows)
    and are_disks_of(rows[0], rows[1], disks)
    and are_cells_of(rows[1], disks, rows[2..].flat_map(row => row.spans), cells)
}

// This asks about every heading that a column touches, so it's false if there's any doubt.
pub spec fn are_disks_of(headings: Row, disk_names: Row, disks: [Disk]) -> Bool {
  disks.size == disk_names.spans.size and every at, column in disk_names.spans {
    disks[at].name == column.name and every heading in headings.spans {
      if touches(heading, column) { disks[at].machine == heading.name }
    }
  }
}

// Likewise, this asks about every column that a block touches.
pub spec fn are_cells_of(disk_names: Row, disks: [Disk], blocks: [Span], cells: [Cell]) -> Bool {
  cells.size == blocks.size and every at, block in blocks {
    cells[at].label == block.text and every disk, column in disk_names.spans {
      if touches(column, block) { disks.get(disk) == cells[at].disk }
    }
  }
}

pub spec fn touches(one: Span, other: Span) -> Bool {
  one.left < other.right and other.left < one.right
}

// Whether each heading is a machine of its own, with a disk, and each disk has a name of its own.
pub spec fn has_clear_names(headings: Row, disks: [Disk]) -> Bool {
  headings.spans.all(heading => is_name(heading.name))
    and disks.all(disk => is_name(disk.name))
    and headings.spans.all_distinct(heading => heading.name)
    and (every heading in headings.spans {
      any disk in disks { disk.machine == heading.name }
    })
    and disks.all_distinct(disk => disk.machine + ":" + disk.name)
}

pub fn Drawing.parse(rows: [Row]) -> Drawing {
  claim if succeeds { is_drawn_as(rows, result.disks, result.cells) }
  claim if succeeds { has_clear_names(rows[0], result.disks) }
  claim if succeeds {
    every cell in result.cells { result.disks.has(cell.disk) }
  }

  // A drawing that lines up is only refused for a name or a label.
  claim if fails and lines_up(rows) {
    (read_disks(rows[0], rows[1]) returns disks and not has_clear_names(rows[0], disks))
      or any row in rows[2..] {
        any block in row.spans { not is_label(block.text) }
      }
  }

  [headings, disk_names, _, ..] = rows else fail Mistake(
    none,
    "expected a drawing with a row of machines, a row of disks and then blocks",
  )

  disks = read_disks(headings, disk_names)
  check_names(headings, disk_names, disks)
  Drawing { cells: rows[2..].flat_map(row => read_cells(disk_names, disks, row)), disks }
}

fn read_disks(headings: Row, disk_names: Row) -> List<Disk> {
  claim succeeds == are_under_headings(headings, disk_names)
  claim if succeeds { are_disks_of(headings, disk_names, result) }

  disk_names.spans.map(column => {
    heading = headings.spans.first_where(span => covers(span, column)) else fail Mistake(
      disk_names.line,
      "disk '{column.name}' isn't wholly under one machine's heading",
    )
    Disk { machine: heading.name, name: column.name }
  })
}

fn covers(heading: Span, column: Span) -> Bool {
  heading.left <= column.left and column.right <= heading.right
}

// Machines and disks are told apart by name, so two with the same name would fail as one.
fn check_names(headings: Row, disk_names: Row, disks: [Disk]) {
  claim succeeds == has_clear_names(headings, disks)

  var machines = Set<Text>(), full_names = Set<Text>()
  for heading in headings.spans {
    if not is_name(heading.name) { fail not_a_name(headings.line, heading.name) }
    if not machines.add(heading.name) {
      fail Mistake(headings.line, "two machines are called '{heading.name}'")
    }

    if not disks.any(disk => disk.machine == heading.name) {
      fail Mistake(headings.line, "machine '{heading.name}' has no disk under it")
    }
  }

  for disk in disks {
    if not is_name(disk.name) { fail not_a_name(disk_names.line, disk.name) }
    if not full_names.add(disk.full_name()) {
      fail Mistake(disk_names.line, "two disks are called '{disk.full_name()}'")
    }
  }
}

fn not_a_name(line: Int, text: Str) -> Mistake {
  Mistake(
    line,
    "'{text}' isn't a name, which needs a letter or a digit, or a border, which is drawn with - or =",
  )
}

fn read_cells(disk_names: Row, disks: [Disk], row: Row) -> List<Cell> {
  require disks.size == disk_names.spans.size
  claim succeeds
    == (are_in_columns(disk_names, row) and row.spans.all(block => is_label(block.text)))
  claim if succeeds { are_cells_of(disk_names, disks, row.spans, result) }

  row.spans.map(block => {
    disk = disk_names.spans.find_where(column => block.shares_walls_with(column)) else fail Mistake(
      row.line,
      "the walls around '{block.text}' don't line up with a named disk's",
    )
    if not is_label(block.text) {
      fail Mistake(
        row.line,
        "'{block.text}' isn't a block's label, which is one word such as A1 or tax-2",
      )
    }

    Cell { disk: disks[disk], label: block.text }
  })
}

// Text such as ___ or ~~~ is meant as a border. As a name, it would push every row below it down.
fn is_name(text: Str) -> Bool { text.chars.any(char => is_word_char(char) or is_emoji(char)) }

const emoji_ranges: List<Int> =
  unicode.property_ranges("Extended_Pictographic") else panic("Unicode has this property")

fn is_emoji(char: Char) -> Bool {
  emoji_ranges.chunks(2).any(range => range[0] <= Int(char) <= range[1])
}

// A' and (A) are refused. Someone who meant them as copies of A would be told that they had more
// usable space than they do.
fn is_label(text: Str) -> Bool {
  text.chars.any(char => unicode.is_letter(char) or unicode.is_digit(char))
    and text.chars.all(char => char is '_' | '-' | '.' or is_word_char(char))
}

fn is_word_char(char: Char) -> Bool {
  not (char.is_space()
    or unicode.is_punctuation_or_symbol(char)
    or unicode.is_default_ignorable(char))
}
