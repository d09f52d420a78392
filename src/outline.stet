// Checks a drawing's form. Rows get their meaning from their order, and rows with no text are
// passed over. This module refuses a drawing in which one row could be taken for another, or whose
// names could be cut in the wrong place.
import ./mark { Mark, is_bare_border, is_set_in_border }
import ./mistake { Mistake }
import ./row { Row, Span }

// A machine's name, a disk's name and one block.
const fewest_labels = 3

// What the next row with text would be.
type Stage = machines | disks | blocks | second_drawing

// A drawing's rows so far, with or without text.
pub type Outline { rows: List<Row>, next: Stage }

pub fn Outline.new() -> Outline { Outline { rows: [], next: :machines } }

// These checks don't wait for `finish`, so that their mistakes come ahead of any on a later line.
pub fn Outline.add_row(edit self, take row: Row) {
  if row.has_text() {
    match @next {
      :machines | :disks => row.check_corners()
      :blocks => {}

      // Its headings would otherwise be read as blocks on the first drawing's disks.
      :second_drawing =>
        fail Mistake(row.line, "draw all machines side by side, in one drawing with no blank lines")
    }

    @next = if @next is :machines { :disks } else { :blocks }
  }

  @rows.push(row)
}

// A blank line or an entry of the legend ends the drawing, if that has begun.
pub fn Outline.add_break(edit self) {
  if @next is not :machines { @next = :second_drawing }
}

// Makes the checks that need the whole drawing, and returns its rows with text.
pub fn Outline.finish(take self) -> List<Row> {
  var rows = take @rows
  with_text = List.filled_by(rows.size, at => at).filter(at => rows[at].has_text())
  if with_text is [_, disks_at, ..] { check_padding(rows, disks_at) }
  if with_text is [_, disks_at, blocks_at, ..] {
    check_lower_boxes(rows[disks_at], rows[blocks_at..])
  }

  rows.retain(row => row.has_text())
  rows
}

// Blank cells above the disks' names could be names that were left out. They're only padding if the
// borders put the machines' names in one box, and the disks' names in the next.
fn check_padding(rows: [Row], disks_at: Int) {
  blank = rows[..disks_at].first_where(row => row.shape() is :blank_cells) else return
  boxes = rows.split_where(row => row.shape() is :border).filter(box => not box.is_empty())
  if not boxes.first_items(2).all(box => box.count(row => row.has_text()) == 1) {
    fail Mistake(blank.line, "fill in the names here, or remove this row of blank cells")
  }
}

// A box below the first blocks may just frame more of them. But if it has enough labels, it could
// be a machine of its own.
fn check_lower_boxes(disk_names: Row, block_rows: [Row]) {
  // If no block lines up with a disk, any that touch it are refused for that, which says more.
  disks = disk_names.spans.filter(disk => {
    block_rows.any(row => row.spans.any(block => block.shares_walls_with(disk)))
  })

  columns = columns_of(block_rows[1..], disks)
  if columns.filter_map(column => find_lower_machine(column)).min() is some(line) {
    fail Mistake(line, "this box could be another machine, and machines go side by side")
  }
}

// What a disk's column may have in a row. A label comes with its line.
type Feature = edge | blank_cell | label(Int)

// Returns the line of the first label in the column's first new box that has enough of them.
fn find_lower_machine(column: [Feature]) -> Int? {
  for box in new_boxes(column) {
    lines = box.filter_map(feature => if feature is :label(line) { some(line) } else { none })
    if lines.size >= fewest_labels { return lines[0] }
  }

  none
}

// Two edges with no cell between them start a new box, which lasts until the next such pair.
fn new_boxes(column: [Feature]) -> List<[Feature]> {
  var starts = List<Int>()
  for at in 1..column.size {
    if column[at - 1] is :edge and column[at] is :edge { starts.push(at) }
  }

  List.filled_by(starts.size, at => column[starts[at]..starts.get(at + 1) else column.size])
}

// Returns each disk's features, from the top down. Going row by row is much faster than going disk
// by disk.
fn columns_of(rows: [Row], disks: [Span]) -> List<List<Feature>> {
  var columns = List.filled(disks.size, List<Feature>())
  for row in rows {
    for at, disk in disks { add_features(edit columns[at], row, disk) }
  }

  columns
}

// A label that's set in a border, as in +--mac--+, is an edge and then a label.
fn add_features(edit column: List<Feature>, row: Row, disk: Span) {
  strip = row.screen.strip(disk.left, disk.right)
  has_label = row.has_text_between(disk.left, disk.right)
  if is_edge(strip, has_label) { column.push(:edge) }
  if has_label {
    column.push(:label(row.line))
  } else if is_blank_cell(strip) {
    column.push(:blank_cell)
  }
}

// The strip goes from one of the column's walls to the other. A border with an upright wall at its
// side, as in |---|, only divides a box. An edge may have text set in it, as in +--mac--+, and may
// lack corners.
fn is_edge(strip: [Mark], has_label: Bool) -> Bool {
  inside = strip[1..strip.size - 1]
  if strip[0] is :upright or strip[strip.size - 1] is :upright { return false }
  if has_label { return is_set_in_border(inside) }

  is_bare_border(inside)
    and [strip.first_items(2), strip.last_items(2)].all(end => end.any(mark => mark is not :space))
}

// Whether there are walls at both sides, and no wall, text or border between them.
fn is_blank_cell(strip: [Mark]) -> Bool {
  inside = strip[1..strip.size - 1]
  strip[0].is_wall
    and strip[strip.size - 1].is_wall
    and not inside.any(mark => mark.is_wall or mark.is_text)
    and not is_bare_border(inside)
}
