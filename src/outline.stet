// Rows get their meaning from their order, and rows with no text are passed over. This module
// refuses a drawing in which that could put one row in the place of another.
import ./mark { Mark, has_border, is_set_in_border }
import ./mistake { Mistake }
import ./row { Row, Span }

// A machine's name, a disk's name and one block.
const fewest_labels = 3

pub fn check_outline(rows: [Row], rows_without_text: [Row]) {
  // The rows are borrowed, since copying a large drawing's would slow down the whole report.
  var lines = List<read Row>()
  for row in rows { lines.push(row) }
  for row in rows_without_text { lines.push(row) }
  lines.sort_by_int(row => row.line)

  check_padding(lines, rows)
  check_lower_boxes(lines, rows)
}

// Blank cells above the disks' names could be names that were left out. They're only padding if the
// borders put the machines' names in one box, and the disks' names in the next.
fn check_padding(lines: [read Row], rows: [Row]) {
  [_, disk_names, ..] = rows else return
  blank = lines.first_where(row => row.shape() is :blank_cells) else return
  if blank.line > disk_names.line { return }

  boxes = lines.split_where(row => row.shape() is :border).filter(box => not box.is_empty())
  if not boxes.first_items(2).all(box => box.count(row => row.shape() is :text) == 1) {
    fail Mistake(blank.line, "fill in the names here, or remove this row of blank cells")
  }
}

// A box below the first blocks may just frame more of them. But if it has enough labels, it could
// be a machine of its own.
fn check_lower_boxes(lines: [read Row], rows: [Row]) {
  [_, disk_names, first_blocks, ..] = rows else return
  below = lines[lines.partition_point(row => row.line <= first_blocks.line)..]

  // If no block lines up with a disk, any that touch it are refused for that, which says more.
  disks = disk_names.spans.filter(disk => {
    rows[2..].any(row => row.spans.any(span => span.left == disk.left and span.right == disk.right))
  })

  if disks.filter_map(disk => find_lower_machine(below, disk)).min() is some(line) {
    fail Mistake(line, "this box could be another machine, and machines go side by side")
  }
}

// Returns the line of the first label in the column's first new box that has enough of them.
fn find_lower_machine(lines: [read Row], disk: Span) -> Int? {
  var is_after_edge = false, is_in_new_box = false, label_lines = List<Int>()
  for row in lines {
    marks = List.filled_by<Mark>(disk.right - disk.left + 1, at => {
      row.marks.get(disk.left + at) else :space  // The line may end before the column does.
    })

    has_label = row.spans.any(span => span.left < disk.right and disk.left < span.right)
    if is_edge(marks, has_label) {
      if is_after_edge {
        is_in_new_box = true
        label_lines.clear()
      }

      is_after_edge = true
    }

    if has_label or is_blank_cell(marks) { is_after_edge = false }
    if has_label and is_in_new_box { label_lines.push(row.line) }
    if label_lines.size == fewest_labels { return label_lines[0] }
  }

  none
}

// The marks go from one of the column's walls to the other. A border with an upright wall at its
// side, as in |---|, only divides a box. An edge may have text set in it, as in +--mac--+, and may
// lack corners.
fn is_edge(marks: [Mark], has_label: Bool) -> Bool {
  inside = marks[1..marks.size - 1]
  if marks[0] is :upright or marks[marks.size - 1] is :upright { return false }
  if has_label { return is_set_in_border(inside) }

  has_border(inside)
    and [marks.first_items(2), marks.last_items(2)].all(end => end.any(mark => mark is not :space))
}

// The column has no label here.
fn is_blank_cell(marks: [Mark]) -> Bool {
  inside = marks[1..marks.size - 1]
  marks[0].is_wall
    and marks[marks.size - 1].is_wall
    and not inside.any(mark => mark.is_wall)
    and not has_border(inside)
}
