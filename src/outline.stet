// Rows get their meaning from their order, and rows with no text are passed over. This module
// refuses a drawing in which that could put one row in the place of another.
import ./mistake { Mistake }

// What one line of a drawing looks like. A divider is a border that upright walls run through, and
// an edge is one that has only corners, so it can close a box.
pub type Shape = text | blank_cells | divider | edge

pub data Stripe { line: Int, shape: Shape }

// Machines, disks and one row of blocks.
const fewest_rows = 3

pub fn check_outline(stripes: [Stripe]) {
  check_padding(stripes)
  check_lower_boxes(stripes)
}

pub fn second_drawing(line: Int) -> Mistake {
  Mistake(line, "draw all machines side by side, in one drawing with no blank lines")
}

// Blank cells above the disks' names could be names that were left out. They're only padding if the
// borders put the machines' names in one box, and the disks' names in the next.
fn check_padding(stripes: [Stripe]) {
  [_, disk_names, ..] = rows_of(stripes) else return
  blank = stripes.first_where(stripe => stripe.shape is :blank_cells) else return
  if blank.line > disk_names.line { return }

  boxes = stripes
    .split_where(stripe => stripe.shape is :divider | :edge)
    .filter(box => not box.is_empty())
  if not boxes.first_items(2).all(box => rows_of(box).size == 1) {
    fail Mistake(blank.line, "fill in the names here, or remove this row of blank cells")
  }
}

// Two edges in a row close one box and open another. Below the first blocks, the new box may just
// frame another block. But if it has enough rows, it could be a machine of its own.
fn check_lower_boxes(stripes: [Stripe]) {
  var rows = List<Stripe>()
  var box_start: Size? = none
  for at, stripe in stripes {
    if rows.size >= fewest_rows and stripe.shape is :edge and stripes[at - 1].shape is :edge {
      box_start = rows.size
    }

    if stripe.shape is :text { rows.push(stripe) }
    if box_start is some(start) and rows.size - start >= fewest_rows {
      fail second_drawing(rows[start].line)
    }
  }
}

fn rows_of(stripes: [Stripe]) -> List<Stripe> { stripes.filter(stripe => stripe.shape is :text) }
