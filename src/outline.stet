// Rows get their meaning from their order, and rows with no text are passed over. This module
// refuses a drawing in which that could put one row in the place of another.
import ./mistake { Mistake }

// What one line of a drawing looks like.
pub type Shape = text | blank_cells | border

pub data Stripe { line: Int, shape: Shape }

pub fn check_outline(stripes: [Stripe]) { check_padding(stripes) }

// Blank cells above the disks' names could be names that were left out. They're only padding if the
// borders put the machines' names in one box, and the disks' names in the next.
fn check_padding(stripes: [Stripe]) {
  [_, disk_names, ..] = rows_of(stripes) else return
  blank = stripes.first_where(stripe => stripe.shape is :blank_cells) else return
  if blank.line > disk_names.line { return }

  boxes = stripes.split_where(stripe => stripe.shape is :border).filter(box => not box.is_empty())
  if not boxes.first_items(2).all(box => rows_of(box).size == 1) {
    fail Mistake(blank.line, "fill in the names here, or remove this row of blank cells")
  }
}

fn rows_of(stripes: [Stripe]) -> List<Stripe> { stripes.filter(stripe => stripe.shape is :text) }
