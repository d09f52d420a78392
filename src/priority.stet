// Reorders a failure's steps, to get some blocks back before the others.
import ./layout { Label, Layout }
import ./rebuild { Step }

// Puts the steps that write a wanted block ahead of the rest, and keeps the order within each part.
// A step can't read a cell that isn't back yet, so it takes along the steps that it depends on.
pub fn put_first(layout: Layout, wanted: Set<Label>, steps: [Step]) -> List<Step> {
  needed = needed_cells(layout, wanted, steps)
  steps.filter(step => writes_any(step, needed))
    + steps.filter(step => not writes_any(step, needed))
}

// The cells to which the steps write a wanted block, and all that are read on the way to those. A
// step only depends on earlier ones, so one pass from the end finds them all.
fn needed_cells(layout: Layout, wanted: Set<Label>, steps: [Step]) -> Set<Size> {
  var needed = Set<Size>()
  for step in reverse steps {
    needed.extend(step.targets.filter(cell => wanted.has(layout.cells[cell].label)))
    if writes_any(step, needed) { needed.extend(step.sources) }
  }

  needed
}

fn writes_any(step: Step, cells: Set<Size>) -> Bool { step.targets.any(cell => cells.has(cell)) }
