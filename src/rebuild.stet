// Works out what can be restored after a failure, and in what order. Cells and groups are named by
// their positions in the layout.
import ./failure { Failure }
import ./layout { Group, Label, Layout }

part proofs/rebuild

pub type Method = duplicate | parity(group: Size)

// Writes one lost cell to its replacement disk, by reading the cells in `sources`.
pub data Step { target: Size, method: Method, sources: List<Size> }

// `lost` has the blocks of which no copy is left after the steps.
pub data Recovery { steps: List<Step>, lost: Set<Label> }

// Whether the cell survived the failure, or one of the steps has restored it.
pub spec fn is_readable(layout: Layout, failure: Failure, done: [Step], cell: Int) -> Bool {
  0 <= cell < layout.cells.size
    and (not failure.kills(layout.cells[cell].disk) or any step in done { step.target == cell })
}

// Whether the step's sources are enough to work out its target. Parity needs every other block of
// its group, so it never fills in two unknowns.
pub spec fn has_enough_sources(layout: Layout, step: Step) -> Bool {
  target = layout.cells.get(step.target) else return false
  match step.method {
    :duplicate => holds_label(layout, step.sources, target.label)
    :parity(at) => layout.groups.get(at) is some(group)
      and group.has(target.label)
      and every label: Label {
        if group.has(label) and label != target.label { holds_label(layout, step.sources, label) }
      }
  }
}

pub spec fn holds_label(layout: Layout, cells: [Size], label: Label) -> Bool {
  any cell in cells {
    cell < layout.cells.size and layout.cells[cell].label == label
  }
}

// Whether the step reads what it needs and nothing else: one copy of its target, or each other
// block of its group once. One source too many would garble the block, just as one too few would.
pub spec fn has_exact_sources(layout: Layout, step: Step) -> Bool {
  target = layout.cells.get(step.target) else return false
  match step.method {
    :duplicate => hold_exactly(layout, step.sources, [target.label])
    :parity(at) => layout.groups.get(at) is some(group)
      and group.has(target.label)
      and group.has_no_repeats()
      and hold_exactly(layout, step.sources, others_in(group, target.label))
  }
}

pub spec fn others_in(group: Group, wanted: Label) -> [Label] {
  (group.members + [group.parity]).filter(label => label != wanted)
}

pub spec fn hold_exactly(layout: Layout, cells: [Size], labels: [Label]) -> Bool {
  cells.size == labels.size and every at, cell in cells {
    cell < layout.cells.size and layout.cells[cell].label == labels[at]
  }
}

// Whether the step can be taken next, and restores something that's still missing.
pub spec fn can_follow(layout: Layout, failure: Failure, done: [Step], step: Step) -> Bool {
  has_enough_sources(layout, step)
    and not is_readable(layout, failure, done, step.target)
    and every source in step.sources { is_readable(layout, failure, done, source) }
}

pub spec fn is_valid_order(layout: Layout, failure: Failure, steps: [Step]) -> Bool {
  every at in 0..steps.size { can_follow(layout, failure, steps[..at], steps[at]) }
}

// Whether any copy of the block can be read after the steps.
pub spec fn is_known(layout: Layout, failure: Failure, done: [Step], label: Label) -> Bool {
  any cell in 0..layout.cells.size {
    layout.cells[cell].label == label and is_readable(layout, failure, done, cell)
  }
}

pub fn recover(layout: Layout, failure: Failure) -> Recovery {
  claim is_valid_order(layout, failure, result.steps)
  claim every step in result.steps { has_exact_sources(layout, step) }

  // It doesn't stop while there's anything left to restore.
  claim every step: Step { not can_follow(layout, failure, result.steps, step) }
  claim every label: Label {
    result.lost.has(label)
      == (layout.cells.any(cell => cell.label == label)
        and not is_known(layout, failure, result.steps, label))
  }

  claim terminates

  var readable = layout.cells.map(cell => not failure.kills(cell.disk))
  var steps = List<Step>()

  // A restored block may complete a group that was already passed over, so go around until a whole
  // round restores nothing.
  loop {
    decreases readable.count(is_there => not is_there)

    if not restore_round(layout, failure, edit steps, edit readable) {
      return Recovery { steps, lost: lost_blocks(layout, readable) }
    }
  }
}

// Nothing is given up for lost that some other valid order would have brought back.
pub proof fn no_order_saves_more(layout: Layout, failure: Failure, other: [Step], label: Label) {
  require is_valid_order(layout, failure, other), is_known(layout, failure, other, label)
  claim not recover(layout, failure).lost.has(label)

  finished_order_covers(layout, failure, recover(layout, failure).steps, other)
}

// Once a step has used a group, all of that group's blocks are known. So its parity can't go on to
// restore a second unknown in a later step.
pub proof fn parity_restores_one_unknown(
  layout: Layout,
  failure: Failure,
  steps: [Step],
  first: Size,
  later: Size,
) {
  require is_valid_order(layout, failure, steps), first < later < steps.size
  require steps[first].method is :parity(_) and steps[later].method == steps[first].method
  claim is_known(layout, failure, steps[..later], layout.cells[steps[later].target].label)
}

// Whatever the blocks hold, the XOR of a step's sources is what its target held. XOR works on each
// bit alone, so this takes any one bit of every block, and `ones` has the blocks in which it's set.
pub proof fn steps_rebuild_the_right_contents(
  layout: Layout,
  failure: Failure,
  ones: Set<Label>,
  step: Step,
) {
  require every group in layout.groups {
    ones.has(group.parity) == xor_of_blocks(ones, group.members)
  }

  require recover(layout, failure).steps.has(step)
  claim xor_of_cells(layout, ones, step.sources) == ones.has(layout.cells[step.target].label)

  exact_sources_give_target(layout, ones, step)
}

pub spec fn xor_of_blocks(ones: Set<Label>, labels: [Label]) -> Bool {
  labels.count(label => ones.has(label)) % 2 == 1
}

pub spec fn xor_of_cells(layout: Layout, ones: Set<Label>, cells: [Size]) -> Bool {
  cells.count(cell => layout.cells.get(cell) is some(found) and ones.has(found.label)) % 2 == 1
}

// Tries each missing cell once, and returns whether any was restored.
fn restore_round(
  layout: Layout,
  failure: Failure,
  edit steps: List<Step>,
  edit readable: List<Bool>,
) -> Bool {
  proved require is_progress(layout, failure, steps, readable)
  claim is_progress(layout, failure, steps, readable)
  claim if result {
    readable.count(is_there => not is_there) < (old readable).count(is_there => not is_there)
  } else {
    every step: Step {
      if is_possible(layout, readable, step) { readable[step.target] }
    }
  }

  var restored_any = false
  for cell in 0..layout.cells.size {
    // Each step that's added keeps the order valid, and the flags in step with it.
    invariant is_progress(layout, failure, steps, readable)
    invariant if restored_any {
      readable.count(is_there => not is_there) < (old readable).count(is_there => not is_there)
    } else {
      readable == old readable and every step: Step {
        if step.target < cell and is_possible(layout, readable, step) { readable[step.target] }
      }
    }

    if readable[cell] { continue }
    step = find_step(layout, readable, cell) else continue
    steps.push(step)
    readable[cell] = true
    restored_any = true
  }

  restored_any
}

// Prefers a copy to parity, since that reads only one block.
fn find_step(layout: Layout, readable: [Bool], target: Size) -> Step? {
  proved require readable.size == layout.cells.size and target < readable.size
  claim if result is some(step) {
    step.target == target
      and is_possible(layout, readable, step)
      and has_exact_sources(layout, step)
  } else {
    every other: Step {
      if other.target == target { not is_possible(layout, readable, other) }
    }
  }

  label = layout.cells[target].label
  if readable_copy(layout, readable, label) is some(source) {
    return Step { target, method: :duplicate, sources: [source] }
  }

  for group in layout.groups_with(label) {
    sources = rest_of_group(layout, readable, layout.groups[group], label) else continue
    return Step { target, method: :parity(group), sources }
  }

  none
}

// Returns a readable cell for each block of the group but `wanted`, if they all have one.
fn rest_of_group(layout: Layout, readable: [Bool], group: Group, wanted: Label) -> List<Size>? {
  proved require readable.size == layout.cells.size
  claim if result is some(cells) {
    are_readable(readable, cells) and every label: Label {
      if group.has(label) and label != wanted { holds_label(layout, cells, label) }
    }
  } else {
    any label: Label {
      group.has(label) and label != wanted and not has_readable_copy(layout, readable, label)
    }
  }

  claim if result is some(cells) { hold_exactly(layout, cells, others_in(group, wanted)) }

  var sources = List<Size>()
  for at, label in group.labels() {
    invariant hold_exactly(layout, sources, group.labels()[..at].filter(done => done != wanted))

    if label != wanted { sources.push(try readable_copy(layout, readable, label)) }
  }

  sources
}

fn readable_copy(layout: Layout, readable: [Bool], label: Label) -> Size? {
  proved require readable.size == layout.cells.size
  claim (result is not none) == has_readable_copy(layout, readable, label)
  claim if result is some(cell) {
    cell < readable.size and readable[cell] and layout.cells[cell].label == label
  }

  layout.copies_of(label).first_where(cell => readable[cell])
}

fn lost_blocks(layout: Layout, readable: [Bool]) -> Set<Label> {
  proved require readable.size == layout.cells.size
  claim every label: Label {
    result.has(label)
      == (layout.cells.any(cell => cell.label == label)
        and not has_readable_copy(layout, readable, label))
  }

  var lost = Set<Label>()
  for at, cell in layout.cells {
    if not readable[at] and readable_copy(layout, readable, cell.label) is none {
      lost.add(cell.label)
    }
  }

  lost
}
