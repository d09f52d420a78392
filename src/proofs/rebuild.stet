// Terms and lemmas that only the proofs in rebuild.stet need.
part of rebuild

// The steps so far are in a valid order, and `readable` has a flag for each cell that says where
// they've got to.
spec fn is_progress(layout: Layout, failure: Failure, steps: [Step], readable: [Bool]) -> Bool {
  is_valid_order(layout, failure, steps)
    and (every step in steps { has_exact_sources(layout, step) })
    and readable.size == layout.cells.size
    and every cell in 0..readable.size {
      readable[cell] == is_readable(layout, failure, steps, cell)
    }
}

spec fn are_readable(readable: [Bool], cells: [Size]) -> Bool {
  every cell in cells { cell < readable.size and readable[cell] }
}

spec fn is_possible(layout: Layout, readable: [Bool], step: Step) -> Bool {
  has_enough_sources(layout, step) and are_readable(readable, step.sources)
}

// Whether the step is a good one to take next, and has this cell among its targets.
spec fn restores(layout: Layout, readable: [Bool], step: Step, cell: Size) -> Bool {
  step.targets.has(cell)
    and (every target in step.targets { target < readable.size and not readable[target] })
    and is_possible(layout, readable, step)
    and has_exact_sources(layout, step)
}

spec fn has_readable_copy(layout: Layout, readable: [Bool], label: Label) -> Bool {
  any cell in 0..layout.cells.size {
    layout.cells[cell].label == label and readable.get(cell) == true
  }
}

proof fn finished_order_covers(layout: Layout, failure: Failure, finished: [Step], other: [Step]) {
  require is_finished(layout, failure, finished)
  require is_valid_order(layout, failure, other)
  claim every cell: Int {
    if is_readable(layout, failure, other, cell) { is_readable(layout, failure, finished, cell) }
  }

  if other.last() is some(last) {
    finished_order_covers(layout, failure, finished, other[..other.size - 1])
    prove can_be_read(layout, failure, finished, last)
  }
}

proof fn exact_sources_give_target(layout: Layout, ones: Set<Label>, step: Step) {
  require has_exact_sources(layout, step), not step.targets.is_empty(), uses_xor(layout, ones, step)
  claim step.targets is [target]
    and xor_of_cells(layout, ones, step.sources) == ones.has(layout.cells[target].label)

  spec wanted = layout.cells[step.targets[0]].label
  match step.method {
    :duplicate => xor_goes_by_label(layout, ones, step.sources, [wanted])
    :recompute(at) => xor_goes_by_label(layout, ones, step.sources, layout.groups[at].members)
    :solve(at) => {
      spec group = layout.groups[at]
      spec others = group.members.filter(label => label != wanted)

      // The sources are the group without its target, and the whole group's XOR is zero.
      xor_goes_by_label(layout, ones, step.sources, others + group.parities)
      xor_without(ones, group.members, wanted)
    }
  }
}

proof fn xor_goes_by_label(layout: Layout, ones: Set<Label>, cells: [Size], labels: [Label]) {
  require hold_exactly(layout, cells, labels)
  claim xor_of_cells(layout, ones, cells) == xor_of_blocks(ones, labels)
}

proof fn xor_without(ones: Set<Label>, labels: [Label], wanted: Label) {
  require labels.all_distinct(label => label)
  claim xor_of_blocks(ones, labels.filter(label => label != wanted))
    == (xor_of_blocks(ones, labels) != (labels.has(wanted) and ones.has(wanted)))
}
