// Terms and lemmas that only the proofs in rebuild.stet need.
part of rebuild

// The steps so far are in a valid order, and `readable` has a flag for each cell that says where
// they've got to.
spec fn is_progress(layout: Layout, failure: Failure, steps: [Step], readable: [Bool]) -> Bool {
  is_valid_order(layout, failure, steps)
    and (every step in steps { has_exact_sources(layout, step) })
    and readable.size == layout.cells.size
    and every cell in 0..readable.size {
      readable[cell] == is_readable(layout, failure, steps, cell)
    }
}

spec fn are_readable(readable: [Bool], cells: [Size]) -> Bool {
  every cell in cells { cell < readable.size and readable[cell] }
}

spec fn is_possible(layout: Layout, readable: [Bool], step: Step) -> Bool {
  has_enough_sources(layout, step) and are_readable(readable, step.sources)
}

spec fn has_readable_copy(layout: Layout, readable: [Bool], label: Label) -> Bool {
  any cell in 0..layout.cells.size {
    layout.cells[cell].label == label and readable.get(cell) == true
  }
}

proof fn finished_order_covers(layout: Layout, failure: Failure, finished: [Step], other: [Step]) {
  require every step: Step { not can_follow(layout, failure, finished, step) }
  require is_valid_order(layout, failure, other)
  claim every cell: Int {
    if is_readable(layout, failure, other, cell) { is_readable(layout, failure, finished, cell) }
  }

  if other.last() is some(last) {
    finished_order_covers(layout, failure, finished, other[..other.size - 1])

    // The last step's sources are all readable, so it can only be ruled out by its target being
    // readable too.
    prove not can_follow(layout, failure, finished, last)
  }
}

proof fn exact_sources_give_target(layout: Layout, ones: Set<Label>, step: Step) {
  require every group in layout.groups {
    ones.has(group.parity) == xor_of_blocks(ones, group.members)
  }

  require has_exact_sources(layout, step)
  claim xor_of_cells(layout, ones, step.sources) == ones.has(layout.cells[step.target].label)

  spec wanted = layout.cells[step.target].label
  match step.method {
    :duplicate => xor_goes_by_label(layout, ones, step.sources, [wanted])
    :parity(at) => {
      spec group = layout.groups[at]

      // The sources are the group without its target, and the whole group's XOR is zero.
      xor_goes_by_label(layout, ones, step.sources, others_in(group, wanted))
      xor_without(ones, group.members + [group.parity], wanted)
    }
  }
}

proof fn xor_goes_by_label(layout: Layout, ones: Set<Label>, cells: [Size], labels: [Label]) {
  require hold_exactly(layout, cells, labels)
  claim xor_of_cells(layout, ones, cells) == xor_of_blocks(ones, labels)
}

proof fn xor_without(ones: Set<Label>, labels: [Label], wanted: Label) {
  require labels.all_distinct(label => label)
  claim xor_of_blocks(ones, labels.filter(label => label != wanted))
    == (xor_of_blocks(ones, labels) != (labels.has(wanted) and ones.has(wanted)))
}
