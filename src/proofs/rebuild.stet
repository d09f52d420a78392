// Terms and lemmas that only the proofs in rebuild.stet need.
part of rebuild

// The steps so far are in a valid order, and `readable` has a flag for each cell that says where
// they've got to.
spec fn is_progress(layout: Layout, failure: Failure, steps: [Step], readable: [Bool]) -> Bool {
  is_valid_order(layout, failure, steps)
    and (every step in steps { has_exact_sources(layout, step) })
    and readable.size == layout.cells.size
    and every cell in 0..readable.size {
      readable[cell] == is_readable(layout, failure, steps, cell)
    }
}

spec fn are_readable(readable: [Bool], cells: [Size]) -> Bool {
  every cell in cells { cell < readable.size and readable[cell] }
}

spec fn is_possible(layout: Layout, readable: [Bool], step: Step) -> Bool {
  has_enough_sources(layout, step) and are_readable(readable, step.sources)
}

// Whether the step is a good one to take next, and has this cell among its targets.
spec fn restores(layout: Layout, readable: [Bool], step: Step, cell: Size) -> Bool {
  step.targets.has(cell)
    and (every target in step.targets { target < readable.size and not readable[target] })
    and is_possible(layout, readable, step)
    and has_exact_sources(layout, step)
}

spec fn has_readable_copy(layout: Layout, readable: [Bool], label: Label) -> Bool {
  any cell in 0..layout.cells.size {
    layout.cells[cell].label == label and readable.get(cell) == true
  }
}

// Whether the cell's block has no readable copy.
spec fn is_missing(layout: Layout, readable: [Bool], cell: Size) -> Bool {
  readable.size == layout.cells.size
    and cell < readable.size
    and not has_readable_copy(layout, readable, layout.cells[cell].label)
}

spec fn present(layout: Layout, readable: [Bool], labels: [Label]) -> [Label] {
  labels.filter(label => has_readable_copy(layout, readable, label))
}

spec fn absent(layout: Layout, readable: [Bool], labels: [Label]) -> [Label] {
  labels.filter(label => not has_readable_copy(layout, readable, label))
}

spec fn lacks_parity(layout: Layout, readable: [Bool], group: Group) -> Bool {
  present(layout, readable, group.parities).size < absent(layout, readable, group.members).size
}

// Whether the group can't give back this block of its own.
spec fn is_stuck(layout: Layout, readable: [Bool], at: Int, label: Label) -> Bool {
  layout.groups.get(at) is some(group)
    and if group.parities.has(label) {
      any member in group.members { not has_readable_copy(layout, readable, member) }
    } else {
      lacks_parity(layout, readable, group)
    }
}

// Whether neither a copy nor any group can give back the cell's block.
spec fn is_out_of_reach(layout: Layout, readable: [Bool], cell: Size) -> Bool {
  is_missing(layout, readable, cell) and every at in 0..layout.groups.size {
    label = layout.cells[cell].label
    if layout.groups[at].has(label) { is_stuck(layout, readable, at, label) }
  }
}

// Whether there's nothing more to be done for any cell before `end`.
spec fn are_settled(layout: Layout, readable: [Bool], end: Int) -> Bool {
  every cell in 0..min(end, readable.size) {
    readable[cell] or is_out_of_reach(layout, readable, cell)
  }
}

// A group that has lost a member lacks parity, and one that hasn't would have recomputed its
// parity.
proof fn stuck_group_lost_too_much(layout: Layout, readable: [Bool], lost: Set<Label>, at: Size) {
  require readable.size == layout.cells.size, are_settled(layout, readable, readable.size)
  require at < layout.groups.size
  require every label: Label {
    lost.has(label)
      == (layout.cells.any(cell => cell.label == label)
        and not has_readable_copy(layout, readable, label))
  }

  claim is_none_or_beyond_parity(layout.groups[at], lost)

  spec group = layout.groups[at]
  prove every label: Label {
    if group.has(label) {
      lost.has(label) == not has_readable_copy(layout, readable, label)
    }
  }

  prove every label: Label {
    if group.has(label) and lost.has(label) { is_stuck(layout, readable, at, label) }
  }

  prove group.members.count(label => lost.has(label))
    == absent(layout, readable, group.members).size
  prove group.parities.count(label => lost.has(label))
      + present(layout, readable, group.parities).size
    == group.parities.size
  if group.members.first_where(label => lost.has(label)) is some(member) {
    prove lacks_parity(layout, readable, group)
  } else {
    prove every parity in group.parities { not lost.has(parity) }
  }
}

proof fn enough_sources_determine_targets(layout: Layout, differing: Set<Label>, step: Step) {
  require every group in layout.groups { is_none_or_beyond_parity(group, differing) }
  require has_enough_sources(layout, step)
  require every label: Label {
    if any_cell_holds(layout, step.sources, label) { not differing.has(label) }
  }

  claim every target in step.targets { not differing.has(layout.cells[target].label) }

  if step.method is :solve(at) {
    spec group = layout.groups[at]
    spec targets = step.targets.map(cell => label_of(layout, cell))

    // Only the targets and the parity that isn't read can differ, and those are too few.
    prove group.has_no_repeats()
    pigeonhole(group.members.filter(label => differing.has(label)), label => label, targets)
  }
}

proof fn no_step_restores(layout: Layout, readable: [Bool], target: Size, step: Step) {
  require readable.size == layout.cells.size, are_settled(layout, readable, readable.size)
  require step.targets.has(target), is_possible(layout, readable, step)
  claim target < readable.size and readable[target]

  solving_needs_parity(layout, readable, step)
}

// Each missing member needs a target of its own, and each target a readable parity block.
proof fn solving_needs_parity(layout: Layout, readable: [Bool], step: Step) {
  require readable.size == layout.cells.size, is_possible(layout, readable, step)
  claim if step.method is :solve(at) { not lacks_parity(layout, readable, layout.groups[at]) }

  if step.method is :solve(at) {
    spec group = layout.groups[at]
    spec targets = step.targets.map(cell => label_of(layout, cell))
    pigeonhole(absent(layout, readable, group.members), label => label, targets)
    prove count_held(layout, step.sources, group.parities)
      <= present(layout, readable, group.parities).size
  }
}

spec fn label_of(layout: Layout, cell: Size) -> Label {
  if layout.cells.get(cell) is some(found) { found.label } else { "" }
}

// The members that are missing, and as many readable parity blocks, make a valid and exact step.
proof fn solving_works(
  layout: Layout,
  readable: [Bool],
  at: Size,
  step: Step,
  member_cells: [Size],
  parity_cells: [Size],
) {
  require readable.size == layout.cells.size, at < layout.groups.size, step.method == :solve(at)
  require cells_match_in_order(
    layout,
    step.targets,
    absent(layout, readable, layout.groups[at].members),
  )
  require cells_match_in_order(
    layout,
    member_cells,
    present(layout, readable, layout.groups[at].members),
  )
  require cells_match_in_order(
    layout,
    parity_cells,
    present(layout, readable, layout.groups[at].parities),
  )
  require step.targets.size <= parity_cells.size
  require step.sources == member_cells + parity_cells[..step.targets.size]
  claim has_enough_sources(layout, step) and has_exact_sources(layout, step)
  claim every target in step.targets { target < readable.size and not readable[target] }

  spec group = layout.groups[at]
  spec used = present(layout, readable, group.parities)[..step.targets.size]
  spec kept = present(layout, readable, group.members)
  prove group.has_no_repeats()
  matching_cells_hold_same_blocks(layout, step.sources, kept + used)
  filter_same(
    group.members,
    member => not any_cell_holds(layout, step.targets, member),
    member => has_readable_copy(layout, readable, member),
  )
  count_same(
    group.parities,
    parity => any_cell_holds(layout, step.sources, parity),
    parity => used.has(parity),
  )
  count_of_subset(group.parities, used)
  prove solves_exactly(layout, group, step)
}

proof fn matching_cells_hold_same_blocks(layout: Layout, cells: [Size], labels: [Label]) {
  require cells_match_in_order(layout, cells, labels)
  claim every label: Label { any_cell_holds(layout, cells, label) == labels.has(label) }
}

proof fn count_of_subset(whole: [Label], subset: [Label]) {
  require whole.all_distinct(label => label), subset.all_distinct(label => label)
  require every label in subset { whole.has(label) }
  claim whole.count(label => subset.has(label)) == subset.size

  spec found = whole.filter(label => subset.has(label))
  pigeonhole(found, label => label, subset)
  pigeonhole(subset, label => label, found)
}

proof fn finished_order_covers(layout: Layout, failure: Failure, finished: [Step], other: [Step]) {
  require is_finished(layout, failure, finished)
  require is_valid_order(layout, failure, other)
  claim every cell: Int {
    if is_readable(layout, failure, other, cell) { is_readable(layout, failure, finished, cell) }
  }

  if other.last() is some(last) {
    finished_order_covers(layout, failure, finished, other[..other.size - 1])
  }
}

proof fn exact_sources_give_target(layout: Layout, ones: Set<Label>, step: Step) {
  require has_exact_sources(layout, step), not step.targets.is_empty(), uses_xor(layout, ones, step)
  claim step.targets is [target]
    and xor_of_cells(layout, ones, step.sources) == ones.has(layout.cells[target].label)

  spec wanted = layout.cells[step.targets[0]].label
  match step.method {
    :duplicate => xor_goes_by_label(layout, ones, step.sources, [wanted])
    :recompute(at) => xor_goes_by_label(layout, ones, step.sources, layout.groups[at].members)
    :solve(at) => {
      spec group = layout.groups[at]
      spec others = group.members.filter(label => label != wanted)

      // The sources are the group without its target, and the whole group's XOR is zero.
      xor_goes_by_label(layout, ones, step.sources, others + group.parities)
      xor_without(ones, group.members, wanted)
    }
  }
}

proof fn xor_goes_by_label(layout: Layout, ones: Set<Label>, cells: [Size], labels: [Label]) {
  require cells_match_in_order(layout, cells, labels)
  claim xor_of_cells(layout, ones, cells) == xor_of_blocks(ones, labels)
}

proof fn xor_without(ones: Set<Label>, labels: [Label], wanted: Label) {
  require labels.all_distinct(label => label)
  claim xor_of_blocks(ones, labels.filter(label => label != wanted))
    == (xor_of_blocks(ones, labels) != (labels.has(wanted) and ones.has(wanted)))
}
