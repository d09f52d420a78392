// What follows from the claims of `recover`.
part of rebuild

// Nothing is given up for lost that some other valid order would have brought back.
pub proof fn no_order_saves_more(layout: Layout, failure: Failure, other: [Step], label: Label) {
  require is_valid_order(layout, failure, other), is_known(layout, failure, other, label)
  claim not recover(layout, failure).lost.has(label)

  finished_order_covers(layout, failure, recover(layout, failure).steps, other)
}

// Once a step has used a group, all of that group's members are known. So its parity can't go on to
// restore more unknowns in a later step. If it has just one parity block, that's known too.
pub proof fn used_group_has_no_unknowns_left(
  layout: Layout,
  failure: Failure,
  steps: [Step],
  group_at: Size,
  first: Size,
  later: Size,
) {
  require is_valid_order(layout, failure, steps), first < later < steps.size
  require steps[first].method == :solve(group_at) or steps[first].method == :recompute(group_at)
  require steps[later].method == :solve(group_at)
    or (steps[later].method == :recompute(group_at) and layout.groups[group_at].parities.size == 1)
  claim every target in steps[later].targets {
    is_known(layout, failure, steps[..later], layout.cells[target].label)
  }

  // The first step read or restored each of those blocks. Without these, the search is long.
  spec used = steps[first]
  prove can_follow(layout, failure, steps[..first], used)
  prove has_enough_sources(layout, steps[later])
  prove every label: Label {
    if any_cell_holds(layout, used.sources, label) or any_cell_holds(layout, used.targets, label) {
      is_known(layout, failure, steps[..later], label)
    }
  }
}

// Whatever the blocks hold, a step's sources leave just one answer for its targets. Take any two
// fillings of the blocks in which parity matches its members, and let `differing` have the blocks
// in which they differ. What's required of that set is the defining property of Reed-Solomon.
pub proof fn sources_determine_targets(
  layout: Layout,
  failure: Failure,
  differing: Set<Label>,
  step: Step,
) {
  require every group in layout.groups { is_none_or_beyond_parity(group, differing) }
  require recover(layout, failure).steps.has(step)
  require every label in differing { not any_cell_holds(layout, step.sources, label) }
  claim every target in step.targets { not differing.has(layout.cells[target].label) }

  enough_sources_determine_targets(layout, differing, step)
}

// Whatever the blocks hold, the XOR of a step's sources is what its target held, unless it uses a
// group with several parity blocks. XOR works on each bit alone, so this takes any one bit of every
// block, and `ones` has the blocks in which it's set.
pub proof fn xor_steps_rebuild_the_right_contents(
  layout: Layout,
  failure: Failure,
  ones: Set<Label>,
  step: Step,
) {
  require recover(layout, failure).steps.has(step), uses_xor(layout, ones, step)
  claim step.targets is [target]
    and xor_of_cells(layout, ones, step.sources) == ones.has(layout.cells[target].label)

  exact_sources_give_target(layout, ones, step)
}

// Whether the step's group, if it has one, has one parity block, which is the XOR of its members.
pub spec fn uses_xor(layout: Layout, ones: Set<Label>, step: Step) -> Bool {
  match step.method {
    :duplicate => true
    :solve(at) | :recompute(at) => layout.groups.get(at) is some(group)
      and group.parities is [parity]
      and ones.has(parity) == xor_of_blocks(ones, group.members)
  }
}

pub spec fn xor_of_blocks(ones: Set<Label>, labels: [Label]) -> Bool {
  labels.count(label => ones.has(label)) % 2 == 1
}

pub spec fn xor_of_cells(layout: Layout, ones: Set<Label>, cells: [Size]) -> Bool {
  cells.count(cell => layout.cells.get(cell) is some(found) and ones.has(found.label)) % 2 == 1
}
