// The terms in which the claims about rebuilding are stated.
part of rebuild

// Whether the cell survived the failure, or one of the steps has restored it.
pub spec fn is_readable(layout: Layout, failure: Failure, done: [Step], cell: Int) -> Bool {
  0 <= cell < layout.cells.size
    and (not failure.kills(layout.cells[cell].disk) or any step in done { step.targets.has(cell) })
}

// Whether the step's sources are enough to work out its targets. To solve a group, it has to read
// or restore every member, and read a different parity block for each target.
pub spec fn has_enough_sources(layout: Layout, step: Step) -> Bool {
  match step.method {
    :duplicate => every target in step.targets {
      target < layout.cells.size
        and any_cell_holds(layout, step.sources, layout.cells[target].label)
    }
    :solve(at) => layout.groups.get(at) is some(group)
      and every_cell_holds_one_of(layout, step.targets, group.members)
      and (every member in group.members {
        any_cell_holds(layout, step.sources, member) or any_cell_holds(layout, step.targets, member)
      })
      and step.targets.size <= count_held(layout, step.sources, group.parities)
    :recompute(at) => layout.groups.get(at) is some(group)
      and every_cell_holds_one_of(layout, step.targets, group.parities)
      and every member in group.members { any_cell_holds(layout, step.sources, member) }
  }
}

// How many of the blocks are in the cells. Copies count as one.
pub spec fn count_held(layout: Layout, cells: [Size], labels: [Label]) -> Int {
  labels.count(label => any_cell_holds(layout, cells, label))
}

pub spec fn every_cell_holds_one_of(layout: Layout, cells: [Size], labels: [Label]) -> Bool {
  every cell in cells {
    cell < layout.cells.size and labels.has(layout.cells[cell].label)
  }
}

pub spec fn any_cell_holds(layout: Layout, cells: [Size], label: Label) -> Bool {
  any cell in cells {
    cell < layout.cells.size and layout.cells[cell].label == label
  }
}

// Whether the step reads what it needs and nothing else. One source too many would garble a block,
// just as one too few would.
pub spec fn has_exact_sources(layout: Layout, step: Step) -> Bool {
  match step.method {
    :duplicate => step.targets is [target]
      and target < layout.cells.size
      and cells_match_in_order(layout, step.sources, [layout.cells[target].label])
    :solve(at) => layout.groups.get(at) is some(group) and solves_exactly(layout, group, step)
    :recompute(at) => layout.groups.get(at) is some(group)
      and step.targets.size == 1
      and every_cell_holds_one_of(layout, step.targets, group.parities)
      and cells_match_in_order(layout, step.sources, group.members)
  }
}

// Whether the step restores some members, and reads each of the others, and then exactly one parity
// block for each target. The members are in the line's order, and no block comes twice.
pub spec fn solves_exactly(layout: Layout, group: Group, step: Step) -> Bool {
  solved = group.members.filter(member => any_cell_holds(layout, step.targets, member))
  kept = group.members.filter(member => not any_cell_holds(layout, step.targets, member))
  cells_match_in_order(layout, step.targets, solved)
    and step.sources.size == kept.size + solved.size
    and cells_match_in_order(layout, step.sources[..kept.size], kept)
    and every_cell_holds_one_of(layout, step.sources[kept.size..], group.parities)
    and count_held(layout, step.sources, group.parities) == solved.size
}

pub spec fn cells_match_in_order(layout: Layout, cells: [Size], labels: [Label]) -> Bool {
  cells.size == labels.size and every at, cell in cells {
    cell < layout.cells.size and layout.cells[cell].label == labels[at]
  }
}

// Whether the step has enough sources, and they can all be read by now.
pub spec fn can_be_read(layout: Layout, failure: Failure, done: [Step], step: Step) -> Bool {
  has_enough_sources(layout, step)
    and every source in step.sources { is_readable(layout, failure, done, source) }
}

// Whether the step can be taken next, and restores only what's still missing.
pub spec fn can_follow(layout: Layout, failure: Failure, done: [Step], step: Step) -> Bool {
  can_be_read(layout, failure, done, step)
    and not step.targets.is_empty()
    and every target in step.targets { not is_readable(layout, failure, done, target) }
}

// Whether no step could restore anything more.
pub spec fn is_finished(layout: Layout, failure: Failure, done: [Step]) -> Bool {
  every step: Step {
    if can_be_read(layout, failure, done, step) {
      every target in step.targets { is_readable(layout, failure, done, target) }
    }
  }
}

pub spec fn is_valid_order(layout: Layout, failure: Failure, steps: [Step]) -> Bool {
  every at in 0..steps.size { can_follow(layout, failure, steps[..at], steps[at]) }
}

// Whether any copy of the block can be read after the steps.
pub spec fn is_known(layout: Layout, failure: Failure, done: [Step], label: Label) -> Bool {
  any cell in 0..layout.cells.size {
    layout.cells[cell].label == label and is_readable(layout, failure, done, cell)
  }
}

// Whether the set has none of the group's blocks, or more of them than the group has parity blocks.
pub spec fn is_none_or_beyond_parity(group: Group, labels: Set<Label>) -> Bool {
  found = (group.members + group.parities).count(label => labels.has(label))
  found == 0 or found > group.parities.size
}
