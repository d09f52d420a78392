// Works out what can be restored after a failure, and in what order. Cells and groups are named by
// their positions in the layout.
import ./failure { Failure }
import ./layout { Group, Label, Layout }

part proofs/rebuild

pub type Method = duplicate | solve(group: Size) | recompute(group: Size)

// Writes the lost cells in `targets` to their replacement disks, by reading the cells in `sources`.
pub data Step { targets: List<Size>, method: Method, sources: List<Size> }

// `lost` has the blocks of which no copy is left after the steps.
pub data Recovery { steps: List<Step>, lost: Set<Label> }

// Whether the cell survived the failure, or one of the steps has restored it.
pub spec fn is_readable(layout: Layout, failure: Failure, done: [Step], cell: Int) -> Bool {
  0 <= cell < layout.cells.size
    and (not failure.kills(layout.cells[cell].disk) or any step in done { step.targets.has(cell) })
}

// Whether the step's sources are enough to work out its targets. To solve a group, it has to read
// or restore every member, and read a different parity block for each target.
pub spec fn has_enough_sources(layout: Layout, step: Step) -> Bool {
  match step.method {
    :duplicate => every target in step.targets {
      target < layout.cells.size and holds_label(layout, step.sources, layout.cells[target].label)
    }
    :solve(at) => layout.groups.get(at) is some(group)
      and hold_only(layout, step.targets, group.members)
      and (every member in group.members {
        holds_label(layout, step.sources, member) or holds_label(layout, step.targets, member)
      })
      and step.targets.size <= count_held(layout, step.sources, group.parities)
    :recompute(at) => layout.groups.get(at) is some(group)
      and hold_only(layout, step.targets, group.parities)
      and every member in group.members { holds_label(layout, step.sources, member) }
  }
}

// How many of the blocks are in the cells. Copies count as one.
pub spec fn count_held(layout: Layout, cells: [Size], labels: [Label]) -> Int {
  labels.count(label => holds_label(layout, cells, label))
}

pub spec fn hold_only(layout: Layout, cells: [Size], labels: [Label]) -> Bool {
  every cell in cells {
    cell < layout.cells.size and labels.has(layout.cells[cell].label)
  }
}

pub spec fn holds_label(layout: Layout, cells: [Size], label: Label) -> Bool {
  any cell in cells {
    cell < layout.cells.size and layout.cells[cell].label == label
  }
}

// Whether the step reads what it needs and nothing else. One source too many would garble a block,
// just as one too few would.
pub spec fn has_exact_sources(layout: Layout, step: Step) -> Bool {
  match step.method {
    :duplicate => step.targets is [target]
      and target < layout.cells.size
      and hold_exactly(layout, step.sources, [layout.cells[target].label])
    :solve(at) => layout.groups.get(at) is some(group) and solves_exactly(layout, group, step)
    :recompute(at) => layout.groups.get(at) is some(group)
      and step.targets.size == 1
      and hold_only(layout, step.targets, group.parities)
      and hold_exactly(layout, step.sources, group.members)
  }
}

// Whether the step restores some members, and reads each of the others, and then exactly one parity
// block for each target. The members are in the line's order, and no block comes twice.
pub spec fn solves_exactly(layout: Layout, group: Group, step: Step) -> Bool {
  solved = group.members.filter(member => holds_label(layout, step.targets, member))
  kept = group.members.filter(member => not holds_label(layout, step.targets, member))
  hold_exactly(layout, step.targets, solved)
    and step.sources.size == kept.size + solved.size
    and hold_exactly(layout, step.sources[..kept.size], kept)
    and hold_only(layout, step.sources[kept.size..], group.parities)
    and count_held(layout, step.sources, group.parities) == solved.size
}

pub spec fn hold_exactly(layout: Layout, cells: [Size], labels: [Label]) -> Bool {
  cells.size == labels.size and every at, cell in cells {
    cell < layout.cells.size and layout.cells[cell].label == labels[at]
  }
}

// Whether the step has enough sources, and they can all be read by now.
pub spec fn can_be_read(layout: Layout, failure: Failure, done: [Step], step: Step) -> Bool {
  has_enough_sources(layout, step)
    and every source in step.sources { is_readable(layout, failure, done, source) }
}

// Whether the step can be taken next, and restores only what's still missing.
pub spec fn can_follow(layout: Layout, failure: Failure, done: [Step], step: Step) -> Bool {
  can_be_read(layout, failure, done, step)
    and not step.targets.is_empty()
    and every target in step.targets { not is_readable(layout, failure, done, target) }
}

// Whether no step could restore anything more.
pub spec fn is_finished(layout: Layout, failure: Failure, done: [Step]) -> Bool {
  every step: Step {
    if can_be_read(layout, failure, done, step) {
      every target in step.targets { is_readable(layout, failure, done, target) }
    }
  }
}

pub spec fn is_valid_order(layout: Layout, failure: Failure, steps: [Step]) -> Bool {
  every at in 0..steps.size { can_follow(layout, failure, steps[..at], steps[at]) }
}

// Whether any copy of the block can be read after the steps.
pub spec fn is_known(layout: Layout, failure: Failure, done: [Step], label: Label) -> Bool {
  any cell in 0..layout.cells.size {
    layout.cells[cell].label == label and is_readable(layout, failure, done, cell)
  }
}

// Whether the set has none of the group's blocks, or more of them than the group has parity blocks.
pub spec fn is_none_or_beyond_parity(group: Group, labels: Set<Label>) -> Bool {
  found = (group.members + group.parities).count(label => labels.has(label))
  found == 0 or found > group.parities.size
}

pub fn recover(layout: Layout, failure: Failure) -> Recovery {
  claim is_valid_order(layout, failure, result.steps)
  claim every step in result.steps { has_exact_sources(layout, step) }
  claim is_finished(layout, failure, result.steps)
  claim every label: Label {
    result.lost.has(label)
      == (layout.cells.any(cell => cell.label == label)
        and not is_known(layout, failure, result.steps, label))
  }

  // A group loses none of its blocks, unless it loses more than it has parity blocks.
  claim every group in layout.groups { is_none_or_beyond_parity(group, result.lost) }

  claim terminates

  var readable = layout.cells.map(cell => not failure.kills(cell.disk))
  var steps = List<Step>()

  // A restored block may complete a group that was already passed over, so go around until a whole
  // round restores nothing.
  loop {
    decreases readable.count(is_there => not is_there)

    if not restore_round(layout, failure, edit steps, edit readable) {
      lost = lost_blocks(layout, readable)
      prove every step: Step, target: Size {
        if step.targets.has(target) and is_possible(layout, readable, step) { readable[target] }
      } by {
        no_step_restores(layout, readable, target, step)
      }

      prove every at in 0..layout.groups.size {
        is_none_or_beyond_parity(layout.groups[at], lost)
      } by {
        stuck_group_lost_too_much(layout, readable, lost, at)
      }

      return Recovery { steps, lost }
    }
  }
}

// Nothing is given up for lost that some other valid order would have brought back.
pub proof fn no_order_saves_more(layout: Layout, failure: Failure, other: [Step], label: Label) {
  require is_valid_order(layout, failure, other), is_known(layout, failure, other, label)
  claim not recover(layout, failure).lost.has(label)

  finished_order_covers(layout, failure, recover(layout, failure).steps, other)
}

// Once a step has used a group, all of that group's members are known. So its parity can't go on to
// restore more unknowns in a later step. If it has just one parity block, that's known too.
pub proof fn parity_restores_one_unknown(
  layout: Layout,
  failure: Failure,
  steps: [Step],
  group: Size,
  first: Size,
  later: Size,
) {
  require is_valid_order(layout, failure, steps), first < later < steps.size
  require steps[first].method == :solve(group) or steps[first].method == :recompute(group)
  require steps[later].method == :solve(group)
    or (steps[later].method == :recompute(group) and layout.groups[group].parities.size == 1)
  claim every target in steps[later].targets {
    is_known(layout, failure, steps[..later], layout.cells[target].label)
  }

  // The first step read or restored each of those blocks. Without these, the search is long.
  spec used = steps[first]
  prove can_follow(layout, failure, steps[..first], used)
  prove has_enough_sources(layout, steps[later])
  prove every label: Label {
    if holds_label(layout, used.sources, label) or holds_label(layout, used.targets, label) {
      is_known(layout, failure, steps[..later], label)
    }
  }
}

// Whatever the blocks hold, a step's sources leave just one answer for its targets. Take any two
// fillings of the blocks in which parity matches its members, and let `differing` have the blocks
// in which they differ. What's required of that set is the defining property of Reed-Solomon.
pub proof fn sources_determine_targets(
  layout: Layout,
  failure: Failure,
  differing: Set<Label>,
  step: Step,
) {
  require every group in layout.groups { is_none_or_beyond_parity(group, differing) }
  require recover(layout, failure).steps.has(step)
  require every label in differing { not holds_label(layout, step.sources, label) }
  claim every target in step.targets { not differing.has(layout.cells[target].label) }

  enough_sources_determine_targets(layout, differing, step)
}

// Whatever the blocks hold, the XOR of a step's sources is what its target held, unless it uses a
// group with several parity blocks. XOR works on each bit alone, so this takes any one bit of every
// block, and `ones` has the blocks in which it's set.
pub proof fn steps_rebuild_the_right_contents(
  layout: Layout,
  failure: Failure,
  ones: Set<Label>,
  step: Step,
) {
  require recover(layout, failure).steps.has(step), uses_xor(layout, ones, step)
  claim step.targets is [target]
    and xor_of_cells(layout, ones, step.sources) == ones.has(layout.cells[target].label)

  exact_sources_give_target(layout, ones, step)
}

// Whether the step's group, if it has one, has one parity block, which is the XOR of its members.
pub spec fn uses_xor(layout: Layout, ones: Set<Label>, step: Step) -> Bool {
  match step.method {
    :duplicate => true
    :solve(at) | :recompute(at) => layout.groups.get(at) is some(group)
      and group.parities is [parity]
      and ones.has(parity) == xor_of_blocks(ones, group.members)
  }
}

pub spec fn xor_of_blocks(ones: Set<Label>, labels: [Label]) -> Bool {
  labels.count(label => ones.has(label)) % 2 == 1
}

pub spec fn xor_of_cells(layout: Layout, ones: Set<Label>, cells: [Size]) -> Bool {
  cells.count(cell => layout.cells.get(cell) is some(found) and ones.has(found.label)) % 2 == 1
}

// Tries each missing cell once, and returns whether any was restored.
fn restore_round(
  layout: Layout,
  failure: Failure,
  edit steps: List<Step>,
  edit readable: List<Bool>,
) -> Bool {
  proved require is_progress(layout, failure, steps, readable)
  claim is_progress(layout, failure, steps, readable)
  claim if result {
    readable.count(is_there => not is_there) < (old readable).count(is_there => not is_there)
  } else {
    are_settled(layout, readable, readable.size)
  }

  var restored_any = false
  for cell in 0..layout.cells.size {
    // Each step that's added keeps the order valid, and the flags in step with it.
    invariant is_progress(layout, failure, steps, readable)
    invariant if restored_any {
      readable.count(is_there => not is_there) < (old readable).count(is_there => not is_there)
    } else {
      readable == old readable and are_settled(layout, readable, cell)
    }

    if readable[cell] { continue }
    step = find_step(layout, readable, cell) else continue
    mark_readable(edit readable, step.targets)
    steps.push(step)
    restored_any = true
  }

  restored_any
}

fn mark_readable(edit readable: List<Bool>, cells: [Size]) {
  proved require not cells.is_empty()
  proved require every cell in cells { cell < readable.size and not readable[cell] }
  claim readable.size == (old readable).size and every cell in 0..readable.size {
    readable[cell] == ((old readable)[cell] or cells.has(cell))
  }

  claim readable.count(is_there => not is_there) < (old readable).count(is_there => not is_there)

  for cell in cells { readable[cell] = true }
}

// Prefers a copy to parity, since that reads only one block.
fn find_step(layout: Layout, readable: [Bool], target: Size) -> Step? {
  proved require readable.size == layout.cells.size and target < readable.size
  proved require not readable[target]
  claim if result is some(step) {
    restores(layout, readable, step, target)
  } else {
    is_out_of_reach(layout, readable, target)
  }

  label = layout.cells[target].label
  if readable_copy(layout, readable, label) is some(source) {
    return Step { targets: [target], method: :duplicate, sources: [source] }
  }

  for at, group in layout.groups_with(label) {
    invariant every tried in layout.groups_with(label)[..at] {
      is_stuck(layout, readable, tried, label)
    }

    step = if layout.groups[group].parities.has(label) {
      recompute(layout, readable, group, target)
    } else {
      solve(layout, readable, group, target)
    }

    if step is not none { return step }
  }

  none
}

// Makes one parity block from its group's members, if they can all be read.
fn recompute(layout: Layout, readable: [Bool], group: Size, target: Size) -> Step? {
  proved require is_missing(layout, readable, target) and group < layout.groups.size
  proved require layout.groups[group].parities.has(layout.cells[target].label)
  claim if result is some(step) {
    restores(layout, readable, step, target)
  } else {
    any member in layout.groups[group].members { not has_readable_copy(layout, readable, member) }
  }

  members = layout.groups[group].members
  var sources = List<Size>()
  for member in members { sources.push(try readable_copy(layout, readable, member)) }

  Step { targets: [target], method: :recompute(group), sources }
}

// Restores all of a group's missing members, if there's a readable parity block for each. One of
// them goes to the cell whose turn it is, and each other to its first place in the drawing.
fn solve(layout: Layout, readable: [Bool], group: Size, turn: Size) -> Step? {
  proved require is_missing(layout, readable, turn) and group < layout.groups.size
  proved require layout.groups[group].members.has(layout.cells[turn].label)
  claim if result is some(step) {
    restores(layout, readable, step, turn)
  } else {
    lacks_parity(layout, readable, layout.groups[group])
  }

  Group { parities, members } = layout.groups[group]
  parity_cells = readable_copies(layout, readable, parities)
  var targets = List<Size>(), sources = List<Size>()
  for at, member in members {
    invariant hold_exactly(layout, sources, present(layout, readable, members[..at]))
    invariant hold_exactly(layout, targets, absent(layout, readable, members[..at]))
    invariant are_readable(readable, sources) and targets.size <= parity_cells.size
    invariant if members[..at].has(layout.cells[turn].label) { targets.has(turn) }

    if readable_copy(layout, readable, member) is some(source) {
      sources.push(source)
    } else if targets.size == parity_cells.size {
      return none
    } else {
      targets.push(
        if member == layout.cells[turn].label { turn } else { layout.copies_of(member)[0] }
      )
    }
  }

  spec member_cells = sources
  sources.extend(parity_cells[..targets.size])
  step = Step { targets, method: :solve(group), sources }
  proof solving_works(layout, readable, group, step, member_cells, parity_cells)
  step
}

// Returns a readable cell for each of the blocks that has one.
fn readable_copies(layout: Layout, readable: [Bool], labels: [Label]) -> List<Size> {
  proved require readable.size == layout.cells.size
  claim hold_exactly(layout, result, present(layout, readable, labels))
  claim are_readable(readable, result)

  labels.filter_map(label => readable_copy(layout, readable, label))
}

fn readable_copy(layout: Layout, readable: [Bool], label: Label) -> Size? {
  proved require readable.size == layout.cells.size
  claim (result is not none) == has_readable_copy(layout, readable, label)
  claim if result is some(cell) {
    cell < readable.size and readable[cell] and layout.cells[cell].label == label
  }

  layout.copies_of(label).first_where(cell => readable[cell])
}

fn lost_blocks(layout: Layout, readable: [Bool]) -> Set<Label> {
  proved require readable.size == layout.cells.size
  claim every label: Label {
    result.has(label)
      == (layout.cells.any(cell => cell.label == label)
        and not has_readable_copy(layout, readable, label))
  }

  var lost = Set<Label>()
  for at, cell in layout.cells {
    if not readable[at] and readable_copy(layout, readable, cell.label) is none {
      lost.add(cell.label)
    }
  }

  lost
}
