// Works out what can be restored after a failure, and in what order. A cell is named by its
// position in the layout, and `group_at` is a group's position.
import ./failure { Failure }
import ./layout { Group, Label, Layout }

part rebuild/terms, rebuild/theorems, proofs/rebuild

pub type Method = duplicate | solve(group_at: Size) | recompute(group_at: Size)

// Writes the lost cells in `targets` to their replacement disks, by reading the cells in `sources`.
pub data Step { targets: List<Size>, method: Method, sources: List<Size> }

// `lost` has the blocks of which no copy is left after the steps.
pub data Recovery { steps: List<Step>, lost: Set<Label> }

pub fn recover(layout: Layout, failure: Failure) -> Recovery {
  claim is_valid_order(layout, failure, result.steps)
  claim every step in result.steps { has_exact_sources(layout, step) }
  claim is_finished(layout, failure, result.steps)
  claim every label: Label {
    result.lost.has(label)
      == (layout.cells.any(cell => cell.label == label)
        and not is_known(layout, failure, result.steps, label))
  }

  // A group loses none of its blocks, unless it loses more than it has parity blocks.
  claim every group in layout.groups { is_none_or_beyond_parity(group, result.lost) }

  claim terminates

  var readable = layout.cells.map(cell => not failure.kills(cell.disk))
  var steps = List<Step>()

  // A restored block may complete a group that was already passed over, so go around until a whole
  // round restores nothing.
  loop {
    decreases readable.count(is_there => not is_there)

    if not restore_round(layout, failure, edit steps, edit readable) {
      lost = lost_blocks(layout, readable)
      prove every step: Step, target: Size {
        if step.targets.has(target) and is_possible(layout, readable, step) { readable[target] }
      } by {
        no_step_restores(layout, readable, target, step)
      }

      prove every at in 0..layout.groups.size {
        is_none_or_beyond_parity(layout.groups[at], lost)
      } by {
        stuck_group_lost_too_much(layout, readable, lost, at)
      }

      return Recovery { steps, lost }
    }
  }
}

// Tries each missing cell once, and returns whether any was restored.
fn restore_round(
  layout: Layout,
  failure: Failure,
  edit steps: List<Step>,
  edit readable: List<Bool>,
) -> Bool {
  proved require is_progress(layout, failure, steps, readable)
  claim is_progress(layout, failure, steps, readable)
  claim if result {
    readable.count(is_there => not is_there) < (old readable).count(is_there => not is_there)
  } else {
    are_settled(layout, readable, readable.size)
  }

  var restored_any = false
  for cell in 0..layout.cells.size {
    // Each step that's added keeps the order valid, and the flags in step with it.
    invariant is_progress(layout, failure, steps, readable)
    invariant if restored_any {
      readable.count(is_there => not is_there) < (old readable).count(is_there => not is_there)
    } else {
      readable == old readable and are_settled(layout, readable, cell)
    }

    if readable[cell] { continue }
    step = find_step(layout, readable, cell) else continue
    mark_readable(edit readable, step.targets)
    steps.push(step)
    restored_any = true
  }

  restored_any
}

fn mark_readable(edit readable: List<Bool>, cells: [Size]) {
  proved require not cells.is_empty()
  proved require every cell in cells { cell < readable.size and not readable[cell] }
  claim readable.size == (old readable).size and every cell in 0..readable.size {
    readable[cell] == ((old readable)[cell] or cells.has(cell))
  }

  claim readable.count(is_there => not is_there) < (old readable).count(is_there => not is_there)

  for cell in cells { readable[cell] = true }
}

// Prefers a copy to parity, since that reads only one block.
fn find_step(layout: Layout, readable: [Bool], target: Size) -> Step? {
  proved require readable.size == layout.cells.size and target < readable.size
  proved require not readable[target]
  claim if result is some(step) {
    restores(layout, readable, step, target)
  } else {
    is_out_of_reach(layout, readable, target)
  }

  label = layout.cells[target].label
  if readable_copy(layout, readable, label) is some(source) {
    return Step { targets: [target], method: :duplicate, sources: [source] }
  }

  for at, group_at in layout.groups_with(label) {
    invariant every tried in layout.groups_with(label)[..at] {
      is_stuck(layout, readable, tried, label)
    }

    step = if layout.groups[group_at].parities.has(label) {
      recompute(layout, readable, group_at, target)
    } else {
      solve(layout, readable, group_at, target)
    }

    if step is not none { return step }
  }

  none
}

// Makes one parity block from its group's members, if they can all be read.
fn recompute(layout: Layout, readable: [Bool], group_at: Size, target: Size) -> Step? {
  proved require is_missing(layout, readable, target) and group_at < layout.groups.size
  proved require layout.groups[group_at].parities.has(layout.cells[target].label)
  claim if result is some(step) {
    restores(layout, readable, step, target)
  } else {
    any member in layout.groups[group_at].members {
      not has_readable_copy(layout, readable, member)
    }
  }

  members = layout.groups[group_at].members
  var sources = List<Size>()
  for member in members { sources.push(try readable_copy(layout, readable, member)) }

  Step { targets: [target], method: :recompute(group_at), sources }
}

// Restores all of a group's missing members, if there's a readable parity block for each. One of
// them goes to the cell whose turn it is, and each other to its first place in the drawing.
fn solve(layout: Layout, readable: [Bool], group_at: Size, turn: Size) -> Step? {
  proved require is_missing(layout, readable, turn) and group_at < layout.groups.size
  proved require layout.groups[group_at].members.has(layout.cells[turn].label)
  claim if result is some(step) {
    restores(layout, readable, step, turn)
  } else {
    lacks_parity(layout, readable, layout.groups[group_at])
  }

  Group { parities, members } = layout.groups[group_at]
  parity_cells = readable_copies(layout, readable, parities)
  var targets = List<Size>(), sources = List<Size>()
  for at, member in members {
    invariant cells_match_in_order(layout, sources, present(layout, readable, members[..at]))
    invariant cells_match_in_order(layout, targets, absent(layout, readable, members[..at]))
    invariant are_readable(readable, sources) and targets.size <= parity_cells.size
    invariant if members[..at].has(layout.cells[turn].label) { targets.has(turn) }

    if readable_copy(layout, readable, member) is some(source) {
      sources.push(source)
    } else if targets.size == parity_cells.size {
      return none
    } else {
      targets.push(
        if member == layout.cells[turn].label { turn } else { layout.copies_of(member)[0] }
      )
    }
  }

  spec member_cells = sources
  sources.extend(parity_cells[..targets.size])
  step = Step { targets, method: :solve(group_at), sources }
  proof solving_works(layout, readable, group_at, step, member_cells, parity_cells)
  step
}

// Returns a readable cell for each of the blocks that has one.
fn readable_copies(layout: Layout, readable: [Bool], labels: [Label]) -> List<Size> {
  proved require readable.size == layout.cells.size
  claim cells_match_in_order(layout, result, present(layout, readable, labels))
  claim are_readable(readable, result)

  labels.filter_map(label => readable_copy(layout, readable, label))
}

fn readable_copy(layout: Layout, readable: [Bool], label: Label) -> Size? {
  proved require readable.size == layout.cells.size
  claim (result is not none) == has_readable_copy(layout, readable, label)
  claim if result is some(cell) {
    cell < readable.size and readable[cell] and layout.cells[cell].label == label
  }

  layout.copies_of(label).first_where(cell => readable[cell])
}

fn lost_blocks(layout: Layout, readable: [Bool]) -> Set<Label> {
  proved require readable.size == layout.cells.size
  claim every label: Label {
    result.has(label)
      == (layout.cells.any(cell => cell.label == label)
        and not has_readable_copy(layout, readable, label))
  }

  var lost = Set<Label>()
  for at, cell in layout.cells {
    if not readable[at] and readable_copy(layout, readable, cell.label) is none {
      lost.add(cell.label)
    }
  }

  lost
}
