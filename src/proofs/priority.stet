// Terms and lemmas that only the proofs in priority.stet need.
part of priority

spec fn parted(steps: [Step], cells: Set<Size>) -> [Step] {
  steps.filter(step => writes_any(step, cells)) + steps.filter(step => not writes_any(step, cells))
}

// Whether no step writes a cell that an earlier one has read or written.
spec fn never_overwrite(steps: [Step]) -> Bool {
  every later in 0..steps.size {
    every earlier in 0..later {
      every cell in steps[later].targets {
        not steps[earlier].sources.has(cell) and not steps[earlier].targets.has(cell)
      }
    }
  }
}

// Whether the set has the sources of each step that writes any of its cells.
spec fn has_their_sources(steps: [Step], cells: Set<Size>) -> Bool {
  every step in steps {
    if writes_any(step, cells) {
      every source in step.sources { cells.has(source) }
    }
  }
}

proof fn valid_order_writes_once(layout: Layout, failure: Failure, steps: [Step]) {
  require is_valid_order(layout, failure, steps)
  claim never_overwrite(steps)
}

proof fn parting_keeps_order_valid(
  layout: Layout,
  failure: Failure,
  steps: [Step],
  cells: Set<Size>,
) {
  require is_valid_order(layout, failure, steps), has_their_sources(steps, cells)
  claim is_valid_order(layout, failure, parted(steps, cells))

  if steps.last() is some(last) {
    spec before = steps[..steps.size - 1]
    spec early = before.filter(step => writes_any(step, cells))
    spec late = before.filter(step => not writes_any(step, cells))
    parting_keeps_order_valid(layout, failure, before, cells)
    prove can_follow(layout, failure, before, last)
    if writes_any(last, cells) {
      prove parted(steps, cells) == early + [last] + late
      step_can_move_ahead(layout, failure, early, last, late)
    } else {
      prove parted(steps, cells) == early + late + [last]
      step_can_move_ahead(layout, failure, early + late, last, [])
    }
  }
}

// A step that could come last can go ahead of any steps that it doesn't depend on.
proof fn step_can_move_ahead(
  layout: Layout,
  failure: Failure,
  early: [Step],
  step: Step,
  late: [Step],
) {
  require is_valid_order(layout, failure, early + late),
    can_follow(layout, failure, early + late, step)
  require every other in late { not depends_on(step, other) }
  claim is_valid_order(layout, failure, early + [step] + late)
}

// Whether the set picks out just the needed steps, and has just their sources and wanted targets.
spec fn are_needed_by(layout: Layout, wanted: Set<Label>, steps: [Step], cells: Set<Size>) -> Bool {
  early = needed_steps(layout, wanted, steps)
  (every step in steps { writes_any(step, cells) == early.has(step) }) and every cell in cells {
    any step in early { step.sources.has(cell) or step.targets.has(cell) }
  }
}

proof fn wanted_steps_need_no_others(layout: Layout, wanted: Set<Label>, steps: [Step]) {
  require every reader in steps {
    every writer in steps {
      if writes_wanted(layout, wanted, reader) and depends_on(reader, writer) {
        writes_wanted(layout, wanted, writer)
      }
    }
  }

  claim every step: Step {
    needed_steps(layout, wanted, steps).has(step)
      == (steps.has(step) and writes_wanted(layout, wanted, step))
  }

  if not steps.is_empty() { wanted_steps_need_no_others(layout, wanted, steps[1..]) }
}

proof fn earlier_step_adds_its_needs(
  layout: Layout,
  wanted: Set<Label>,
  steps: [Step],
  before: Set<Size>,
  after: Set<Size>,
) {
  require not steps.is_empty(),
    never_overwrite(steps),
    are_needed_by(layout, wanted, steps[1..], before)
  require has_their_sources(steps[1..], before)
  require every cell: Size {
    after.has(cell)
      == (before.has(cell)
        or (steps[0].targets.has(cell)
          and cell < layout.cells.size
          and wanted.has(layout.cells[cell].label))
        or (steps[0].sources.has(cell)
          and (writes_wanted(layout, wanted, steps[0]) or writes_any(steps[0], before))))
  }

  claim are_needed_by(layout, wanted, steps, after)

  spec step = steps[0]
  spec later = needed_steps(layout, wanted, steps[1..])
  prove every other in steps[1..] {
    every cell in other.targets { not step.sources.has(cell) and not step.targets.has(cell) }
  }

  prove every other in steps[1..] { writes_any(other, after) == writes_any(other, before) }
  prove writes_any(step, before) == later.any(reader => depends_on(reader, step))
  prove writes_any(step, after) == (writes_wanted(layout, wanted, step) or writes_any(step, before))
  if writes_any(step, after) {
    prove needed_steps(layout, wanted, steps) == [step] + later
  } else {
    prove needed_steps(layout, wanted, steps) == later
  }
}
