// Reorders a failure's steps, to get some blocks back before the others.
import ./failure { Failure }
import ./layout { Label, Layout }
import ./rebuild { Step, can_follow, is_valid_order }

part proofs/priority

pub spec fn writes_wanted(layout: Layout, wanted: Set<Label>, step: Step) -> Bool {
  any cell in step.targets {
    cell < layout.cells.size and wanted.has(layout.cells[cell].label)
  }
}

pub spec fn depends_on(reader: Step, writer: Step) -> Bool {
  any cell in reader.sources { writer.targets.has(cell) }
}

// The steps that write a wanted block, and those that they depend on, directly or not.
pub spec fn needed_steps(layout: Layout, wanted: Set<Label>, steps: [Step]) -> [Step] {
  claim every step in result { steps.has(step) }

  step = steps.first() else return []
  later = needed_steps(layout, wanted, steps[1..])
  if writes_wanted(layout, wanted, step) or later.any(reader => depends_on(reader, step)) {
    [step] + later
  } else {
    later
  }
}

// Puts the steps that write a wanted block ahead of the rest, and keeps the order within each part.
// A step can't read a cell that isn't back yet, so it takes along the steps that it depends on.
pub fn put_first(layout: Layout, wanted: Set<Label>, steps: [Step]) -> List<Step> {
  claim is_permutation(result, steps)
  claim if wanted.is_empty() { result == steps }

  // No step comes to read a cell before it's restored.
  claim every failure: Failure {
    if is_valid_order(layout, failure, steps) { is_valid_order(layout, failure, result) }
  }

  claim every failure: Failure {
    early = needed_steps(layout, wanted, steps)
    if is_valid_order(layout, failure, steps) {
      result == steps.filter(step => early.has(step)) + steps.filter(step => not early.has(step))
    }
  }

  needed = needed_cells(layout, wanted, steps)
  proof permutation_partition(
    steps,
    step => writes_any(step, needed),
    step => not writes_any(step, needed),
  )
  prove every failure: Failure {
    if is_valid_order(layout, failure, steps) {
      is_valid_order(layout, failure, parted(steps, needed))
    }
  } by {
    valid_order_writes_once(layout, failure, steps)
    parting_keeps_order_valid(layout, failure, steps, needed)
  }

  steps.filter(step => writes_any(step, needed))
    + steps.filter(step => not writes_any(step, needed))
}

// No other step joins the wanted ones, unless putting just those first would make the order
// invalid.
pub proof fn only_wanted_steps_move_if_they_can(
  layout: Layout,
  failure: Failure,
  wanted: Set<Label>,
  steps: [Step],
) {
  require is_valid_order(layout, failure, steps)
  require is_valid_order(layout, failure, only_wanted_first(layout, wanted, steps))
  claim if put_first(layout, wanted, steps) returns order {
    order == only_wanted_first(layout, wanted, steps)
  }

  valid_order_writes_once(layout, failure, only_wanted_first(layout, wanted, steps))
  wanted_steps_need_no_others(layout, wanted, steps)
}

pub spec fn only_wanted_first(layout: Layout, wanted: Set<Label>, steps: [Step]) -> [Step] {
  steps.filter(step => writes_wanted(layout, wanted, step))
    + steps.filter(step => not writes_wanted(layout, wanted, step))
}

// The cells to which the steps write a wanted block, and all that are read on the way to those. A
// step only depends on earlier ones, so one pass from the end finds them all.
fn needed_cells(layout: Layout, wanted: Set<Label>, steps: [Step]) -> Set<Size> {
  claim if wanted.is_empty() { result.is_empty() }
  claim if never_overwrite(steps) { has_their_sources(steps, result) }
  claim if never_overwrite(steps) {
    every step in steps {
      writes_any(step, result) == needed_steps(layout, wanted, steps).has(step)
    }
  }

  var needed = Set<Size>()
  for at, step in reverse steps {
    invariant if wanted.is_empty() { needed.is_empty() }
    invariant if never_overwrite(steps) { has_their_sources(steps[at..], needed) }
    invariant if never_overwrite(steps) { are_needed_by(layout, wanted, steps[at..], needed) }

    spec before = needed
    needed.extend(step.targets.filter(cell => wanted.has(layout.cells[cell].label)))
    if writes_any(step, needed) { needed.extend(step.sources) }
    prove if never_overwrite(steps) { are_needed_by(layout, wanted, steps[at..], needed) } by {
      earlier_step_adds_its_needs(layout, wanted, steps[at..], before, needed)
    }
  }

  needed
}

fn writes_any(step: Step, cells: Set<Size>) -> Bool { step.targets.any(cell => cells.has(cell)) }
