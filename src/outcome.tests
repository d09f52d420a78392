import ./plan { Plan }

const drawing = """
  | a | b | c | d |
  | 1 | 1 | 1 | 1 |
  | A | B | C | P |
  |   | A |   |   |
  parity P = A
  file both = A B
  file first = A
  file second = B
  """

fn lost_with(machine: Str) -> List<Text> {
  plan = Plan.parse(drawing)
  Outcome.of(plan.layout, plan.all_files(), :machine(machine)).lost_files.map(file => file.name)
}

test "a file survives if all of its blocks come back" {
  expect lost_with(each("a", "d")).is_empty()
}

test "one lost block loses every file that it's in" { expect lost_with("b") == ["both", "second"] }

test "a block that's in no file is reported by its label" { expect lost_with("c") == ["block C"] }
