// What the tests of reading a plan share.
import ./plan { Plan }

// The messages that tests in several files expect.
pub const another_machine = "this box could be another machine, and machines go side by side"

pub const unclear_corner =
  "a + here could be a corner or part of a name, so draw the name as in | a+b |"

// Returns none if the plan is accepted.
pub fn refusal(plan: [u8]) -> Text? {
  _ = Plan.parse(plan) catch mistake { return mistake.describe() }
  none
}

// Writes each block with its disk, as in "A@attic:sda B@attic:sdb".
pub fn placed(plan: Str) -> Text {
  Plan.parse(plan).layout.cells.map(cell => "{cell.label}@{cell.disk.full_name()}").join(" ")
}
