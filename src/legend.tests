import ./reading { refusal }

// This goes after the lines that are being tested, so that they're numbered from 1.
const drawing = "\n|a|\n|1|\n|A|\n|B|\n|P|\n|Q|"

fn legend_of(lines: [Str]) -> Legend {
  entries = List.filled_by(lines.size, at => Entry.parse(at + 1, lines[at]))
  Legend.of(entries, Set.of<Label>(["A", "B", "P", "Q"]))
}

test "blocks are separated by spaces, commas or plus signs" {
  expect legend_of([each("parity P = A B", "parity P=A+B", "parity\tP = A, B")]).groups
    == [Group { parities: ["P"], members: ["A", "B"] }]
}

test "nothing else separates blocks" {
  between = Char(u8(each(0x21..0x7f)))
  if between is '+' | ',' | '#' { return }
  expect refusal("parity P = A{between}B" + drawing) == "line 1: 'A{between}B' isn't on any disk"
}

test "a long group keeps all of its members" {
  members = List.filled_by<Label>(2_000, at => "D{at}")
  expect Entry.parse(1, "parity P = {members.join(" + ")}").statement
    == :parity(Group { parities: ["P"], members })
}

test "a file's name can have spaces, and files can share a block" {
  expect legend_of(["file tax returns = A B", "file receipts = B"]).files
    == [File { name: "tax returns", blocks: ["A", "B"] }, File { name: "receipts", blocks: ["B"] }]
}

test "a line can end with a comment" {
  expect legend_of(["file tape #2 = A  # and not B"]).files
    == [File { name: "tape #2", blocks: ["A"] }]
}

test "parity can cover other parity, but not in a circle" {
  expect refusal("parity P = A B\nparity Q = P A" + drawing) is none
  expect refusal("parity P = A Q\nparity Q = P B" + drawing)
    == "line 1: parity 'Q' has to be defined above any group that covers it"
  expect refusal("parity P = A P" + drawing)
    == "line 1: parity 'P' has to be defined above any group that covers it"
}

test "one parity block can't serve two groups" {
  expect refusal("parity P = A\nparity P = B" + drawing)
    == "line 2: parity 'P' already has a group, on line 1"
}

test "every block that's named has to be drawn" {
  expect refusal(each("parity a = A B", "parity P = a B", "file notes = A a") + drawing)
    == "line 1: 'a' isn't on any disk"
}

test "several parity blocks are separated as members are" {
  expect legend_of(["parity Q{each(" ", ",", "+", " + ", ",\t")}P = A B"]).groups
    == [Group { parities: ["Q", "P"], members: ["A", "B"] }]
}

test "every rule about a parity block holds for each one on a line" {
  both = each("P Q", "Q P")
  expect refusal("parity {both} Z = A" + drawing) == "line 1: 'Z' isn't on any disk"
  expect refusal("parity {both} Q = A" + drawing) == "line 1: 'Q' is listed twice"
  expect refusal("parity {both} = A\nparity B Q = A" + drawing)
    == "line 2: parity 'Q' already has a group, on line 1"
  expect refusal("parity {both} = A\nfile x = A Q" + drawing)
    == "line 2: 'Q' is parity, so it can't be part of a file"

  too_early = "line 1: parity 'Q' has to be defined above any group that covers it"
  expect refusal("parity {both} = A Q" + drawing) == too_early
  expect refusal("parity B = Q\nparity {both} = A" + drawing) == too_early
  expect refusal("parity {both} = A\nparity B = Q" + drawing) is none
}

test "any other line is refused" {
  line = each("parity P", "parity = A", "parity + , = A", "file = A", "files x = A", "A | B |")
  expect refusal(line + drawing) == not_understood(1).describe()
}

expect refusal("parity P = A A" + drawing) == "line 1: 'A' is listed twice"
expect refusal("parity P = +" + drawing) == "line 1: expected at least one block after the ="
expect refusal("file x = A\nfile x = B" + drawing) == "line 2: two files are called 'x'"

expect refusal("file x = P\nparity P = A" + drawing)
  == "line 1: 'P' is parity, so it can't be part of a file"

expect refusal("block size = big" + drawing)
  == "line 1: expected a size such as 500 GB or 1.125 TiB"

expect refusal("block size = 1 TB\nblock size = 2 TB" + drawing)
  == "line 2: the block size is given twice"
