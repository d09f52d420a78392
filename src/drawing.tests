import ./plan { Plan }
import ./reading { placed, refusal }

test "a heading spans its disks, wherever its text is" {
  expect placed("| a         | b |\n| 1 | 2 | 3 | 1 |\n| A |   | B | A |\n|   | C |   |   |")
    == "A@a:1 B@a:3 A@b:1 C@a:2"
}

test "machines can stand apart, and disks can end at different heights" {
  expect placed("| a     |  | b |\n| 1 | 2 |  | 1 |\n+---+ A |  | B |\n    +---+  | C |")
    == "A@a:2 B@b:1 C@b:1"
}

test "an empty disk is still a disk" {
  expect Plan.parse("| a     |\n| 1 | 2 |\n| A |   |").layout.disks.size == 2
}

test "a disk needs exactly one heading" {
  expect refusal(each("| a   | b   |", "| a |   | b |", "| a |") + "\n| 1 | 2 | 3 |\n| A |")
    == "line 2: disk '2' isn't wholly under one machine's heading"
}

test "a block needs exactly one disk" {
  expect refusal("| a     |\n| 1 | 2 |\n" + each("| A     |", " | A |", "| A|", "|   |   | A |"))
    == "line 3: the walls around 'A' don't line up with a named disk's"
}

test "names have to tell machines and disks apart" {
  expect refusal("| a | a |\n| 1 | 2 |\n| A |") == "line 1: two machines are called 'a'"
  expect refusal("| a     |\n| 1 | 1 |\n| A |") == "line 2: two disks are called 'a:1'"
  expect refusal("| a | b |\n| 1 |   |\n| A |") == "line 1: machine 'b' has no disk under it"
}

test "a drawing needs a block" {
  expect refusal(each("", "| a |", "| a |\n| 1 |"))
    == "expected a drawing with a row of machines, a row of disks and then blocks"
}

test "a name has a letter, a digit or an emoji" {
  expect ["a", "C:", "#2", "(old)", "書斎", "①", "🍓", "🖥"].all(is_name)
  expect not ["?", "___", "~ ~", "▀▀", "\u{200b}"].any(is_name)
}

test "a label is one word" {
  expect ["A1", "7", "tax-2", "a_b.c", "写真", "हिंदी", "P₁"].all(is_label)
  expect not ["A B", "A'", "(A)", "A,B", "...", "A\u{200b}"].any(is_label)
  expect refusal("| a  |\n| 1  |\n| A' |")
    == "line 3: 'A'' isn't a block's label, which is one word such as A1 or tax-2"
}
