import ./samples { layout_of }

test "a data block counts once, however many copies it has" {
  layout = layout_of(["attic:sda A A B", "desk:sda B A"], [])
  expect layout.data_blocks().keys() == ["A", "B"]
}

test "parity and its copies aren't data" {
  layout = layout_of(["attic:sda A P", "desk:sda B P Q"], ["P A B", "Q P A"])
  expect layout.data_blocks().keys() == ["A", "B"]
}

expect layout_of(["attic:sda A P Q R"], ["P,Q,R A"]).data_blocks().keys() == ["A"]
expect layout_of(["attic:sda"], []).data_blocks().is_empty()

test "a label leads to all of its copies and groups" {
  layout = layout_of(["attic:sda A P", "desk:sda B A Q"], ["P A B", "Q P A"])
  expect layout.copies_of("A") == [0, 3] and layout.groups_with("A") == [0, 1]
  expect layout.copies_of("Q") == [4] and layout.groups_with("Q") == [1]
  expect layout.copies_of("Z").is_empty() and layout.groups_with("Z").is_empty()
}
