import ./samples { layout_of }

test "a data block counts once, however many copies it has" {
  layout = layout_of(["attic:sda A A B", "desk:sda B A"], [])
  expect layout.data_blocks().keys() == ["A", "B"]
}

test "parity and its copies aren't data" {
  layout = layout_of(["attic:sda A P", "desk:sda B P Q"], ["P A B", "Q P A"])
  expect layout.data_blocks().keys() == ["A", "B"]
}

expect layout_of(["attic:sda"], []).data_blocks().is_empty()
