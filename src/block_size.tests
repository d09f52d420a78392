fn total_of(size: Str, blocks: Int) -> Text? { BlockSize.parse(1, size).total(blocks) }

expect total_of(" 500 GB", 6) == "3,000 GB"
expect total_of("1.5tib", 3) == "4.5 TiB"
expect total_of("0.001 TB", 1) == "0.001 TB"
expect total_of("9000000000000000 B", 2) is none

test "a size is a positive number with up to three decimals, and a known unit" {
  text = each("", "GB", "5", "0 GB", "-1 GB", "1,5 GB", "1.0005 GB", "1e3 GB", "5 cows")
  expect BlockSize.parse(1, text) fails Mistake {
    message: "expected a size such as 500 GB or 1.125 TiB",
    ..,
  }
}
