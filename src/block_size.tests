import ./plan { Plan }
import ./reading { refusal }

fn total_of(size: Str, blocks: Int) -> Text? { BlockSize.parse(1, size).total(blocks) }

expect total_of(" 500 GB", 6) == "3,000 GB"
expect total_of("1.5tib", 3) == "4.5 TiB"
expect total_of("0.001 TB", 1) == "0.001 TB"
expect total_of("9000000000000000 B", 2) is none

test "a size is a positive number with up to three decimals, and a known unit" {
  text = each("", "GB", "5", "0 GB", "-1 GB", "1,5 GB", "1.0005 GB", "1e3 GB", "5 cows")
  expect BlockSize.parse(1, text) fails Mistake {
    message: "expected a size such as 500 GB or 1.125 TiB",
    ..,
  }
}

// Every way to write the text in capital and small letters.
fn spellings(text: Str) -> List<Text> {
  if text.is_empty() { return [""] }
  spellings(text[1..])
    .flat_map(rest => [text[..1].upper_ascii() + rest, text[..1].lower_ascii() + rest])
}

test "a unit that's written as bits is refused, and every other spelling is bytes" {
  unit = each("B", "kB", "MB", "GB", "TB", "PB", "KiB", "MiB", "GiB", "TiB", "PiB")
  number = each("8", "1.5 ")
  for written in spellings(unit) {
    plan = "block size = {number}{written}\n|a|\n|1|\n|A|"
    if written[0] is 'A'..='Z' and written.ends_with("b") {
      expect refusal(plan)
        == "line 1: sizes are in bytes, such as GB, but '{written}' would be bits"
    } else {
      expect Plan.parse(plan).block_size?.unit == unit
    }
  }
}
