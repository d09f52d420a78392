// How much one block holds. Totals stay in the unit that was given, so they're never rounded.
import ./mistake { Mistake }

pub type Amount = Decimal(3)

pub data BlockSize { amount: Amount, unit: Text }

const units: List<Text> = ["B", "kB", "MB", "GB", "TB", "PB", "KiB", "MiB", "GiB", "TiB", "PiB"]

// Reads a size such as "500 GB" or "1.5tb".
pub fn BlockSize.parse(line: Int, text: Str) -> BlockSize {
  unit_start = text.bytes.find_where(byte => byte.is_letter()) else fail not_a_size(line)
  written = text[unit_start..].trim()
  if means_bits(written) {
    fail Mistake(line, "sizes are in bytes, such as GB, but '{written}' would be bits")
  }

  amount = Amount.read(text[..unit_start].trim()) else fail not_a_size(line)
  unit = units.first_where(known => known.equals_no_case_ascii(written)) else fail not_a_size(line)
  if amount <= 0 { fail not_a_size(line) }
  BlockSize { amount, unit }
}

// Gb is gigabits, but someone who writes gb just isn't using capitals.
fn means_bits(unit: Str) -> Bool { unit.get(0) is some('A'..='Z') and unit.ends_with("b") }

fn not_a_size(line: Int) -> Mistake { Mistake(line, "expected a size such as 500 GB or 1.125 TiB") }

// Returns none if the total is too large for an Amount.
pub fn BlockSize.total(self, blocks: Int) -> Text? {
  total = try @amount.mul_div(blocks, 1, :down)
  "{total.text().without_trailing_zeros().with_commas()} {@unit}"
}
