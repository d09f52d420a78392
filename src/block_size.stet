// How much one block holds. Totals stay in the unit that was given, so they're never rounded.

pub type Amount = Decimal(3)

pub data BlockSize { amount: Amount, unit: Text }

const units: List<Text> = ["B", "kB", "MB", "GB", "TB", "PB", "KiB", "MiB", "GiB", "TiB", "PiB"]

// Reads a size such as "500 GB" or "1.5tb".
pub fn BlockSize.parse(text: Str) -> BlockSize? {
  unit_start = try text.bytes.find_where(byte => byte.is_letter())
  amount = try Amount.read(text[..unit_start].trim())
  unit = try units.first_where(known => known.equals_no_case_ascii(text[unit_start..].trim()))
  if amount <= 0 { return none }
  BlockSize { amount, unit }
}

// Returns none if the total is too large for an Amount.
pub fn BlockSize.total(self, blocks: Int) -> Text? {
  total = try @amount.mul_div(blocks, 1, :down)
  "{total.text().without_trailing_zeros().with_commas()} {@unit}"
}
