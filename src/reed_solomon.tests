// A real Reed-Solomon code, for carrying out printed steps. A block's contents are eight bytes,
// each a number in GF(256), where adding is XOR. The first parity block is the XOR of its members.
import random

fn scaled(contents: u64, factor: u8) -> u64 {
  var total: u64 = 0, doubled = contents
  for bit in 0..8 {
    if (factor >> bit) % 2 == 1 { total ^= doubled }
    high_bits = doubled & 0x8080_8080_8080_8080
    doubled = ((doubled ^ high_bits) << 1) ^ ((high_bits >> 7) * 0x1d)
  }

  total
}

fn times(a: u8, b: u8) -> u8 { u8(scaled(u64(a), b)) }

// This is the 254th power, since the 255th is 1.
fn inverse(number: u8) -> u8 {
  require number != 0

  var product: u8 = 1, square = number
  for _ in 0..7 {
    square = times(square, square)
    product = times(product, square)
  }

  product
}

// A Cauchy matrix, scaled so that its first row is all ones.
fn weight(parity: Int, member: Int) -> u8 {
  column = u8(128 + member)
  times(column, inverse(column ^ u8(parity)))
}

// Returns the contents of the parity block at this position on its line.
pub fn encode(parity: Int, members: [u64]) -> u64 {
  var total: u64 = 0
  for at, contents in members { total ^= scaled(contents, weight(parity, at)) }
  total
}

// The unknown members, each times its weight, add up to `total`.
data Equation { weights: List<u8>, total: u64 }

fn Equation.scaled_by(self, factor: u8) -> Equation {
  Equation { weights: @weights.map(each => times(each, factor)), total: scaled(@total, factor) }
}

// Returns the members that are none, in order. It needs exactly one parity block for each.
pub fn decode(members: [u64?], parities: [u64?]) -> List<u64> {
  unknowns = List.filled_by(members.size, at => at).filter(at => members[at] is none)
  var equations = List<Equation>()
  for parity, found in parities {
    contents = found else continue
    total = contents ^ encode(parity, members.map(member => member else 0))
    equations.push(Equation { weights: unknowns.map(at => weight(parity, at)), total })
  }

  expect equations.size == unknowns.size

  // This is Gauss-Jordan elimination. No pivot of a Cauchy matrix is zero.
  for pivot in 0..equations.size {
    unit = equations[pivot].scaled_by(inverse(equations[pivot].weights[pivot]))
    for edit equation in equations {
      part = unit.scaled_by(equation.weights[pivot])
      for at, each in part.weights { equation.weights[at] ^= each }
      equation.total ^= part.total
    }

    equations[pivot] = unit
  }

  equations.map(equation => equation.total)
}

test "the first parity block is XOR" (a: u64, b: u64, c: u64) {
  expect encode(0, [a, b, c]) == a ^ b ^ c
}

test "any parity blocks bring back as many members" (members: [u64; 5], seed: u64) {
  var rng = random.new(seed)
  count = rng.below(6)
  missing = rng.sample([0, 1, 2, 3, 4], count).sorted()
  used = rng.sample([0, 1, 2, 3, 4], count)
  kept = List.filled_by<u64?>(5, at => if missing.has(at) { none } else { members[at] })
  parities = List.filled_by<u64?>(5, at => if used.has(at) { encode(at, members) } else { none })
  expect decode(kept, parities) == missing.map(at => members[at])
}
