// Runs of bits as lists, for the proofs of the Rice code. A byte's lowest bit comes first.

pub spec fn zero_bits(count: Int) -> [Bool] {
  claim result.size == max(count, 0), every at in 0..count { not result[at] }

  range_list(0, count).map(_ => false)
}

pub spec fn word_bits(word: u64, count: Int) -> [Bool] {
  claim result.size == max(count, 0), every at in 0..count { result[at] == has_bit(word, at) }

  range_list(0, count).map(at => has_bit(word, at))
}

pub spec fn bits_of(bytes: [u8]) -> [Bool] {
  opaque

  claim result.size == 8 * bytes.size
  claim every at in 0..result.size { result[at] == has_bit(bytes[at / 8], at % 8) }

  range_list(0, 8 * bytes.size).map(at => has_bit(bytes[at / 8], at % 8))
}

pub spec fn is_set(bits: [Bool], at: Int) -> Bool { 0 <= at < bits.size and bits[at] }

spec fn byte_of_bits(a: Bool, b: Bool, c: Bool, d: Bool, e: Bool, f: Bool, g: Bool, h: Bool) -> u8 {
  opaque

  claim has_bit(result, 0) == a, has_bit(result, 1) == b, has_bit(result, 2) == c
  claim has_bit(result, 3) == d, has_bit(result, 4) == e, has_bit(result, 5) == f
  claim has_bit(result, 6) == g, has_bit(result, 7) == h

  u8(
    Int(a)
      + 2 * Int(b)
      + 4 * Int(c)
      + 8 * Int(d)
      + 16 * Int(e)
      + 32 * Int(f)
      + 64 * Int(g)
      + 128 * Int(h)
  )
}

spec fn byte_at(bits: [Bool], at: Int) -> u8 {
  opaque

  claim every bit in 0..8 { has_bit(result, bit) == is_set(bits, at + bit) }

  byte_of_bits(
    is_set(bits, at),
    is_set(bits, at + 1),
    is_set(bits, at + 2),
    is_set(bits, at + 3),
    is_set(bits, at + 4),
    is_set(bits, at + 5),
    is_set(bits, at + 6),
    is_set(bits, at + 7),
  )
}

// The last byte is filled with zeros.
pub spec fn bytes_of(bits: [Bool]) -> [u8] {
  opaque

  claim result.size == (bits.size + 7) / 8
  claim every at in 0..result.size {
    every bit in 0..8 { has_bit(result[at], bit) == is_set(bits, 8 * at + bit) }
  }

  range_list(0, (bits.size + 7) / 8).map(at => byte_at(bits, 8 * at))
}

pub spec fn unary(number: Int) -> [Bool] { zero_bits(number) + [true] }

pub spec fn unary_run(numbers: [Int]) -> [Bool] {
  opaque

  claim result.size >= numbers.size

  last = numbers.last() else return []
  unary_run(numbers[..numbers.size - 1]) + unary(last)
}

pub proof fn runs_join(a: [Int], b: [Int]) {
  decreases b.size
  claim unary_run(a + b) == unary_run(a) + unary_run(b)

  if b.size > 0 { runs_join(a, b[..b.size - 1]) }
}

pub proof fn run_splits(numbers: [Int], at: Int) {
  require 0 <= at <= numbers.size
  claim unary_run(numbers) == unary_run(numbers[..at]) + unary_run(numbers[at..])
}

// Where a number of a run lies in the bits that start with that run.
pub proof fn number_in_run(bits: [Bool], numbers: [Int], at: Int) {
  require unary_run(numbers).is_prefix_of(bits), 0 <= at < numbers.size, numbers[at] >= 0

  spec start = unary_run(numbers[..at]).size
  claim start + numbers[at] < unary_run(numbers).size and bits[start + numbers[at]]
  claim every place in start..start + numbers[at] { not bits[place] }
}

// Bits can be read as a run in only one way.
pub proof fn runs_agree(bits: [Bool], a: [Int], b: [Int], count: Int) {
  require unary_run(a).is_prefix_of(bits), unary_run(b).is_prefix_of(bits)
  require 0 <= count <= min(a.size, b.size), every n in a { n >= 0 }, every n in b { n >= 0 }
  decreases count
  claim a[..count] == b[..count]

  if count > 0 {
    runs_agree(bits, a, b, count - 1)
    number_in_run(bits, a, count - 1)
    number_in_run(bits, b, count - 1)
  }
}
