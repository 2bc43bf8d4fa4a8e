import cursor
import random

fn packed(numbers: [i32]) -> List<u8> {
  var out = List<u8>()
  write(numbers, edit out)
  out
}

fn unpacked(bytes: [u8], count: Size) -> List<i32> {
  var input = cursor.new(bytes), numbers = List.filled(count, i32(-1))
  read(edit input, edit numbers)
  expect input.is_at_end()
  numbers
}

fn padded(numbers: [i32]) -> List<i32> {
  var all = copy numbers
  all.grow_to(numbers.size.round_up(block_size), 0)
  all
}

fn plain_code(number: Int) -> Int {
  if number >= 0 { 2 * number } else { -2 * number - 1 }
}

fn plain_unary(number: Int) -> List<Int> { List.filled(number, 0) + [1] }

fn plain_bytes(bits: [Int]) -> List<u8> {
  var bytes = List.filled(bits.size.ceil_div(8), u8(0))
  for at, bit in bits { bytes[at / 8] += u8(bit << (at % 8)) }
  bytes
}

// Follows the description of the format, one bit at a time.
fn plain_packed(numbers: [i32]) -> List<u8> {
  var modes = List<Int>(), highs = List<Int>(), lows = List<Int>(), previous = 0
  for block in numbers.chunks(32) {
    codes = block.map(number => plain_code(number))
    var width = 0
    while codes.sum() + 16 >= 64 << width { width += 1 }
    mode = if codes.sum() == 0 { 0 } else { width + 1 }
    modes += plain_unary(plain_code(mode - previous))
    previous = mode
    if mode == 0 { continue }

    for code in codes { highs += plain_unary(code >> width) }
    for bit in 0..width { lows += codes.map(code => (code >> bit) % 2) }
  }

  plain_bytes(modes) + plain_bytes(highs) + plain_bytes(lows)
}

fn check_packing(numbers: [i32]) {
  expect packed(numbers) == plain_packed(numbers)
  expect unpacked(packed(numbers), numbers.size) == numbers
}

test "the format, worked by hand" {
  expect packed([]) == []
  expect packed([0; 64]) == [0b11]

  // The mode rises to 1, and the codes 2 and 1 are followed by 30 zeros.
  expect packed(padded([1, -1])) == [0b100, 0b111_10_100, 255, 255, 255, 0b111]
}

test "any numbers pack as the format says, and come back" (numbers: List<i32>) {
  check_packing(padded(numbers))
}

test "noise, clicks and silence at every width" {
  var rng = random.new(1)
  for bits in 1..=32 {
    lowest = -(1 << (bits - 1))
    noise = List.filled_by(64, _ => i32(lowest + rng.below(1 << bits)))
    check_packing(noise + List.filled(32, i32(0)) + List.filled(32, i32(lowest)))
    for at in [0, 7, 8, 31] {
      check_packing(List.filled_by(32, i => if i == at { i32(lowest) } else { 0 }))
    }
  }
}

test "bytes that are cut short are refused" {
  bytes = packed(List.filled_by(96, i => i32(i * i)))
  for size in 0..bytes.size { expect unpacked(bytes[..size], 96) fails _ }
}

test "an impossible mode or run of zeros is refused" {
  expect unpacked([0b10], 32) fails Malformed {}
  expect unpacked(plain_bytes(plain_unary(66)), 32) fails Malformed {}
  expect unpacked(
    plain_bytes([0, 0, 1] + List.filled(300, 0) + List.filled(32, 1)),
    32,
  ) fails Malformed {}
}
