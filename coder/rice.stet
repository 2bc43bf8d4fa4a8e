// Packs numbers that are usually small with a Rice code, in blocks of 32.
//
// The numbers 0, -1, 1, -2… become the codes 0, 1, 2, 3…. Each block has a width from 0 to 31,
// which splits its codes into that many low bits and a high part. The two halves are kept apart, so
// that reading one code never has to wait for the one before it:
//
//   modes       for each block, the code of its mode less the previous block's (0 at first), in
//               unary. Mode 0 is a block of zeros, which has nothing more. Any other is width + 1
//   high parts  for each number in the other blocks, in unary
//   low bits    for each of those blocks, one little-endian 32-bit word for each bit of its width,
//               lowest first. Bit i of a word belongs to the block's number i
//
// Unary is that many 0 bits and then a 1, filling each byte from its lowest bit. Each of the two
// unary runs is padded to a whole byte.

part proofs/rice

import cursor
import cursor/low_bits

import ./proofs/bits {
  bits_of, bytes_hold_their_bits, bytes_of, is_set, number_in_run, one_more_byte, run_grows,
  run_of_one, run_splits, runs_agree, runs_join, same_bits_same_byte, unary, unary_run, word_bits,
  zero_bits,
}

pub const block_size = 32

// Even a block of zeros takes a bit.
pub const max_numbers_per_byte = 8 * block_size

// An encoder never writes this many 0 bits in a row, and a reader keeps each count in a byte.
const too_many_zeros = 128

const zeros_mode = 0
const max_mode = 32

type Mode = Int where 0 <= it <= max_mode
type Width = Int where 0 <= it < max_mode

// The bytes aren't anything that an encoder could have written.
pub data Malformed {}

inline fn to_code(number: i32) -> u32 {
  claim from_code(result) == number by bits

  (u32.wrap(number) <<% 1) ^ u32.wrap(number >> 31)
}

inline fn from_code(code: u32) -> i32 { i32.wrap((code >> 1) ^ (u32(0) -% (code & 1))) }

// Picks the width nearest the best for codes with this total. That leaves high parts that add up to
// less than 64, so even a click needs no escape code.
inline fn mode_for(total: u64) -> Mode {
  require total <= block_size * 0xffff_ffff

  if total == 0 { zeros_mode } else { ((total + 16) / 64).bit_width() + 1 }
}

// Collects bits in room that was set aside, so that writing them takes no call and no branch.
type BitBuffer { bytes: List<u8>, size: Int = 0, word: u64 = 0, waiting: Int = 0 }

spec fn BitBuffer.is_valid(self) -> Bool {
  0 <= @size <= @bytes.size - 8
    and 0 <= @waiting < 8
    and low_bits.is_clean_word(@word, @waiting)
    and @bytes[@size] == u8.wrap(@word)
}

spec fn BitBuffer.bits(self) -> [Bool] {
  opaque

  claim if @is_valid() { result.size == 8 * @size + @waiting }

  if @is_valid() { stream(@bytes, @size, @word, @waiting) } else { [] }
}

// How many more bits fit.
spec fn BitBuffer.room(self) -> Int { 8 * (@bytes.size - 8 - @size) - @waiting }

// Whether this is an earlier buffer with some bits added.
spec fn BitBuffer.extends(self, earlier: BitBuffer, added: [Bool]) -> Bool {
  @is_valid() and @bits() == earlier.bits() + added and @room() == earlier.room() - added.size
}

fn BitBuffer.new(max_bits: Size) -> BitBuffer {
  proved require max_bits <= 1 << 50
  claim result.is_valid() and result.bits() == [] and result.room() >= max_bits
  claim never panics

  BitBuffer { bytes: List.filled(max_bits / 8 + 16, u8(0)) }
}

inline fn BitBuffer.put(edit self, bits: u32, length: Int) {
  require 0 <= length <= 32
  proved require @is_valid() and length <= @room()
  claim @extends(old self, word_bits(bits, length))
  claim never panics

  proof bits_are_added(@word, @waiting, bits, length)
  low_bits.add_bits(edit @word, edit @waiting, bits, length)
  spec full = self
  low_bits.flush_bytes(edit @bytes, edit @size, edit @word, edit @waiting)
  proof bytes_are_flushed(@bytes, full.bytes, full.size, full.word, full.waiting)
  prove full.waiting & 56 == 8 * (full.waiting / 8)
  prove @is_valid()
  proof {
    unfold @bits()
    unfold (old self).bits()
  }
}

inline fn BitBuffer.put_unary(edit self, number: u32) {
  proved require @is_valid() and number < @room()
  claim @extends(old self, unary(number))
  claim never panics

  proof zero_has_no_bits()
  for words in 0..number / 32 {
    invariant @extends(old self, zero_bits(32 * words))

    prove zero_bits(32 * (words + 1)) == zero_bits(32 * words) + word_bits(0, 32)
    @put(0, 32)
  }

  proof one_bit_is_unary(number % 32)
  prove unary(number) == zero_bits(32 * (number / 32)) + unary(number % 32)
  @put(u32(1) << (number % 32), number % 32 + 1)
}

fn BitBuffer.padded(self) -> [u8] {
  proved require @is_valid()
  claim result == bytes_of(@bits())
  claim never panics

  proof last_byte_is_padded(self)
  @bytes[..@size + Int(@waiting > 0)]
}

pub simd fn write(numbers: [i32], edit out: List<u8>) {
  require numbers.size % block_size == 0

  blocks = numbers.size / block_size
  var modes = BitBuffer(blocks * (2 * max_mode + 1)), highs = BitBuffer(blocks * (block_size + 64))
  var lows = List<u8>(), previous: Mode = zeros_mode
  for start in 0..numbers.size by block_size {
    block = numbers[start..start + block_size]
    var codes = [u32(0); block_size], total: u64 = 0
    for i in 0..block_size { codes[i] = to_code(block[i]) }
    for i in 0..block_size { total +%= u64(codes[i]) }

    mode = mode_for(total)
    modes.put_unary(to_code(i32(mode - previous)))
    previous = mode
    if mode == zeros_mode { continue }

    width = mode - 1
    write_high_parts(codes, width, edit highs)
    for bit in 0..width { lows.put_le32(gather_bit(codes, bit)) }
  }

  out.extend(modes.padded())
  out.extend(highs.padded())
  out.extend(lows)
}

// Some numbers in unary, side by side. The bits are only right where the length is at most 32.
type Unary<n> { bits: [u32; n], lengths: [u32; n] }

// Joins each one to its neighbor.
inline fn join_pairs<n, half>(parts: Unary<n>) -> Unary<half> {
  var bits = [u32(0); half], lengths = [u32(0); half]
  for i in 0..half {
    bits[i] = parts.bits[2 * i] | (parts.bits[2 * i + 1] <<% Int(parts.lengths[2 * i] & 31))
    lengths[i] = parts.lengths[2 * i] +% parts.lengths[2 * i + 1]
  }

  Unary { bits, lengths }
}

// Writes eight parts with one call, unless they're too long for that.
inline fn write_high_parts(codes: [u32; block_size], width: Width, edit highs: BitBuffer) {
  var singles = Unary { bits: [u32(0); block_size], lengths: [u32(0); block_size] }
  for i in 0..block_size {
    singles.bits[i] = u32(1) << Int((codes[i] >> width) & 31)
    singles.lengths[i] = (codes[i] >> width) +% 1
  }

  eights = join_pairs<8, 4>(join_pairs<16, 8>(join_pairs<32, 16>(singles)))
  for group in 0..4 {
    if eights.lengths[group] <= 32 {
      highs.put(eights.bits[group], eights.lengths[group])
    } else {
      for i in 0..8 { highs.put_unary(codes[8 * group + i] >> width) }
    }
  }
}

// Returns the same bit of each code, as one word.
inline fn gather_bit(codes: [u32; block_size], bit: Width) -> u32 {
  mask = u32(1) << bit
  var word: u32 = 0
  for i in 0..block_size {
    word |= if codes[i] & mask != 0 { u32(1) << i } else { 0 }
  }

  word
}

// Reads as many numbers as there's room for.
pub simd fn read(edit input: cursor.Cursor, edit numbers: [i32]) {
  require numbers.size % block_size == 0

  modes = read_modes(edit input, numbers.size / block_size)
  highs = read_unary(edit input, modes.count(mode => mode != zeros_mode) * block_size)
  var done = 0
  for index, mode in modes {
    invariant done == modes[..index].count(each => each != zeros_mode) * block_size

    edit block = numbers.chunk(index, block_size)
    if mode == zeros_mode {
      block.fill(0)
      continue
    }

    width = mode - 1
    parts = highs[done..done + block_size]
    lows = input.bytes(4 * width)
    done += block_size

    var codes = [u32(0); block_size]
    for i in 0..block_size { codes[i] = u32(parts[i]) }
    for bit in reverse 0..width {
      word = lows.load_le32(4 * bit)
      for i in 0..block_size { codes[i] = (codes[i] <<% 1) | ((word >> i) & 1) }
    }

    for i in 0..block_size { block[i] = from_code(codes[i]) }
  }
}

fn read_modes(edit input: cursor.Cursor, count: Size) -> List<Mode> {
  claim if succeeds { result.size == count }

  var modes = List<Mode>(), mode: Mode = zeros_mode
  for code in read_unary(edit input, count) {
    mode = Mode.of(mode + from_code(code)) else fail Malformed {}
    modes.push(mode)
  }

  modes
}

// For each byte, the number of 0 bits before each of its 1 bits, packed a byte each.
const gaps_in_byte: List<u64> = List.filled_by(256, byte => gaps_in(u8(byte)))

fn gaps_in(byte: u8) -> u64 {
  var gaps: u64 = 0
  for bit in reverse 0..8 {
    gaps = if (byte >> bit) & 1 == 1 {
      gaps <<% 8
    } else if byte >> bit != 0 {
      gaps +% 1
    } else {
      0
    }
  }

  gaps
}

spec fn run_bytes(numbers: [Int]) -> [u8] { bytes_of(unary_run(numbers)) }

spec fn starts_with_run(bytes: [u8], numbers: [Int]) -> Bool {
  run_bytes(numbers).is_prefix_of(bytes)
    and every number in numbers { 0 <= number < too_many_zeros }
}

// Reads a run of unary numbers, taking all those that end in a byte at once.
simd fn read_unary(edit input: cursor.Cursor, count: Size) -> List<u8> {
  claim if succeeds { result.size == count }
  claim every sent: List<Int> {
    if sent.size == count and starts_with_run(old input.rest, sent) {
      succeeds and result == sent and old input.rest == run_bytes(sent) + input.rest
    }
  }

  bytes = input.rest
  var numbers = List.filled(count + 8, u8(0))
  var found: Size = 0, used: Size = 0, zeros = 0
  spec var seen: [Int] = []
  proof nothing_is_read(bytes)
  while found < count {
    invariant 0 <= zeros < too_many_zeros and used <= bytes.size and numbers.size == count + 8
    invariant has_read(bytes, used, seen, zeros) and seen.size == found <= numbers.size
    invariant every at in 0..found { seen[at] == numbers[at] }
    invariant every sent: List<Int> {
      if sent.size == count and starts_with_run(bytes, sent) { used <= run_bytes(sent).size }
    }

    prove every sent: List<Int> {
      if sent.size == count and starts_with_run(bytes, sent) { used < run_bytes(sent).size }
    } by {
      reader_follows(bytes, used, seen, zeros, sent)
    }

    byte = bytes.get(used) else fail Malformed {}
    proof byte_is_read(bytes, used, seen, zeros)
    used += 1
    if byte == 0 {
      prove seen + numbers_in(byte, zeros) == seen
      zeros += 8
      prove every sent: List<Int> {
        if sent.size == count and starts_with_run(bytes, sent) { zeros < too_many_zeros }
      } by {
        reader_follows(bytes, used, seen, zeros, sent)
      }

      if zeros >= too_many_zeros { fail Malformed {} }
      continue
    }

    proof {
      gaps_are_the_numbers(byte, zeros)
      table_has_the_gaps(byte)
    }

    spec seen = seen + numbers_in(byte, zeros)
    numbers.store_le64(found, gaps_in_byte[byte] +% u64(zeros))
    found += byte.count_ones()
    zeros = byte.leading_zeros()
  }

  prove every sent: List<Int> {
    if sent.size == count and starts_with_run(bytes, sent) {
      used == run_bytes(sent).size and seen[..count] == sent
    }
  } by {
    reader_follows(bytes, used, seen, zeros, sent)
  }

  _ = input.bytes(used)
  numbers.truncate(count)
  numbers
}
