// Packs numbers that are usually small with a Rice code, in blocks of 32.
//
// The numbers 0, -1, 1, -2… become the codes 0, 1, 2, 3…. Each block has a width from 0 to 31,
// which splits its codes into that many low bits and a high part. The two halves are kept apart, so
// that reading one code never has to wait for the one before it:
//
//   modes       for each block, the code of its mode less the previous block's (0 at first), in
//               unary. Mode 0 is a block of zeros, which has nothing more. Any other is width + 1
//   high parts  for each number in the other blocks, in unary
//   low bits    for each of those blocks, one little-endian 32-bit word for each bit of its width,
//               lowest first. Bit i of a word belongs to the block's number i
//
// Unary is that many 0 bits and then a 1, filling each byte from its lowest bit. Each of the two
// unary runs is padded to a whole byte.

part proofs/rice

import cursor
import cursor/low_bits

import ./proofs/bits {
  bits_of, bytes_of, is_set, number_in_run, run_splits, runs_agree, runs_join, unary, unary_run,
  word_bits, zero_bits,
}

pub const block_size = 32

// Even a block of zeros takes a bit.
pub const max_numbers_per_byte = 8 * block_size

// An encoder never writes this many 0 bits in a row, and a reader keeps each count in a byte.
const too_many_zeros = 128

const zeros_mode = 0
const max_mode = 32

type Mode = Int where 0 <= it <= max_mode
type Width = Int where 0 <= it < max_mode

// The bytes aren't anything that an encoder could have written.
pub data Malformed {}

inline fn to_code(number: i32) -> u32 {
  claim from_code(result) == number by bits

  (u32.wrap(number) <<% 1) ^ u32.wrap(number >> 31)
}

inline fn from_code(code: u32) -> i32 { i32.wrap((code >> 1) ^ (u32(0) -% (code & 1))) }

// Picks the width nearest the best for codes with this total. That leaves high parts that add up to
// less than 64, so even a click needs no escape code.
inline fn mode_for(total: u64) -> Mode {
  require total <= block_size * 0xffff_ffff

  if total == 0 { zeros_mode } else { ((total + 16) / 64).bit_width() + 1 }
}

// ## The format, as the proofs see it

spec fn block_codes(numbers: [i32], index: Int) -> [u32] {
  opaque

  require 0 <= index < numbers.size / block_size
  claim result.size == block_size
  claim every i in 0..block_size { result[i] == to_code(numbers[index * block_size + i]) }

  numbers[index * block_size..(index + 1) * block_size].map(number => to_code(number))
}

spec fn mode_of(codes: [u32]) -> Mode {
  require codes.size == block_size

  mode_for(u64(codes.sum()))
}

spec fn mode_at(numbers: [i32], index: Int) -> Mode {
  opaque

  claim if index < 0 { result == zeros_mode }

  if 0 <= index < numbers.size / block_size {
    mode_of(block_codes(numbers, index))
  } else {
    zeros_mode
  }
}

spec fn high_parts(codes: [u32], width: Width) -> [Int] { codes.map(code => Int(code >> width)) }

// The same bit of the first `count` codes.
spec fn bit_plane(codes: [u32], bit: Width, count: Int) -> u32 {
  require 0 <= count <= min(codes.size, block_size)
  claim every i in 0..block_size {
    has_bit32(result, i) == (i < count and has_bit32(codes[i], bit))
  }

  proof zero_has_no_bits()

  if count == 0 { return 0 }
  earlier = bit_plane(codes, bit, count - 1)
  proof set_bit_if32(earlier, count - 1, has_bit32(codes[count - 1], bit))
  earlier | if has_bit32(codes[count - 1], bit) { u32(1) <<% (count - 1) } else { 0 }
}

spec fn word_bytes(word: u32) -> [u8] {
  claim result.size == 4 and little_endian(result) == word

  [u8.wrap(word), u8.wrap(word >> 8), u8.wrap(word >> 16), u8.wrap(word >> 24)]
}

spec fn low_words(codes: [u32], width: Width) -> [u8] {
  opaque

  require codes.size == block_size
  claim result.size == 4 * width

  if width == 0 { return [] }
  low_words(codes, width - 1) + word_bytes(bit_plane(codes, width - 1, block_size))
}

// These three give the format's three parts, for the first `count` blocks.
spec fn mode_steps(numbers: [i32], count: Int) -> [Int] {
  range_list(0, count).map(at => Int(to_code(i32(mode_at(numbers, at) - mode_at(numbers, at - 1)))))
}

spec fn all_high_parts(numbers: [i32], count: Int) -> [Int] {
  opaque

  require count <= numbers.size / block_size
  claim if count <= 0 { result == [] }

  if count <= 0 { return [] }
  codes = block_codes(numbers, count - 1)
  all_high_parts(numbers, count - 1)
    + if mode_of(codes) == zeros_mode { [] } else { high_parts(codes, mode_of(codes) - 1) }
}

spec fn all_low_words(numbers: [i32], count: Int) -> [u8] {
  opaque

  require count <= numbers.size / block_size
  claim if count <= 0 { result == [] }

  if count <= 0 { return [] }
  codes = block_codes(numbers, count - 1)
  all_low_words(numbers, count - 1)
    + if mode_of(codes) == zeros_mode { [] } else { low_words(codes, mode_of(codes) - 1) }
}

pub spec fn encoding(numbers: [i32]) -> [u8] {
  opaque

  claim max_numbers_per_byte * result.size >= numbers.size / block_size * block_size

  blocks = numbers.size / block_size
  run_bytes(mode_steps(numbers, blocks))
    + run_bytes(all_high_parts(numbers, blocks))
    + all_low_words(numbers, blocks)
}

// ## Writing

// Collects bits in room that was set aside, so that writing them takes no call and no branch.
type BitBuffer { bytes: List<u8>, size: Int = 0, word: u64 = 0, waiting: Int = 0 }

spec fn BitBuffer.is_valid(self) -> Bool {
  0 <= @size <= @bytes.size - 8
    and 0 <= @waiting < 8
    and low_bits.is_clean_word(@word, @waiting)
    and @bytes[@size] == u8.wrap(@word)
}

spec fn BitBuffer.bits(self) -> [Bool] {
  opaque

  claim if @is_valid() { result.size == 8 * @size + @waiting }

  if @is_valid() { stream(@bytes, @size, @word, @waiting) } else { [] }
}

// How many more bits fit.
spec fn BitBuffer.room(self) -> Int { 8 * (@bytes.size - 8 - @size) - @waiting }

// Whether this is an earlier buffer with some bits added.
spec fn BitBuffer.extends(self, earlier: BitBuffer, added: [Bool]) -> Bool {
  @is_valid() and @bits() == earlier.bits() + added and @room() == earlier.room() - added.size
}

fn BitBuffer.new(max_bits: Size) -> BitBuffer {
  proved require max_bits <= 1 << 50
  claim result.is_valid() and result.bits() == [] and result.room() >= max_bits
  claim never panics

  BitBuffer { bytes: List.filled(max_bits / 8 + 16, u8(0)) }
}

inline fn BitBuffer.put(edit self, bits: u32, length: Int) {
  require 0 <= length <= 32
  proved require @is_valid() and length <= @room()
  claim @extends(old self, word_bits(bits, length))
  claim never panics

  proof bits_are_added(@word, @waiting, bits, length)
  low_bits.add_bits(edit @word, edit @waiting, bits, length)
  spec full = self
  low_bits.flush_bytes(edit @bytes, edit @size, edit @word, edit @waiting)
  proof bytes_are_flushed(@bytes, full.bytes, full.size, full.word, full.waiting)
  prove full.waiting & 56 == 8 * (full.waiting / 8)
}

inline fn BitBuffer.put_unary(edit self, number: u32) {
  proved require @is_valid() and number < @room()
  claim @extends(old self, unary(number))
  claim never panics

  for words in 0..number / 32 {
    invariant @extends(old self, zero_bits(32 * words))

    @put(0, 32)
  }

  @put(u32(1) << (number % 32), number % 32 + 1)
}

fn BitBuffer.padded(self) -> [u8] {
  proved require @is_valid()
  claim result == bytes_of(@bits())
  claim never panics

  proof last_byte_is_padded(self)
  @bytes[..@size + Int(@waiting > 0)]
}

pub simd fn write(numbers: [i32], edit out: List<u8>) {
  require numbers.size % block_size == 0
  claim out == old out + encoding(numbers)
  claim never panics

  blocks = numbers.size / block_size
  var modes = BitBuffer(blocks * (2 * max_mode + 1)), highs = BitBuffer(blocks * (block_size + 64))
  var lows = List<u8>(), previous: Mode = zeros_mode
  for index in 0..blocks {
    invariant modes.is_valid() and modes.bits() == unary_run(mode_steps(numbers, index))
    invariant highs.is_valid() and highs.bits() == unary_run(all_high_parts(numbers, index))
    invariant modes.room() >= (blocks - index) * (2 * max_mode + 1)
    invariant highs.room() >= (blocks - index) * (block_size + 64)
    invariant lows == all_low_words(numbers, index) and previous == mode_at(numbers, index - 1)

    codes = codes_of(numbers[index * block_size..(index + 1) * block_size])
    prove codes[..] == block_codes(numbers, index)
    mode = mode_for(total_of(codes))
    prove mode == mode_of(block_codes(numbers, index))
    proof {
      block_is_added(numbers, index)
      step_is_small(mode - previous)
    }

    modes.put_unary(to_code(i32(mode - previous)))
    previous = mode
    if mode == zeros_mode { continue }

    proof {
      high_parts_are_small(codes)
      runs_join(all_high_parts(numbers, index), high_parts(codes, mode - 1))
    }

    write_high_parts(codes, mode - 1, edit highs)
    write_low_bits(codes, mode - 1, edit lows)
  }

  out.extend(modes.padded())
  out.extend(highs.padded())
  out.extend(lows)
}

inline fn codes_of(block: [i32]) -> [u32; block_size] {
  require block.size == block_size
  claim every i in 0..block_size { result[i] == to_code(block[i]) }

  var codes = [u32(0); block_size]
  for i in 0..block_size { codes[i] = to_code(block[i]) }
  codes
}

inline fn total_of(codes: [u32; block_size]) -> u64 {
  claim result == codes.sum() <= block_size * 0xffff_ffff

  var total: u64 = 0
  for i in 0..block_size {
    invariant total == codes[..i].sum() <= i * 0xffff_ffff

    total +%= u64(codes[i])
  }

  total
}

// Some numbers in unary, side by side. The bits are only right where the length is at most 32.
type Unary<n> { bits: [u32; n], lengths: [u32; n] }

// Joins each one to its neighbor.
inline fn join_pairs<n, half>(parts: Unary<n>) -> Unary<half> {
  claim are_joined(result.bits, result.lengths, parts.bits, parts.lengths)

  var bits = [u32(0); half], lengths = [u32(0); half]
  for i in 0..half {
    bits[i] = parts.bits[2 * i] | (parts.bits[2 * i + 1] <<% Int(parts.lengths[2 * i] & 31))
    lengths[i] = parts.lengths[2 * i] +% parts.lengths[2 * i + 1]
  }

  Unary { bits, lengths }
}

// Returns the high parts in groups of eight.
inline fn high_parts_by_eights(codes: [u32; block_size], width: Width) -> Unary<4> {
  proved require every part in high_parts(codes, width) { part < 64 }
  claim spell_groups(result.bits, result.lengths, high_parts(codes, width), 8)

  spec parts = high_parts(codes, width)
  singles = singles_of(codes, width)
  prove every i in 0..block_size {
    singles.lengths[i] <= 64 and spells(singles.bits[i], singles.lengths[i], parts[i..i + 1])
  } by {
    single_spells(codes[i] >> width)
  }

  twos = join_pairs<32, 16>(singles)
  proof groups_join(twos.bits, twos.lengths, singles.bits, singles.lengths, parts, 1)
  fours = join_pairs<16, 8>(twos)
  proof groups_join(fours.bits, fours.lengths, twos.bits, twos.lengths, parts, 2)
  eights = join_pairs<8, 4>(fours)
  proof groups_join(eights.bits, eights.lengths, fours.bits, fours.lengths, parts, 4)
  eights
}

inline fn singles_of(codes: [u32; block_size], width: Width) -> Unary<block_size> {
  claim every i in 0..block_size {
    result.bits[i] == u32(1) <<% Int((codes[i] >> width) & 31)
      and result.lengths[i] == (codes[i] >> width) +% 1
  }

  var bits = [u32(0); block_size], lengths = [u32(0); block_size]
  for i in 0..block_size {
    bits[i] = u32(1) << Int((codes[i] >> width) & 31)
    lengths[i] = (codes[i] >> width) +% 1
  }

  Unary { bits, lengths }
}

// Writes eight parts with one call, unless they're too long for that.
inline fn write_high_parts(codes: [u32; block_size], width: Width, edit highs: BitBuffer) {
  spec parts = high_parts(codes, width)

  proved require highs.is_valid() and unary_run(parts).size <= highs.room()
  proved require every part in parts { part < 64 }
  claim highs.extends(old highs, unary_run(parts))
  claim never panics

  eights = high_parts_by_eights(codes, width)
  proof unfold spell_groups(eights.bits, eights.lengths, parts, 8)

  for group in 0..4 {
    invariant highs.extends(old highs, unary_run(parts[..8 * group]))

    spec eight = parts[8 * group..8 * group + 8]
    if eights.lengths[group] <= 32 {
      prove spells(eights.bits[group], eights.lengths[group], eight)
      proof {
        run_splits(parts, 8 * group + 8)
        runs_join(parts[..8 * group], eight)
      }

      highs.put(eights.bits[group], eights.lengths[group])
    } else {
      for i in 8 * group..8 * group + 8 {
        invariant highs.extends(old highs, unary_run(parts[..i]))

        proof run_splits(parts, i + 1)

        highs.put_unary(codes[i] >> width)
      }
    }
  }
}

inline fn write_low_bits(codes: [u32; block_size], width: Width, edit lows: List<u8>) {
  claim lows == old lows + low_words(codes, width)

  for bit in 0..width { lows.put_le32(gather_bit(codes, bit)) }
}

// Returns the same bit of each code, as one word.
inline fn gather_bit(codes: [u32; block_size], bit: Width) -> u32 {
  claim result == bit_plane(codes, bit, block_size)

  mask = u32(1) << bit
  var word: u32 = 0
  for i in 0..block_size {
    word |= if codes[i] & mask != 0 { u32(1) << i } else { 0 }
  }

  word
}

// ## Reading

// Reads as many numbers as there's room for.
pub fn read(edit input: cursor.Cursor, edit numbers: [i32]) {
  require numbers.size % block_size == 0

  // It gives back whatever `write` was given, and stops where that did.
  claim every sent: List<i32> {
    if sent.size == numbers.size and encoding(sent).is_prefix_of(old input.rest) {
      succeeds and numbers == sent and old input.rest == encoding(sent) + input.rest
    }
  }

  claim never panics

  spec start = input.rest
  spec blocks = numbers.size / block_size

  modes = read_modes(edit input, numbers.size / block_size)
  spec middle = input.rest
  prove every sent: List<i32> {
    if sent.size == numbers.size and encoding(sent).is_prefix_of(start) {
      all_high_parts(sent, blocks).size == modes.count(mode => mode != zeros_mode) * block_size
        and starts_with_run(middle, all_high_parts(sent, blocks))
    }
  } by {
    high_parts_are_counted(sent, modes)
  }

  highs = read_unary(edit input, modes.count(mode => mode != zeros_mode) * block_size)

  read_blocks(edit input, modes, highs, edit numbers)
}

simd fn read_blocks(edit input: cursor.Cursor, modes: [Mode], highs: [u8], edit numbers: [i32]) {
  require numbers.size == modes.size * block_size
  proved require highs.size == modes.count(mode => mode != zeros_mode) * block_size
  claim every sent: List<i32> {
    if sent.size == numbers.size and is_next(sent, modes, highs, old input.rest) {
      succeeds
        and numbers == sent
        and old input.rest == all_low_words(sent, modes.size) + input.rest
    }
  }

  claim never panics

  spec start = input.rest
  spec var used = 0
  var done = 0
  for index, mode in modes {
    invariant done == modes[..index].count(each => each != zeros_mode) * block_size
    invariant 0 <= used <= start.size and input.rest == start[used..]
    invariant every sent: List<i32> {
      if sent.size == numbers.size and is_next(sent, modes, highs, start) {
        done == all_high_parts(sent, index).size
          and used == all_low_words(sent, index).size
          and numbers[..index * block_size] == sent[..index * block_size]
      }
    }

    if mode == zeros_mode {
      numbers.chunk(index, block_size).fill(0)
      continue
    }

    width = mode - 1
    prove every sent: List<i32> {
      if sent.size == numbers.size and is_next(sent, modes, highs, start) {
        done + block_size == all_high_parts(sent, index + 1).size
          and used + 4 * width == all_low_words(sent, index + 1).size <= start.size
          and sent[index * block_size..(index + 1) * block_size]
            == block_from(highs[done..done + block_size], start[used..used + 4 * width], width)
      }
    } by {
      block_reads_back(sent, modes, highs, start, index)
    }

    lows = input.bytes(4 * width)
    read_block(highs[done..done + block_size], lows, width, edit numbers.chunk(index, block_size))
    done += block_size
    spec used += 4 * width
  }
}

spec fn block_from(parts: [u8], lows: [u8], width: Width) -> [i32] {
  require parts.size == block_size, lows.size == 4 * width

  range_list(0, block_size).map(i => from_code(with_low_bits(parts[i], lows, width, 0, i)))
}

inline fn read_block(parts: [u8], lows: [u8], width: Width, edit block: [i32]) {
  require parts.size == block_size, lows.size == 4 * width, block.size == block_size
  claim block == block_from(parts, lows, width)
  claim never panics

  var codes = [u32(0); block_size]
  for i in 0..block_size { codes[i] = u32(parts[i]) }
  for bit in reverse 0..width {
    invariant every i in 0..block_size { codes[i] == with_low_bits(parts[i], lows, width, bit, i) }

    word = lows.load_le32(4 * bit)
    for i in 0..block_size { codes[i] = (codes[i] <<% 1) | ((word >> i) & 1) }
  }

  for i in 0..block_size { block[i] = from_code(codes[i]) }
}

fn read_modes(edit input: cursor.Cursor, count: Size) -> List<Mode> {
  proved require count <= Size.max_items() / block_size
  claim if succeeds { result.size == count }
  claim every sent: List<i32> {
    if run_bytes(mode_steps(sent, count)).is_prefix_of(old input.rest) {
      succeeds
        and old input.rest == run_bytes(mode_steps(sent, count)) + input.rest
        and every at in 0..count { result[at] == mode_at(sent, at) }
    }
  }

  claim never panics

  spec start = input.rest
  prove every sent: List<i32> {
    if run_bytes(mode_steps(sent, count)).is_prefix_of(start) {
      starts_with_run(start, mode_steps(sent, count))
    }
  } by {
    steps_are_small(sent, count)
  }

  var modes = List<Mode>(), mode: Mode = zeros_mode
  codes = read_unary(edit input, count)

  for index, code in codes {
    invariant modes.size == index
    invariant every sent: List<i32> {
      if codes == mode_steps(sent, count) {
        mode == mode_at(sent, index - 1) and every at in 0..index { modes[at] == mode_at(sent, at) }
      }
    }

    mode = Mode.of(mode + from_code(code)) else fail Malformed {}
    modes.push(mode)
  }

  modes
}

// For each byte, the number of 0 bits before each of its 1 bits, packed a byte each.
const gaps_in_byte: List<u64> = List.filled_by(256, byte => gaps_in(u8(byte)))

fn gaps_in(byte: u8) -> u64 {
  var gaps: u64 = 0
  for bit in reverse 0..8 {
    gaps = if (byte >> bit) & 1 == 1 {
      gaps <<% 8
    } else if byte >> bit != 0 {
      gaps +% 1
    } else {
      0
    }
  }

  gaps
}

spec fn run_bytes(numbers: [Int]) -> [u8] { bytes_of(unary_run(numbers)) }

spec fn starts_with_run(bytes: [u8], numbers: [Int]) -> Bool {
  run_bytes(numbers).is_prefix_of(bytes)
    and every number in numbers { 0 <= number < too_many_zeros }
}

// Reads a run of unary numbers, taking all those that end in a byte at once.
simd fn read_unary(edit input: cursor.Cursor, count: Size) -> List<u8> {
  proved require count <= Size.max_items()
  claim if succeeds { result.size == count }
  claim every sent: List<Int> {
    if sent.size == count and starts_with_run(old input.rest, sent) {
      succeeds and result == sent and old input.rest == run_bytes(sent) + input.rest
    }
  }

  bytes = input.rest
  var numbers = List.filled(count + 8, u8(0))
  var found: Size = 0, used: Size = 0, zeros = 0
  spec var seen: [Int] = []
  while found < count {
    invariant has_read(bytes, used, seen, zeros) and seen.size == found <= numbers.size
    invariant every at in 0..found { seen[at] == numbers[at] }
    invariant every sent: List<Int> {
      if sent.size == count and starts_with_run(bytes, sent) { used <= run_bytes(sent).size }
    }

    prove every sent: List<Int> {
      if sent.size == count and starts_with_run(bytes, sent) { used < run_bytes(sent).size }
    } by {
      reader_follows(bytes, used, seen, zeros, sent)
    }

    byte = bytes.get(used) else fail Malformed {}
    proof byte_is_read(bytes, used, seen, zeros)
    used += 1
    if byte == 0 {
      zeros += 8

      if zeros >= too_many_zeros { fail Malformed {} }
      continue
    }

    proof {
      gaps_are_the_numbers(byte, zeros)
      table_has_the_gaps(byte)
    }

    spec seen = seen + numbers_in(byte, zeros)
    numbers.store_le64(found, gaps_in_byte[byte] +% u64(zeros))
    found += byte.count_ones()
    zeros = byte.leading_zeros()
  }

  _ = input.bytes(used)
  numbers.truncate(count)
  numbers
}
