// Why the writer and the reader in rice.stet follow their spec functions.

part of rice

// ## Writing bits

spec fn stream(bytes: [u8], size: Int, word: u64, waiting: Int) -> [Bool] {
  require 0 <= size <= bytes.size

  bits_of(bytes[..size]) + word_bits(word, waiting)
}

proof fn added_bit(word: u64, count: Int, value: u64, length: Int, at: Int) {
  require low_bits.is_clean_word(word, count),
    0 <= length,
    count + length < 64,
    0 <= at < count + length
  claim has_bit(low_bits.word_with_bits(word, count, value, length), at)
    == if at < count { has_bit(word, at) } else { has_bit(value, at - count) } by bits
}

proof fn bits_are_added(word: u64, count: Int, value: u64, length: Int) {
  require low_bits.is_clean_word(word, count), 0 <= length, count + length < 64

  spec after = low_bits.word_with_bits(word, count, value, length)
  claim low_bits.is_clean_word(after, count + length)
  claim word_bits(after, count + length) == word_bits(word, count) + word_bits(value, length)

  low_bits.append_keeps_bits([], 0, word, count, value, length)
  prove every at in 0..count + length {
    has_bit(after, at) == if at < count { has_bit(word, at) } else { has_bit(value, at - count) }
  } by {
    added_bit(word, count, value, length, at)
  }
}

proof fn bytes_are_flushed(bytes: [u8], before: [u8], size: Int, word: u64, count: Int) {
  require 0 <= size <= bytes.size - 8, bytes.size == before.size, 0 <= count < 64
  require bytes[..size] == before[..size], every k in 0..8 { bytes[size + k] == byte_of(word, k) }

  spec moved = count / 8
  spec rest = word >> (8 * moved)
  claim stream(bytes, size + moved, rest, count % 8) == stream(before, size, word, count)
  claim bytes[size + moved] == u8.wrap(rest)

  prove bits_of(bytes[..size + moved]) == bits_of(before[..size]) + word_bits(word, 8 * moved)
}

proof fn last_byte_is_padded(buffer: BitBuffer) {
  require buffer.is_valid()
  claim buffer.bytes[..buffer.size + Int(buffer.waiting > 0)] == bytes_of(buffer.bits())

  spec expected = bytes_of(buffer.bits())
  prove every at in 0..expected.size { buffer.bytes[at] == expected[at] } by {
    prove every bit in 0..8 {
      has_bit(buffer.bytes[at], bit) == is_set(buffer.bits(), 8 * at + bit)
    }
  }
}

// ## Reading unary

// The numbers that end in a byte, if `zeros` 0 bits came before it.
spec fn numbers_in(byte: u8, zeros: Int) -> [Int] {
  decreases byte

  if byte == 0 { return [] }
  if byte % 2 == 0 { numbers_in(byte / 2, zeros + 1) } else { [zeros] + numbers_in(byte / 2, 0) }
}

proof fn halved_byte(byte: u8) {
  require byte != 0
  claim byte.count_ones() == (byte / 2).count_ones() + byte % 2 by bits
  claim (byte / 2).leading_zeros() == byte.leading_zeros() + 1 by bits
  claim has_bit(byte, 0) == (byte % 2 == 1) by bits
  claim every at in 0..8 { has_bit(byte / 2, at) == has_bit(byte, at + 1) } by bits
}

proof fn byte_is_a_run(byte: u8, zeros: Int, width: Int) {
  require zeros >= 0, 8 - byte.leading_zeros() <= width <= 8
  decreases byte

  spec left = if byte == 0 { zeros + width } else { width + byte.leading_zeros() - 8 }
  claim zero_bits(zeros) + word_bits(byte, width)
    == unary_run(numbers_in(byte, zeros)) + zero_bits(left)

  if byte == 0 { return }

  prove word_bits(byte, width) == [byte % 2 == 1] + word_bits(byte / 2, width - 1)
  if byte % 2 == 0 {
    byte_is_a_run(byte / 2, zeros + 1, width - 1)
  } else {
    byte_is_a_run(byte / 2, 0, width - 1)
    runs_join([zeros], numbers_in(byte / 2, 0))
  }
}

proof fn gaps_of_halved_byte(byte: u8) {
  require byte != 0
  claim gaps_in(byte)
    == if byte % 2 == 0 { gaps_in(byte / 2) +% 1 } else { gaps_in(byte / 2) <<% 8 } by bits
  claim gaps_in(byte) & 0xff < 8 by bits
}

proof fn gaps_are_the_numbers(byte: u8, zeros: Int) {
  require 0 <= zeros, zeros + byte.trailing_zeros() < 256
  decreases byte
  claim numbers_in(byte, zeros).size == byte.count_ones() <= 8
  claim every k in 0..byte.count_ones() {
    numbers_in(byte, zeros)[k] == byte_of(gaps_in(byte) +% u64(zeros), k)
  }

  if byte == 0 { return }
  halved_byte(byte)
  gaps_of_halved_byte(byte)
  if byte % 2 == 0 {
    gaps_are_the_numbers(byte / 2, zeros + 1)
  } else {
    gaps_are_the_numbers(byte / 2, 0)
    pushed_byte(gaps_in(byte / 2), u64(zeros))
  }
}

proof fn pushed_byte(word: u64, low: u64) {
  require low < 256
  claim byte_of((word <<% 8) +% low, 0) == low by bits
  claim every k in 1..8 { byte_of((word <<% 8) +% low, k) == byte_of(word, k - 1) } by bits
}

proof fn table_has_the_gaps(byte: u8) { claim gaps_in_byte[byte] == gaps_in(byte) }

// Some bytes hold these numbers, and then the start of another.
spec fn has_read(bytes: [u8], used: Int, numbers: [Int], zeros: Int) -> Bool {
  opaque
  0 <= used <= bytes.size and bits_of(bytes[..used]) == unary_run(numbers) + zero_bits(zeros)
}

proof fn byte_is_read(bytes: [u8], used: Int, numbers: [Int], zeros: Int) {
  require has_read(bytes, used, numbers, zeros), 0 <= used < bytes.size, zeros >= 0

  spec byte = bytes[used]
  spec left = if byte == 0 { zeros + 8 } else { byte.leading_zeros() }
  claim has_read(bytes, used + 1, numbers + numbers_in(byte, zeros), left)

  byte_is_a_run(byte, zeros, 8)
  runs_join(numbers, numbers_in(byte, zeros))
}

// A reader agrees with what was sent, and has more to read exactly if the run has more bytes.
proof fn reader_follows(bytes: [u8], used: Int, numbers: [Int], zeros: Int, sent: [Int]) {
  require has_read(bytes, used, numbers, zeros), zeros >= 0, every n in numbers { n >= 0 }
  require starts_with_run(bytes, sent)
  claim if numbers.size < sent.size {
    used < run_bytes(sent).size and zeros <= sent[numbers.size]
  } else {
    used >= run_bytes(sent).size and numbers[..sent.size] == sent
  }

  spec bits = bits_of(bytes)
  runs_agree(bits, numbers, sent, min(numbers.size, sent.size))
  if numbers.size < sent.size {
    number_in_run(bits, sent, numbers.size)
  } else {
    run_splits(numbers, sent.size)
  }
}

// ## Writing blocks

// The bits of some numbers in unary are one word's, if they fit.
spec fn spells(word: u32, length: Int, numbers: [Int]) -> Bool {
  opaque
  length == unary_run(numbers).size
    and length >= 1
    and if length <= 32 {
      u64(word) >> length == 0 and word_bits(word, length) == unary_run(numbers)
    } else {
      true
    }
}

proof fn single_spells(number: u32) {
  claim spells(u32(1) <<% Int(number & 31), number + 1, [number])
}

proof fn joined_is_clean(a: u32, a_length: Int, b: u32, b_length: Int) {
  require 0 <= a_length < 32,
    0 <= b_length <= 32 - a_length,
    u64(a) >> a_length == 0,
    u64(b) >> b_length == 0
  claim u64(a | (b <<% a_length)) >> (a_length + b_length) == 0 by bits
}

proof fn pair_spells(a: u32, a_length: u32, first: [Int], b: u32, b_length: u32, second: [Int]) {
  require spells(a, a_length, first), spells(b, b_length, second)

  spec joined = a | (b <<% Int(a_length & 31))
  claim spells(joined, Int(a_length) + b_length, first + second)

  runs_join(first, second)
  if Int(a_length) + b_length <= 32 { joined_is_clean(a, a_length, b, b_length) }
}

// Each part spells the next `each` numbers.
spec fn spell_groups(bits: [u32], lengths: [u32], numbers: [Int], each: Int) -> Bool {
  opaque
  each >= 1
    and bits.size == lengths.size
    and numbers.size == each * bits.size
    and every i in 0..bits.size {
      lengths[i] <= 64 * each and spells(bits[i], lengths[i], numbers[each * i..each * i + each])
    }
}

spec fn are_joined(bits: [u32], lengths: [u32], part_bits: [u32], part_lengths: [u32]) -> Bool {
  bits.size == lengths.size
    and part_bits.size == part_lengths.size == 2 * bits.size
    and every i in 0..bits.size {
      bits[i] == part_bits[2 * i] | (part_bits[2 * i + 1] <<% Int(part_lengths[2 * i] & 31))
        and lengths[i] == part_lengths[2 * i] +% part_lengths[2 * i + 1]
    }
}

proof fn groups_join(
  bits: [u32],
  lengths: [u32],
  part_bits: [u32],
  part_lengths: [u32],
  numbers: [Int],
  each: Int,
) {
  require each == 1 or each == 2 or each == 4
  require spell_groups(part_bits, part_lengths, numbers, each),
    are_joined(bits, lengths, part_bits, part_lengths)
  claim spell_groups(bits, lengths, numbers, 2 * each)

  prove every i in 0..bits.size {
    lengths[i] <= 128 * each
      and spells(bits[i], lengths[i], numbers[2 * each * i..2 * each * i + 2 * each])
  } by {
    spec first = numbers[each * (2 * i)..each * (2 * i) + each]
    spec second = numbers[each * (2 * i + 1)..each * (2 * i + 1) + each]
    pair_spells(
      part_bits[2 * i],
      part_lengths[2 * i],
      first,
      part_bits[2 * i + 1],
      part_lengths[2 * i + 1],
      second,
    )
  }
}

proof fn run_size(numbers: [Int]) {
  require every number in numbers { number >= 0 }
  decreases numbers.size
  claim unary_run(numbers).size == numbers.sum() + numbers.size

  if numbers.size > 0 { run_size(numbers[..numbers.size - 1]) }
}

proof fn high_parts_are_less(codes: [u32], width: Width) {
  decreases codes.size
  claim 0 <= high_parts(codes, width).sum() * (1 << width) <= codes.sum()

  if codes.size > 0 {
    spec rest = codes[..codes.size - 1]
    high_parts_are_less(rest, width)
  }
}

// This is why a click needs no escape code, and why the writer's buffer is large enough.
proof fn high_parts_are_small(codes: [u32]) {
  require codes.size == block_size, mode_of(codes) != zeros_mode

  spec parts = high_parts(codes, mode_of(codes) - 1)
  claim every part in parts { 0 <= part < 64 }
  claim unary_run(parts).size < block_size + 64

  // The width was chosen to make the codes' total less than 64 << width.
  prove codes.sum() < 64 * (1 << (mode_of(codes) - 1))
  high_parts_are_less(codes, mode_of(codes) - 1)
  prove parts.sum() < 64
  run_size(parts)
}

proof fn step_is_small(step: Int) {
  require -max_mode <= step <= max_mode
  claim to_code(i32(step)) <= 2 * max_mode
}

proof fn steps_are_small(numbers: [i32], count: Int) {
  claim every step in mode_steps(numbers, count) { 0 <= step <= 2 * max_mode }
}

pub proof fn encoding_fits(numbers: [i32]) {
  claim encoding(numbers).size <= 5 * numbers.size + 2

  blocks_fit(numbers, numbers.size / block_size)
}

proof fn blocks_fit(numbers: [i32], count: Int) {
  require 0 <= count <= numbers.size / block_size
  decreases count
  claim unary_run(mode_steps(numbers, count)).size <= count * (2 * max_mode + 1)
  claim unary_run(all_high_parts(numbers, count)).size <= count * (block_size + 64)
  claim all_low_words(numbers, count).size <= count * 4 * (max_mode - 1)

  if count > 0 {
    blocks_fit(numbers, count - 1)
    steps_are_small(numbers, count)
    spec codes = block_codes(numbers, count - 1)
    if mode_of(codes) != zeros_mode {
      high_parts_are_small(codes)
      runs_join(all_high_parts(numbers, count - 1), high_parts(codes, mode_of(codes) - 1))
    }
  }
}

// ## Reading blocks

// Takes in a code's low bits, from the highest down to `bit`.
spec fn with_low_bits(part: u32, lows: [u8], width: Width, bit: Int, i: Int) -> u32 {
  require 0 <= bit <= width, lows.size == 4 * width, 0 <= i < block_size
  decreases width - bit

  if bit == width { return part }
  (with_low_bits(part, lows, width, bit + 1, i) <<% 1) | ((word_in(lows, bit) >> i) & 1)
}

spec fn word_in(lows: [u8], bit: Int) -> u32 {
  require 0 <= bit < lows.size / 4

  u32(little_endian(lows[4 * bit..4 * bit + 4]))
}

proof fn word_reads_back(codes: [u32], width: Width, bit: Int) {
  require codes.size == block_size, 0 <= bit < width
  decreases width
  claim word_in(low_words(codes, width), bit) == bit_plane(codes, bit, codes.size)

  if bit < width - 1 { word_reads_back(codes, width - 1, bit) }
}

proof fn one_more_low_bit(code: u32, bit: Int, word: u32, i: Int) {
  require 0 <= bit < 31, 0 <= i < 32, has_bit32(word, i) == has_bit32(code, bit)
  claim ((code >> (bit + 1)) <<% 1) | ((word >> i) & 1) == code >> bit by bits
}

proof fn code_reads_back(codes: [u32], width: Width, bit: Int, i: Int) {
  require codes.size == block_size, 0 <= bit <= width, 0 <= i < block_size
  decreases width - bit
  claim with_low_bits(codes[i] >> width, low_words(codes, width), width, bit, i) == codes[i] >> bit

  if bit < width {
    code_reads_back(codes, width, bit + 1, i)
    word_reads_back(codes, width, bit)
    one_more_low_bit(codes[i], bit, bit_plane(codes, bit, block_size), i)
  }
}

proof fn earlier_blocks_come_first(numbers: [i32], count: Int, total: Int) {
  require 0 <= count <= total <= numbers.size / block_size
  decreases total
  claim all_high_parts(numbers, count).is_prefix_of(all_high_parts(numbers, total))
  claim all_low_words(numbers, count).is_prefix_of(all_low_words(numbers, total))

  if count < total { earlier_blocks_come_first(numbers, count, total - 1) }
}

proof fn block_is_added(numbers: [i32], index: Int) {
  require 0 <= index < numbers.size / block_size

  spec codes = block_codes(numbers, index)
  spec mode = mode_of(codes)
  claim mode_steps(numbers, index + 1)
    == mode_steps(numbers, index) + [Int(to_code(i32(mode - mode_at(numbers, index - 1))))]
  claim mode == mode_at(numbers, index)
  claim if mode == zeros_mode {
    all_high_parts(numbers, index + 1) == all_high_parts(numbers, index)
      and all_low_words(numbers, index + 1) == all_low_words(numbers, index)
  } else {
    all_high_parts(numbers, index + 1)
        == all_high_parts(numbers, index) + high_parts(codes, mode - 1)
      and all_low_words(numbers, index + 1)
        == all_low_words(numbers, index) + low_words(codes, mode - 1)
  }
}

proof fn high_parts_are_counted(numbers: [i32], modes: [Int]) {
  require modes.size <= numbers.size / block_size,
    every at in 0..modes.size { modes[at] == mode_at(numbers, at) }
  decreases modes.size
  claim all_high_parts(numbers, modes.size).size
    == modes.count(mode => mode != zeros_mode) * block_size
  claim every part in all_high_parts(numbers, modes.size) { 0 <= part < 64 }

  if modes.size > 0 {
    high_parts_are_counted(numbers, modes[..modes.size - 1])
    if mode_at(numbers, modes.size - 1) != zeros_mode {
      high_parts_are_small(block_codes(numbers, modes.size - 1))
    }
  }
}

// What the reader has in hand once it has read the two unary runs of `sent`.
spec fn is_next(sent: [i32], modes: [Int], highs: [Int], lows: [u8]) -> Bool {
  opaque
  sent.size == modes.size * block_size
    and (every at in 0..modes.size { modes[at] == mode_at(sent, at) })
    and highs == all_high_parts(sent, modes.size)
    and all_low_words(sent, modes.size).is_prefix_of(lows)
}

proof fn block_reads_back(sent: [i32], modes: [Int], highs: [Int], lows: [u8], index: Int) {
  require is_next(sent, modes, highs, lows),
    0 <= index < modes.size,
    sent.size == modes.size * block_size

  spec done = all_high_parts(sent, index).size
  spec used = all_low_words(sent, index).size
  spec width = modes[index] - 1
  claim if modes[index] == zeros_mode {
    all_high_parts(sent, index + 1).size == done
      and all_low_words(sent, index + 1).size == used
      and every i in 0..block_size { sent[index * block_size + i] == 0 }
  } else {
    0 <= width < max_mode
      and all_high_parts(sent, index + 1).size == done + block_size <= highs.size
      and all_low_words(sent, index + 1).size == used + 4 * width <= lows.size
      and every i in 0..block_size {
        0 <= highs[done + i] < 64
          and sent[index * block_size + i] == from_code(
            with_low_bits(u32(highs[done + i]), lows[used..used + 4 * width], width, 0, i)
          )
      }
  }

  spec codes = block_codes(sent, index)
  unfold is_next(sent, modes, highs, lows)
  block_is_added(sent, index)
  earlier_blocks_come_first(sent, index + 1, modes.size)
  prove every i in 0..block_size { from_code(codes[i]) == sent[index * block_size + i] }
  if modes[index] == zeros_mode {
    prove codes.sum() == 0
    prove every i in 0..block_size { codes[i] == 0 }
  } else {
    high_parts_are_small(codes)
    prove lows[used..used + 4 * width] == low_words(codes, width)

    prove every i in 0..block_size {
      with_low_bits(codes[i] >> width, low_words(codes, width), width, 0, i) == codes[i]
    } by {
      code_reads_back(codes, width, 0, i)
    }
  }
}
