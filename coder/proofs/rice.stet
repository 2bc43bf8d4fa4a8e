// Why the writer and the reader in rice.stet follow their spec functions.

part of rice

// ## Writing bits

spec fn stream(bytes: [u8], size: Int, word: u64, waiting: Int) -> [Bool] {
  require 0 <= size <= bytes.size

  bits_of(bytes[..size]) + word_bits(word, waiting)
}

proof fn added_bit(word: u64, count: Int, value: u64, length: Int, at: Int) {
  require low_bits.is_clean_word(word, count),
    0 <= length,
    count + length < 64,
    0 <= at < count + length
  claim has_bit(low_bits.word_with_bits(word, count, value, length), at)
    == if at < count { has_bit(word, at) } else { has_bit(value, at - count) } by bits
}

proof fn bits_are_added(word: u64, count: Int, value: u64, length: Int) {
  require low_bits.is_clean_word(word, count), 0 <= length, count + length < 64

  spec after = low_bits.word_with_bits(word, count, value, length)
  claim low_bits.is_clean_word(after, count + length)
  claim word_bits(after, count + length) == word_bits(word, count) + word_bits(value, length)

  low_bits.append_keeps_bits([], 0, word, count, value, length)
  prove every at in 0..count + length {
    has_bit(after, at) == if at < count { has_bit(word, at) } else { has_bit(value, at - count) }
  } by {
    added_bit(word, count, value, length, at)
  }
}

proof fn bit_of_byte(word: u64, at: Int) {
  require 0 <= at < 64
  claim has_bit(byte_of(word, at / 8), at % 8) == has_bit(word, at) by bits
}

proof fn bit_of_shifted(word: u64, shift: Int, at: Int) {
  require 0 <= shift < 64, 0 <= at < 64 - shift
  claim has_bit(word >> shift, at) == has_bit(word, shift + at) by bits
}

proof fn bytes_are_flushed(bytes: [u8], before: [u8], size: Int, word: u64, count: Int) {
  require 0 <= size <= bytes.size - 8, bytes.size == before.size, 0 <= count < 64
  require bytes[..size] == before[..size], every k in 0..8 { bytes[size + k] == byte_of(word, k) }

  spec moved = count / 8
  spec rest = word >> (8 * moved)
  claim stream(bytes, size + moved, rest, count % 8) == stream(before, size, word, count)
  claim bytes[size + moved] == u8.wrap(rest)

  prove bits_of(bytes[..size + moved]) == bits_of(before[..size]) + word_bits(word, 8 * moved) by {
    prove every at in 0..8 * moved {
      bits_of(bytes[..size + moved])[8 * size + at] == has_bit(word, at)
    } by {
      bit_of_byte(word, at)
      prove bytes[size + at / 8] == byte_of(word, at / 8)
    }
  }

  prove every at in 0..count % 8 { has_bit(rest, at) == has_bit(word, 8 * moved + at) } by {
    bit_of_shifted(word, 8 * moved, at)
  }

  prove word_bits(word, count) == word_bits(word, 8 * moved) + word_bits(rest, count % 8)
}

proof fn bit_of_clean_byte(word: u64, count: Int, bit: Int) {
  require 0 <= count < 8, low_bits.is_clean_word(word, count), 0 <= bit < 8
  claim has_bit(u8.wrap(word), bit) == (bit < count and has_bit(word, bit)) by bits
}

proof fn last_byte_is_padded(buffer: BitBuffer) {
  require buffer.is_valid()
  claim buffer.bytes[..buffer.size + Int(buffer.waiting > 0)] == bytes_of(buffer.bits())

  spec expected = bytes_of(buffer.bits())
  prove every at in 0..expected.size { buffer.bytes[at] == expected[at] } by {
    prove every bit in 0..8 {
      has_bit(buffer.bytes[at], bit) == is_set(buffer.bits(), 8 * at + bit)
    } by {
      bit_of_clean_byte(buffer.word, buffer.waiting, bit)
      cases at < buffer.size
    }

    same_bits_same_byte(buffer.bytes[at], expected[at])
  }
}

proof fn single_bit(place: Int, at: Int) {
  require 0 <= place < 32, 0 <= at < 32
  claim has_bit(u32(1) <<% place, at) == (at == place) by bits
}

proof fn one_bit_is_unary(place: Int) {
  require 0 <= place < 32
  claim word_bits(u32(1) <<% place, place + 1) == unary(place)

  prove every at in 0..place + 1 { has_bit(u32(1) <<% place, at) == (at == place) } by {
    single_bit(place, at)
  }
}

// ## Reading unary

// The numbers that end in a byte, if `zeros` 0 bits came before it.
spec fn numbers_in(byte: u8, zeros: Int) -> [Int] {
  decreases byte

  if byte == 0 { return [] }
  if byte % 2 == 0 { numbers_in(byte / 2, zeros + 1) } else { [zeros] + numbers_in(byte / 2, 0) }
}

proof fn halved_byte(byte: u8) {
  require byte != 0
  claim byte.count_ones() == (byte / 2).count_ones() + byte % 2 by bits
  claim (byte / 2).leading_zeros() == byte.leading_zeros() + 1 by bits
  claim has_bit(byte, 0) == (byte % 2 == 1) by bits
  claim every at in 0..8 { has_bit(byte / 2, at) == has_bit(byte, at + 1) } by bits
}

proof fn byte_is_a_run(byte: u8, zeros: Int, width: Int) {
  require zeros >= 0, 8 - byte.leading_zeros() <= width <= 8
  decreases byte

  spec left = if byte == 0 { zeros + width } else { width + byte.leading_zeros() - 8 }
  claim zero_bits(zeros) + word_bits(byte, width)
    == unary_run(numbers_in(byte, zeros)) + zero_bits(left)

  if byte == 0 {
    unfold unary_run(numbers_in(byte, zeros))
    zero_has_no_bits()
    return
  }

  halved_byte(byte)
  prove word_bits(byte, width) == [byte % 2 == 1] + word_bits(byte / 2, width - 1)
  if byte % 2 == 0 {
    byte_is_a_run(byte / 2, zeros + 1, width - 1)
    prove zero_bits(zeros + 1) == zero_bits(zeros) + [false]
  } else {
    byte_is_a_run(byte / 2, 0, width - 1)
    runs_join([zeros], numbers_in(byte / 2, 0))
    run_of_one(zeros)
  }
}

proof fn gaps_of_halved_byte(byte: u8) {
  require byte != 0
  claim gaps_in(byte)
    == if byte % 2 == 0 { gaps_in(byte / 2) +% 1 } else { gaps_in(byte / 2) <<% 8 } by bits
  claim gaps_in(byte) & 0xff < 8 by bits
}

proof fn gaps_are_the_numbers(byte: u8, zeros: Int) {
  require 0 <= zeros, zeros + byte.trailing_zeros() < 256
  decreases byte
  claim numbers_in(byte, zeros).size == byte.count_ones() <= 8
  claim every k in 0..byte.count_ones() {
    numbers_in(byte, zeros)[k] == byte_of(gaps_in(byte) +% u64(zeros), k)
  }

  if byte == 0 { return }
  halved_byte(byte)
  gaps_of_halved_byte(byte)
  if byte % 2 == 0 {
    prove (byte / 2).trailing_zeros() == byte.trailing_zeros() - 1 by bits
    gaps_are_the_numbers(byte / 2, zeros + 1)
    prove gaps_in(byte) +% u64(zeros) == gaps_in(byte / 2) +% u64(zeros + 1)
  } else {
    gaps_are_the_numbers(byte / 2, 0)
    pushed_byte(gaps_in(byte / 2), u64(zeros))
  }
}

proof fn pushed_byte(word: u64, low: u64) {
  require low < 256
  claim byte_of((word <<% 8) +% low, 0) == low by bits
  claim every k in 1..8 { byte_of((word <<% 8) +% low, k) == byte_of(word, k - 1) } by bits
}

proof fn table_has_the_gaps(byte: u8) { claim gaps_in_byte[byte] == gaps_in(byte) }

// Some bytes hold these numbers, and then the start of another.
spec fn has_read(bytes: [u8], used: Int, numbers: [Int], zeros: Int) -> Bool {
  opaque
  0 <= used <= bytes.size and bits_of(bytes[..used]) == unary_run(numbers) + zero_bits(zeros)
}

proof fn nothing_is_read(bytes: [u8]) {
  claim has_read(bytes, 0, [], 0)

  unfold has_read(bytes, 0, [], 0)
  unfold unary_run([])
}

proof fn byte_is_read(bytes: [u8], used: Int, numbers: [Int], zeros: Int) {
  require has_read(bytes, used, numbers, zeros), 0 <= used < bytes.size, zeros >= 0

  spec byte = bytes[used]
  spec left = if byte == 0 { zeros + 8 } else { byte.leading_zeros() }
  claim has_read(bytes, used + 1, numbers + numbers_in(byte, zeros), left)

  unfold has_read(bytes, used, numbers, zeros)
  unfold has_read(bytes, used + 1, numbers + numbers_in(byte, zeros), left)
  one_more_byte(bytes, used)
  byte_is_a_run(byte, zeros, 8)
  runs_join(numbers, numbers_in(byte, zeros))
}

// A reader agrees with what was sent, and has more to read exactly if the run has more bytes.
proof fn reader_follows(bytes: [u8], used: Int, numbers: [Int], zeros: Int, sent: [Int]) {
  require has_read(bytes, used, numbers, zeros), zeros >= 0, every n in numbers { n >= 0 }
  require starts_with_run(bytes, sent)
  claim if numbers.size < sent.size {
    used < run_bytes(sent).size and zeros <= sent[numbers.size]
  } else {
    used >= run_bytes(sent).size and numbers[..sent.size] == sent
  }

  spec bits = bits_of(bytes)
  unfold has_read(bytes, used, numbers, zeros)
  bytes_hold_their_bits(bytes, unary_run(sent))
  prove bits_of(bytes[..used]).is_prefix_of(bits)
  prove unary_run(numbers).is_prefix_of(bits)
  runs_agree(bits, numbers, sent, min(numbers.size, sent.size))
  if numbers.size < sent.size {
    prove sent[..numbers.size] == numbers
    number_in_run(bits, sent, numbers.size)
    prove every at in unary_run(numbers).size..8 * used { not bits[at] }
  } else {
    prove numbers[..sent.size] == sent
    run_splits(numbers, sent.size)
  }
}
