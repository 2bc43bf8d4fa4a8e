// Makes and applies differences with the optimized package, for an hour of sound and far more.

import random

import stablesound { Entry, Manifest, PieceId, Sample, Settings }

import ../demo/music
import ./support/checks { check }

fn check_difference(
  name: Str,
  earlier: Manifest,
  later: Manifest,
  max_size: Size,
  max_time: Duration,
) {
  start = Clock.monotonic()
  sent = stablesound.difference(earlier, later)
  made = Clock.monotonic()
  received = stablesound.apply_difference(earlier, sent)
  (to_make, to_apply) = (made - start, Clock.monotonic() - made)
  Console.print("{name}: {sent.size} bytes, made in {to_make} and applied in {to_apply}")

  check(received == later, "{name} gives the later manifest")
  check(sent.size <= min(max_size, later.to_bytes().size + 200), "{name} is small")
  check(to_make < max_time and to_apply < max_time, "{name} is quick")
}

// It's the hour and the cut of bench/main.stet.
fn check_an_hour() {
  settings = Settings { channels: 2, max_error: 8 }
  var samples = music.plucked(seconds: 3600)
  earlier = stablesound.encode(samples, settings).manifest
  samples.remove_range(2 * 10_000, 2 * 22_345)
  later = stablesound.encode(samples, settings, earlier.ids()).manifest
  check(later.to_bytes().size == 864_373, "the whole manifest is as large as it was")
  check_difference("an hour", earlier, later, max_size: 399, max_time: 1s)
}

// A cut shifts the pieces of a repeating sound, and each new one is paid for wherever it's listed.
fn check_a_pulse_wave() {
  settings = Settings { channels: 1, max_error: 8 }
  var samples =
    List.filled_by(28_800_000, i => Sample(if i * 7 % 28_666 < 2800 { 9000 } else { -9000 }))
  earlier = stablesound.encode(samples, settings).manifest
  samples.remove_range(480_000, 528_000)
  later = stablesound.encode(samples, settings, earlier.ids()).manifest
  new_count = later.entries.count(entry => not entry.is_supplied)
  check(
    (later.new_ids().size, new_count, later.entries.size) == (4, 988, 1004),
    "a pulse wave's few new pieces fill its manifest",
  )
  check(
    stablesound.difference(earlier, later).size == 40_595,
    "a pulse wave's difference is as large as it was",
  )
}

fn version_of(numbers: [Int], is_supplied: Bool) -> Manifest {
  entries = numbers.map(n => Entry { id: PieceId.of_bytes("{n}"), frames: 1 << 24, is_supplied })
  Manifest { channels: 2, entries }
}

// A search that tried every place where a piece occurs would take quadratic time on some of these.
fn check_hard_shapes(count: Size, max_time: Duration) {
  var rng = random.new(1)
  in_order = List.filled_by(count, n => n)
  var shuffled = copy in_order
  rng.shuffle(edit shuffled)
  zeros = List.filled(count, 0)
  pauses = in_order.map(n => if n % 100 == 0 { n } else { 0 })
  two_pieces = in_order.map(_ => rng.below(2))

  shapes: List<(Text, List<Int>, List<Int>, Size)> = [
    ("shuffled", in_order, shuffled, 20 * count),
    ("unrelated", in_order, in_order.map(n => count + n), 50 * count),
    ("silence, doubled", zeros, zeros + zeros, 40),
    ("silence, interrupted", zeros, in_order.map(n => n % 2), 35 * count),
    ("pauses, cut", pauses, pauses[..count / 2 + 10] + pauses[count / 2 + 20..], 40),
    ("two pieces, reversed", two_pieces, two_pieces.reversed(), 20 * count),
  ]
  for (name, earlier, later, size) in shapes {
    check_difference(
      "{count} entries, {name}",
      version_of(earlier, false),
      version_of(later, true),
      200 + size,
      max_time,
    )
  }
}

fn main() {
  check_an_hour()
  check_a_pulse_wave()

  // The most entries that an hour of 48 kHz has with the default lengths, and then about a day's.
  check_hard_shapes(42_187, max_time: 1s)
  check_hard_shapes(1_000_000, max_time: 60s)
}
