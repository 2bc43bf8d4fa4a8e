import ./sounds { hum, interleaved, noise, silence }

type FewChannels = Int where 1 <= it <= 4

fn unpacked(bytes: [u8]) -> List<Sample> {
  opened = open(bytes)
  var samples = List.filled(opened.header.sample_count(), Sample(0))
  opened.unpack(edit samples)
  samples
}

// What the spec says should come back, worked out with no predictor and no packing.
fn plain_rounded(samples: [Sample], channels: Int, max_error: Int, min_levels: Int) -> List<Int> {
  low = Int(samples.min() else panic("a piece isn't empty"))
  high = Int(samples.max() else panic("a piece isn't empty"))
  step = ((high - low) / min_levels).clamp(1, 2 * max_error + 1)
  List.filled_by(samples.size, at => {
    sample = Int(samples[at])
    if at < channels or at >= samples.size - channels { return sample }
    below = sample - sample.floor_mod(step)
    nearest = if sample - below < below + step - sample { below } else { below + step }
    nearest.clamp(low, high)
  })
}

fn check_round_trip(
  samples: [Sample],
  channels: ChannelCount,
  max_error: Size,
  min_levels: LevelCount,
) {
  decoded = unpacked(pack(samples, channels, max_error, min_levels))
  expect decoded.map(sample => Int(sample))
    == plain_rounded(samples, channels, max_error, min_levels)
  expect every at in 0..samples.size { (decoded[at] - samples[at]).abs() <= max_error }
}

test "the format, worked by hand" {
  expect pack([-2, 3], 1, 0, 1) == [1, 1, 2, 1, 3, 6, 3, 6]

  // With a step of 3 the levels are 0 and 1, so the one change is 1, and nothing predicts it.
  header: List<u8> = [1, 1, 3, 3, 2, 18]
  no_weights: List<u8> = [0, 12, 0, 0, 0, 0, 0, 0, 0, 0]
  misses: List<u8> = [0b100, 0b11111_100, 255, 255, 255, 0b11]
  expect pack([1, 4, 9], 1, 1, 1) == header + [2, 18] + no_weights + misses
  expect unpacked(pack([1, 4, 9], 1, 1, 1)) == [1, 3, 9]
}

test "any piece comes back rounded, with exact ends" (
  samples: List<Sample>,
  channels: FewChannels,
  max_error: Size,
  min_levels: LevelCount,
) {
  if samples.size >= channels {
    check_round_trip(samples[..samples.size.round_down(channels)], channels, max_error, min_levels)
  }
}

test "every short length, and the edges of a block" {
  for channels in 1..=3 {
    for frames in 1..=70 { check_round_trip(hum(1, channels * frames), channels, 5, 1) }
  }
}

test "loud, quiet and extreme pieces at many limits" {
  extremes =
    noise(1, 600, 1).map(n => Sample(if n > 0 { rounding.max_sample } else { rounding.min_sample }))
  click = silence(300) + [rounding.max_sample] + silence(299)
  pieces = [hum(1, 600), noise(1, 600, 2), noise(1, 600, rounding.max_sample), extremes, click]
  for samples in pieces {
    for max_error in [0, 1, 100, 1 << 22, 1 << 40] {
      for channels in 1..=3 { check_round_trip(samples, channels, max_error, 1) }
      check_round_trip(samples, 1, max_error, 32)
    }
  }
}

test "a predictable sound packs small, and smaller with a looser limit" {
  // The hum is driven by noise with 121 values, so it can't take less than 6.9 bits a sample.
  expect pack(hum(1, 8000), 1, 0, 32).size < 7600
  expect pack(hum(1, 8000), 1, 16, 32).size < 3300
  expect pack(silence(8000), 1, 0, 32).size < 60
}

test "a channel that repeats the one before costs almost nothing" {
  voice = hum(1, 4000)
  samples = interleaved([voice, voice, voice])
  expect pack(samples, 3, 2, 32).size < pack(voice, 1, 2, 32).size + 70
  check_round_trip(samples, 3, 2, 32)
}

test "a piece that's cut short or has more after it is refused" {
  bytes = pack(hum(1, 200), 2, 3, 32)
  for size in 0..bytes.size { expect unpacked(bytes[..size]) fails Malformed {} }
  expect unpacked(bytes + [0]) fails Malformed {}
}

test "an impossible field is refused" {
  // In order: the version, channels, frames, step, low, is_relative and shift.
  for (at, value) in [(0, 2), (1, 0), (2, 0), (3, 0), (4, 100), (8, 1), (9, 13)] {
    var bytes = pack([1, 4, 9], 1, 1, 1)
    bytes[at] = u8(value)
    expect unpacked(bytes) fails Malformed {}
  }

  // Two million frames can't fit in eight bytes.
  expect open([1, 1, 255, 255, 127, 1, 0, 0]) fails Malformed {}
}

test "a piece with more bytes than its samples could need isn't opened" {
  bytes = pack([5], 1, 0, 1)
  _ = open(bytes + List.filled(405 - bytes.size, u8(0)))
  expect open(bytes + List.filled(406 - bytes.size, u8(0))) fails Malformed {}
}

test "no changed byte makes it panic" {
  bytes = pack(hum(1, 200), 2, 3, 32)
  for at in 0..bytes.size {
    for flip in [u8(1), 16, 128, 255] {
      var damaged = copy bytes
      damaged[at] ^= flip
      samples = unpacked(damaged) catch Malformed(_) { continue }
      expect samples.size == open(damaged).header.sample_count()
    }
  }
}

test "a channel is subtracted for the smallest saving, and not for none" {
  expect resembles([0, 5], [0, 1])
  expect not resembles([0, 5], [0, 0]) and not resembles([0, 5], [0, 10])
}
