// Runs the optimized package, on all cores, at sizes that are too large for the ordinary tests.

import stablesound { CutOff, Encoder, Part, PieceId, Sample, Settings }

import ../demo/music
import ./support/checks { check, loudest_noise }

fn check_round_trip(samples: [Sample], settings: Settings) {
  encoded = stablesound.encode(samples, settings)
  decoded = stablesound.decode(encoded.manifest, encoded.pieces)
  check(decoded.size == samples.size, "the count is the same")
  for at, sample in samples {
    check((decoded[at] - sample).abs() <= settings.max_error, "each sample meets the limit")
  }

  var start = 0
  for entry in encoded.manifest.entries {
    end = start + entry.frames * settings.channels
    for frame in [start, end - settings.channels] {
      frame_end = frame + settings.channels
      check(decoded[frame..frame_end] == samples[frame..frame_end], "a piece's ends are exact")
    }

    start = end
  }
}

fn check_ten_minutes() {
  settings = Settings { channels: 2, max_error: 8 }
  var samples = music.plucked(seconds: 600)
  check_round_trip(samples, settings)

  first = stablesound.encode(samples, settings)
  var encoder = Encoder(settings)
  for chunk in samples.chunks(99_999) { encoder.push(chunk) }
  check(encoder.finish() == first, "an Encoder agrees with encode")

  var stopped = Encoder(settings)
  stopped.push(samples)
  stopped.push([1])
  kept = stopped.finish() catch CutOff { extra_samples: 1, whole_frames } { whole_frames }
  check(kept == first, "a stray sample loses nothing")

  cuts = 20
  for cut in reverse 0..cuts {
    from = cut * 30 * music.rate
    samples.remove_range(2 * from, 2 * (from + 1 + cut * 997))
  }

  new_count = stablesound.encode(samples, settings, first.manifest.ids()).manifest.new_ids().size
  Console.print("{cuts} cuts changed {new_count} of {first.pieces.size} pieces")
  check(new_count <= 3 * cuts, "a cut only changes the pieces beside it")
}

// Takes these ranges of frames from the packed samples.
fn check_splice(samples: [Sample], ranges: [(Int, Int)], settings: Settings) {
  original = stablesound.encode(samples, settings)
  parts = ranges.map(((from, to)) => Part.range(original.manifest, from, to))
  edited = stablesound.splice(parts, settings, original.pieces, original.manifest.ids())

  var store = original.pieces
  for id in edited.manifest.new_ids() { store[id] = edited.pieces[id] }
  before = stablesound.decode(original.manifest, store)
  check(
    stablesound.decode(edited.manifest, store)
      == ranges.flat_map(((from, to)) => before[settings.channels * from..settings.channels * to]),
    "an edit plays its parts",
  )
}

fn check_large_splices() {
  settings = Settings { channels: 2, max_error: 8 }
  samples = music.plucked(seconds: 600)
  half_second = music.rate / 2
  check_splice(
    samples,
    List.filled_by(1200, at => (at * half_second + 100, (at + 1) * half_second)),
    settings,
  )

  // Played backwards, each piece has thousands of parts, and must only be unpacked once.
  backwards = List.filled_by(1_000_000, at => (999_999 - at, 1_000_000 - at))
  check_splice(samples[..2_000_000], backwards, settings)

  longest = Settings { channels: 1, max_error: 8, min_frames: 1 << 23, max_frames: 1 << 24 }
  check_splice(loudest_noise(1 << 24), [(1, 1 << 24), (0, 1)], longest)
  widest = Settings { channels: 65_535, max_error: 1000 }
  check_splice(loudest_noise(65_535 * 100), [(50, 100), (0, 49)], widest)
}

// The ordinary tests pin the bytes of unoptimized code. Vectors mustn't round the fit differently.
fn check_pinned_bytes() {
  var level = 0
  rumble = loudest_noise(2_400_000).map(push => {
    level = level * 15 / 16 + push / 64
    Sample(level)
  })

  digests = [1, 2, 3].map(channels => {
    entries = stablesound.encode(rumble, Settings { channels, max_error: 8 }).manifest.entries
    Text("{PieceId.of_bytes(entries.map(entry => "{entry.id}").join(" "))}"[..12])
  })

  check(
    digests == ["7140c3eaec38", "225c0cf602bc", "223c88e86a8d"],
    "the bytes are as in earlier releases",
  )
}

fn main() {
  check_pinned_bytes()
  check_ten_minutes()
  check_large_splices()

  // The longest piece and the most channels that the format allows, and then the shortest pieces.
  longest = Settings { channels: 1, max_error: 0, min_frames: 1 << 23, max_frames: 1 << 24 }
  check_round_trip(loudest_noise(1 << 24), longest)
  check_round_trip(loudest_noise(65_535 * 100), Settings { channels: 65_535, max_error: 1000 })
  check_round_trip(loudest_noise(500_000), Settings { ..longest, min_frames: 1, max_frames: 2 })
}
