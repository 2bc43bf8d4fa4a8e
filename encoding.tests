import ./coder/sounds { hum, interleaved, noise, rising_ramp, roll, silence }
import ./helpers { Few, medley, mono, stereo }

// Checks what the spec promises of one version.
fn check_promises(samples: [Sample], settings: Settings) {
  Encoded { manifest, pieces } = encode(samples, settings)
  decoded = decode(manifest, pieces)
  expect decoded.size == samples.size
  expect every at in 0..samples.size { (decoded[at] - samples[at]).abs() <= settings.max_error }

  channels = settings.channels
  var start = 0
  for index, entry in manifest.entries {
    end = start + entry.frames * channels
    expect decoded[start..start + channels] == samples[start..start + channels]
    expect decoded[end - channels..end] == samples[end - channels..end]
    expect settings.min_frames <= entry.frames <= settings.max_frames or end - start == samples.size
    expect decode_piece(manifest, index, pieces[entry.id]) == decoded[start..end]
    start = end
  }

  expect start == samples.size
}

test "any recording comes back within the limit" (
  samples: List<Sample>,
  channels: Few,
  max_error: Size,
  least: Few,
) {
  settings = Settings { channels, max_error, min_frames: least, max_frames: 3 * least }
  check_promises(samples[..samples.size.round_down(channels)], settings)
}

test "each kind of sound comes back within the limit" (seed: u64, channels: Few, max_error: u8) {
  check_promises(medley(seed), Settings { ..mono, channels, max_error })
}

test "the default lengths" {
  check_promises(hum(1, 60_000) + silence(80_000), Settings { channels: 2, max_error: 8 })
}

// The samples swing by 64, so the step is 64 / min_levels, however loose the limit is.
test "min_levels decides how finely a quiet piece is rounded" {
  ramp = List.filled_by(65, i => Sample(i))
  (min_levels, step) = each((1, 64), (4, 16), (32, 2), (64, 1))
  settings = Settings { channels: 1, max_error: 1000, min_levels }
  var encoder = Encoder(settings)
  encoder.push(ramp)
  for encoded in [encode(ramp, settings), encoder.finish()] {
    expect decode(encoded.manifest, encoded.pieces)
      == ramp.map(sample => Sample((sample + step / 2) / step * step))
  }
}

fn round_trip(samples: [Sample], settings: Settings) -> List<Sample> {
  Encoded { manifest, pieces } = encode(samples, settings)
  decode(manifest, pieces)
}

test "a quiet channel beside a loud one is only kept by a finer step" {
  wave: List<Sample> = [0, 6, 8, 6, 0, -6, -8, -6]
  quiet = wave.repeat(6000)
  expect round_trip(quiet, Settings { channels: 1, max_error: 8 }) == quiet

  both = interleaved([rising_ramp(48_000), quiet])
  settings = Settings { channels: 2, max_error: 8 }
  expect round_trip(both, settings).chunks(2).list().count(frame => frame[1] != 0) == 8
  expect round_trip(both, Settings { ..settings, max_error: 0 }) == both
  expect round_trip(both, Settings { ..settings, min_levels: 20_000 }) == both
}

test "an empty recording has no pieces" {
  expect encode([], stereo) == Encoded { manifest: Manifest { channels: 2 } }
  expect decode(Manifest { channels: 2 }, Map()) == []
}

test "half a frame is refused" {
  expect encode([1, 2, 3], stereo) fails PartialFrame { extra_samples: 1 }
  expect "{PartialFrame { extra_samples: 1 }}" == "the last frame has only 1 sample"
}

test "the size of a batch makes no difference" (seed: u64, wanted: u16) {
  samples = medley(seed)
  expect encode_in_batches(samples, stereo, Set(), stereo.batch_size(wanted % 3000))
    == encode(samples, stereo)
}

test "a piece packs to the same bytes in a recording as it does alone" (seed: u64) {
  samples = medley(seed)
  encoded = encode(samples, stereo)
  var start = 0
  for entry in encoded.manifest.entries {
    // A minimum of the piece's own length keeps it whole.
    whole = Settings { ..stereo, min_frames: entry.frames, max_frames: 2 * entry.frames }
    alone = encode(samples[start..start + 2 * entry.frames], whole)
    expect alone.pieces.values() == [encoded.pieces[entry.id]]
    start += 2 * entry.frames
  }
}

test "a passage that's played twice is stored once" {
  verse = hum(1, 5000)
  once = encode(verse, mono)
  twice = encode(verse + noise(1, 37, 900) + verse, mono)
  expect twice.pieces.size <= once.pieces.size + 4
  expect twice.manifest.new_ids().keys() == twice.pieces.keys()
}

test "after a cut, only the pieces beside it are new, and they're all that a server needs" {
  original = interleaved([hum(1, 6000), hum(2, 6000)])
  first = encode(original, stereo)
  expect first.manifest.entries.all(entry => not entry.is_supplied)

  (from, to) = each((0, 1), (0, 777), (3000, 3001), (2000, 4321), (5900, 6000))
  edited = original[..2 * from] + original[2 * to..]
  second = encode(edited, stereo, first.manifest.ids())
  expect second.manifest.entries.all(entry => entry.is_supplied == first.pieces.has(entry.id))
  expect 1 <= second.manifest.new_ids().size <= 4

  var server = first.pieces
  for id in second.manifest.new_ids() { server[id] = second.pieces[id] }
  expect decode(second.manifest, server) == decode(second.manifest, second.pieces)
}

test "a cut near the start of a drum roll leaves the rest of it alone" {
  settings = Settings { channels: 1, max_error: 8 }
  original = roll(1, 1_200_000, hit_size: 1000, gap: 3500, slack: 4)
  first = encode(original, settings).manifest
  second = encode(original[..100_000] + original[103_210..], settings, first.ids()).manifest
  expect second.entries[10..].count(entry => not entry.is_supplied) == 0
}

test "a new version can draw on several earlier ones" {
  (opening, ending) = (hum(1, 4000), hum(2, 4000))
  supplied = encode(opening, mono).manifest.ids().union(encode(ending, mono).manifest.ids())
  expect 1 <= encode(ending + opening, mono, supplied).manifest.new_ids().size <= 4
}

test "pieces that were packed to a looser limit aren't reused" {
  loose = encode(hum(1, 2000), mono)
  exact = encode(hum(1, 2000), Settings { ..mono, max_error: 0 }, loose.manifest.ids())
  expect exact.manifest.entries.all(entry => not entry.is_supplied)
}
