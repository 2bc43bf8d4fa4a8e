import ./coder/sounds { hum, rising_ramp }
import ./helpers { Few, add_pieces, medley, mono, stereo }

// Its batches are as small as they can be, so that a short recording has several.
fn small_encoder(settings: Settings, supplied: Set<PieceId>) -> Encoder {
  var encoder = Encoder(settings, supplied)
  encoder.batch_size = settings.batch_size(0)
  encoder
}

test "an Encoder agrees with encode, however the samples arrive" (
  seed: u64,
  channels: Few,
  sizes: List<u16>,
) {
  settings = Settings { ..mono, channels }
  samples = medley(seed)
  supplied = encode(samples[..2400], settings).manifest.ids()
  var encoder = small_encoder(settings, supplied), rest = samples[..]
  for size in sizes {
    chunk = rest.first_items(size)
    encoder.push(chunk)
    rest = rest[chunk.size..]
  }

  encoder.push(rest)
  expect encoder.finish() == encode(samples, settings, supplied)
}

test "pieces can be taken along the way, and little is kept" {
  samples = medley(1)
  var encoder = small_encoder(stereo, Set()), stored = Pieces()
  for chunk in samples.chunks(333) {
    encoder.push(chunk)
    add_pieces(edit stored, encoder.take_pieces())
    expect encoder.waiting.size <= 2000 and encoder.encoded.pieces.is_empty()
  }

  expect not stored.is_empty()
  Encoded { manifest, pieces } = encoder.finish()
  add_pieces(edit stored, pieces)
  expect Encoded { manifest, pieces: stored } == encode(samples, stereo)
}

test "an Encoder that's given nothing finishes with an empty recording" {
  settings = Settings { channels: 2, max_error: 8 }
  var encoder = Encoder(settings)
  encoder.push([])
  expect encoder.take_pieces().is_empty()

  empty = encoder.finish()
  expect empty == encode([], settings) and empty.manifest.to_bytes().size == 43
}

test "an Encoder refuses to end in half a frame" {
  var encoder = small_encoder(stereo, Set())
  encoder.push(hum(1, 4999))
  expect encoder.finish() fails CutOff { extra_samples: 1, whole_frames: _ }
}

// Returns the failure of an Encoder that's partway through a frame.
fn cut_off(take encoder: Encoder) -> CutOff {
  _ = encoder.finish() catch failure { return failure }
  panic("half a frame is refused")
}

test "an Encoder keeps every whole frame, wherever its input stops" (
  seed: u64,
  channels: Few,
  steps: List<(u16, Bool)>,
) {
  settings = Settings { ..mono, channels }
  samples = medley(seed)
  supplied = encode(samples[..2400], settings).manifest.ids()
  var encoder = small_encoder(settings, supplied), stored = Pieces(), pushed = 0
  for (size, takes_pieces) in steps {
    chunk = samples[pushed..].first_items(size % 3000)
    encoder.push(chunk)
    pushed += chunk.size
    if takes_pieces { add_pieces(edit stored, encoder.take_pieces()) }
  }

  CutOff { extra_samples, whole_frames } = if pushed % channels == 0 {
    CutOff { extra_samples: 0, whole_frames: encoder.finish() }
  } else {
    cut_off(encoder)
  }

  add_pieces(edit stored, whole_frames.pieces)
  expect extra_samples == pushed % channels
  expect Encoded { ..whole_frames, pieces: stored }
    == encode(samples[..pushed - extra_samples], settings, supplied)
}

test "a stream that stops in half a frame keeps its whole frames" {
  (samples, settings) = (rising_ramp(6_000_001), Settings { channels: 2, max_error: 8 })
  var encoder = Encoder(settings), stored = Pieces()
  for chunk in samples.chunks(4800) {
    encoder.push(chunk)
    add_pieces(edit stored, encoder.take_pieces())
  }

  failure = cut_off(encoder)
  expect failure.extra_samples == 1 and "{failure}" == "the last frame has only 1 sample"

  Encoded { manifest, pieces } = failure.whole_frames
  expect manifest.entries.size == 347
  add_pieces(edit stored, pieces)
  expect Encoded { manifest, pieces: stored } == encode(samples[..6_000_000], settings)
  expect decode(manifest, stored).size == 6_000_000
}

test "a stray sample just after a full batch loses no piece, and no mark" {
  (samples, settings) = (rising_ramp(2_097_153), Settings { channels: 2, max_error: 8 })
  whole = encode(samples[..2_097_152], settings)
  var encoder = Encoder(settings, whole.manifest.ids())
  encoder.push(samples)

  CutOff { extra_samples, whole_frames } = cut_off(encoder)
  expect extra_samples == 1 and whole_frames.manifest.entries.size == 122
  expect whole_frames.manifest.entries
    == whole.manifest.entries.map(entry => Entry { ..entry, is_supplied: true })
  expect whole_frames.pieces == whole.pieces
}

test "a stream that stops in its first frame keeps an empty recording" {
  var encoder = Encoder(Settings { channels: 6, max_error: 8 })
  encoder.push(rising_ramp(5))
  CutOff { extra_samples, whole_frames } = cut_off(encoder)
  expect extra_samples == 5 and whole_frames == Encoded { manifest: Manifest { channels: 6 } }
  expect decode(whole_frames.manifest, whole_frames.pieces) == []
}
