import ./sounds { hum, noise, silence }

// Hashes one window from scratch.
fn plain_print(window: [Sample], channels: Int) -> u32 {
  var hash: u64 = 0
  for frame in window.chunks(channels) {
    var value: u64 = 0
    for sample in frame { value = value *% channel_base +% u64.wrap(Int(sample)) }
    hash = (hash +% value) *% frame_base
  }

  u32(hash >> 32)
}

test "rolling gives what hashing each window afresh does" {
  channels = each(1, 2, 3)
  window = each(1, 2, 7, 20)
  samples = noise(1, 400 * channels, rounding.max_sample)
  expected = List.filled_by(400 - window + 1, at => {
    plain_print(samples[at * channels..(at + window) * channels], channels)
  })

  expect of_windows(samples, channels, window) == expected
}

test "a recording that's shorter than the window has no fingerprints" {
  expect of_windows(hum(1, 9), 1, 10) == []
  expect of_windows(hum(1, 10), 1, 10).size == 1
}

test "the faintest click gives a different fingerprint at each place in the window" {
  samples = silence(999) + [Sample(1)] + silence(999)
  expect Set.of(of_windows(samples, 1, 1000)).size == 1000
}
