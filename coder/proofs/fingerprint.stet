// Why rolling gives the same fingerprints as hashing each window afresh.

part of fingerprint

proof fn frame_hashes_are_local(samples: [Sample], channels: ChannelCount, from: Int, to: Int) {
  require 0 <= from <= to <= samples.size / channels

  spec stretch = samples[from * channels..to * channels]
  claim frame_hashes(stretch, channels) == frame_hashes(samples, channels)[from..to]
}

// What the first of this many frames is multiplied by.
spec fn weight_after(frames: Int) -> u64 {
  if frames <= 0 { 1 } else { weight_after(frames - 1) *% frame_base }
}

proof fn step_distributes(rest: u64, first: u64, weight: u64, last: u64) {
  claim (rest +% first *% weight +% last) *% frame_base
    == (rest +% last) *% frame_base +% first *% (weight *% frame_base)
}

proof fn first_frame_splits_off(hashes: [u64]) {
  require hashes.size > 0
  decreases hashes.size
  claim hash_of_window(hashes)
    == hash_of_window(hashes[1..]) +% hashes[0] *% weight_after(hashes.size)

  if hashes.size > 1 {
    spec earlier = hashes[..hashes.size - 1]
    first_frame_splits_off(earlier)
    step_distributes(
      hash_of_window(earlier[1..]),
      hashes[0],
      weight_after(earlier.size),
      hashes[hashes.size - 1],
    )
  }
}

proof fn window_rolls(hashes: [u64], at: Int, window: Int, hash: u64, leaving: u64) {
  require 0 <= at, 1 <= window, at + window <= hashes.size
  require hash -% leaving == hash_of_window(hashes[at..at + window - 1])

  spec next = (hash +% (hashes[at + window - 1] -% leaving)) *% frame_base
  claim next == hash_of_window(hashes[at..at + window])
  claim next -% hashes[at] *% weight_after(window) == hash_of_window(hashes[at + 1..at + window])

  spec inside = hashes[at..at + window]
  first_frame_splits_off(inside)
}
