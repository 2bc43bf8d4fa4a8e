// A rolling fingerprint of a window of frames: a polynomial hash, which moves on by one frame with
// two multiplications however long the window is.

part proofs/fingerprint

import ./piece { ChannelCount, FrameCount }
import ./rounding { Sample }

// Any two odd numbers with well-mixed bits would do, but changing one moves every boundary.
const frame_base: u64 = 0x9e37_79b9_7f4a_7c15
const channel_base: u64 = 0xd134_2543_de82_ef95

// This is the first pass over the samples, so they come from main memory.
const prefetch_distance = 1024

spec fn hash_of_frame(frame: [Sample]) -> u64 {
  last = frame.last() else return 0
  hash_of_frame(frame[..frame.size - 1]) *% channel_base +% u64.wrap(Int(last))
}

spec fn frame_hashes(samples: [Sample], channels: ChannelCount) -> [u64] {
  opaque

  claim result.size == samples.size / channels

  range_list(0, samples.size / channels)
    .map(at => hash_of_frame(samples[at * channels..(at + 1) * channels]))
}

spec fn hash_of_window(hashes: [u64]) -> u64 {
  last = hashes.last() else return 0
  (hash_of_window(hashes[..hashes.size - 1]) +% last) *% frame_base
}

// Each window's fingerprint, worked out afresh from that window alone.
pub spec fn prints_of(samples: [Sample], channels: ChannelCount, window: FrameCount) -> [u32] {
  opaque

  claim result.size == max(samples.size / channels - window + 1, 0)

  hashes = frame_hashes(samples, channels)
  range_list(0, hashes.size - window + 1)
    .map(at => u32(hash_of_window(hashes[at..at + window]) >> 32))
}

// A stretch of frames has the same fingerprints by itself as it has in a recording.
pub proof fn prints_are_local(
  samples: [Sample],
  channels: ChannelCount,
  window: FrameCount,
  from: Int,
  to: Int,
) {
  require 0 <= from, from + window <= to <= samples.size / channels

  spec stretch = samples[from * channels..to * channels]
  claim prints_of(stretch, channels, window)
    == prints_of(samples, channels, window)[from..to - window + 1]

  frame_hashes_are_local(samples, channels, from, to)
}

// Returns the fingerprint of the window that starts at each frame, for all the windows that fit.
pub fn of_windows(samples: [Sample], channels: ChannelCount, window: FrameCount) -> List<u32> {
  spec all = prints_of(samples, channels, window)

  claim result.size == max(samples.size / channels - window + 1, 0)
  claim result == all
  claim never panics

  var prints = List.filled(max(samples.size / channels - window + 1, 0), u32(0))

  // Each thread has to fill its first window before it can roll, so it gets many windows' worth.
  prints.parallel_chunks(16 * window, (start, edit chunk) => {
    invariant every at in 0..min(start, prints.size) { prints[at] == all[at] }

    fill_chunk(samples, channels, window, start, edit chunk)
  })

  prints
}

fn fill_chunk(
  samples: [Sample],
  channels: ChannelCount,
  window: FrameCount,
  start: Size,
  edit chunk: [u32],
) {
  proved require chunk.size > 0 and start + chunk.size - 1 + window <= samples.size / channels
  claim chunk == prints_of(samples, channels, window)[start..start + chunk.size]
  claim never panics

  proof prints_are_local(samples, channels, window, start, start + chunk.size - 1 + window)
  covered = samples[start * channels..(start + chunk.size - 1 + window) * channels]

  // A literal count lets the loop over a frame's samples be unrolled.
  match channels {
    1 => roll(covered, 1, window, edit chunk)
    2 => roll(covered, 2, window, edit chunk)
    else => roll(covered, channels, window, edit chunk)
  }
}

inline fn roll(samples: [Sample], channels: ChannelCount, window: FrameCount, edit prints: [u32]) {
  spec hashes = frame_hashes(samples, channels)

  require samples.size == (prints.size - 1 + window) * channels
  claim prints == prints_of(samples, channels, window)
  claim never panics

  var hash: u64 = 0, oldest_weight = frame_base
  for at in 0..window - 1 {
    invariant hash == hash_of_window(hashes[..at]) and oldest_weight == weight_after(at + 1)

    hash = (hash +% frame_hash(samples, channels, at)) *% frame_base
    oldest_weight *%= frame_base
  }

  // What the oldest frame contributes to the hash, which the next step takes away.
  var leaving: u64 = 0
  for at in 0..prints.size {
    invariant hash -% leaving == hash_of_window(hashes[at..at + window - 1])
    invariant every done in 0..at { prints[done] == prints_of(samples, channels, window)[done] }

    proof window_rolls(hashes, at, window, hash, leaving)

    samples.prefetch((at + window) * channels + prefetch_distance)
    hash = (hash +% (frame_hash(samples, channels, at + window - 1) -% leaving)) *% frame_base
    prints[at] = u32(hash >> 32)
    leaving = frame_hash(samples, channels, at) *% oldest_weight
  }
}

inline fn frame_hash(samples: [Sample], channels: ChannelCount, frame: Size) -> u64 {
  require (frame + 1) * channels <= samples.size
  claim result == frame_hashes(samples, channels)[frame]

  var hash: u64 = 0
  for channel in 0..channels {
    invariant hash == hash_of_frame(samples[frame * channels..frame * channels + channel])

    hash = hash *% channel_base +% u64.wrap(Int(samples[frame * channels + channel]))
  }

  hash
}
