// A rolling fingerprint of a window of frames: a polynomial hash, which moves on by one frame with
// two multiplications however long the window is.

import ./piece { ChannelCount, FrameCount }
import ./rounding { Sample }

// Any two odd numbers with well-mixed bits would do, but changing one moves every boundary.
const frame_base: u64 = 0x9e37_79b9_7f4a_7c15
const channel_base: u64 = 0xd134_2543_de82_ef95

// This is the first pass over the samples, so they come from main memory.
const prefetch_distance = 1024

// Returns the fingerprint of the window that starts at each frame, for all the windows that fit.
pub fn of_windows(samples: [Sample], channels: ChannelCount, window: FrameCount) -> List<u32> {
  claim result.size == max(samples.size / channels - window + 1, 0)

  var prints = List.filled(max(samples.size / channels - window + 1, 0), u32(0))

  // Each thread has to fill its first window before it can roll, so it gets many windows' worth.
  prints.parallel_chunks(16 * window, (start, edit chunk) => {
    covered = samples[start * channels..(start + chunk.size - 1 + window) * channels]

    // A literal count lets the loop over a frame's samples be unrolled.
    match channels {
      1 => roll(covered, 1, window, edit chunk)
      2 => roll(covered, 2, window, edit chunk)
      else => roll(covered, channels, window, edit chunk)
    }
  })

  prints
}

inline fn roll(samples: [Sample], channels: ChannelCount, window: FrameCount, edit prints: [u32]) {
  require samples.size == (prints.size - 1 + window) * channels

  var hash: u64 = 0, oldest_weight = frame_base
  for at in 0..window - 1 {
    hash = (hash +% frame_hash(samples, channels, at)) *% frame_base
    oldest_weight *%= frame_base
  }

  // What the oldest frame contributes to the hash, which the next step takes away.
  var leaving: u64 = 0
  for at in 0..prints.size {
    samples.prefetch((at + window) * channels + prefetch_distance)
    hash = (hash +% (frame_hash(samples, channels, at + window - 1) -% leaving)) *% frame_base
    prints[at] = u32(hash >> 32)
    leaving = frame_hash(samples, channels, at) *% oldest_weight
  }
}

inline fn frame_hash(samples: [Sample], channels: ChannelCount, frame: Size) -> u64 {
  require (frame + 1) * channels <= samples.size

  var hash: u64 = 0
  for channel in 0..channels {
    hash = hash *% channel_base +% u64.wrap(Int(samples[frame * channels + channel]))
  }

  hash
}
