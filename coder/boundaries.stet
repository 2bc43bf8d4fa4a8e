// Chooses where a recording is cut into pieces.
//
// Each frame has the fingerprint of the min_frames frames that start there. A frame is an *anchor*
// if its fingerprint beats every other that's less than min_frames away, and every anchor starts a
// piece. Only the sound near a frame decides whether it's an anchor, so however an edit moves the
// cuts around it, they're back in step at the next anchor. Cutting at the first fingerprint that
// passes some test, as file chunkers do, only makes that likely.
//
// Anchors are about 2 * min_frames apart. Fingerprints tie where the sound repeats exactly, as in
// silence or a test tone, so there are none there. If a piece reaches max_frames without one, it's
// cut at its best fingerprint. That's at the same phase of a tone each time, so the pieces repeat.

import ./fingerprint
import ./piece { ChannelCount, FrameCount }
import ./rounding { Sample }

// Unless the maximum is twice the minimum, some stretches couldn't be divided into pieces.
pub data Lengths { min_frames: FrameCount, max_frames: FrameCount }
  where 2 * min_frames <= max_frames

// How many frames from its start can affect where a piece ends.
pub fn Lengths.lookahead(self) -> Size { @max_frames + 2 * @min_frames }

// Returns the number of frames in each piece. If more of the recording follows, it leaves out the
// pieces that this could still affect, and the next call should start with those.
pub fn split(
  samples: [Sample],
  channels: ChannelCount,
  lengths: Lengths,
  is_end: Bool,
) -> List<FrameCount> {
  spec frames = samples.size / channels

  claim if is_end {
    result.sum() == frames
  } else {
    0 <= frames - result.sum() < lengths.lookahead()
  }

  claim every length in result {
    min(lengths.min_frames, frames) <= length <= lengths.max_frames
  }

  prints = fingerprint.of_windows(samples, channels, lengths.min_frames)
  needed = if is_end { 1 } else { lengths.lookahead() }
  var pieces = List<FrameCount>(), start: Size = 0, left: Size = samples.size / channels
  while left >= needed {
    length = if left < lengths.min_frames { left } else { first_length(prints[start..], lengths) }
    pieces.push(length)
    start += length
    left -= length
  }

  pieces
}

spec fn is_anchor(prints: [u32], at: Int, reach: Int) -> Bool {
  0 < reach <= at <= prints.size - reach
    and every other in at - reach + 1..at + reach { other == at or prints[other] < prints[at] }
}

// Returns the length of the piece that starts at the first of these fingerprints.
fn first_length(prints: [u32], lengths: Lengths) -> FrameCount {
  spec frames = prints.size + lengths.min_frames - 1

  require prints.size > 0
  claim lengths.min_frames <= result <= lengths.max_frames
  claim result == frames or result + lengths.min_frames <= frames

  // The piece never runs past an anchor, or ends too near one for that to start a piece too.
  claim every at in 0..prints.size {
    if is_anchor(prints, at, lengths.min_frames) {
      at == result or at >= result + lengths.min_frames
    }
  }

  Lengths { min_frames, max_frames } = lengths
  left = prints.size + min_frames - 1
  if first_anchor(prints, lengths) is some(anchor) { return anchor }
  if left <= max_frames { return left }

  // Stopping this far short of the maximum leaves room for a piece before the next anchor.
  last_peak(prints, min_frames, max_frames - min_frames + 1)
}

// Returns the first anchor that would give a piece an allowed length.
fn first_anchor(prints: [u32], lengths: Lengths) -> Size? {
  claim if result is some(at) {
    at <= lengths.max_frames and is_anchor(prints, at, lengths.min_frames)
  }

  claim every at in 0..(result else lengths.max_frames + 1) {
    not is_anchor(prints, at, lengths.min_frames)
  }

  reach = lengths.min_frames
  var at: Size = reach
  while at <= lengths.max_frames and at + reach <= prints.size {
    invariant at >= reach

    // Each jump only skips frames that have an equal or greater fingerprint within reach.
    invariant every passed in 0..at { not is_anchor(prints, passed, reach) }

    peak = last_peak(prints, at, at + reach)
    if peak > at {
      at = peak
    } else if beats_all(prints[at], prints[at - reach + 1..at]) {
      return at
    } else {
      at += reach
    }
  }

  none
}

// Returns the position of the greatest fingerprint in from..to, and the last of them if they tie.
simd fn last_peak(prints: [u32], from: Size, to: Size) -> Size {
  require from < to <= prints.size
  claim from <= result < to
  claim every at in from..to { prints[at] <= prints[result] }
  claim every at in result + 1..to { prints[at] < prints[result] }

  best = greatest(prints[from..to])
  var end = to
  while end - from > 32 and greatest(prints[end - 32..end]) < best { end -= 32 }
  while prints[end - 1] < best { end -= 1 }
  end - 1
}

inline fn greatest(prints: [u32]) -> u32 {
  claim every print in prints { print <= result }
  claim prints.is_empty() or prints.has(result)

  var best: u32 = 0
  for at, print in prints {
    invariant if at == 0 { best == 0 } else { prints[..at].has(best) }

    best = max(best, print)
  }

  best
}

simd fn beats_all(print: u32, others: [u32]) -> Bool {
  claim result == every other in others { other < print }

  others.is_empty() or greatest(others) < print
}
