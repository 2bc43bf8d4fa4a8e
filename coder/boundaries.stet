// Chooses where a recording is cut into pieces.
//
// Each frame has the fingerprint of the min_frames frames that start there. A frame is an *anchor*
// if its fingerprint beats every other that's less than min_frames away, and every anchor starts a
// piece. Only the sound near a frame decides whether it's an anchor, so however an edit moves the
// cuts around it, they're back in step at the next anchor. Cutting at the first fingerprint that
// passes some test, as file chunkers do, only makes that likely.
//
// Anchors are about 2 * min_frames apart. Fingerprints tie where the same sound soon recurs, as in
// silence, a test tone or a drum roll, so there may be none there. If a piece reaches max_frames
// without one, it's cut at its best fingerprint. That's at the same phase of a tone each time, so
// the pieces repeat. In a roll it's at the most uneven hit, so cuts that were moved soon meet
// again.

part proofs/boundaries

import ./fingerprint { prints_of }
import ./piece { ChannelCount, FrameCount }
import ./rounding { Sample }

// Unless the maximum is twice the minimum, some stretches couldn't be divided into pieces.
pub data Lengths { min_frames: FrameCount, max_frames: FrameCount }
  where 2 * min_frames <= max_frames

// How many frames from its start can affect where a piece ends.
pub fn Lengths.lookahead(self) -> Size { @max_frames + 2 * @min_frames }

// ## Where the cuts belong

spec fn is_anchor(prints: [u32], at: Int, reach: Int) -> Bool {
  0 < reach <= at <= prints.size - reach
    and every other in at - reach + 1..at + reach { other == at or prints[other] < prints[at] }
}

pub spec fn has_anchor_at(
  samples: [Sample],
  channels: ChannelCount,
  lengths: Lengths,
  frame: Int,
) -> Bool {
  is_anchor(prints_of(samples, channels, lengths.min_frames), frame, lengths.min_frames)
}

spec fn earliest_anchor(prints: [u32], reach: Int, limit: Int) -> Int? {
  opaque

  claim if result is some(at) { at <= limit and is_anchor(prints, at, reach) }
  claim every at in 0..(result else limit + 1) { not is_anchor(prints, at, reach) }

  if limit < 0 { return none }
  if earliest_anchor(prints, reach, limit - 1) is some(at) { return at }
  if is_anchor(prints, limit, reach) { limit } else { none }
}

spec fn first_cut(prints: [u32], lengths: Lengths) -> Int {
  opaque
  spec frames = prints.size + lengths.min_frames - 1

  require prints.size > 0

  claim lengths.min_frames <= result <= lengths.max_frames
  claim result == frames or result + lengths.min_frames <= frames

  // The piece never runs past an anchor, or ends too near one for that to start a piece too.
  claim every at in 0..prints.size {
    if is_anchor(prints, at, lengths.min_frames) {
      at == result or at >= result + lengths.min_frames
    }
  }

  if earliest_anchor(prints, lengths.min_frames, lengths.max_frames) is some(anchor) {
    return anchor
  }

  left = prints.size + lengths.min_frames - 1
  if left <= lengths.max_frames { return left }
  candidates = prints[lengths.min_frames..lengths.max_frames - lengths.min_frames + 1]
  lengths.min_frames + most_uneven_peak(candidates)
}

// How many frames the first piece has.
spec fn first_piece(samples: [Sample], channels: ChannelCount, lengths: Lengths) -> Int {
  opaque
  spec frames = samples.size / channels

  require samples.size / channels > 0

  claim min(lengths.min_frames, frames) <= result <= min(lengths.max_frames, frames)
  claim result == frames or result + lengths.min_frames <= frames
  claim 0 < result * channels <= samples.size

  if samples.size / channels < lengths.min_frames { return samples.size / channels }
  first_cut(prints_of(samples, channels, lengths.min_frames), lengths)
}

// The number of frames in each piece, as `split` returns them.
pub spec fn cuts_of(
  samples: [Sample],
  channels: ChannelCount,
  lengths: Lengths,
  is_end: Bool,
) -> [FrameCount] {
  opaque
  spec frames = samples.size / channels

  decreases samples.size

  claim 0 <= result.sum() <= frames and (not is_end or result.sum() == frames)
  claim every length in result {
    min(lengths.min_frames, frames) <= length <= lengths.max_frames
  }

  if samples.size / channels < if is_end { 1 } else { lengths.lookahead() } { return [] }
  length = first_piece(samples, channels, lengths)
  prove samples[length * channels..].size / channels == samples.size / channels - length
  [FrameCount(length)] + cuts_of(samples[length * channels..], channels, lengths, is_end)
}

// ## Finding them

// Returns the number of frames in each piece. If more of the recording follows, it leaves out the
// pieces that this could still affect, and the next call should start with those.
pub fn split(
  samples: [Sample],
  channels: ChannelCount,
  lengths: Lengths,
  is_end: Bool,
) -> List<FrameCount> {
  spec frames = samples.size / channels

  claim result == cuts_of(samples, channels, lengths, is_end)
  claim if is_end {
    result.sum() == frames
  } else {
    0 <= frames - result.sum() < lengths.lookahead()
  }

  claim every length in result {
    min(lengths.min_frames, frames) <= length <= lengths.max_frames
  }

  claim never panics
  claim terminates

  prints = fingerprint.of_windows(samples, channels, lengths.min_frames)
  needed = if is_end { 1 } else { lengths.lookahead() }
  var pieces = List<FrameCount>(), start: Size = 0, left: Size = samples.size / channels
  while left >= needed {
    invariant start + left == frames and start == pieces.sum()
    invariant pieces + cuts_of(samples[start * channels..], channels, lengths, is_end)
      == cuts_of(samples, channels, lengths, is_end)
    decreases left

    proof piece_from(samples, channels, lengths, start)

    length = if left < lengths.min_frames { left } else { first_length(prints[start..], lengths) }
    pieces.push(length)
    start += length
    left -= length
  }

  prove samples[start * channels..].size / channels == left
  pieces
}

// Returns the length of the piece that starts at the first of these fingerprints.
fn first_length(prints: [u32], lengths: Lengths) -> FrameCount {
  require prints.size > 0
  claim result == first_cut(prints, lengths)

  Lengths { min_frames, max_frames } = lengths
  left = prints.size + min_frames - 1
  if first_anchor(prints, lengths) is some(anchor) { return anchor }
  if left <= max_frames { return left }

  // Stopping this far short of the maximum leaves room for a piece before the next anchor.
  min_frames + most_uneven_peak(prints[min_frames..max_frames - min_frames + 1])
}

// Returns the first anchor that would give a piece an allowed length.
fn first_anchor(prints: [u32], lengths: Lengths) -> Size? {
  claim if result is some(at) {
    at <= lengths.max_frames and is_anchor(prints, at, lengths.min_frames)
  }

  claim every at in 0..(result else lengths.max_frames + 1) {
    not is_anchor(prints, at, lengths.min_frames)
  }

  reach = lengths.min_frames
  var at: Size = reach
  while at <= lengths.max_frames and at + reach <= prints.size {
    invariant at >= reach

    // Each jump only skips frames that have an equal or greater fingerprint within reach.
    invariant every passed in 0..at { not is_anchor(prints, passed, reach) }

    peak = last_peak(prints, at, at + reach)
    if peak > at {
      at = peak
    } else if beats_all(prints[at], prints[at - reach + 1..at]) {
      return at
    } else {
      at += reach
    }
  }

  none
}

// Returns the position of the greatest fingerprint. If that recurs, it's the one whose gap differs
// most from the gap before, and the last of those. Simply taking the last would put the same number
// of hits in each piece of a roll, so cuts that were once out of step would stay so.
simd fn most_uneven_peak(prints: [u32]) -> Size {
  require prints.size > 0
  claim result < prints.size
  claim every print in prints { print <= prints[result] }
  claim never panics

  best = greatest(prints)
  var chosen: Size = 0, most_change = 0, peaks: Size = 0, previous: Size = 0, before: Size = 0
  for at, print in prints {
    invariant if peaks == 0 {
      most_change == 0 and not prints[..at].has(best)
    } else {
      prints[chosen] == best
    }

    if print < best { continue }

    change = if peaks < 2 { 0 } else { ((at - previous) - (previous - before)).abs() }
    if change >= most_change { (chosen, most_change) = (at, change) }
    (before, previous) = (previous, at)
    peaks += 1
  }

  chosen
}

// Returns the position of the greatest fingerprint in from..to, and the last of them if they tie.
simd fn last_peak(prints: [u32], from: Size, to: Size) -> Size {
  require from < to <= prints.size
  claim from <= result < to
  claim every at in from..to { prints[at] <= prints[result] }
  claim every at in result + 1..to { prints[at] < prints[result] }
  claim never panics

  best = greatest(prints[from..to])
  var end = to
  while end - from > 32 and greatest(prints[end - 32..end]) < best { end -= 32 }
  while prints[end - 1] < best { end -= 1 }
  end - 1
}

inline fn greatest(prints: [u32]) -> u32 {
  claim every print in prints { print <= result }
  claim prints.is_empty() or prints.has(result)

  var best: u32 = 0
  for at, print in prints {
    invariant if at == 0 { best == 0 } else { prints[..at].has(best) }

    best = max(best, print)
  }

  best
}

simd fn beats_all(print: u32, others: [u32]) -> Bool {
  claim result == every other in others { other < print }

  others.is_empty() or greatest(others) < print
}

// ## What an edit leaves alone

// The cuts that the start of a recording settles are the whole recording's, whatever follows.
pub proof fn early_cuts_are_final(
  samples: [Sample],
  channels: ChannelCount,
  lengths: Lengths,
  size: Int,
) {
  require 0 <= size <= samples.size
  decreases size

  spec early = cuts_of(samples[..size], channels, lengths, false)
  claim 0 <= early.sum() * channels <= size and size / channels - early.sum() < lengths.lookahead()
  claim cuts_of(samples, channels, lengths, true)
    == early + cuts_of(samples[early.sum() * channels..], channels, lengths, true)

  unfold cuts_of(samples[..size], channels, lengths, false)
  if size / channels >= lengths.lookahead() {
    lookahead_settles_a_piece(samples, channels, lengths, size)
    spec first = first_piece(samples, channels, lengths)
    spec rest = samples[first * channels..]
    early_cuts_are_final(rest, channels, lengths, size - first * channels)
    spec later = cuts_of(rest[..size - first * channels], channels, lengths, false)
    prove early == [first] + later and early.sum() == first + later.sum()
    prove (size - first * channels) / channels == size / channels - first
  }
}

// Every anchor starts a piece, and from there on the cuts are those of that ending alone. This
// returns the cuts before it.
pub spec fn cuts_before(
  samples: [Sample],
  channels: ChannelCount,
  lengths: Lengths,
  anchor: Int,
) -> [FrameCount] {
  opaque

  require has_anchor_at(samples, channels, lengths, anchor)
  decreases samples.size
  claim 0 < anchor * channels < samples.size and result.sum() == anchor
  claim cuts_of(samples, channels, lengths, true)
    == result + cuts_of(samples[anchor * channels..], channels, lengths, true)

  first = first_piece(samples, channels, lengths)
  proof {
    unfold first_piece(samples, channels, lengths)
    unfold cuts_of(samples, channels, lengths, true)
  }

  if first == anchor { return [FrameCount(first)] }

  rest = samples[first * channels..]
  prove anchor >= first + lengths.min_frames
  proof anchors_are_local(samples, channels, lengths, first, anchor - first)
  prove rest[(anchor - first) * channels..] == samples[anchor * channels..]
  [FrameCount(first)] + cuts_before(rest, channels, lengths, anchor - first)
}

// What comes min_frames or more before a frame has no say in whether that's an anchor.
pub proof fn anchors_are_local(
  samples: [Sample],
  channels: ChannelCount,
  lengths: Lengths,
  skipped: Int,
  at: Int,
) {
  require 0 <= skipped <= samples.size / channels, at >= lengths.min_frames
  claim has_anchor_at(samples[skipped * channels..], channels, lengths, at)
    == has_anchor_at(samples, channels, lengths, skipped + at)

  // The later frames have the same fingerprints without the earlier ones.
  if skipped + lengths.min_frames <= samples.size / channels {
    piece_from(samples, channels, lengths, skipped)
  }
}
