// Lemmas about one cut, for the proofs in boundaries.stet.

part of boundaries

// The first piece that's taken from a later frame, in terms of the whole recording's fingerprints.
proof fn piece_from(samples: [Sample], channels: ChannelCount, lengths: Lengths, start: Int) {
  require 0 <= start < samples.size / channels

  spec rest = samples[start * channels..]
  spec left = samples.size / channels - start
  spec prints = prints_of(samples, channels, lengths.min_frames)
  claim rest.size / channels == left
  claim if left < lengths.min_frames {
    first_piece(rest, channels, lengths) == left
  } else {
    prints_of(rest, channels, lengths.min_frames) == prints[start..]
      and first_piece(rest, channels, lengths) == first_cut(prints[start..], lengths)
  }

  prove rest.size / channels == left
  unfold first_piece(rest, channels, lengths)
  if left >= lengths.min_frames {
    fingerprint.prints_are_local(samples, channels, lengths.min_frames, start, start + left)
    fingerprint.prints_are_local(rest, channels, lengths.min_frames, 0, left)
    prove rest[0..left * channels] == samples[start * channels..(start + left) * channels]
  }
}

proof fn lookahead_settles_a_cut(prints: [u32], size: Int, lengths: Lengths) {
  require lengths.max_frames + lengths.min_frames < size <= prints.size
  claim first_cut(prints[..size], lengths) == first_cut(prints, lengths)

  prove every at in 0..lengths.max_frames + 1 {
    is_anchor(prints[..size], at, lengths.min_frames) == is_anchor(prints, at, lengths.min_frames)
  }

  unfold first_cut(prints[..size], lengths)
  unfold first_cut(prints, lengths)
  prove earliest_anchor(prints[..size], lengths.min_frames, lengths.max_frames)
    == earliest_anchor(prints, lengths.min_frames, lengths.max_frames)
  spec to = lengths.max_frames - lengths.min_frames + 1
  prove peak_in(prints[..size], lengths.min_frames, to) == peak_in(prints, lengths.min_frames, to)
}

proof fn lookahead_settles_a_piece(
  samples: [Sample],
  channels: ChannelCount,
  lengths: Lengths,
  size: Int,
) {
  require 0 <= size <= samples.size, size / channels >= lengths.lookahead()
  claim first_piece(samples[..size], channels, lengths) == first_piece(samples, channels, lengths)

  spec frames = size / channels
  prove frames <= samples.size / channels
  fingerprint.prints_are_local(samples, channels, lengths.min_frames, 0, frames)
  fingerprint.prints_are_local(samples[..size], channels, lengths.min_frames, 0, frames)
  prove samples[..size][0..frames * channels] == samples[0..frames * channels]
  spec prints = prints_of(samples, channels, lengths.min_frames)
  prove prints_of(samples[..size], channels, lengths.min_frames)
    == prints[..frames - lengths.min_frames + 1]
  lookahead_settles_a_cut(prints, frames - lengths.min_frames + 1, lengths)
  unfold first_piece(samples[..size], channels, lengths)
  unfold first_piece(samples, channels, lengths)
}

proof fn anchor_moves_with_its_sound(prints: [u32], skipped: Int, at: Int, reach: Int) {
  require 0 <= skipped <= prints.size, at >= reach
  claim is_anchor(prints[skipped..], at, reach) == is_anchor(prints, skipped + at, reach)

  if is_anchor(prints[skipped..], at, reach) {
    prove every other in skipped + at - reach + 1..skipped + at + reach {
      other == skipped + at or prints[other] < prints[skipped + at]
    } by {
      prove prints[other] == prints[skipped..][other - skipped]
    }
  }
}
