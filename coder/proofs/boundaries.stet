// Lemmas about one cut, for the proofs in boundaries.stet.

part of boundaries

// The first piece that's taken from a later frame, in terms of the whole recording's fingerprints.
proof fn piece_from(samples: [Sample], channels: ChannelCount, lengths: Lengths, start: Int) {
  require 0 <= start < samples.size / channels

  spec rest = samples[start * channels..]
  spec left = samples.size / channels - start
  spec prints = prints_of(samples, channels, lengths.min_frames)
  claim rest.size / channels == left
  claim if left < lengths.min_frames {
    first_piece(rest, channels, lengths) == left
  } else {
    prints_of(rest, channels, lengths.min_frames) == prints[start..]
      and first_piece(rest, channels, lengths) == first_cut(prints[start..], lengths)
  }

  if left >= lengths.min_frames {
    fingerprint.prints_are_local(samples, channels, lengths.min_frames, start, start + left)
    fingerprint.prints_are_local(rest, channels, lengths.min_frames, 0, left)
  }
}

proof fn lookahead_settles_a_cut(prints: [u32], size: Int, lengths: Lengths) {
  require lengths.max_frames + lengths.min_frames < size <= prints.size
  claim first_cut(prints[..size], lengths) == first_cut(prints, lengths)
}

proof fn lookahead_settles_a_piece(
  samples: [Sample],
  channels: ChannelCount,
  lengths: Lengths,
  size: Int,
) {
  require 0 <= size <= samples.size, size / channels >= lengths.lookahead()
  claim first_piece(samples[..size], channels, lengths) == first_piece(samples, channels, lengths)

  spec frames = size / channels
  fingerprint.prints_are_local(samples, channels, lengths.min_frames, 0, frames)
  fingerprint.prints_are_local(samples[..size], channels, lengths.min_frames, 0, frames)
  spec prints = prints_of(samples, channels, lengths.min_frames)
  lookahead_settles_a_cut(prints, frames - lengths.min_frames + 1, lengths)
}
