// Encodes a recording a batch at a time, as its samples arrive.

part of stablesound

// Encodes a recording that arrives in chunks, or is too long to hold. It gives the same result as
// `encode`, however the samples are divided, and keeps only one batch of them.
pub unique type Encoder {
  settings: Settings,
  supplied: Set<PieceId>,
  batch_size: Size,
  waiting: List<Sample> = [],
  encoded: Encoded,

  // All the samples that it has been given, and the pieces that take_pieces has returned.
  pushed: ProofOnly<List<Sample>> = proof_only([]),
  taken: ProofOnly<List<Pieces>> = proof_only([]),
}
  claim @settings.allows_batch(@batch_size) and @waiting.size <= @batch_size
  claim is_in_step(@encoded, @waiting, @pushed, @settings, @supplied)
  claim @encoded.has_pieces_besides(@taken) and are_under_their_hashes(@encoded.pieces)

spec fn Settings.whole_frames_of(self, samples: [Sample]) -> [Sample] {
  samples[..samples.size - samples.size % @channels]
}

spec data Recording { samples: [Sample] }

// However the recording goes on from its last whole frame, the entries so far are its first, and
// the waiting samples are next.
spec fn is_in_step(
  encoded: Encoded,
  waiting: [Sample],
  pushed: [Sample],
  settings: Settings,
  supplied: Set<PieceId>,
) -> Bool {
  opaque

  claim if result {
    encoded.manifest.channels == settings.channels
      and encoded.covered() + waiting.size == pushed.size
  }

  done = pushed.size - waiting.size
  encoded.manifest.channels == settings.channels
    and 0 <= done == encoded.covered()
    and waiting == pushed[done..]
    and every whole: Recording {
      if settings.whole_frames_of(pushed).is_prefix_of(whole.samples) {
        settings.entries_of(whole.samples, supplied)
          == encoded.manifest.entries + settings.entries_of(whole.samples[done..], supplied)
      }
    }
}

// Each entry's piece is here, or among those that were taken.
spec fn Encoded.has_pieces_besides(self, taken: [Pieces]) -> Bool {
  every entry in @manifest.entries {
    @pieces.has(entry.id) or any pieces in taken { pieces.has(entry.id) }
  }
}

pub fn Encoder.new(settings: Settings, take supplied: Set<PieceId> = Set()) -> Encoder {
  claim result.settings == settings and identical(result.supplied, supplied)
  claim result.pushed == [] and result.taken.size == 0
  claim never panics

  encoded = Encoded { manifest: Manifest { channels: settings.channels } }
  Encoder { settings, supplied, batch_size: settings.batch_size(batch_samples), encoded }
}

// Adds the next samples, which needn't end on a whole frame.
pub fn Encoder.push(edit self, samples: [Sample]) {
  claim @pushed == old @pushed + samples and identical(@taken, old @taken)
  claim @settings == old @settings and identical(@supplied, old @supplied)
  claim never panics
  claim terminates

  var rest = samples
  while @waiting.size + rest.size > @batch_size {
    decreases @waiting.size + rest.size

    room = @batch_size - @waiting.size
    @hold(rest[..room])
    rest = rest[room..]
    @pack_batch()
  }

  @hold(rest)
}

fn Encoder.hold(edit self, samples: [Sample]) {
  proved require @waiting.size + samples.size <= @batch_size
  claim @pushed == old @pushed + samples and @waiting == old @waiting + samples

  @waiting.extend(samples)
  @pushed = proof_only(@pushed + samples)
}

fn Encoder.pack_batch(edit self) {
  proved require @waiting.size == @batch_size
  claim @waiting.size < @batch_size
  claim never panics
  claim terminates

  used = @encoded.add(@waiting, @settings, @supplied, is_end: false)
  proof packing_keeps_step(old @encoded, @encoded, @waiting, @pushed, @settings, @supplied, used)
  @waiting.remove_range(0, used)
}

// Hands over the pieces that are packed so far, so that they can be stored or sent. `finish` then
// leaves them out, unless they recur.
pub fn Encoder.take_pieces(edit self) -> Pieces {
  claim are_under_their_hashes(result) and identical(@taken, old @taken + [result])
  claim @pushed == old @pushed
    and @settings == old @settings
    and identical(@supplied, old @supplied)
  claim never panics

  pieces = replace(edit @encoded.pieces, Map())
  @taken = proof_only(@taken + [pieces])
  pieces
}

// An Encoder's input stopped partway through a frame. whole_frames is what `finish` would have
// returned without the extra samples.
pub data CutOff { extra_samples: Size, whole_frames: Encoded }

CutOff is Shown {
  fn text(self) -> Text { "{PartialFrame { extra_samples: @extra_samples }}" }
}

// The manifest is the one that `encode` gives for all the whole frames that were pushed, and each
// of its pieces is either here or was taken.
spec fn Encoder.is_all_kept_in(self, kept: Encoded) -> Bool {
  whole = @settings.whole_frames_of(@pushed)
  kept.manifest.channels == @settings.channels
    and kept.manifest.entries == @settings.entries_of(whole, @supplied)
    and kept.covered() == whole.size
    and kept.has_pieces_besides(@taken)
    and are_under_their_hashes(kept.pieces)
}

// Returns the whole manifest, and the pieces that haven't been taken. If the last frame is
// incomplete, it fails, and the failure has those for all the frames before it.
pub fn Encoder.finish(take self) -> Encoded fails CutOff {
  claim fails == (@pushed.size % @settings.channels != 0)

  claim if succeeds { @is_all_kept_in(result) }
  claim if fails CutOff { extra_samples, whole_frames } {
    extra_samples == @pushed.size % @settings.channels and @is_all_kept_in(whole_frames)
  }

  claim never panics
  claim terminates

  proof rest_is_waiting(@encoded, @waiting, @pushed, @settings, @supplied)
  extra_samples = @waiting.size % @settings.channels
  var encoded = take @encoded
  _ = encoded.add(@waiting[..@waiting.size - extra_samples], @settings, @supplied, is_end: true)
  if extra_samples > 0 { fail CutOff { extra_samples, whole_frames: encoded } }

  encoded
}
