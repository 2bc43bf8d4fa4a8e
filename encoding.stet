// Cuts a whole recording into pieces, and packs them.

part of stablesound

// The number of samples isn't a multiple of the number of channels.
pub data PartialFrame { extra_samples: Size }

PartialFrame is Shown {
  fn text(self) -> Text {
    "the last frame has only {@extra_samples.with_noun("sample", "samples")}"
  }
}

fn Settings.check_whole_frames(self, samples: [Sample]) {
  extra_samples = samples.size % @channels
  if extra_samples > 0 { fail PartialFrame { extra_samples } }
}

// About this many samples are cut and packed at a time. It has no effect on the result.
const batch_samples = 1 << 21

spec fn Settings.allows_batch(self, size: Int) -> Bool {
  size % @channels == 0 and size >= @channels * @lengths().lookahead()
}

fn Settings.batch_size(self, wanted: Size) -> Size {
  claim @allows_batch(result) and result <= max(wanted, 1 << 42)

  @channels * max(wanted / @channels, 2 * @lengths().lookahead())
}

// Encodes a whole recording. `supplied` has the pieces of any earlier versions, as from
// Manifest.ids. It only affects which entries are marked as supplied.
pub fn encode(samples: [Sample], settings: Settings, supplied: Set<PieceId> = Set()) -> Encoded
    fails PartialFrame {
  claim fails == (samples.size % settings.channels != 0)
  claim if succeeds {
    result.is_well_formed(settings, supplied) and result.covered() == samples.size
  }

  claim if succeeds {
    result.manifest.entries == settings.entries_of(samples, supplied)
      and are_under_their_hashes(result.pieces)
  }

  claim never panics
  claim terminates

  encode_in_batches(samples, settings, supplied, settings.batch_size(batch_samples))
}

fn encode_in_batches(
  samples: [Sample],
  settings: Settings,
  supplied: Set<PieceId>,
  batch_size: Size,
) -> Encoded {
  require batch_size % settings.channels == 0
  require batch_size >= settings.channels * settings.lengths().lookahead()
  claim fails == (samples.size % settings.channels != 0)
  claim if succeeds {
    result.is_well_formed(settings, supplied) and result.covered() == samples.size
  }

  claim if succeeds {
    result.manifest.entries == settings.entries_of(samples, supplied)
      and are_under_their_hashes(result.pieces)
  }

  claim never panics
  claim terminates

  settings.check_whole_frames(samples)

  var encoded = Encoded { manifest: Manifest { channels: settings.channels } }, done: Size = 0
  while samples.size - done > batch_size {
    // Each entry so far has its piece, and the right mark.
    invariant encoded.is_well_formed(settings, supplied) and are_under_their_hashes(encoded.pieces)

    // Its entries are the first of the whole recording's, and the rest come from the samples left.
    invariant settings.entries_of(samples, supplied)
      == encoded.manifest.entries + settings.entries_of(samples[done..], supplied)
    decreases samples.size - done

    proof early_entries_are_final(settings, samples[done..], batch_size, supplied)
    done += encoded.add(samples[done..done + batch_size], settings, supplied, is_end: false)
  }

  _ = encoded.add(samples[done..], settings, supplied, is_end: true)
  encoded
}

// Adds the pieces that these samples settle, and returns how many samples went into them.
fn Encoded.add(
  edit self,
  samples: [Sample],
  settings: Settings,
  supplied: Set<PieceId>,
  is_end: Bool,
) -> Size {
  spec cuts = settings.cuts_of(samples, is_end)

  require samples.size % settings.channels == 0, @manifest.channels == settings.channels
  claim @manifest.channels == settings.channels and @covered() == (old self).covered() + result
  claim @manifest.entries == old @manifest.entries + settings.entries_for(samples, cuts, supplied)
  claim if (old self).is_well_formed(settings, supplied) { @is_well_formed(settings, supplied) }
  claim if are_under_their_hashes(old @pieces) { are_under_their_hashes(@pieces) }
  claim every id: PieceId {
    if (old @pieces).has(id) { @pieces.has(id) }
  }

  claim every entry in settings.entries_for(samples, cuts, supplied) { @pieces.has(entry.id) }
  claim result == settings.channels * cuts.sum()
  claim result <= samples.size and result % settings.channels == 0
  claim if is_end {
    result == samples.size
  } else {
    samples.size - result < settings.channels * settings.lengths().lookahead()
  }

  claim never panics
  claim terminates

  lengths = boundaries.split(samples, settings.channels, settings.lengths(), is_end)
  prove settings.channels * lengths.sum() <= samples.size
  bounds = bounds_of(lengths, settings.channels)
  packed = parallel.filled_by(lengths.size, index => {
    settings.pack(samples[bounds[index]..bounds[index + 1]])
  })

  spec added = settings.entries_for(samples, lengths, supplied)
  prove every index in 0..lengths.size {
    packed[index].0 == added[index].id == id_of(packed[index].1)
  } by {
    unfold settings.piece_samples(samples, lengths, index)
  }

  for index, (id, bytes) in take packed {
    invariant @manifest.channels == settings.channels
    invariant @manifest.entries == old @manifest.entries + added[..index]
    invariant @manifest.exact_frames() == (old @manifest).exact_frames() + lengths[..index].sum()
    invariant if are_under_their_hashes(old @pieces) { are_under_their_hashes(@pieces) }
    invariant every earlier: PieceId {
      if (old @pieces).has(earlier) { @pieces.has(earlier) }
    }

    invariant every done in 0..index { @pieces.has(added[done].id) }

    @manifest.entries.push(Entry { id, frames: lengths[index], is_supplied: supplied.has(id) })
    @pieces[id] = bytes
  }

  bounds[lengths.size]
}

fn Settings.pack(self, samples: [Sample]) -> (PieceId, List<u8>) {
  claim result.1 == @packed(samples) and result.0 == id_of(result.1)

  bytes = piece.pack(samples, @channels, @max_error, @min_levels)
  proof unfold @packed(samples)
  (PieceId.of_bytes(bytes), bytes)
}

// Returns the sample at which each piece starts, and then where the last one ends.
fn bounds_of(lengths: [FrameCount], channels: ChannelCount) -> List<Int> {
  proved require channels * lengths.sum() <= Size.max_items()
  claim result.size == lengths.size + 1
  claim every index in 0..result.size { result[index] == channels * lengths[..index].sum() }
  claim every index in 0..lengths.size {
    result[index + 1] == result[index] + channels * lengths[index]
  }

  claim every later in 0..result.size {
    every index in 0..later + 1 { 0 <= result[index] <= result[later] }
  }

  claim never panics

  var bounds: List<Int> = [0], end = 0
  for at, length in lengths {
    invariant bounds.size == at + 1 and end == channels * lengths[..at].sum()

    end += length * channels
    bounds.push(end)
  }

  bounds
}

// ## What a recording encodes to, as the claims see it

spec fn Settings.cuts_of(self, samples: [Sample], is_end: Bool) -> [FrameCount] {
  boundaries.cuts_of(samples, @channels, @lengths(), is_end)
}

// The samples of one piece.
spec fn Settings.piece_samples(
  self,
  samples: [Sample],
  cuts: [FrameCount],
  index: Int,
) -> [Sample] {
  opaque
  if not 0 <= index < cuts.size { return [] }
  (from, to) = (@channels * cuts[..index].sum(), @channels * cuts[..index + 1].sum())
  if 0 <= from <= to <= samples.size { samples[from..to] } else { [] }
}

spec fn Settings.is_one_piece(self, samples: [Sample]) -> Bool {
  samples.size % @channels == 0 and @channels <= samples.size <= @channels * piece.max_frames
}

spec fn Settings.source_of(self, samples: [Sample]) -> Source {
  require @is_one_piece(samples)

  Source.of(samples, @channels, @max_error, @min_levels)
}

// A piece's bytes depend on its own samples and the settings, and on nothing else.
spec fn Settings.packed(self, samples: [Sample]) -> [u8] {
  opaque
  if @is_one_piece(samples) { @source_of(samples).bytes() } else { [] }
}

spec fn Settings.entries_for(
  self,
  samples: [Sample],
  cuts: [FrameCount],
  supplied: Set<PieceId>,
) -> [Entry] {
  opaque

  claim result.size == cuts.size
  claim every index, entry in result {
    entry.id == id_of(@packed(@piece_samples(samples, cuts, index)))
      and entry.frames == cuts[index]
      and entry.is_supplied == supplied.has(entry.id)
  }

  range_list(0, cuts.size).map(index => {
    id = id_of(@packed(@piece_samples(samples, cuts, index)))
    Entry { id, frames: cuts[index], is_supplied: supplied.has(id) }
  })
}

// The entries of a whole recording's manifest.
spec fn Settings.entries_of(self, samples: [Sample], supplied: Set<PieceId>) -> [Entry] {
  @entries_for(samples, @cuts_of(samples, true), supplied)
}
