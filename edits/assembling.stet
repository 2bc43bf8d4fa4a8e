// Carries out an edit's plan: unpacks the pieces that its joins need, and packs each join again.

part of stablesound

// `stored` has the pieces that the plan needs, and the result has only those that it packs.
fn Plan.carry_out(
  self,
  settings: Settings,
  stored: Pieces,
  supplied: Set<PieceId>,
  max_samples: Size,
) -> Encoded {
  proved require @is_whole() and @fits(settings)

  unpacked = @unpack(stored, settings.channels, min(max_samples, Size.max_items()))
  @assemble(unpacked, settings, supplied)
}

// The samples of each piece that has a frame in a join.
type Unpacked = Map<Origin, List<Sample>>

// Each piece is unpacked once, however many spans it has.
fn Plan.unpack(self, stored: Pieces, channels: ChannelCount, limit: Size) -> Unpacked {
  proved require @is_whole()
  claim if succeeds { @has_samples(result, channels) }
  claim if succeeds {
    every id: PieceId {
      if @needs(id) { is_intact_in(stored, id) }
    }
  }

  claim if succeeds {
    every store: Pieces {
      if has_intact(store, stored) and has_intact(store, @new_pieces) {
        is_unpacked_from(result, store, channels)
      }
    }
  }

  claim if fails :missing_piece(id) { @needs(id) and not stored.has(id) }

  origins = joins.joined_origins(@stretches)
  var origin_frames = 0
  for origin in origins { origin_frames = origin_frames.saturating_add(origin.frames) }
  if max(origin_frames, joins.joined_frames(@stretches)) > limit / channels {
    fail DecodeError.too_long(limit)
  }

  var unpacked = Unpacked()
  for origin in origins {
    invariant every done in origins { _rest.has(done) or unpacked.has(done) }
    invariant every done, samples in unpacked {
      samples.size == channels * done.frames
        and (not done.is_stored or is_intact_in(stored, done.id))
    }

    invariant every store: Pieces {
      if has_intact(store, stored) and has_intact(store, @new_pieces) {
        is_unpacked_from(unpacked, store, channels)
      }
    }

    bytes = if origin.is_stored {
      stored.get(origin.id) else fail DecodeError.missing_piece(origin.id)
    } else {
      @new_pieces[origin.id]
    }

    unpacked[origin] = read_piece(origin.id, origin.frames, channels, bytes)
  }

  unpacked
}

// Lists the kept pieces, and cuts and packs each join.
fn Plan.assemble(self, unpacked: Unpacked, settings: Settings, supplied: Set<PieceId>) -> Encoded {
  proved require @is_whole() and @has_samples(unpacked, settings.channels)
  proved require @fits(settings)
  claim result.has_length(@frames(), settings)
  claim result.is_marked_by(supplied) and are_under_their_hashes(result.pieces)
  claim every entry in result.manifest.entries {
    result.pieces.has(entry.id) or @keeps_stored(entry.id)
  }

  claim @is_heard_in(result.manifest, @stretches.size, unpacked, settings)

  var edited = Encoded { manifest: Manifest { channels: settings.channels } }
  for index, stretch in @stretches {
    invariant edited.manifest.channels == settings.channels
    invariant edited.manifest.exact_frames() == joins.frames_in(joins.spans_in(@stretches[..index]))
    invariant every entry in edited.manifest.entries { settings.allows_length(entry, @frames()) }
    invariant edited.is_marked_by(supplied) and are_under_their_hashes(edited.pieces)
    invariant every entry in edited.manifest.entries {
      edited.pieces.has(entry.id) or @keeps_stored(entry.id)
    }

    invariant @is_heard_in(edited.manifest, index, unpacked, settings)

    spec before = edited.manifest
    match stretch {
      :kept(Origin { id, frames, is_stored }) => {
        edited.manifest.entries.push(Entry { id, frames, is_supplied: supplied.has(id) })
        if not is_stored { edited.pieces[id] = @new_pieces[id] }
      }
      :join(spans) => {
        samples = samples_of(spans, unpacked, settings.channels)
        _ = edited.add(samples, settings.lossless(), supplied, is_end: true)
      }
    }

    proof stretch_is_heard(self, index, before, edited.manifest, unpacked, settings, supplied)
  }

  edited
}

fn samples_of(spans: [Span], unpacked: Unpacked, channels: ChannelCount) -> List<Sample> {
  proved require has_samples(unpacked, spans, channels)
  claim result.size == channels * joins.frames_in(spans)
  claim every store: Pieces {
    if is_unpacked_from(unpacked, store, channels) { result == spans_sound(store, spans, channels) }
  }

  var samples = List<Sample>()
  for span in spans {
    samples.extend(unpacked[span.origin][channels * span.from..channels * span.to])
  }

  samples
}

// ## An edit under way, as the claims see it

spec fn has_samples(unpacked: Unpacked, spans: [Span], channels: Int) -> Bool {
  every span in spans {
    unpacked.get(span.origin) is some(samples) and samples.size == channels * span.origin.frames
  }
}

spec fn Plan.has_samples(self, unpacked: Unpacked, channels: Int) -> Bool {
  every stretch in @stretches {
    if stretch is :join(spans) { has_samples(unpacked, spans, channels) }
  }
}

spec fn is_unpacked_from(unpacked: Unpacked, store: Pieces, channels: ChannelCount) -> Bool {
  every origin, samples in unpacked {
    samples == piece_sound(store, origin.id, origin.frames, channels)
  }
}

// The store has every piece that the plan takes frames from, and what was unpacked is their sound.
spec fn Plan.draws_on(self, store: Pieces, unpacked: Unpacked, settings: Settings) -> Bool {
  is_unpacked_from(unpacked, store, settings.channels)
    and has_origins(store, joins.spans_in(@stretches), settings.channels)
}

// In any such store, the manifest stands for the sound of the plan's first `count` stretches.
spec fn Plan.is_heard_in(
  self,
  manifest: Manifest,
  count: Int,
  unpacked: Unpacked,
  settings: Settings,
) -> Bool {
  require 0 <= count <= @stretches.size

  spans = joins.spans_in(@stretches[..count])
  every store: Pieces {
    if @draws_on(store, unpacked, settings) {
      stands_for(manifest, spans_sound(store, spans, settings.channels), store, settings)
    }
  }
}
