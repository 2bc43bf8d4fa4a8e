// Works out which pieces an edit keeps and which it needs. It looks at no stored piece.

part of stablesound

// How an edit is cut, and the pieces that its new samples pack to by themselves.
data Plan { stretches: List<Stretch>, new_pieces: Pieces }

// Refuses a bad part, and otherwise works out the edit from the manifests and the new samples.
fn Plan.new(parts: GivenParts, settings: Settings) -> Plan {
  proved require parts.has_its_versions()

  spec given = parts.as_parts()
  claim succeeds == are_allowed(given, settings.channels)
  claim if fails BadPart { index, fault } { is_first_bad(given, index, fault, settings.channels) }

  // So the plan is the same, whichever form the parts came in.
  claim if succeeds {
    result.stretches == joins.divide(spans_of(merged(given), settings), settings.lengths())
      and identical(result.new_pieces, new_pieces_of(merged(given), settings))
  }

  claim if succeeds {
    result.is_whole() and joins.spans_in(result.stretches) == spans_of(merged(given), settings)
  }

  claim if succeeds {
    result.frames() == frames_of(given, settings.channels) and result.fits(settings)
  }

  claim if succeeds {
    every id: PieceId {
      if result.keeps_stored(id) { is_listed(given, id) }
    }
  }

  claim if succeeds {
    every store: Pieces {
      if has_new_samples(store, given, settings) { has_intact(store, result.new_pieces) }
    }
  }

  (spans, new_pieces) = gathered(tidied(parts, settings.channels), settings)
  Plan { stretches: joins.divide(spans, settings.lengths()), new_pieces }
}

// Returns the spans of all the parts, and the pieces that their new samples encode to.
fn gathered(parts: [AnyPart], settings: Settings) -> (List<Span>, Pieces) {
  spec given = as_parts(parts)

  proved require are_allowed(given, settings.channels)
  claim result.0 == spans_of(given, settings)
    and identical(result.1, new_pieces_of(given, settings))
  claim joins.frames_in(result.0) == frames_of(given, settings.channels)
  claim has_new_pieces(result.1, result.0) and are_under_their_hashes(result.1)
  claim every span in result.0 {
    if span.origin.is_stored { is_listed(given, span.origin.id) }
  }

  claim every store: Pieces {
    if has_new_samples(store, given, settings) { has_intact(store, result.1) }
  }

  var spans = List<Span>(), new_pieces = Pieces()
  for index, part in parts {
    invariant every store: Pieces {
      if has_new_samples(store, given, settings) { has_intact(store, new_pieces) }
    }

    invariant spans == spans_of(given[..index], settings)
    invariant identical(new_pieces, new_pieces_of(given[..index], settings))
    invariant joins.frames_in(spans) == frames_of(given[..index], settings.channels)
    invariant has_new_pieces(new_pieces, spans) and are_under_their_hashes(new_pieces)
    invariant every span in spans {
      if span.origin.is_stored { is_listed(given, span.origin.id) }
    }

    match part {
      :range(version, from, to) => spans.append(version.spans_of(from, to))
      :new_samples(samples) => {
        Encoded { manifest, pieces } = encode(samples, settings) catch PartialFrame(_) { never }
        spans.append(joins.spans_of(manifest.entries, 0, manifest.frame_count(), is_stored: false))
        new_pieces = with_more(new_pieces, pieces)
      }
    }
  }

  (spans, new_pieces)
}

fn with_more(take pieces: Pieces, more: Pieces) -> Pieces {
  claim every id: PieceId { result.get(id) == (more.get(id) else pieces.get(id)) }

  var all = pieces
  for id, bytes in more { all[id] = bytes }
  all
}

fn Plan.needed_ids(self) -> Set<PieceId> {
  claim every id: PieceId { result.has(id) == @needs(id) }

  origins = joins.joined_origins(@stretches)
  var ids = Set<PieceId>()
  for origin in origins {
    invariant every done in origins { _rest.has(done) or not done.is_stored or ids.has(done.id) }
    invariant every id in ids {
      any done in origins { done.id == id and done.is_stored }
    }

    if origin.is_stored { ids.add(origin.id) }
  }

  ids
}

// ## A plan, as the claims see it

spec fn has_new_pieces(pieces: Pieces, spans: [Span]) -> Bool {
  every span in spans { span.origin.is_stored or pieces.has(span.origin.id) }
}

// It has the bytes of every piece that isn't stored.
spec fn Plan.is_whole(self) -> Bool {
  are_under_their_hashes(@new_pieces)
    and every stretch in @stretches { has_new_pieces(@new_pieces, stretch.spans()) }
}

spec fn Plan.needs(self, id: PieceId) -> Bool {
  any origin: Origin {
    origin.id == id and origin.is_stored and joins.is_joined(@stretches, origin)
  }
}

spec fn Plan.keeps_stored(self, id: PieceId) -> Bool {
  any stretch in @stretches {
    stretch is :kept(origin) and origin.is_stored and origin.id == id
  }
}

spec fn Plan.frames(self) -> Int { joins.frames_in(joins.spans_in(@stretches)) }

spec fn Plan.fits(self, settings: Settings) -> Bool {
  every stretch in @stretches { stretch.fits(settings.lengths(), @frames()) }
}

spec fn Part.spans(self, settings: Settings) -> [Span] {
  match self {
    :range(version, from, to) => joins.spans_after(version.entries, from, to - from, true)
    :new_samples(_) => joins.spans_after(@entries(settings), 0, @frames(settings.channels), false)
  }
}

spec fn spans_of(parts: [Part], settings: Settings) -> [Span] {
  parts.flat_map(part => part.spans(settings))
}

// The pieces that the parts' new samples encode to, in order.
spec fn new_pieces_of(parts: [Part], settings: Settings) -> Pieces {
  opaque
  part = parts.last() else return Map()
  before = new_pieces_of(parts[..parts.size - 1], settings)
  if part is :new_samples(samples)
      and encode(samples, settings) returns alone
      and with_more(before, alone.pieces) returns all {
    return all
  }

  before
}
