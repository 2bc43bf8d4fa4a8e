// Trims and splices packed recordings, without their originals.

part of stablesound

// ## Parts

// One part of an edit. It borrows its manifest or its samples, so many parts can share a version.
pub type Part =
  // A version's frames, from the first number up to but not including the second.
  | range(read Manifest, Int, Int)
  // These count as a whole version, encoded by themselves.
  | new_samples([Sample])

// The first part that's refused, and why.
pub data BadPart { index: Size, fault: PartFault }

pub type PartFault =
  | backwards
  // It holds the number of frames that the version has.
  | out_of_bounds(Int)
  // It holds the number of channels that the version has.
  | other_channels(ChannelCount)
  | partial_frame(PartialFrame)

BadPart is Shown {
  fn text(self) -> Text {
    reason = match @fault {
      :backwards => "the range ends before it starts"
      :out_of_bounds(frames) =>
        "the range isn't within its version's {frames.with_noun("frame", "frames")}"
      :other_channels(channels) =>
        "its version has {channels.with_noun("channel", "channels")}, unlike the settings"
      :partial_frame(partial) => "{partial}"
    }

    "part {@index} is refused: {reason}"
  }
}

spec fn Part.frames(self, channels: ChannelCount) -> Int {
  match self {
    :range(_, from, to) => to - from
    :new_samples(samples) => samples.size / channels
  }
}

spec fn frames_of(parts: [Part], channels: ChannelCount) -> Int {
  parts.sum(part => part.frames(channels))
}

spec fn Part.is_allowed(self, channels: ChannelCount) -> Bool {
  match self {
    :range(version, from, to) =>
      0 <= from <= to <= version.exact_frames() and version.channels == channels
    :new_samples(samples) => samples.size % channels == 0
  }
}

spec fn are_allowed(parts: [Part], channels: ChannelCount) -> Bool {
  every part in parts { part.is_allowed(channels) }
}

// Whether one of the ranges' versions has this piece.
spec fn is_listed(parts: [Part], id: PieceId) -> Bool {
  any part in parts {
    part is :range(version, _, _) and any entry in version.entries { entry.id == id }
  }
}

spec fn is_first_bad(parts: [Part], index: Size, channels: ChannelCount) -> Bool {
  index < parts.size
    and are_allowed(parts[..index], channels)
    and not parts[index].is_allowed(channels)
}

fn Part.fault(self, channels: ChannelCount) -> PartFault? {
  claim (result is none) == @is_allowed(channels)

  match self {
    :range(version, from, to) => range_fault(version, version.frame_count(), from, to, channels)
    :new_samples(samples) if samples.size % channels != 0 =>
      :partial_frame(PartialFrame { extra_samples: samples.size % channels })
    else => none
  }
}

fn range_fault(
  version: Manifest,
  frame_count: Int,
  from: Int,
  to: Int,
  channels: ChannelCount,
) -> PartFault? {
  if from > to { return :backwards }
  if from < 0 or to > frame_count { return :out_of_bounds(frame_count) }
  if version.channels != channels { return :other_channels(version.channels) }
  none
}

fn Part.is_empty(self) -> Bool {
  match self {
    :range(_, from, to) => from == to
    :new_samples(samples) => samples.is_empty()
  }
}

// What `tidied` returns.
spec fn merged(parts: [Part]) -> [Part] {
  opaque

  claim every part in result { part is :range(_, _, _) or parts.has(part) }

  part = parts.last() else return []
  before = merged(parts[..parts.size - 1])
  if part.is_empty() { return before }

  if part is :range(version, from, to)
      and before.last() is some(:range(earlier, start, end))
      and end == from
      and is_same_version(earlier, version) {
    return before[..before.size - 1] + [Part.range(version, start, to)]
  }

  before + [part]
}

// Refuses a bad part, leaves out the empty ones, and merges each range with one that it continues.
fn tidied(parts: [Part], channels: ChannelCount) -> List<Part> {
  claim succeeds == are_allowed(parts, channels)
  claim if fails BadPart { index, fault } {
    is_first_bad(parts, index, channels) and parts[index].fault(channels) == fault
  }

  claim if succeeds { result == merged(parts) and are_allowed(result, channels) }
  claim if succeeds { frames_of(result, channels) == frames_of(parts, channels) }
  claim if succeeds {
    every id: PieceId {
      if is_listed(result, id) { is_listed(parts, id) }
    }
  }

  var tidy = List<Part>()
  for index, part in parts {
    invariant frames_of(tidy, channels) == frames_of(parts[..index], channels)

    if part.fault(channels) is some(fault) { fail BadPart { index, fault } }
    if part.is_empty() { continue }

    if part is :range(version, from, to)
        and tidy.last() is some(:range(earlier, start, end))
        and end == from
        and is_same_version(earlier, version) {
      tidy[tidy.size - 1] = :range(version, start, to)
    } else {
      tidy.push(part)
    }
  }

  tidy
}

// ## Planning

// How an edit is cut, and the pieces that its new samples pack to by themselves.
data Plan { stretches: List<Stretch>, new_pieces: Pieces }

spec fn has_new_pieces(pieces: Pieces, spans: [Span]) -> Bool {
  every span in spans { span.origin.is_stored or pieces.has(span.origin.id) }
}

// It has the bytes of every piece that isn't stored.
spec fn Plan.is_whole(self) -> Bool {
  are_under_their_hashes(@new_pieces)
    and every stretch in @stretches { has_new_pieces(@new_pieces, stretch.spans()) }
}

spec fn Plan.needs(self, id: PieceId) -> Bool {
  any origin: Origin {
    origin.id == id and origin.is_stored and joins.is_joined(@stretches, origin)
  }
}

spec fn Plan.keeps_stored(self, id: PieceId) -> Bool {
  any stretch in @stretches {
    stretch is :kept(origin) and origin.is_stored and origin.id == id
  }
}

spec fn Plan.frames(self) -> Int { joins.frames_in(joins.spans_in(@stretches)) }

spec fn Plan.fits(self, settings: Settings) -> Bool {
  every stretch in @stretches { stretch.fits(settings.lengths(), @frames()) }
}

spec fn Part.spans(self, settings: Settings) -> [Span] {
  match self {
    :range(version, from, to) => joins.spans_after(version.entries, from, to - from, true)
    :new_samples(_) => joins.spans_after(@entries(settings), 0, @frames(settings.channels), false)
  }
}

spec fn spans_of(parts: [Part], settings: Settings) -> [Span] {
  parts.flat_map(part => part.spans(settings))
}

fn plan_edit(parts: [Part], settings: Settings) -> Plan {
  claim succeeds == are_allowed(parts, settings.channels)
  claim if fails BadPart { index, .. } { is_first_bad(parts, index, settings.channels) }
  claim if succeeds {
    result.is_whole() and joins.spans_in(result.stretches) == spans_of(merged(parts), settings)
  }

  claim if succeeds {
    result.frames() == frames_of(parts, settings.channels) and result.fits(settings)
  }

  claim if succeeds {
    every stretch in result.stretches {
      if stretch is :kept(origin) and origin.is_stored { is_listed(parts, origin.id) }
    }
  }

  claim if succeeds {
    every store: Pieces {
      if has_new_samples(store, parts, settings) { has_intact(store, result.new_pieces) }
    }
  }

  tidy = tidied(parts, settings.channels)
  plan_tidy(tidy, stored_spans_of(tidy), settings)
}

fn stored_spans_of(parts: [Part]) -> List<List<Span>> {
  proved require every part in parts {
    if part is :range(version, from, to) { 0 <= from <= to <= version.exact_frames() }
  }

  claim result.size == parts.size
  claim every index, part in parts { result[index] == part.stored_spans() }

  parts.map(part => part.stored_spans())
}

// New samples have no spans until they've been encoded.
fn Part.stored_spans(self) -> List<Span> {
  proved require if self is :range(version, from, to) { 0 <= from <= to <= version.exact_frames() }
  claim if self is :range(version, from, to) {
    result == joins.spans_after(version.entries, from, to - from, true)
      and joins.frames_in(result) == to - from
      and every span in result {
        span.origin.is_stored and version.entries.any(entry => entry.id == span.origin.id)
      }
  } else {
    result == []
  }

  :range(version, from, to) = self else return []
  joins.spans_of(version.entries, from, to, is_stored: true)
}

// Plans an edit whose parts have been tidied, given each one's stored spans.
fn plan_tidy(tidy: [Part], stored_spans: [List<Span>], settings: Settings) -> Plan {
  proved require are_allowed(tidy, settings.channels)
  proved require stored_spans.size == tidy.size
    and every index, part in tidy { stored_spans[index] == part.stored_spans() }

  claim result.is_whole() and joins.spans_in(result.stretches) == spans_of(tidy, settings)
  claim result.frames() == frames_of(tidy, settings.channels) and result.fits(settings)
  claim every id: PieceId {
    if result.keeps_stored(id) { is_listed(tidy, id) }
  }

  claim every store: Pieces {
    if has_new_samples(store, tidy, settings) { has_intact(store, result.new_pieces) }
  }

  var spans = List<Span>(), new_pieces = Pieces()
  for index, part in tidy {
    invariant every store: Pieces {
      if has_new_samples(store, tidy, settings) { has_intact(store, new_pieces) }
    }

    invariant spans == spans_of(tidy[..index], settings)
    invariant joins.frames_in(spans) == frames_of(tidy[..index], settings.channels)
    invariant has_new_pieces(new_pieces, spans) and are_under_their_hashes(new_pieces)
    invariant every span in spans {
      if span.origin.is_stored { is_listed(tidy, span.origin.id) }
    }

    match part {
      :range(_, _, _) => spans.extend(stored_spans[index])
      :new_samples(samples) => {
        Encoded { manifest, pieces } = encode(samples, settings) catch PartialFrame(_) { never }
        spans.append(joins.spans_of(manifest.entries, 0, manifest.frame_count(), is_stored: false))
        add_all(edit new_pieces, pieces)
      }
    }
  }

  Plan { stretches: joins.divide(spans, settings.lengths()), new_pieces }
}

fn add_all(edit pieces: Pieces, more: Pieces) {
  claim every id: PieceId { pieces.get(id) == (more.get(id) else (old pieces).get(id)) }

  for id, bytes in more { pieces[id] = bytes }
}

// Returns the stored pieces that `splice` needs for this edit, which are those with a frame in a
// join.
pub fn needed_ids(parts: [Part], settings: Settings) -> Set<PieceId> fails BadPart {
  claim succeeds == are_allowed(parts, settings.channels)
  claim if fails BadPart { index, .. } { is_first_bad(parts, index, settings.channels) }
  claim if succeeds {
    every id: PieceId { result.has(id) == plan_edit(parts, settings).needs(id) }
  }

  claim never panics
  claim terminates

  plan_edit(parts, settings).needed_ids()
}

fn Plan.needed_ids(self) -> Set<PieceId> {
  claim every id: PieceId { result.has(id) == @needs(id) }

  origins = joins.joined_origins(@stretches)
  var ids = Set<PieceId>()
  for origin in origins {
    invariant every done in origins { _rest.has(done) or not done.is_stored or ids.has(done.id) }
    invariant every id in ids {
      any done in origins { done.id == id and done.is_stored }
    }

    if origin.is_stored { ids.add(origin.id) }
  }

  ids
}

// ## Splicing

// Edits packed recordings. The result plays these parts in order, and each frame of a range decodes
// to exactly what it did before.
//
// `stored` has to have the pieces that needed_ids names, and any others are ignored. The result has
// only the pieces that were packed for this edit. If you don't trust a manifest, set max_samples,
// which limits both the pieces that are unpacked and the joins that are made of them.
pub fn splice(
  parts: [Part],
  settings: Settings,
  stored: Pieces,
  supplied: Set<PieceId> = Set(),
  max_samples: Size = system.default_decode_limit,
) -> Encoded fails BadPart | DecodeError {
  claim if not are_allowed(parts, settings.channels) { fails BadPart }
  claim if fails BadPart { index, .. } { is_first_bad(parts, index, settings.channels) }

  // Nothing is packed unless each needed piece is there, and has the hash that its manifest gives.
  claim if succeeds {
    every id in needed_ids(parts, settings) { is_intact_in(stored, id) }
  }

  claim if fails :missing_piece(id) { needed_ids(parts, settings).has(id) and not stored.has(id) }
  claim if succeeds {
    result.is_marked_by(supplied) and are_under_their_hashes(result.pieces)
  }

  claim if succeeds {
    result.has_length(frames_of(parts, settings.channels), settings)
  }

  // an_edit_plays_its_parts says what this means for `decode`.
  claim if succeeds {
    every store: Pieces {
      if has_versions(store, parts, settings)
          and has_intact(store, stored)
          and has_new_samples(store, parts, settings) {
        stands_for(result.manifest, parts_sound(store, parts, settings), store, settings)
      }
    }
  }

  // No piece is lost: each either comes back, or is one that the caller's versions had.
  claim if succeeds {
    every entry in result.manifest.entries {
      result.pieces.has(entry.id) or is_listed(parts, entry.id)
    }
  }

  claim never panics
  claim terminates

  plan = plan_edit(parts, settings)
  unpacked = plan.unpack(stored, settings.channels, min(max_samples, Size.max_items()))
  proof parts_become_spans(parts, settings)
  plan.assemble(unpacked, settings, supplied)
}

spec fn is_intact_in(stored: Pieces, id: PieceId) -> Bool {
  stored.get(id) is some(bytes) and id_of(bytes) == id
}

spec fn Settings.allows_length(self, entry: Entry, total_frames: Int) -> Bool {
  min(@min_frames, total_frames) <= entry.frames <= @max_frames
}

// It has this many frames, in pieces whose lengths the settings allow.
spec fn Encoded.has_length(self, frames: Int, settings: Settings) -> Bool {
  @manifest.channels == settings.channels
    and @manifest.exact_frames() == frames
    and every entry in @manifest.entries { settings.allows_length(entry, frames) }
}

// The samples of each piece that has a frame in a join.
type Unpacked = Map<Origin, List<Sample>>

spec fn has_samples(unpacked: Unpacked, spans: [Span], channels: Int) -> Bool {
  every span in spans {
    unpacked.get(span.origin) is some(samples) and samples.size == channels * span.origin.frames
  }
}

spec fn Plan.has_samples(self, unpacked: Unpacked, channels: Int) -> Bool {
  every stretch in @stretches {
    if stretch is :join(spans) { has_samples(unpacked, spans, channels) }
  }
}

spec fn is_unpacked_from(unpacked: Unpacked, store: Pieces, channels: ChannelCount) -> Bool {
  every origin, samples in unpacked {
    samples == piece_sound(store, origin.id, origin.frames, channels)
  }
}

// Each piece is unpacked once, however many spans it has.
fn Plan.unpack(self, stored: Pieces, channels: ChannelCount, limit: Size) -> Unpacked {
  proved require @is_whole()
  claim if succeeds { @has_samples(result, channels) }
  claim if succeeds {
    every id: PieceId {
      if @needs(id) { is_intact_in(stored, id) }
    }
  }

  claim if succeeds {
    every store: Pieces {
      if has_intact(store, stored) and has_intact(store, @new_pieces) {
        is_unpacked_from(result, store, channels)
      }
    }
  }

  claim if fails :missing_piece(id) { @needs(id) and not stored.has(id) }

  origins = joins.joined_origins(@stretches)
  var origin_frames = 0
  for origin in origins { origin_frames = origin_frames.saturating_add(origin.frames) }
  if max(origin_frames, joins.joined_frames(@stretches)) > limit / channels {
    fail DecodeError.too_long(limit)
  }

  var unpacked = Unpacked()
  for origin in origins {
    invariant every done in origins { _rest.has(done) or unpacked.has(done) }
    invariant every done, samples in unpacked {
      samples.size == channels * done.frames
        and (not done.is_stored or is_intact_in(stored, done.id))
    }

    invariant every store: Pieces {
      if has_intact(store, stored) and has_intact(store, @new_pieces) {
        is_unpacked_from(unpacked, store, channels)
      }
    }

    bytes = if origin.is_stored {
      stored.get(origin.id) else fail DecodeError.missing_piece(origin.id)
    } else {
      @new_pieces[origin.id]
    }

    unpacked[origin] = read_piece(origin.id, origin.frames, channels, bytes)
  }

  unpacked
}

// Lists the kept pieces, and cuts and packs each join.
fn Plan.assemble(self, unpacked: Unpacked, settings: Settings, supplied: Set<PieceId>) -> Encoded {
  proved require @is_whole() and @has_samples(unpacked, settings.channels)
  proved require @fits(settings)
  claim result.has_length(@frames(), settings)
  claim result.is_marked_by(supplied) and are_under_their_hashes(result.pieces)
  claim every entry in result.manifest.entries {
    result.pieces.has(entry.id) or @keeps_stored(entry.id)
  }

  claim every store: Pieces {
    if is_unpacked_from(unpacked, store, settings.channels)
        and has_origins(store, joins.spans_in(@stretches), settings.channels) {
      stands_for(
        result.manifest,
        spans_sound(store, joins.spans_in(@stretches), settings.channels),
        store,
        settings,
      )
    }
  }

  var edited = Encoded { manifest: Manifest { channels: settings.channels } }
  for index, stretch in @stretches {
    invariant edited.manifest.channels == settings.channels
    invariant edited.manifest.exact_frames() == joins.frames_in(joins.spans_in(@stretches[..index]))
    invariant every entry in edited.manifest.entries { settings.allows_length(entry, @frames()) }
    invariant edited.is_marked_by(supplied) and are_under_their_hashes(edited.pieces)
    invariant every entry in edited.manifest.entries {
      edited.pieces.has(entry.id) or @keeps_stored(entry.id)
    }

    invariant every store: Pieces {
      if is_unpacked_from(unpacked, store, settings.channels)
          and has_origins(store, joins.spans_in(@stretches), settings.channels) {
        stands_for(
          edited.manifest,
          spans_sound(store, joins.spans_in(@stretches[..index]), settings.channels),
          store,
          settings,
        )
      }
    }

    spec before = edited.manifest
    match stretch {
      :kept(Origin { id, frames, is_stored }) => {
        edited.manifest.entries.push(Entry { id, frames, is_supplied: supplied.has(id) })
        if not is_stored { edited.pieces[id] = @new_pieces[id] }
      }
      :join(spans) => {
        samples = samples_of(spans, unpacked, settings.channels)
        _ = edited.add(samples, settings.lossless(), supplied, is_end: true)
      }
    }

    prove every store: Pieces {
      if is_unpacked_from(unpacked, store, settings.channels)
          and has_origins(store, joins.spans_in(@stretches), settings.channels) {
        stands_for(
          edited.manifest,
          spans_sound(store, joins.spans_in(@stretches[..index + 1]), settings.channels),
          store,
          settings,
        )
      }
    } by {
      stretch_is_added(before, edited.manifest, @stretches, index, store, settings, supplied)
    }
  }

  edited
}

// A join's samples have been rounded once already.
fn Settings.lossless(self) -> Settings { Settings { ..self, max_error: 0 } }

fn samples_of(spans: [Span], unpacked: Unpacked, channels: ChannelCount) -> List<Sample> {
  proved require has_samples(unpacked, spans, channels)
  claim result.size == channels * joins.frames_in(spans)
  claim every store: Pieces {
    if is_unpacked_from(unpacked, store, channels) { result == spans_sound(store, spans, channels) }
  }

  var samples = List<Sample>()
  for span in spans {
    samples.extend(unpacked[span.origin][channels * span.from..channels * span.to])
  }

  samples
}
