// Trims and splices packed recordings, without their originals.

part of stablesound

// ## Parts

// One part of an edit. It borrows its manifest or its samples, so many parts can share a version.
pub type Part =
  // A version's frames, from the first number up to but not including the second.
  | range(read Manifest, Int, Int)
  // These count as a whole version, encoded by themselves.
  | new_samples([Sample])

// The first part that's refused, and why.
pub data BadPart { index: Size, fault: PartFault }

pub type PartFault =
  | backwards
  // It holds the number of frames that the version has.
  | out_of_bounds(Int)
  // It holds the number of channels that the version has.
  | other_channels(ChannelCount)
  | partial_frame(PartialFrame)

BadPart is Shown {
  fn text(self) -> Text {
    reason = match @fault {
      :backwards => "the range ends before it starts"
      :out_of_bounds(frames) =>
        "the range isn't within its version's {frames.with_noun("frame", "frames")}"
      :other_channels(channels) =>
        "its version has {channels.with_noun("channel", "channels")}, unlike the settings"
      :partial_frame(partial) => "{partial}"
    }

    "part {@index} is refused: {reason}"
  }
}

spec fn Part.frames(self, channels: ChannelCount) -> Int {
  match self {
    :range(_, from, to) => to - from
    :new_samples(samples) => samples.size / channels
  }
}

spec fn frames_of(parts: [Part], channels: ChannelCount) -> Int {
  parts.sum(part => part.frames(channels))
}

spec fn Part.is_allowed(self, channels: ChannelCount) -> Bool {
  match self {
    :range(version, from, to) =>
      0 <= from <= to <= version.exact_frames() and version.channels == channels
    :new_samples(samples) => samples.size % channels == 0
  }
}

spec fn are_allowed(parts: [Part], channels: ChannelCount) -> Bool {
  every part in parts { part.is_allowed(channels) }
}

// Whether one of the ranges' versions has this piece.
spec fn is_listed(parts: [Part], id: PieceId) -> Bool {
  any part in parts {
    part is :range(version, _, _) and any entry in version.entries { entry.id == id }
  }
}

spec fn is_first_bad(parts: [Part], index: Size, channels: ChannelCount) -> Bool {
  index < parts.size
    and are_allowed(parts[..index], channels)
    and not parts[index].is_allowed(channels)
}

spec fn Part.is_empty(self) -> Bool {
  match self {
    :range(_, from, to) => from == to
    :new_samples(samples) => samples.is_empty()
  }
}

// The first of its faults, if it isn't allowed.
spec fn Part.has_fault(self, fault: PartFault, channels: ChannelCount) -> Bool {
  match self {
    :range(_, from, to) if from > to => fault is :backwards
    :range(version, from, to) if from < 0 or to > version.exact_frames() =>
      fault is :out_of_bounds(frames) and frames == version.frame_count()
    :range(version, _, _) => fault is :other_channels(has) and has == version.channels
    :new_samples(samples) =>
      fault is :partial_frame(partial) and partial.extra_samples == samples.size % channels
  }
}

// An edit's parts, in whichever form the caller gave them.
type GivenParts = by_manifest([Part]) | by_number([NumberedPart], Catalog)

// One part of either form. The rest of an edit only sees these, so each rule is written once.
type AnyPart = range(Version, Int, Int) | new_samples([Sample])

fn GivenParts.size(self) -> Size {
  match self {
    :by_manifest(parts) => parts.size
    :by_number(parts, _) => parts.size
  }
}

fn GivenParts.part(self, index: Size) -> AnyPart {
  proved require @has_its_versions() and index < @size()
  claim result.as_part() == @as_parts()[index]

  match self {
    :by_manifest(parts) => match parts[index] {
      :range(version, from, to) => :range(Version.unread(version), from, to)
      :new_samples(samples) => :new_samples(samples)
    }
    :by_number(parts, catalog) => match parts[index] {
      :range(number, from, to) => :range(catalog.version(number), from, to)
      :new_samples(samples) => :new_samples(samples)
    }
  }
}

spec fn GivenParts.has_its_versions(self) -> Bool {
  if self is :by_number(parts, catalog) { are_among(parts, catalog.versions) }
}

spec fn GivenParts.as_parts(self) -> [Part] {
  require @has_its_versions()
  claim result.size == @size()

  match self {
    :by_manifest(parts) => parts
    :by_number(parts, catalog) => resolved(parts, catalog.versions)
  }
}

spec fn AnyPart.as_part(self) -> Part {
  match self {
    :range(version, from, to) => :range(version.manifest, from, to)
    :new_samples(samples) => :new_samples(samples)
  }
}

spec fn as_parts(parts: [AnyPart]) -> [Part] { parts.map(part => part.as_part()) }

fn AnyPart.fault(self, channels: ChannelCount) -> PartFault? {
  claim (result is none) == @as_part().is_allowed(channels)
  claim if result is some(fault) { @as_part().has_fault(fault, channels) }

  match self {
    :range(version, from, to) => {
      if from > to { return :backwards }

      frames = version.frame_count()
      if from < 0 or to > frames { return :out_of_bounds(frames) }
      if version.manifest.channels != channels { return :other_channels(version.manifest.channels) }
    }
    :new_samples(samples) => {
      extra_samples = samples.size % channels
      if extra_samples > 0 { return :partial_frame(PartialFrame { extra_samples }) }
    }
  }

  none
}

fn AnyPart.is_empty(self) -> Bool {
  match self {
    :range(_, from, to) => from == to
    :new_samples(samples) => samples.is_empty()
  }
}

// What `tidied` returns.
spec fn merged(parts: [Part]) -> [Part] {
  opaque

  claim every part in result { part is :range(_, _, _) or parts.has(part) }

  part = parts.last() else return []
  before = merged(parts[..parts.size - 1])
  if part.is_empty() { return before }

  if part is :range(version, from, to)
      and before.last() is some(:range(earlier, start, end))
      and end == from
      and is_same_version(earlier, version) {
    return before[..before.size - 1] + [Part.range(version, start, to)]
  }

  before + [part]
}

// Refuses a bad part, leaves out the empty ones, and merges each range with one that it continues.
fn tidied(parts: GivenParts, channels: ChannelCount) -> List<AnyPart> {
  proved require parts.has_its_versions()

  spec given = parts.as_parts()
  claim succeeds == are_allowed(given, channels)
  claim if fails BadPart { index, fault } {
    is_first_bad(given, index, channels) and given[index].has_fault(fault, channels)
  }

  claim if succeeds {
    as_parts(result) == merged(given) and are_allowed(merged(given), channels)
  }

  claim if succeeds {
    frames_of(merged(given), channels) == frames_of(given, channels)
  }

  claim if succeeds {
    every id: PieceId {
      if is_listed(merged(given), id) { is_listed(given, id) }
    }
  }

  var tidy = List<AnyPart>()
  for index in 0..parts.size() {
    invariant as_parts(tidy) == merged(given[..index])
    invariant frames_of(as_parts(tidy), channels) == frames_of(given[..index], channels)
    invariant if parts is :by_number(_, catalog) and tidy.last() is some(:range(earlier, _, _)) {
      catalog.has(earlier)
    }

    part = parts.part(index)
    if part.fault(channels) is some(fault) { fail BadPart { index, fault } }
    if part.is_empty() { continue }

    if part is :range(version, from, to)
        and tidy.last() is some(:range(earlier, start, end))
        and end == from
        and earlier.is_same_as(version) {
      tidy[tidy.size - 1] = :range(version, start, to)
    } else {
      tidy.push(part)
    }
  }

  tidy
}

// ## Planning

// How an edit is cut, and the pieces that its new samples pack to by themselves.
data Plan { stretches: List<Stretch>, new_pieces: Pieces }

spec fn has_new_pieces(pieces: Pieces, spans: [Span]) -> Bool {
  every span in spans { span.origin.is_stored or pieces.has(span.origin.id) }
}

// It has the bytes of every piece that isn't stored.
spec fn Plan.is_whole(self) -> Bool {
  are_under_their_hashes(@new_pieces)
    and every stretch in @stretches { has_new_pieces(@new_pieces, stretch.spans()) }
}

spec fn Plan.needs(self, id: PieceId) -> Bool {
  any origin: Origin {
    origin.id == id and origin.is_stored and joins.is_joined(@stretches, origin)
  }
}

spec fn Plan.keeps_stored(self, id: PieceId) -> Bool {
  any stretch in @stretches {
    stretch is :kept(origin) and origin.is_stored and origin.id == id
  }
}

spec fn Plan.frames(self) -> Int { joins.frames_in(joins.spans_in(@stretches)) }

spec fn Plan.fits(self, settings: Settings) -> Bool {
  every stretch in @stretches { stretch.fits(settings.lengths(), @frames()) }
}

spec fn Part.spans(self, settings: Settings) -> [Span] {
  match self {
    :range(version, from, to) => joins.spans_after(version.entries, from, to - from, true)
    :new_samples(_) => joins.spans_after(@entries(settings), 0, @frames(settings.channels), false)
  }
}

spec fn spans_of(parts: [Part], settings: Settings) -> [Span] {
  parts.flat_map(part => part.spans(settings))
}

// The pieces that the parts' new samples encode to, in order.
spec fn new_pieces_of(parts: [Part], settings: Settings) -> Pieces {
  opaque
  part = parts.last() else return Map()
  before = new_pieces_of(parts[..parts.size - 1], settings)
  if part is :new_samples(samples)
      and encode(samples, settings) returns alone
      and with_more(before, alone.pieces) returns all {
    return all
  }

  before
}

// Refuses a bad part, and otherwise works out the edit from the manifests and the new samples.
fn Plan.new(parts: GivenParts, settings: Settings) -> Plan {
  proved require parts.has_its_versions()

  spec given = parts.as_parts()
  claim succeeds == are_allowed(given, settings.channels)
  claim if fails BadPart { index, fault } {
    is_first_bad(given, index, settings.channels)
      and given[index].has_fault(fault, settings.channels)
  }

  // These two don't depend on the form that the parts came in.
  claim if succeeds {
    result.stretches == joins.divide(spans_of(merged(given), settings), settings.lengths())
      and identical(result.new_pieces, new_pieces_of(merged(given), settings))
  }

  claim if succeeds {
    result.is_whole() and joins.spans_in(result.stretches) == spans_of(merged(given), settings)
  }

  claim if succeeds {
    result.frames() == frames_of(given, settings.channels) and result.fits(settings)
  }

  claim if succeeds {
    every id: PieceId {
      if result.keeps_stored(id) { is_listed(given, id) }
    }
  }

  claim if succeeds {
    every store: Pieces {
      if has_new_samples(store, given, settings) { has_intact(store, result.new_pieces) }
    }
  }

  (spans, new_pieces) = gathered(tidied(parts, settings.channels), settings)
  Plan { stretches: joins.divide(spans, settings.lengths()), new_pieces }
}

// Returns the spans of all the parts, and the pieces that their new samples encode to.
fn gathered(parts: [AnyPart], settings: Settings) -> (List<Span>, Pieces) {
  spec given = as_parts(parts)

  proved require are_allowed(given, settings.channels)
  claim result.0 == spans_of(given, settings)
    and identical(result.1, new_pieces_of(given, settings))
  claim joins.frames_in(result.0) == frames_of(given, settings.channels)
  claim has_new_pieces(result.1, result.0) and are_under_their_hashes(result.1)
  claim every span in result.0 {
    if span.origin.is_stored { is_listed(given, span.origin.id) }
  }

  claim every store: Pieces {
    if has_new_samples(store, given, settings) { has_intact(store, result.1) }
  }

  var spans = List<Span>(), new_pieces = Pieces()
  for index, part in parts {
    invariant every store: Pieces {
      if has_new_samples(store, given, settings) { has_intact(store, new_pieces) }
    }

    invariant spans == spans_of(given[..index], settings)
    invariant identical(new_pieces, new_pieces_of(given[..index], settings))
    invariant joins.frames_in(spans) == frames_of(given[..index], settings.channels)
    invariant has_new_pieces(new_pieces, spans) and are_under_their_hashes(new_pieces)
    invariant every span in spans {
      if span.origin.is_stored { is_listed(given, span.origin.id) }
    }

    match part {
      :range(version, from, to) => spans.append(version.spans_of(from, to))
      :new_samples(samples) => {
        Encoded { manifest, pieces } = encode(samples, settings) catch PartialFrame(_) { never }
        spans.append(joins.spans_of(manifest.entries, 0, manifest.frame_count(), is_stored: false))
        new_pieces = with_more(new_pieces, pieces)
      }
    }
  }

  (spans, new_pieces)
}

fn with_more(take pieces: Pieces, more: Pieces) -> Pieces {
  claim every id: PieceId { result.get(id) == (more.get(id) else pieces.get(id)) }

  var all = pieces
  for id, bytes in more { all[id] = bytes }
  all
}

// Returns the stored pieces that `splice` needs for this edit, which are those with a frame in a
// join.
pub fn needed_ids(parts: [Part], settings: Settings) -> Set<PieceId> fails BadPart {
  claim succeeds == are_allowed(parts, settings.channels)
  claim if fails BadPart { index, .. } { is_first_bad(parts, index, settings.channels) }
  claim if succeeds {
    every id: PieceId {
      result.has(id) == Plan(:by_manifest(parts), settings).needs(id)
    }
  }

  claim never panics
  claim terminates

  Plan(:by_manifest(parts), settings).needed_ids()
}

fn Plan.needed_ids(self) -> Set<PieceId> {
  claim every id: PieceId { result.has(id) == @needs(id) }

  origins = joins.joined_origins(@stretches)
  var ids = Set<PieceId>()
  for origin in origins {
    invariant every done in origins { _rest.has(done) or not done.is_stored or ids.has(done.id) }
    invariant every id in ids {
      any done in origins { done.id == id and done.is_stored }
    }

    if origin.is_stored { ids.add(origin.id) }
  }

  ids
}

// ## Splicing

// Edits packed recordings. The result plays these parts in order, and each frame of a range decodes
// to exactly what it did before.
//
// `stored` has to have the pieces that needed_ids names, and any others are ignored. The result has
// only the pieces that were packed for this edit. If you don't trust a manifest, set max_samples,
// which limits both the pieces that are unpacked and the joins that are made of them.
pub fn splice(
  parts: [Part],
  settings: Settings,
  stored: Pieces,
  supplied: Set<PieceId> = Set(),
  max_samples: Size = system.default_decode_limit,
) -> Encoded fails BadPart | DecodeError {
  claim if not are_allowed(parts, settings.channels) { fails BadPart }
  claim if fails BadPart { index, .. } { is_first_bad(parts, index, settings.channels) }

  // Nothing is packed unless each needed piece is there, and has the hash that its manifest gives.
  claim if succeeds {
    every id in needed_ids(parts, settings) { is_intact_in(stored, id) }
  }

  claim if fails :missing_piece(id) { needed_ids(parts, settings).has(id) and not stored.has(id) }
  claim if succeeds {
    result.is_marked_by(supplied) and are_under_their_hashes(result.pieces)
  }

  claim if succeeds {
    result.has_length(frames_of(parts, settings.channels), settings)
  }

  // an_edit_plays_its_parts says what this means for `decode`.
  claim if succeeds {
    every store: Pieces {
      if has_versions(store, parts, settings)
          and has_intact(store, stored)
          and has_new_samples(store, parts, settings) {
        stands_for(result.manifest, parts_sound(store, parts, settings), store, settings)
      }
    }
  }

  // No piece is lost: each either comes back, or is one that the caller's versions had.
  claim if succeeds {
    every entry in result.manifest.entries {
      result.pieces.has(entry.id) or is_listed(parts, entry.id)
    }
  }

  claim never panics
  claim terminates

  plan = Plan(:by_manifest(parts), settings)
  proof parts_become_spans(parts, settings)
  plan.carry_out(settings, stored, supplied, max_samples)
}

fn Plan.carry_out(
  self,
  settings: Settings,
  stored: Pieces,
  supplied: Set<PieceId>,
  max_samples: Size,
) -> Encoded {
  proved require @is_whole() and @fits(settings)

  unpacked = @unpack(stored, settings.channels, min(max_samples, Size.max_items()))
  @assemble(unpacked, settings, supplied)
}

spec fn is_intact_in(stored: Pieces, id: PieceId) -> Bool {
  stored.get(id) is some(bytes) and id_of(bytes) == id
}

spec fn Settings.allows_length(self, entry: Entry, total_frames: Int) -> Bool {
  min(@min_frames, total_frames) <= entry.frames <= @max_frames
}

// It has this many frames, in pieces whose lengths the settings allow.
spec fn Encoded.has_length(self, frames: Int, settings: Settings) -> Bool {
  @manifest.channels == settings.channels
    and @manifest.exact_frames() == frames
    and every entry in @manifest.entries { settings.allows_length(entry, frames) }
}

// The samples of each piece that has a frame in a join.
type Unpacked = Map<Origin, List<Sample>>

spec fn has_samples(unpacked: Unpacked, spans: [Span], channels: Int) -> Bool {
  every span in spans {
    unpacked.get(span.origin) is some(samples) and samples.size == channels * span.origin.frames
  }
}

spec fn Plan.has_samples(self, unpacked: Unpacked, channels: Int) -> Bool {
  every stretch in @stretches {
    if stretch is :join(spans) { has_samples(unpacked, spans, channels) }
  }
}

spec fn is_unpacked_from(unpacked: Unpacked, store: Pieces, channels: ChannelCount) -> Bool {
  every origin, samples in unpacked {
    samples == piece_sound(store, origin.id, origin.frames, channels)
  }
}

// Each piece is unpacked once, however many spans it has.
fn Plan.unpack(self, stored: Pieces, channels: ChannelCount, limit: Size) -> Unpacked {
  proved require @is_whole()
  claim if succeeds { @has_samples(result, channels) }
  claim if succeeds {
    every id: PieceId {
      if @needs(id) { is_intact_in(stored, id) }
    }
  }

  claim if succeeds {
    every store: Pieces {
      if has_intact(store, stored) and has_intact(store, @new_pieces) {
        is_unpacked_from(result, store, channels)
      }
    }
  }

  claim if fails :missing_piece(id) { @needs(id) and not stored.has(id) }

  origins = joins.joined_origins(@stretches)
  var origin_frames = 0
  for origin in origins { origin_frames = origin_frames.saturating_add(origin.frames) }
  if max(origin_frames, joins.joined_frames(@stretches)) > limit / channels {
    fail DecodeError.too_long(limit)
  }

  var unpacked = Unpacked()
  for origin in origins {
    invariant every done in origins { _rest.has(done) or unpacked.has(done) }
    invariant every done, samples in unpacked {
      samples.size == channels * done.frames
        and (not done.is_stored or is_intact_in(stored, done.id))
    }

    invariant every store: Pieces {
      if has_intact(store, stored) and has_intact(store, @new_pieces) {
        is_unpacked_from(unpacked, store, channels)
      }
    }

    bytes = if origin.is_stored {
      stored.get(origin.id) else fail DecodeError.missing_piece(origin.id)
    } else {
      @new_pieces[origin.id]
    }

    unpacked[origin] = read_piece(origin.id, origin.frames, channels, bytes)
  }

  unpacked
}

// Lists the kept pieces, and cuts and packs each join.
fn Plan.assemble(self, unpacked: Unpacked, settings: Settings, supplied: Set<PieceId>) -> Encoded {
  proved require @is_whole() and @has_samples(unpacked, settings.channels)
  proved require @fits(settings)
  claim result.has_length(@frames(), settings)
  claim result.is_marked_by(supplied) and are_under_their_hashes(result.pieces)
  claim every entry in result.manifest.entries {
    result.pieces.has(entry.id) or @keeps_stored(entry.id)
  }

  claim every store: Pieces {
    if is_unpacked_from(unpacked, store, settings.channels)
        and has_origins(store, joins.spans_in(@stretches), settings.channels) {
      stands_for(
        result.manifest,
        spans_sound(store, joins.spans_in(@stretches), settings.channels),
        store,
        settings,
      )
    }
  }

  var edited = Encoded { manifest: Manifest { channels: settings.channels } }
  for index, stretch in @stretches {
    invariant edited.manifest.channels == settings.channels
    invariant edited.manifest.exact_frames() == joins.frames_in(joins.spans_in(@stretches[..index]))
    invariant every entry in edited.manifest.entries { settings.allows_length(entry, @frames()) }
    invariant edited.is_marked_by(supplied) and are_under_their_hashes(edited.pieces)
    invariant every entry in edited.manifest.entries {
      edited.pieces.has(entry.id) or @keeps_stored(entry.id)
    }

    invariant every store: Pieces {
      if is_unpacked_from(unpacked, store, settings.channels)
          and has_origins(store, joins.spans_in(@stretches), settings.channels) {
        stands_for(
          edited.manifest,
          spans_sound(store, joins.spans_in(@stretches[..index]), settings.channels),
          store,
          settings,
        )
      }
    }

    spec before = edited.manifest
    match stretch {
      :kept(Origin { id, frames, is_stored }) => {
        edited.manifest.entries.push(Entry { id, frames, is_supplied: supplied.has(id) })
        if not is_stored { edited.pieces[id] = @new_pieces[id] }
      }
      :join(spans) => {
        samples = samples_of(spans, unpacked, settings.channels)
        _ = edited.add(samples, settings.lossless(), supplied, is_end: true)
      }
    }

    prove every store: Pieces {
      if is_unpacked_from(unpacked, store, settings.channels)
          and has_origins(store, joins.spans_in(@stretches), settings.channels) {
        stands_for(
          edited.manifest,
          spans_sound(store, joins.spans_in(@stretches[..index + 1]), settings.channels),
          store,
          settings,
        )
      }
    } by {
      stretch_is_added(before, edited.manifest, @stretches, index, store, settings, supplied)
    }
  }

  edited
}

// A join's samples have been rounded once already.
fn Settings.lossless(self) -> Settings { Settings { ..self, max_error: 0 } }

fn samples_of(spans: [Span], unpacked: Unpacked, channels: ChannelCount) -> List<Sample> {
  proved require has_samples(unpacked, spans, channels)
  claim result.size == channels * joins.frames_in(spans)
  claim every store: Pieces {
    if is_unpacked_from(unpacked, store, channels) { result == spans_sound(store, spans, channels) }
  }

  var samples = List<Sample>()
  for span in spans {
    samples.extend(unpacked[span.origin][channels * span.from..channels * span.to])
  }

  samples
}
