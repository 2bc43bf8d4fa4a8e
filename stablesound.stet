// A lossy sound coder that lets the samples choose where they're cut into pieces, so that trimming
// or splicing a recording leaves the pieces far from the edit unchanged.
//
// Samples are interleaved, and a *frame* is one sample of each channel.

pub module

// Every index, sum and conversion here, and in the modules that this imports, has to be proved
// safe.
must not panic

part differences, edits, numbered, promises, proofs/edits, proofs/stablesound

import bytes { Bytes }
import parallel
import sha256
import system

import ./coder/boundaries { Lengths }
import ./coder/catalog { Catalog }
import ./coder/checksum
import ./coder/joins { Origin, Span, Stretch }
import ./coder/manifest as manifests { id_of, is_same_version }
import ./coder/piece { Source }
import ./coder/rice { Malformed }
import ./coder/rounding
import ./coder/steps { Step }

// A whole number of up to 24 bits. Every i16 is one.
pub type Sample = rounding.Sample

pub type ChannelCount = piece.ChannelCount  // From 1 to 65,535.
pub type FrameCount = piece.FrameCount      // From 1 to 2^24.
pub type LevelCount = rounding.LevelCount   // At least 1.

pub type PieceId = manifests.PieceId
pub type Entry = manifests.Entry
pub type Manifest = manifests.Manifest

// Packed pieces, by their ids.
pub type Pieces = Map<PieceId, List<u8>>

// Versions of a recording should be encoded with the same settings, or they may share no pieces.
pub data Settings {
  channels: ChannelCount,

  // The most that any sample may change. With 0, nothing is lost.
  max_error: Size,

  // A quiet piece is rounded more finely than max_error needs, so that there are at least this many
  // steps from its lowest sample to its highest.
  min_levels: LevelCount = 32,

  // Pieces average about twice the minimum. Shorter ones make edits cheaper, and the whole larger.
  min_frames: FrameCount = 4096,
  max_frames: FrameCount = 32_768,
} where 2 * min_frames <= max_frames

fn Settings.lengths(self) -> Lengths {
  Lengths { min_frames: @min_frames, max_frames: @max_frames }
}

// A version's manifest, and some or all of its pieces. `encode` gives them all, even those that
// were supplied. `splice` leaves out those that it kept, and `finish` those that take_pieces handed
// over.
pub data Encoded { manifest: Manifest, pieces: Pieces = Map() }

// How many samples the manifest's entries add up to.
spec fn Encoded.covered(self) -> Int { @manifest.channels * @manifest.exact_frames() }

// Each entry is marked as supplied exactly when its id was.
spec fn Encoded.is_marked_by(self, supplied: Set<PieceId>) -> Bool {
  every entry in @manifest.entries { entry.is_supplied == supplied.has(entry.id) }
}

// It has the settings' channels, a piece for each entry, and the right marks.
spec fn Encoded.is_well_formed(self, settings: Settings, supplied: Set<PieceId>) -> Bool {
  @manifest.channels == settings.channels
    and @is_marked_by(supplied)
    and every entry in @manifest.entries { @pieces.has(entry.id) }
}

// Each piece is stored under the SHA-256 of its own bytes.
spec fn are_under_their_hashes(pieces: Pieces) -> Bool {
  every id, bytes in pieces { id == id_of(bytes) }
}

spec fn Settings.cuts_of(self, samples: [Sample], is_end: Bool) -> [FrameCount] {
  boundaries.cuts_of(samples, @channels, @lengths(), is_end)
}

// The samples of one piece.
spec fn Settings.piece_samples(
  self,
  samples: [Sample],
  cuts: [FrameCount],
  index: Int,
) -> [Sample] {
  opaque
  if not 0 <= index < cuts.size { return [] }
  (from, to) = (@channels * cuts[..index].sum(), @channels * cuts[..index + 1].sum())
  if 0 <= from <= to <= samples.size { samples[from..to] } else { [] }
}

spec fn Settings.is_one_piece(self, samples: [Sample]) -> Bool {
  samples.size % @channels == 0 and @channels <= samples.size <= @channels * piece.max_frames
}

spec fn Settings.source_of(self, samples: [Sample]) -> Source {
  require @is_one_piece(samples)

  Source.of(samples, @channels, @max_error, @min_levels)
}

// A piece's bytes depend on its own samples and the settings, and on nothing else.
spec fn Settings.packed(self, samples: [Sample]) -> [u8] {
  opaque
  if @is_one_piece(samples) { @source_of(samples).bytes() } else { [] }
}

spec fn Settings.entries_for(
  self,
  samples: [Sample],
  cuts: [FrameCount],
  supplied: Set<PieceId>,
) -> [Entry] {
  opaque

  claim result.size == cuts.size
  claim every index, entry in result {
    entry.id == id_of(@packed(@piece_samples(samples, cuts, index)))
      and entry.frames == cuts[index]
      and entry.is_supplied == supplied.has(entry.id)
  }

  range_list(0, cuts.size).map(index => {
    id = id_of(@packed(@piece_samples(samples, cuts, index)))
    Entry { id, frames: cuts[index], is_supplied: supplied.has(id) }
  })
}

// The entries of a whole recording's manifest.
spec fn Settings.entries_of(self, samples: [Sample], supplied: Set<PieceId>) -> [Entry] {
  @entries_for(samples, @cuts_of(samples, true), supplied)
}

spec fn Settings.whole_frames_of(self, samples: [Sample]) -> [Sample] {
  samples[..samples.size - samples.size % @channels]
}

// The number of samples isn't a multiple of the number of channels.
pub data PartialFrame { extra_samples: Size }

PartialFrame is Shown {
  fn text(self) -> Text {
    "the last frame has only {@extra_samples.with_noun("sample", "samples")}"
  }
}

fn Settings.check_whole_frames(self, samples: [Sample]) {
  extra_samples = samples.size % @channels
  if extra_samples > 0 { fail PartialFrame { extra_samples } }
}

// About this many samples are cut and packed at a time. It has no effect on the result.
const batch_samples = 1 << 21

spec fn Settings.allows_batch(self, size: Int) -> Bool {
  size % @channels == 0 and size >= @channels * @lengths().lookahead()
}

fn Settings.batch_size(self, wanted: Size) -> Size {
  claim @allows_batch(result) and result <= max(wanted, 1 << 42)

  @channels * max(wanted / @channels, 2 * @lengths().lookahead())
}

// Encodes a whole recording. `supplied` has the pieces of any earlier versions, as from
// Manifest.ids. It only affects which entries are marked as supplied.
pub fn encode(samples: [Sample], settings: Settings, supplied: Set<PieceId> = Set()) -> Encoded
    fails PartialFrame {
  claim fails == (samples.size % settings.channels != 0)
  claim if succeeds {
    result.is_well_formed(settings, supplied) and result.covered() == samples.size
  }

  claim if succeeds {
    result.manifest.entries == settings.entries_of(samples, supplied)
      and are_under_their_hashes(result.pieces)
  }

  claim never panics
  claim terminates

  encode_in_batches(samples, settings, supplied, settings.batch_size(batch_samples))
}

fn encode_in_batches(
  samples: [Sample],
  settings: Settings,
  supplied: Set<PieceId>,
  batch_size: Size,
) -> Encoded {
  require batch_size % settings.channels == 0
  require batch_size >= settings.channels * settings.lengths().lookahead()
  claim fails == (samples.size % settings.channels != 0)
  claim if succeeds {
    result.is_well_formed(settings, supplied) and result.covered() == samples.size
  }

  claim if succeeds {
    result.manifest.entries == settings.entries_of(samples, supplied)
      and are_under_their_hashes(result.pieces)
  }

  claim never panics
  claim terminates

  settings.check_whole_frames(samples)

  var encoded = Encoded { manifest: Manifest { channels: settings.channels } }, done: Size = 0
  while samples.size - done > batch_size {
    invariant encoded.is_well_formed(settings, supplied) and are_under_their_hashes(encoded.pieces)
    invariant settings.entries_of(samples, supplied)
      == encoded.manifest.entries + settings.entries_of(samples[done..], supplied)
    decreases samples.size - done

    proof early_entries_are_final(settings, samples[done..], batch_size, supplied)
    done += encoded.add(samples[done..done + batch_size], settings, supplied, is_end: false)
  }

  _ = encoded.add(samples[done..], settings, supplied, is_end: true)
  encoded
}

// Encodes a recording that arrives in chunks, or is too long to hold. It gives the same result as
// `encode`, however the samples are divided, and keeps only one batch of them.
pub unique type Encoder {
  settings: Settings,
  supplied: Set<PieceId>,
  batch_size: Size,
  waiting: List<Sample> = [],
  encoded: Encoded,

  // All the samples that it has been given, and the pieces that take_pieces has returned.
  pushed: ProofOnly<List<Sample>> = proof_only([]),
  taken: ProofOnly<List<Pieces>> = proof_only([]),
}
  claim @settings.allows_batch(@batch_size) and @waiting.size <= @batch_size
  claim is_in_step(@encoded, @waiting, @pushed, @settings, @supplied)
  claim @encoded.has_pieces_besides(@taken) and are_under_their_hashes(@encoded.pieces)

spec data Recording { samples: [Sample] }

// However the recording goes on from its last whole frame, the entries so far are its first, and
// the waiting samples are next.
spec fn is_in_step(
  encoded: Encoded,
  waiting: [Sample],
  pushed: [Sample],
  settings: Settings,
  supplied: Set<PieceId>,
) -> Bool {
  opaque

  claim if result {
    encoded.manifest.channels == settings.channels
      and encoded.covered() + waiting.size == pushed.size
  }

  done = pushed.size - waiting.size
  encoded.manifest.channels == settings.channels
    and 0 <= done == encoded.covered()
    and waiting == pushed[done..]
    and every whole: Recording {
      if settings.whole_frames_of(pushed).is_prefix_of(whole.samples) {
        settings.entries_of(whole.samples, supplied)
          == encoded.manifest.entries + settings.entries_of(whole.samples[done..], supplied)
      }
    }
}

// Each entry's piece is here, or among those that were taken.
spec fn Encoded.has_pieces_besides(self, taken: [Pieces]) -> Bool {
  every entry in @manifest.entries {
    @pieces.has(entry.id) or any pieces in taken { pieces.has(entry.id) }
  }
}

pub fn Encoder.new(settings: Settings, take supplied: Set<PieceId> = Set()) -> Encoder {
  claim result.settings == settings and identical(result.supplied, supplied)
  claim result.pushed == [] and result.taken.size == 0
  claim never panics

  encoded = Encoded { manifest: Manifest { channels: settings.channels } }
  Encoder { settings, supplied, batch_size: settings.batch_size(batch_samples), encoded }
}

// Adds the next samples, which needn't end on a whole frame.
pub fn Encoder.push(edit self, samples: [Sample]) {
  claim @pushed == old @pushed + samples and identical(@taken, old @taken)
  claim @settings == old @settings and identical(@supplied, old @supplied)
  claim never panics
  claim terminates

  var rest = samples
  while @waiting.size + rest.size > @batch_size {
    decreases @waiting.size + rest.size

    room = @batch_size - @waiting.size
    @hold(rest[..room])
    rest = rest[room..]
    @pack_batch()
  }

  @hold(rest)
}

fn Encoder.hold(edit self, samples: [Sample]) {
  proved require @waiting.size + samples.size <= @batch_size
  claim @pushed == old @pushed + samples and @waiting == old @waiting + samples

  @waiting.extend(samples)
  @pushed = proof_only(@pushed + samples)
}

fn Encoder.pack_batch(edit self) {
  proved require @waiting.size == @batch_size
  claim @waiting.size < @batch_size
  claim never panics
  claim terminates

  used = @encoded.add(@waiting, @settings, @supplied, is_end: false)
  proof packing_keeps_step(old @encoded, @encoded, @waiting, @pushed, @settings, @supplied, used)
  @waiting.remove_range(0, used)
}

// Hands over the pieces that are packed so far, so that they can be stored or sent. `finish` then
// leaves them out, unless they recur.
pub fn Encoder.take_pieces(edit self) -> Pieces {
  claim are_under_their_hashes(result) and identical(@taken, old @taken + [result])
  claim @pushed == old @pushed
    and @settings == old @settings
    and identical(@supplied, old @supplied)
  claim never panics

  pieces = replace(edit @encoded.pieces, Map())
  @taken = proof_only(@taken + [pieces])
  pieces
}

// An Encoder's input stopped partway through a frame. whole_frames is what `finish` would have
// returned without the extra samples.
pub data CutOff { extra_samples: Size, whole_frames: Encoded }

CutOff is Shown {
  fn text(self) -> Text { "{PartialFrame { extra_samples: @extra_samples }}" }
}

// The manifest is the one that `encode` gives for all the whole frames that were pushed, and each
// of its pieces is either here or was taken.
spec fn Encoder.is_all_kept_in(self, kept: Encoded) -> Bool {
  whole = @settings.whole_frames_of(@pushed)
  kept.manifest.channels == @settings.channels
    and kept.manifest.entries == @settings.entries_of(whole, @supplied)
    and kept.covered() == whole.size
    and kept.has_pieces_besides(@taken)
    and are_under_their_hashes(kept.pieces)
}

// Returns the whole manifest, and the pieces that haven't been taken. If the last frame is
// incomplete, it fails, and the failure has those for all the frames before it.
pub fn Encoder.finish(take self) -> Encoded fails CutOff {
  claim fails == (@pushed.size % @settings.channels != 0)

  claim if succeeds { @is_all_kept_in(result) }
  claim if fails CutOff { extra_samples, whole_frames } {
    extra_samples == @pushed.size % @settings.channels and @is_all_kept_in(whole_frames)
  }

  claim never panics
  claim terminates

  proof rest_is_waiting(@encoded, @waiting, @pushed, @settings, @supplied)
  extra_samples = @waiting.size % @settings.channels
  var encoded = take @encoded
  _ = encoded.add(@waiting[..@waiting.size - extra_samples], @settings, @supplied, is_end: true)
  if extra_samples > 0 { fail CutOff { extra_samples, whole_frames: encoded } }

  encoded
}

// Adds the pieces that these samples settle, and returns how many samples went into them.
fn Encoded.add(
  edit self,
  samples: [Sample],
  settings: Settings,
  supplied: Set<PieceId>,
  is_end: Bool,
) -> Size {
  spec cuts = settings.cuts_of(samples, is_end)

  require samples.size % settings.channels == 0, @manifest.channels == settings.channels
  claim @manifest.channels == settings.channels and @covered() == (old self).covered() + result
  claim @manifest.entries == old @manifest.entries + settings.entries_for(samples, cuts, supplied)
  claim if (old self).is_well_formed(settings, supplied) { @is_well_formed(settings, supplied) }
  claim if are_under_their_hashes(old @pieces) { are_under_their_hashes(@pieces) }
  claim every id: PieceId {
    if (old @pieces).has(id) { @pieces.has(id) }
  }

  claim every entry in settings.entries_for(samples, cuts, supplied) { @pieces.has(entry.id) }
  claim result == settings.channels * cuts.sum()
  claim result <= samples.size and result % settings.channels == 0
  claim if is_end {
    result == samples.size
  } else {
    samples.size - result < settings.channels * settings.lengths().lookahead()
  }

  claim never panics
  claim terminates

  lengths = boundaries.split(samples, settings.channels, settings.lengths(), is_end)
  prove settings.channels * lengths.sum() <= samples.size
  bounds = bounds_of(lengths, settings.channels)
  packed = parallel.filled_by(lengths.size, index => {
    settings.pack(samples[bounds[index]..bounds[index + 1]])
  })

  spec added = settings.entries_for(samples, lengths, supplied)
  prove every index in 0..lengths.size {
    packed[index].0 == added[index].id == id_of(packed[index].1)
  } by {
    unfold settings.piece_samples(samples, lengths, index)
  }

  for index, (id, bytes) in take packed {
    invariant @manifest.channels == settings.channels
    invariant @manifest.entries == old @manifest.entries + added[..index]
    invariant @manifest.exact_frames() == (old @manifest).exact_frames() + lengths[..index].sum()
    invariant if are_under_their_hashes(old @pieces) { are_under_their_hashes(@pieces) }
    invariant every earlier: PieceId {
      if (old @pieces).has(earlier) { @pieces.has(earlier) }
    }

    invariant every done in 0..index { @pieces.has(added[done].id) }

    @manifest.entries.push(Entry { id, frames: lengths[index], is_supplied: supplied.has(id) })
    @pieces[id] = bytes
  }

  bounds[lengths.size]
}

fn Settings.pack(self, samples: [Sample]) -> (PieceId, List<u8>) {
  claim result.1 == @packed(samples) and result.0 == id_of(result.1)

  bytes = piece.pack(samples, @channels, @max_error, @min_levels)
  proof unfold @packed(samples)
  (PieceId.of_bytes(bytes), bytes)
}

// Returns the sample at which each piece starts, and then where the last one ends.
fn bounds_of(lengths: [FrameCount], channels: ChannelCount) -> List<Int> {
  proved require channels * lengths.sum() <= Size.max_items()
  claim result.size == lengths.size + 1
  claim every index in 0..result.size { result[index] == channels * lengths[..index].sum() }
  claim every index in 0..lengths.size {
    result[index + 1] == result[index] + channels * lengths[index]
  }

  claim every later in 0..result.size {
    every index in 0..later + 1 { 0 <= result[index] <= result[later] }
  }

  claim never panics

  var bounds: List<Int> = [0], end = 0
  for at, length in lengths {
    invariant bounds.size == at + 1 and end == channels * lengths[..at].sum()

    end += length * channels
    bounds.push(end)
  }

  bounds
}

pub type DecodeError = missing_piece(PieceId) | damaged_piece(PieceId) | too_long(Size)

DecodeError is Shown {
  fn text(self) -> Text {
    match self {
      :missing_piece(id) => "piece {id} is missing"
      :damaged_piece(id) => "piece {id} is damaged, or isn't what the manifest describes"
      :too_long(limit) => "the recording has more samples than max_samples, which is {limit}"
    }
  }
}

// Whether these bytes are this source packed, and are what the entry describes.
spec fn is_packing(bytes: [u8], source: Source, entry: Entry, channels: Int) -> Bool {
  bytes == source.bytes()
    and entry.id == id_of(bytes)
    and source.header.channels == channels
    and source.header.frames == entry.frames
}

spec fn has_packing(pieces: Pieces, source: Source, entry: Entry, channels: Int) -> Bool {
  pieces.get(entry.id) is some(bytes) and is_packing(bytes, source, entry, channels)
}

spec fn is_complete(pieces: Pieces, manifest: Manifest) -> Bool {
  every entry in manifest.entries {
    any source: Source { has_packing(pieces, source, entry, manifest.channels) }
  }
}

// Decodes a whole recording. `pieces` may also hold those of other versions. A short manifest can
// repeat one long piece many times, so set max_samples if you don't trust it.
pub fn decode(
  manifest: Manifest,
  pieces: Pieces,
  max_samples: Size = system.default_decode_limit,
) -> List<Sample> fails DecodeError {
  claim if succeeds { result.size == manifest.sample_count() <= max_samples }

  // Nothing is played unless every piece is there, and has the hash that the manifest gives.
  claim if succeeds {
    every entry in manifest.entries {
      pieces.get(entry.id) is some(bytes) and id_of(bytes) == entry.id
    }
  }

  // It accepts whatever the packer wrote, and puts each piece's rounded samples in their place.
  claim if is_complete(pieces, manifest)
      and manifest.sample_count() <= min(max_samples, Size.max_items()) {
    succeeds
  }

  claim if succeeds {
    every index, entry in manifest.entries {
      every source: Source {
        if has_packing(pieces, source, entry, manifest.channels) {
          manifest.piece_samples(result, index) == source.rounded()
        }
      }
    }
  }

  claim if fails :missing_piece(id) {
    not pieces.has(id) and manifest.entries.any(entry => entry.id == id)
  }

  claim never panics
  claim terminates

  limit = min(max_samples, Size.max_items())
  if manifest.sample_count() > limit { fail DecodeError.too_long(limit) }

  // No memory is set aside until the pieces' own headers have agreed with the manifest.
  opened = open_all(manifest, pieces)
  var samples = List.filled(manifest.sample_count(), Sample(0))

  // A piece may be far slower to read than its samples are to copy, so each is only read once.
  firsts = first_listings(manifest.entries)
  are_intact = unpack_firsts(manifest, opened, firsts, edit samples)
  if are_intact.find(false) is some(index) {
    fail DecodeError.damaged_piece(manifest.entries[index].id)
  }

  copy_repeats(manifest, firsts, edit samples)
  samples
}

// Each piece's header says what its entry does.
spec fn headers_agree(manifest: Manifest, opened: [piece.Opened]) -> Bool {
  opened.size == manifest.entries.size and every index in 0..opened.size {
    opened[index].header.channels == manifest.channels
      and opened[index].header.frames == manifest.entries[index].frames
  }
}

// The piece's header gives this length. So all the entries that list it have the same one.
spec fn has_frames(bytes: [u8], frames: Int) -> Bool {
  piece.open(bytes) returns opened and opened.header.frames == frames
}

fn open_all(manifest: Manifest, pieces: Pieces) -> List<piece.Opened> {
  claim if succeeds { headers_agree(manifest, result) }
  claim if succeeds {
    every index, entry in manifest.entries {
      pieces.get(entry.id) is some(bytes)
        and result[index].bytes == bytes
        and has_frames(bytes, entry.frames)
        and every source: Source {
          if bytes == source.bytes() { result[index].holds(source) }
        }
    }
  }

  claim if is_complete(pieces, manifest) { succeeds }
  claim if fails :missing_piece(id) {
    not pieces.has(id) and manifest.entries.any(entry => entry.id == id)
  }

  claim never panics

  manifest.entries.map(entry => {
    bytes = pieces.get(entry.id) else fail DecodeError.missing_piece(entry.id)
    open_entry(entry, manifest.channels, bytes)
  })
}

// For each entry, the index of the first one that has its id.
spec fn are_firsts(firsts: [Size], entries: [Entry]) -> Bool {
  firsts.size == entries.size and every index, first in firsts {
    first <= index
      and entries[first].id == entries[index].id
      and every earlier in 0..first { entries[earlier].id != entries[index].id }
  }
}

fn first_listings(entries: [Entry]) -> List<Size> {
  claim are_firsts(result, entries)

  var seen = Map<PieceId, Size>(), firsts = List<Size>()
  for index, entry in entries {
    invariant firsts.size == index
    invariant every done in 0..index {
      seen.get(entries[done].id) == firsts[done] and firsts[done] <= done
    }

    invariant every id, first in seen { first < index and entries[first].id == id }

    firsts.push(seen.get_or_insert(entry.id, index))
  }

  firsts
}

// Unpacks each piece where it's first listed, and returns false there if it's damaged. A proof
// can't follow a parallel pass that fails.
fn unpack_firsts(
  manifest: Manifest,
  opened: [piece.Opened],
  firsts: [Size],
  edit samples: [Sample],
) -> List<Bool> {
  proved require headers_agree(manifest, opened) and firsts.size == opened.size
  proved require samples.size == manifest.channels * manifest.exact_frames()
  claim result.size == opened.size
  claim every index, entry in manifest.entries {
    if result[index] and firsts[index] == index { id_of(opened[index].bytes) == entry.id }
  }

  claim every index, entry in manifest.entries {
    every source: Source {
      if opened[index].holds(source) and id_of(opened[index].bytes) == entry.id {
        result[index]
          and (firsts[index] != index or manifest.piece_samples(samples, index) == source.rounded())
      }
    }
  }

  claim never panics

  bounds = bounds_of(manifest.entries.map(entry => entry.frames), manifest.channels)
  prove every index in 0..bounds.size { bounds[index] == manifest.start_of(index) }

  parallel.map_parts(edit samples, bounds, (index, edit place) => {
    firsts[index] != index or unpack_checked(manifest.entries[index].id, opened[index], edit place)
  })
}

// Gives each entry the samples that were unpacked where its piece was first listed.
fn copy_repeats(manifest: Manifest, firsts: [Size], edit samples: [Sample]) {
  proved require are_firsts(firsts, manifest.entries)
  proved require every index, first in firsts {
    manifest.entries[first].frames == manifest.entries[index].frames
  }

  proved require samples.size == manifest.channels * manifest.exact_frames()
  claim every index, first in firsts {
    manifest.piece_samples(samples, index) == manifest.piece_samples(old samples, first)
  }

  claim never panics

  bounds = bounds_of(manifest.entries.map(entry => entry.frames), manifest.channels)
  prove every index in 0..bounds.size { bounds[index] == manifest.start_of(index) }

  for index, first in firsts {
    invariant every at in 0..firsts.size {
      samples[bounds[at]..bounds[at + 1]]
        == if at < index {
          (old samples)[bounds[firsts[at]]..bounds[firsts[at] + 1]]
        } else {
          (old samples)[bounds[at]..bounds[at + 1]]
        }
    }

    if first < index {
      samples.copy_items(bounds[first], bounds[index], bounds[index + 1] - bounds[index])
    }
  }
}

// Decodes one entry of a manifest by itself, to seek, or to play a recording as it arrives.
pub fn decode_piece(manifest: Manifest, index: Size, bytes: [u8]) -> List<Sample>
    fails DecodeError {
  require index < manifest.entries.size
  claim if succeeds {
    id_of(bytes) == manifest.entries[index].id
      and result.size == manifest.channels * manifest.entries[index].frames
  }

  claim every source: Source {
    if is_packing(bytes, source, manifest.entries[index], manifest.channels) {
      succeeds and result == source.rounded()
    }
  }

  claim never panics
  claim terminates

  entry = manifest.entries[index]
  opened = open_entry(entry, manifest.channels, bytes)
  var samples = List.filled(opened.header.sample_count(), Sample(0))
  if not unpack_checked(entry.id, opened, edit samples) { fail DecodeError.damaged_piece(entry.id) }

  samples
}

fn open_entry(entry: Entry, channels: ChannelCount, bytes: [u8]) -> piece.Opened {
  claim if succeeds {
    result.header.channels == channels
      and result.header.frames == entry.frames
      and has_frames(bytes, entry.frames)
  }

  claim if succeeds {
    result.bytes == bytes and every source: Source {
      if bytes == source.bytes() { result.holds(source) }
    }
  }

  claim every source: Source {
    if is_packing(bytes, source, entry, channels) { succeeds }
  }

  claim never panics

  opened = piece.open(bytes) catch Malformed(_) { fail DecodeError.damaged_piece(entry.id) }
  if opened.header.channels != channels or opened.header.frames != entry.frames {
    fail DecodeError.damaged_piece(entry.id)
  }

  opened
}

// Returns false if the piece is damaged.
fn unpack_checked(id: PieceId, opened: piece.Opened, edit samples: [Sample]) -> Bool {
  require samples.size == opened.header.sample_count()
  claim if result { id_of(opened.bytes) == id }
  claim every source: Source {
    if opened.holds(source) and id_of(opened.bytes) == id { result and samples == source.rounded() }
  }

  claim never panics

  if PieceId.of_bytes(opened.bytes) != id { return false }
  opened.unpack(edit samples) catch Malformed(_) { return false }
  true
}
