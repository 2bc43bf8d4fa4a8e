// Trims and splices packed recordings, without their originals. This file has the calls, and the
// terms of their claims. The work is done in three stages:
//
//   edits/tidying.stet     refuses bad parts, and merges the ranges that continue each other
//   edits/planning.stet    divides the result into kept pieces and joins, without any stored piece
//   edits/assembling.stet  unpacks what the joins need, and packs them again

part of stablesound

// ## Parts

// One part of an edit. It borrows its manifest or its samples, so many parts can share a version.
pub type Part =
  // A version's frames, from the first number up to but not including the second.
  | range(read Manifest, Int, Int)
  // These count as a whole version, encoded by themselves.
  | new_samples([Sample])

// The first part that's refused, and why.
pub data BadPart { index: Size, fault: PartFault }

pub type PartFault =
  | backwards
  // It holds the number of frames that the version has.
  | out_of_bounds(Int)
  // It holds the number of channels that the version has.
  | other_channels(ChannelCount)
  | partial_frame(PartialFrame)

BadPart is Shown {
  fn text(self) -> Text {
    reason = match @fault {
      :backwards => "the range ends before it starts"
      :out_of_bounds(frames) =>
        "the range isn't within its version's {frames.with_noun("frame", "frames")}"
      :other_channels(channels) =>
        "its version has {channels.with_noun("channel", "channels")}, unlike the settings"
      :partial_frame(partial) => "{partial}"
    }

    "part {@index} is refused: {reason}"
  }
}

// ## The calls

// Returns the stored pieces that `splice` needs for this edit, which are those with a frame in a
// join.
pub fn needed_ids(parts: [Part], settings: Settings) -> Set<PieceId> fails BadPart {
  claim succeeds == are_allowed(parts, settings.channels)
  claim if fails BadPart { index, fault } { is_first_bad(parts, index, fault, settings.channels) }
  claim if succeeds {
    every id: PieceId {
      result.has(id) == Plan(:by_manifest(parts), settings).needs(id)
    }
  }

  claim never panics
  claim terminates

  Plan(:by_manifest(parts), settings).needed_ids()
}

// Edits packed recordings. The result plays these parts in order, and each frame of a range decodes
// to exactly what it did before.
//
// `stored` has to have the pieces that needed_ids names, and any others are ignored. The result has
// only the pieces that were packed for this edit. If you don't trust a manifest, set max_samples,
// which limits both the pieces that are unpacked and the joins that are made of them.
pub fn splice(
  parts: [Part],
  settings: Settings,
  stored: Pieces,
  supplied: Set<PieceId> = Set(),
  max_samples: Size = system.default_decode_limit,
) -> Encoded fails BadPart | DecodeError {
  claim if not are_allowed(parts, settings.channels) { fails BadPart }
  claim if fails BadPart { index, fault } { is_first_bad(parts, index, fault, settings.channels) }

  // Nothing is packed unless each needed piece is there, and has the hash that its manifest gives.
  claim if succeeds {
    every id in needed_ids(parts, settings) { is_intact_in(stored, id) }
  }

  claim if fails :missing_piece(id) { needed_ids(parts, settings).has(id) and not stored.has(id) }
  claim if succeeds {
    result.is_marked_by(supplied) and are_under_their_hashes(result.pieces)
  }

  claim if succeeds {
    result.has_length(frames_of(parts, settings.channels), settings)
  }

  // an_edit_plays_its_parts says what this means for `decode`.
  claim if succeeds {
    every store: Pieces {
      if has_versions(store, parts, settings)
          and has_intact(store, stored)
          and has_new_samples(store, parts, settings) {
        stands_for(result.manifest, parts_sound(store, parts, settings), store, settings)
      }
    }
  }

  // No piece is lost: each either comes back, or is one that the caller's versions had.
  claim if succeeds {
    every entry in result.manifest.entries {
      result.pieces.has(entry.id) or is_listed(parts, entry.id)
    }
  }

  claim never panics
  claim terminates

  plan = Plan(:by_manifest(parts), settings)
  proof parts_become_spans(parts, settings)
  plan.carry_out(settings, stored, supplied, max_samples)
}

// A join's samples have been rounded once already.
fn Settings.lossless(self) -> Settings { Settings { ..self, max_error: 0 } }

// ## What the claims say of parts and lengths

spec fn Part.frames(self, channels: ChannelCount) -> Int {
  match self {
    :range(_, from, to) => to - from
    :new_samples(samples) => samples.size / channels
  }
}

spec fn frames_of(parts: [Part], channels: ChannelCount) -> Int {
  parts.sum(part => part.frames(channels))
}

spec fn Part.is_allowed(self, channels: ChannelCount) -> Bool {
  match self {
    :range(version, from, to) =>
      0 <= from <= to <= version.exact_frames() and version.channels == channels
    :new_samples(samples) => samples.size % channels == 0
  }
}

// Whether this is the first of its faults, given that it isn't allowed.
spec fn Part.has_fault(self, fault: PartFault, channels: ChannelCount) -> Bool {
  match self {
    :range(_, from, to) if from > to => fault is :backwards
    :range(version, from, to) if from < 0 or to > version.exact_frames() =>
      fault is :out_of_bounds(frames) and frames == version.frame_count()
    :range(version, _, _) => fault is :other_channels(has) and has == version.channels
    :new_samples(samples) =>
      fault is :partial_frame(partial) and partial.extra_samples == samples.size % channels
  }
}

spec fn are_allowed(parts: [Part], channels: ChannelCount) -> Bool {
  every part in parts { part.is_allowed(channels) }
}

// Whether one of the ranges' versions has this piece.
spec fn is_listed(parts: [Part], id: PieceId) -> Bool {
  any part in parts {
    part is :range(version, _, _) and any entry in version.entries { entry.id == id }
  }
}

spec fn is_first_bad(parts: [Part], index: Size, fault: PartFault, channels: ChannelCount) -> Bool {
  index < parts.size
    and are_allowed(parts[..index], channels)
    and not parts[index].is_allowed(channels)
    and parts[index].has_fault(fault, channels)
}

spec fn is_intact_in(stored: Pieces, id: PieceId) -> Bool {
  stored.get(id) is some(bytes) and id_of(bytes) == id
}

spec fn Settings.allows_length(self, entry: Entry, total_frames: Int) -> Bool {
  min(@min_frames, total_frames) <= entry.frames <= @max_frames
}

// It has this many frames, in pieces whose lengths the settings allow.
spec fn Encoded.has_length(self, frames: Int, settings: Settings) -> Bool {
  @manifest.channels == settings.channels
    and @manifest.exact_frames() == frames
    and every entry in @manifest.entries { settings.allows_length(entry, frames) }
}

// ## What the claims say of sound
//
// `store` is anywhere that the versions and the result can be played from, such as a server.

// The store has this piece, as the packer wrote it.
spec fn is_packed_in(store: Pieces, id: PieceId, frames: FrameCount, channels: Int) -> Bool {
  opaque
  any source: Source { has_packing(store, source, id, frames, channels) }
}

// What a piece in the store decodes to. Silence stands in for one that doesn't.
spec fn piece_sound(
  store: Pieces,
  id: PieceId,
  frames: FrameCount,
  channels: ChannelCount,
) -> [Sample] {
  opaque

  claim result.size == channels * frames

  if store.get(id) is some(bytes) and read_piece(id, frames, channels, bytes) returns samples {
    return samples
  }

  range_list(0, channels * frames).map(_ => Sample(0))
}

spec fn version_sound(store: Pieces, entries: [Entry], channels: ChannelCount) -> [Sample] {
  opaque

  claim result.size == channels * entries.sum(entry => Int(entry.frames))

  first = entries.first() else return []
  piece_sound(store, first.id, first.frames, channels)
    + version_sound(store, entries[1..], channels)
}

spec fn Part.entries(self, settings: Settings) -> [Entry] {
  match self {
    :range(version, _, _) => version.entries
    :new_samples(samples) => settings.entries_of(samples, Set())
  }
}

spec fn Part.sound(self, store: Pieces, settings: Settings) -> [Sample] {
  opaque
  whole = version_sound(store, @entries(settings), settings.channels)
  :range(_, from, to) = self else return whole
  (start, end) = (settings.channels * from, settings.channels * to)
  if 0 <= start <= end <= whole.size { whole[start..end] } else { [] }
}

spec fn parts_sound(store: Pieces, parts: [Part], settings: Settings) -> [Sample] {
  parts.flat_map(part => part.sound(store, settings))
}

spec fn has_version(store: Pieces, entries: [Entry], channels: Int) -> Bool {
  every entry in entries { is_packed_in(store, entry.id, entry.frames, channels) }
}

spec fn has_versions(store: Pieces, parts: [Part], settings: Settings) -> Bool {
  every part in parts {
    has_version(store, part.entries(settings), settings.channels)
  }
}

// The store has each of these pieces that isn't damaged.
spec fn has_intact(store: Pieces, pieces: Pieces) -> Bool {
  every id, bytes in pieces {
    id_of(bytes) != id or (store.get(id) is some(kept) and kept == bytes)
  }
}

// The store has the pieces that each part's new samples encode to by themselves.
spec fn has_new_samples(store: Pieces, parts: [Part], settings: Settings) -> Bool {
  every part in parts {
    if part is :new_samples(samples) and encode(samples, settings) returns alone {
      has_intact(store, alone.pieces)
    }
  }
}

// The entry is either a piece that the store has with this sound, or this sound packed exactly.
spec fn is_entry_for(entry: Entry, sound: [Sample], store: Pieces, settings: Settings) -> Bool {
  opaque
  exact = settings.lossless()
  (is_packed_in(store, entry.id, entry.frames, settings.channels)
      and sound == piece_sound(store, entry.id, entry.frames, settings.channels))
    or (exact.is_one_piece(sound)
      and is_packing(
        exact.packed(sound),
        exact.source_of(sound),
        entry.id,
        entry.frames,
        settings.channels,
      ))
}

// Each entry of the manifest is for its own share of the sound.
spec fn stands_for(manifest: Manifest, sound: [Sample], store: Pieces, settings: Settings) -> Bool {
  opaque
  manifest.channels == settings.channels
    and sound.size == manifest.start_of(manifest.entries.size)
    and every index, entry in manifest.entries {
      is_entry_for(entry, manifest.piece_samples(sound, index), store, settings)
    }
}
