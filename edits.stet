// Trims and splices packed recordings, without their originals.

part of stablesound

// One part of an edit. It borrows its manifest or its samples, so many parts can share a version.
pub type Part =
  // A version's frames, from the first number up to but not including the second.
  | range(read Manifest, Int, Int)
  // These count as a whole version, encoded by themselves.
  | new_samples([Sample])

// The first part that's refused, and why.
pub data BadPart { index: Size, fault: PartFault }

pub type PartFault =
  | backwards
  // It holds the number of frames that the version has.
  | out_of_bounds(Int)
  // It holds the number of channels that the version has.
  | other_channels(ChannelCount)
  | partial_frame(PartialFrame)

BadPart is Shown {
  fn text(self) -> Text {
    reason = match @fault {
      :backwards => "the range ends before it starts"
      :out_of_bounds(frames) =>
        "the range isn't within its version's {frames.with_noun("frame", "frames")}"
      :other_channels(channels) =>
        "its version has {channels.with_noun("channel", "channels")}, unlike the settings"
      :partial_frame(partial) => "{partial}"
    }

    "part {@index} is refused: {reason}"
  }
}

fn Part.fault(self, channels: ChannelCount) -> PartFault? {
  match self {
    :range(_, from, to) if from > to => :backwards
    :range(version, from, to) if from < 0 or to > version.frame_count() =>
      :out_of_bounds(version.frame_count())
    :range(version, _, _) if version.channels != channels => :other_channels(version.channels)
    :new_samples(samples) if samples.size % channels != 0 =>
      :partial_frame(PartialFrame { extra_samples: samples.size % channels })
    else => none
  }
}

fn Part.is_empty(self) -> Bool {
  match self {
    :range(_, from, to) => from == to
    :new_samples(samples) => samples.is_empty()
  }
}

// Supplied marks say nothing about the sound, so they don't tell versions apart.
fn is_same_version(one: Manifest, other: Manifest) -> Bool {
  one.entries.size == other.entries.size and every index, entry in one.entries {
    entry.id == other.entries[index].id and entry.frames == other.entries[index].frames
  }
}

// Refuses a bad part, leaves out the empty ones, and merges each range with one that it continues.
fn tidied(parts: [Part], channels: ChannelCount) -> List<Part> {
  var tidy = List<Part>()
  for index, part in parts {
    if part.fault(channels) is some(fault) { fail BadPart { index, fault } }
    if part.is_empty() { continue }

    if part is :range(version, from, to)
        and tidy.last() is some(:range(earlier, start, end))
        and end == from
        and is_same_version(earlier, version) {
      tidy[tidy.size - 1] = :range(version, start, to)
    } else {
      tidy.push(part)
    }
  }

  tidy
}

// How an edit is cut, and the pieces that its new samples pack to by themselves.
data Plan { stretches: List<Stretch>, new_pieces: Pieces }

fn plan_edit(parts: [Part], settings: Settings) -> Plan {
  var spans = List<Span>(), new_pieces = Pieces()
  for part in tidied(parts, settings.channels) {
    match part {
      :range(version, from, to) => spans.append(joins.spans_of(version, from, to, is_stored: true))
      :new_samples(samples) => {
        Encoded { manifest, pieces } = encode(samples, settings) catch PartialFrame(_) { never }
        spans.append(joins.spans_of(manifest, 0, manifest.frame_count(), is_stored: false))
        for id, bytes in pieces { new_pieces[id] = bytes }
      }
    }
  }

  Plan { stretches: joins.divide(spans, settings.lengths()), new_pieces }
}

// Returns the stored pieces that `splice` needs for this edit, which are those with a frame in a
// join.
pub fn needed_ids(parts: [Part], settings: Settings) -> Set<PieceId> fails BadPart {
  var ids = Set<PieceId>()
  for origin in joins.joined_origins(plan_edit(parts, settings).stretches) {
    if origin.is_stored { ids.add(origin.id) }
  }

  ids
}

// Edits packed recordings. The result plays these parts in order, and each frame of a range decodes
// to exactly what it did before.
//
// `stored` has to have the pieces that needed_ids names, and any others are ignored. The result has
// only the pieces that were packed for this edit. If you don't trust a manifest, set max_samples,
// which limits both the pieces that are unpacked and the joins that are made of them.
pub fn splice(
  parts: [Part],
  settings: Settings,
  stored: Pieces,
  supplied: Set<PieceId> = Set(),
  max_samples: Size = system.default_decode_limit,
) -> Encoded fails BadPart | DecodeError {
  plan = plan_edit(parts, settings)
  unpacked = plan.unpack(stored, settings.channels, min(max_samples, Size.max_items()))
  plan.assemble(unpacked, settings, supplied)
}

// The samples of each piece that has a frame in a join.
type Unpacked = Map<Origin, List<Sample>>

// Each piece is unpacked once, however many spans it has.
fn Plan.unpack(self, stored: Pieces, channels: ChannelCount, limit: Size) -> Unpacked {
  origins = joins.joined_origins(@stretches)
  var origin_frames = 0
  for origin in origins { origin_frames = origin_frames.saturating_add(origin.frames) }
  if max(origin_frames, joins.joined_frames(@stretches)) > limit / channels {
    fail DecodeError.too_long(limit)
  }

  var unpacked = Unpacked()
  for origin in origins {
    bytes = if origin.is_stored {
      stored.get(origin.id) else fail DecodeError.missing_piece(origin.id)
    } else {
      @new_pieces[origin.id]
    }

    entry = Entry { id: origin.id, frames: origin.frames, is_supplied: false }
    unpacked[origin] = decode_piece(Manifest { channels, entries: [entry] }, 0, bytes)
  }

  unpacked
}

fn Plan.assemble(self, unpacked: Unpacked, settings: Settings, supplied: Set<PieceId>) -> Encoded {
  var edited = Encoded { manifest: Manifest { channels: settings.channels } }
  for stretch in @stretches {
    match stretch {
      :kept(Origin { id, frames, is_stored }) => {
        edited.manifest.entries.push(Entry { id, frames, is_supplied: supplied.has(id) })
        if not is_stored { edited.pieces[id] = @new_pieces[id] }
      }
      :join(spans) => {
        samples = samples_of(spans, unpacked, settings.channels)
        _ = edited.add(samples, settings.lossless(), supplied, is_end: true)
      }
    }
  }

  edited
}

// A join's samples have been rounded once already.
fn Settings.lossless(self) -> Settings { Settings { ..self, max_error: 0 } }

fn samples_of(spans: [Span], unpacked: Unpacked, channels: ChannelCount) -> List<Sample> {
  var samples = List<Sample>()
  for span in spans {
    samples.extend(unpacked[span.origin][channels * span.from..channels * span.to])
  }

  samples
}
