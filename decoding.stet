// Turns packed pieces back into samples, and refuses any that are missing or damaged.

part of stablesound

pub type DecodeError = missing_piece(PieceId) | damaged_piece(PieceId) | too_long(Size)

DecodeError is Shown {
  fn text(self) -> Text {
    match self {
      :missing_piece(id) => "piece {id} is missing"
      :damaged_piece(id) => "piece {id} is damaged, or isn't what the manifest describes"
      :too_long(limit) => "the recording has more samples than max_samples, which is {limit}"
    }
  }
}

// Whether these bytes are this source packed, and have this id, length and number of channels.
spec fn is_packing(bytes: [u8], source: Source, id: PieceId, frames: Int, channels: Int) -> Bool {
  bytes == source.bytes()
    and id == id_of(bytes)
    and source.header.channels == channels
    and source.header.frames == frames
}

spec fn has_packing(
  pieces: Pieces,
  source: Source,
  id: PieceId,
  frames: Int,
  channels: Int,
) -> Bool {
  pieces.get(id) is some(bytes) and is_packing(bytes, source, id, frames, channels)
}

spec fn is_complete(pieces: Pieces, manifest: Manifest) -> Bool {
  every entry in manifest.entries {
    any source: Source {
      has_packing(pieces, source, entry.id, entry.frames, manifest.channels)
    }
  }
}

// Decodes a whole recording. `pieces` may also hold those of other versions. A short manifest can
// repeat one long piece many times, so set max_samples if you don't trust it.
pub fn decode(
  manifest: Manifest,
  pieces: Pieces,
  max_samples: Size = system.default_decode_limit,
) -> List<Sample> fails DecodeError {
  claim if succeeds { result.size == manifest.sample_count() <= max_samples }

  // Nothing is played unless every piece is there, and has the hash that the manifest gives.
  claim if succeeds {
    every entry in manifest.entries {
      pieces.get(entry.id) is some(bytes) and id_of(bytes) == entry.id
    }
  }

  // It accepts whatever the packer wrote, and puts each piece's rounded samples in their place.
  claim if is_complete(pieces, manifest)
      and manifest.sample_count() <= min(max_samples, Size.max_items()) {
    succeeds
  }

  claim if succeeds {
    every index, entry in manifest.entries {
      every source: Source {
        if has_packing(pieces, source, entry.id, entry.frames, manifest.channels) {
          manifest.piece_samples(result, index) == source.rounded()
        }
      }
    }
  }

  claim if fails :missing_piece(id) {
    not pieces.has(id) and manifest.entries.any(entry => entry.id == id)
  }

  claim never panics
  claim terminates

  limit = min(max_samples, Size.max_items())
  if manifest.sample_count() > limit { fail DecodeError.too_long(limit) }

  // No memory is set aside until the pieces' own headers have agreed with the manifest.
  opened = open_all(manifest, pieces)
  var samples = List.filled(manifest.sample_count(), Sample(0))

  // A piece may be far slower to read than its samples are to copy, so each is only read once.
  (bounds, firsts) = (entry_bounds(manifest), first_listings(manifest.entries))
  if unpack_firsts(manifest, opened, bounds, firsts, edit samples) is some(index) {
    fail DecodeError.damaged_piece(manifest.entries[index].id)
  }

  copy_repeats(manifest, bounds, firsts, edit samples)
  samples
}

// Decodes one entry of a manifest by itself, to seek, or to play a recording as it arrives.
pub fn decode_piece(manifest: Manifest, index: Size, bytes: [u8]) -> List<Sample>
    fails DecodeError {
  require index < manifest.entries.size

  spec listed = manifest.entries[index]
  claim if succeeds {
    id_of(bytes) == listed.id and result.size == manifest.channels * listed.frames
  }

  claim every source: Source {
    if is_packing(bytes, source, listed.id, listed.frames, manifest.channels) {
      succeeds and result == source.rounded()
    }
  }

  claim never panics
  claim terminates

  entry = manifest.entries[index]
  read_piece(entry.id, entry.frames, manifest.channels, bytes)
}

// ## The stages of `decode`

// Each piece's header says what its entry does.
spec fn headers_agree(manifest: Manifest, opened: [piece.Opened]) -> Bool {
  opened.size == manifest.entries.size and every index in 0..opened.size {
    opened[index].header.channels == manifest.channels
      and opened[index].header.frames == manifest.entries[index].frames
  }
}

// The piece's header gives this length. So all the entries that list it have the same one.
spec fn has_frames(bytes: [u8], frames: Int) -> Bool {
  piece.open(bytes) returns opened and opened.header.frames == frames
}

fn open_all(manifest: Manifest, pieces: Pieces) -> List<piece.Opened> {
  claim if succeeds { headers_agree(manifest, result) }
  claim if succeeds {
    every index, entry in manifest.entries {
      pieces.get(entry.id) is some(bytes)
        and result[index].bytes == bytes
        and has_frames(bytes, entry.frames)
        and every source: Source {
          if bytes == source.bytes() { result[index].holds(source) }
        }
    }
  }

  claim if is_complete(pieces, manifest) { succeeds }
  claim if fails :missing_piece(id) {
    not pieces.has(id) and manifest.entries.any(entry => entry.id == id)
  }

  claim never panics

  manifest.entries.map(entry => {
    bytes = pieces.get(entry.id) else fail DecodeError.missing_piece(entry.id)
    open_piece(entry.id, entry.frames, manifest.channels, bytes)
  })
}

// The sample at which each entry starts, and then where the last one ends.
spec fn are_bounds(bounds: [Int], manifest: Manifest) -> Bool {
  bounds.size == manifest.entries.size + 1
    and (every index in 0..bounds.size { bounds[index] == manifest.start_of(index) })
    and (every index, entry in manifest.entries {
      bounds[index + 1] == bounds[index] + manifest.channels * entry.frames
    })
    and every later in 0..bounds.size {
      every index in 0..later + 1 { 0 <= bounds[index] <= bounds[later] }
    }
}

fn entry_bounds(manifest: Manifest) -> List<Int> {
  proved require manifest.channels * manifest.exact_frames() <= Size.max_items()
  claim are_bounds(result, manifest)

  bounds_of(manifest.entries.map(entry => entry.frames), manifest.channels)
}

// For each entry, the index of the first one that has its id.
spec fn are_firsts(firsts: [Size], entries: [Entry]) -> Bool {
  firsts.size == entries.size and every index, first in firsts {
    first <= index
      and entries[first].id == entries[index].id
      and every earlier in 0..first { entries[earlier].id != entries[index].id }
  }
}

fn first_listings(entries: [Entry]) -> List<Size> {
  claim are_firsts(result, entries)

  var seen = Map<PieceId, Size>(), firsts = List<Size>()
  for index, entry in entries {
    invariant firsts.size == index
    invariant every done in 0..index {
      seen.get(entries[done].id) == firsts[done] and firsts[done] <= done
    }

    invariant every id, first in seen { first < index and entries[first].id == id }

    firsts.push(seen.get_or_insert(entry.id, index))
  }

  firsts
}

// Unpacks each piece where it's first listed, and returns the first entry whose piece is damaged.
fn unpack_firsts(
  manifest: Manifest,
  opened: [piece.Opened],
  bounds: [Int],
  firsts: [Size],
  edit samples: [Sample],
) -> Size? {
  proved require headers_agree(manifest, opened) and are_bounds(bounds, manifest)
  proved require firsts.size == opened.size
  proved require samples.size == manifest.channels * manifest.exact_frames()
  claim if result is none {
    every index, entry in manifest.entries {
      if firsts[index] == index { id_of(opened[index].bytes) == entry.id }
    }
  }

  claim if result is some(index) { index < opened.size }
  claim every index, entry in manifest.entries {
    every source: Source {
      if opened[index].holds(source) and id_of(opened[index].bytes) == entry.id {
        result != index
          and (firsts[index] != index or manifest.piece_samples(samples, index) == source.rounded())
      }
    }
  }

  claim never panics

  // A proof can't follow a parallel pass that fails, so each entry says whether it found damage.
  found_damage = parallel.map_parts(edit samples, bounds, (index, edit place) => {
    firsts[index] == index
      and not unpack_checked(manifest.entries[index].id, opened[index], edit place)
  })

  prove every index, entry in manifest.entries {
    every source: Source {
      if opened[index].holds(source) and id_of(opened[index].bytes) == entry.id {
        not found_damage[index]
      }
    }
  }

  found_damage.find(true)
}

// Gives each entry the samples that were unpacked where its piece was first listed.
fn copy_repeats(manifest: Manifest, bounds: [Int], firsts: [Size], edit samples: [Sample]) {
  proved require are_bounds(bounds, manifest) and are_firsts(firsts, manifest.entries)
  proved require every index, first in firsts {
    manifest.entries[first].frames == manifest.entries[index].frames
  }

  proved require samples.size == manifest.channels * manifest.exact_frames()
  claim every index, first in firsts {
    manifest.piece_samples(samples, index) == manifest.piece_samples(old samples, first)
  }

  claim never panics

  for index, first in firsts {
    invariant every at in 0..firsts.size {
      samples[bounds[at]..bounds[at + 1]]
        == if at < index {
          (old samples)[bounds[firsts[at]]..bounds[firsts[at] + 1]]
        } else {
          (old samples)[bounds[at]..bounds[at + 1]]
        }
    }

    if first < index {
      samples.copy_items(bounds[first], bounds[index], bounds[index + 1] - bounds[index])
    }
  }
}

// ## Reading one piece

fn read_piece(
  id: PieceId,
  frames: FrameCount,
  channels: ChannelCount,
  bytes: [u8],
) -> List<Sample> {
  claim if succeeds { id_of(bytes) == id and result.size == channels * frames }
  claim every source: Source {
    if is_packing(bytes, source, id, frames, channels) { succeeds and result == source.rounded() }
  }

  claim never panics
  claim terminates

  opened = open_piece(id, frames, channels, bytes)
  var samples = List.filled(opened.header.sample_count(), Sample(0))
  if not unpack_checked(id, opened, edit samples) { fail DecodeError.damaged_piece(id) }

  samples
}

// Reads a piece's header, which has to give these frames and channels.
fn open_piece(
  id: PieceId,
  frames: FrameCount,
  channels: ChannelCount,
  bytes: [u8],
) -> piece.Opened {
  claim if succeeds {
    result.header.channels == channels
      and result.header.frames == frames
      and has_frames(bytes, frames)
  }

  claim if succeeds {
    result.bytes == bytes and every source: Source {
      if bytes == source.bytes() { result.holds(source) }
    }
  }

  claim every source: Source {
    if is_packing(bytes, source, id, frames, channels) { succeeds }
  }

  claim never panics

  opened = piece.open(bytes) catch Malformed(_) { fail DecodeError.damaged_piece(id) }
  if opened.header.channels != channels or opened.header.frames != frames {
    fail DecodeError.damaged_piece(id)
  }

  opened
}

// Returns false if the piece is damaged.
fn unpack_checked(id: PieceId, opened: piece.Opened, edit samples: [Sample]) -> Bool {
  require samples.size == opened.header.sample_count()
  claim if result { id_of(opened.bytes) == id }
  claim every source: Source {
    if opened.holds(source) and id_of(opened.bytes) == id { result and samples == source.rounded() }
  }

  claim never panics

  if PieceId.of_bytes(opened.bytes) != id { return false }
  opened.unpack(edit samples) catch Malformed(_) { return false }
  true
}
