// The list of pieces that make up one version of a recording.

import bytes { Bytes }
import codec
import sha256

import ./checksum
import ./piece { ChannelCount, FrameCount }
import ./rounding { Sample }

// The SHA-256 of a piece's packed bytes. It's shown in hex, which suits a file name or a URL.
pub data PieceId { hash: [u8; 32] }

pub fn PieceId.of_bytes(packed: [u8]) -> PieceId {
  claim result == id_of(packed)

  PieceId { hash: sha256.sha256(packed) }
}

pub spec fn id_of(packed: [u8]) -> PieceId {
  opaque

  claim result.hash[..] == sha256.sha256_of(packed)

  var hash = [u8(0); 32]
  for at in 0..32 { hash[at] = sha256.sha256_of(packed)[at] }
  PieceId { hash }
}

pub PieceId is Bytes

PieceId is Shown {
  fn text(self) -> Text { codec.hex(@hash) }
}

// is_supplied says that an earlier version had this piece, so it needn't be uploaded again.
pub data Entry { id: PieceId, frames: FrameCount, is_supplied: Bool }

// The entries are in playing order. A piece that recurs, such as silence, has one for each time.
pub data Manifest { channels: ChannelCount, entries: List<Entry> = [] }

// Earlier releases saved a manifest in this form, which has no checksum.
pub Manifest is Bytes

// A manifest is saved as this mark, the SHA-256 of a Listing's bytes, and then those bytes. No
// value in Stet's format begins with 0xff, so no unchecked manifest has the mark.
const mark: [u8] = [0xff, 'S', 'S', 'M']
const listing_start = mark.size + checksum.size

// Its fields aren't named as Manifest's are, or a saved manifest that had lost its mark and its
// checksum would read as an unchecked one.
data Listing is Bytes { channel_count: ChannelCount, pieces: List<Entry> }

pub fn Manifest.to_bytes(self) -> List<u8> {
  claim Manifest.from_bytes(result) == self

  checksum.wrap(mark, bytes.encode(Listing { channel_count: @channels, pieces: @entries }))
}

// Returns none if the bytes aren't a manifest, or were damaged since to_bytes wrote them. Those
// that an earlier release saved without a checksum are read unchecked.
pub fn Manifest.from_bytes(saved: [u8]) -> Manifest? {
  claim never panics
  claim terminates

  if not saved.starts_with(mark) { return bytes.try_decode<Manifest>(saved) }

  listing = try checksum.unwrap(mark, saved)
  Listing { channel_count, pieces } = try bytes.try_decode<Listing>(listing)
  Manifest { channels: channel_count, entries: pieces }
}

// Whatever happens to the bytes that follow the checksum, or to the checksum alone, the manifest is
// refused, unless the damage leaves other bytes with the same SHA-256.
pub proof fn damage_is_refused(manifest: Manifest, damaged: [u8]) {
  spec saved = manifest.to_bytes()

  claim if damaged != saved and damaged.starts_with(saved[..listing_start]) {
    Manifest.from_bytes(damaged) is none
      or id_of(damaged[listing_start..]) == id_of(saved[listing_start..])
  }

  claim if damaged != saved
      and damaged.size == saved.size
      and damaged.starts_with(mark)
      and damaged[listing_start..] == saved[listing_start..] {
    Manifest.from_bytes(damaged) is none
  }
}

pub spec fn Manifest.exact_frames(self) -> Int { @entries.sum(entry => Int(entry.frames)) }

// The sample at which an entry starts. The one after the last is where the recording ends.
pub spec fn Manifest.start_of(self, index: Int) -> Int {
  require 0 <= index <= @entries.size

  @channels * @entries[..index].sum(entry => Int(entry.frames))
}

// The samples of one entry.
pub spec fn Manifest.piece_samples(self, samples: [Sample], index: Int) -> [Sample] {
  if not 0 <= index < @entries.size { return [] }
  (from, to) = (@start_of(index), @start_of(index + 1))
  if 0 <= from <= to <= samples.size { samples[from..to] } else { [] }
}

// The old name of piece_samples. It's only here because a user's own claims may use it.
pub spec fn Manifest.part_of(self, samples: [Sample], index: Int) -> [Sample] {
  @piece_samples(samples, index)
}

// A manifest from outside can list more than an Int holds. Both counts then stop at the largest
// Int, so that they can still be compared with a limit.
pub fn Manifest.frame_count(self) -> Int {
  claim result == min(@exact_frames(), Int.max_value())
  claim never panics

  var count = 0
  for entry in @entries { count = count.saturating_add(entry.frames) }

  count
}

pub fn Manifest.sample_count(self) -> Int {
  claim result == min(@channels * @exact_frames(), Int.max_value())
  claim never panics

  @frame_count().saturating_mul(@channels)
}

// Two entries list the same piece if they have the same key, whatever their marks. A manifest from
// outside may give one id two lengths, so both have to match.
pub type PieceKey = ([u8; 32], FrameCount)

pub fn key_of(entry: Entry) -> PieceKey { (entry.id.hash, entry.frames) }

// Supplied marks say nothing about the sound, so they don't tell versions apart. This checks the
// code that compares keys, so it mustn't use key_of.
pub spec fn is_same_version(one: Manifest, other: Manifest) -> Bool {
  one.entries.size == other.entries.size and every index, entry in one.entries {
    entry.id == other.entries[index].id and entry.frames == other.entries[index].frames
  }
}

// Returns every piece that this version uses, to pass when encoding the next.
pub fn Manifest.ids(self) -> Set<PieceId> {
  claim every id: PieceId { result.has(id) == @entries.any(entry => entry.id == id) }

  var ids = Set<PieceId>()
  for entry in @entries { ids.add(entry.id) }
  ids
}

// Returns the pieces that have to be uploaded, each only once.
pub fn Manifest.new_ids(self) -> Set<PieceId> {
  claim every id: PieceId {
    result.has(id) == @entries.any(entry => entry.id == id and not entry.is_supplied)
  }

  var ids = Set<PieceId>()
  for entry in @entries {
    if not entry.is_supplied { ids.add(entry.id) }
  }

  ids
}
