// The list of pieces that make up one version of a recording.

import bytes { Bytes }
import codec
import sha256

import ./piece { ChannelCount, FrameCount }
import ./rounding { Sample }

// The SHA-256 of a piece's packed bytes. It's shown in hex, which suits a file name or a URL.
pub data PieceId { hash: [u8; 32] }

pub fn PieceId.of_bytes(packed: [u8]) -> PieceId {
  claim result == id_of(packed)

  PieceId { hash: sha256.sha256(packed) }
}

pub spec fn id_of(packed: [u8]) -> PieceId {
  opaque

  claim result.hash[..] == sha256.sha256_of(packed)

  var hash = [u8(0); 32]
  for at in 0..32 { hash[at] = sha256.sha256_of(packed)[at] }
  PieceId { hash }
}

pub PieceId is Bytes

PieceId is Shown {
  fn text(self) -> Text { codec.hex(@hash) }
}

// is_supplied says that an earlier version had this piece, so it needn't be uploaded again.
pub data Entry { id: PieceId, frames: FrameCount, is_supplied: Bool }

// The entries are in playing order. A piece that recurs, such as silence, has one for each time.
pub data Manifest { channels: ChannelCount, entries: List<Entry> = [] }

pub Manifest is Bytes

pub fn Manifest.to_bytes(self) -> List<u8> {
  claim Manifest.from_bytes(result) == self

  bytes.encode(self)
}

// Returns none if the bytes aren't a manifest.
pub fn Manifest.from_bytes(saved: [u8]) -> Manifest? {
  claim never panics
  claim terminates

  bytes.try_decode<Manifest>(saved)
}

pub spec fn Manifest.exact_frames(self) -> Int { @entries.sum(entry => Int(entry.frames)) }

// The sample at which an entry starts. The one after the last is where the recording ends.
pub spec fn Manifest.start_of(self, index: Int) -> Int {
  require 0 <= index <= @entries.size

  @channels * @entries[..index].sum(entry => Int(entry.frames))
}

// The samples of one entry.
pub spec fn Manifest.part_of(self, samples: [Sample], index: Int) -> [Sample] {
  if not 0 <= index < @entries.size { return [] }
  (from, to) = (@start_of(index), @start_of(index + 1))
  if 0 <= from <= to <= samples.size { samples[from..to] } else { [] }
}

// A manifest from outside can list more than an Int holds. Both counts then stop at the largest
// Int, so that they can still be compared with a limit.
pub fn Manifest.frame_count(self) -> Int {
  claim result == min(@exact_frames(), Int.max_value())
  claim never panics

  var count = 0
  for entry in @entries { count = count.saturating_add(entry.frames) }

  count
}

pub fn Manifest.sample_count(self) -> Int {
  claim result == min(@channels * @exact_frames(), Int.max_value())
  claim never panics

  @frame_count().saturating_mul(@channels)
}

// Returns every piece that this version uses, to pass when encoding the next.
pub fn Manifest.ids(self) -> Set<PieceId> {
  claim every id: PieceId { result.has(id) == @entries.any(entry => entry.id == id) }

  var ids = Set<PieceId>()
  for entry in @entries { ids.add(entry.id) }
  ids
}

// Returns the pieces that have to be uploaded, each only once.
pub fn Manifest.new_ids(self) -> Set<PieceId> {
  claim every id: PieceId {
    result.has(id) == @entries.any(entry => entry.id == id and not entry.is_supplied)
  }

  var ids = Set<PieceId>()
  for entry in @entries {
    if not entry.is_supplied { ids.add(entry.id) }
  }

  ids
}
