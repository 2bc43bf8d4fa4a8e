// What the package's tests share. coder/sounds.tests has their recordings.

import ./coder/sounds { rising_ramp }
import ./stablesound { Encoded, Entry, Manifest, PieceId, Pieces, Settings }

pub const ramp_settings = Settings { channels: 1, max_error: 8 }

// The recording in README.md's example, which has 55 pieces.
pub fn version_a() -> Encoded { stablesound.encode(rising_ramp(480_000), ramp_settings) }

pub fn add_pieces(edit store: Pieces, more: Pieces) {
  for id, bytes in more { store[id] = bytes }
}

pub fn without(pieces: Pieces, id: PieceId) -> Pieces {
  var others = copy pieces
  _ = others.swap_remove(id)
  others
}

pub fn with_last_bit_changed(pieces: Pieces, id: PieceId) -> Pieces {
  var damaged = copy pieces
  damaged[id][pieces[id].size - 1] ^= 1
  damaged
}

pub fn all_supplied(version: Manifest) -> Manifest {
  Manifest {
    ..version,
    entries: version.entries.map(entry => Entry { ..entry, is_supplied: true }),
  }
}
