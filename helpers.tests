// What the package's tests share. coder/sounds.tests has their recordings.

import ./coder/sounds { hum, noise, rising_ramp, silence, tone }
import ./stablesound { Encoded, Entry, Manifest, PieceId, Pieces, Sample, Settings }

pub type Few = Int where 1 <= it <= 4

// Short pieces, so that a small recording has many.
pub const mono = Settings { channels: 1, max_error: 6, min_frames: 50, max_frames: 400 }
pub const stereo = Settings { ..mono, channels: 2 }

pub fn medley(seed: u64) -> List<Sample> {
  hum(seed, 1800)
    + silence(1200)
    + noise(seed, 600, 2)
    + tone(1200, 9)
    + noise(seed, 600, 8_000_000)
}

pub const ramp_settings = Settings { channels: 1, max_error: 8 }

// The recording in README.md's example, which has 55 pieces.
pub fn version_a() -> Encoded { stablesound.encode(rising_ramp(480_000), ramp_settings) }

pub fn add_pieces(edit store: Pieces, more: Pieces) {
  for id, bytes in more { store[id] = bytes }
}

pub fn without(pieces: Pieces, id: PieceId) -> Pieces {
  var others = copy pieces
  _ = others.swap_remove(id)
  others
}

pub fn with_last_bit_changed(pieces: Pieces, id: PieceId) -> Pieces {
  var damaged = copy pieces
  damaged[id][pieces[id].size - 1] ^= 1
  damaged
}

pub fn all_supplied(version: Manifest) -> Manifest {
  Manifest {
    ..version,
    entries: version.entries.map(entry => Entry { ..entry, is_supplied: true }),
  }
}
