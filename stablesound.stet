// A lossy sound coder that lets the samples choose where they're cut into pieces, so that trimming
// or splicing a recording leaves the pieces far from the edit unchanged.
//
// Samples are interleaved, and a *frame* is one sample of each channel.
//
// This file has the types that the calls share, and each job is in a part:
//
//   encoding.stet     `encode`
//   streaming.stet    the Encoder
//   decoding.stet     `decode` and decode_piece
//   edits.stet        `splice` and needed_ids, whose stages are in edits/
//   numbered.stet     the same two, for ranges that name their versions by number
//   differences.stet  `difference` and apply_difference
//   promises.stet     the claims that take several calls to state, with their lemmas in proofs/
//
// coder/ has the private modules that they're built from, such as the format of a piece.

pub module

// Every index, sum and conversion here, and in the modules that this imports, has to be proved
// safe.
must not panic

part encoding, streaming, decoding, differences
part edits, numbered, edits/tidying, edits/planning, edits/assembling
part promises, proofs/edits, proofs/encoding

import bytes { Bytes }
import parallel
import sha256
import system

import ./coder/boundaries { Lengths }
import ./coder/catalog { Catalog, Version }
import ./coder/checksum
import ./coder/joins { Origin, Span, Stretch }
import ./coder/manifest as manifests { id_of, is_same_version }
import ./coder/piece { Source }
import ./coder/rice { Malformed }
import ./coder/rounding
import ./coder/steps { Step }

// A whole number of up to 24 bits. Every i16 is one.
pub type Sample = rounding.Sample

pub type ChannelCount = piece.ChannelCount  // From 1 to 65,535.
pub type FrameCount = piece.FrameCount      // From 1 to 2^24.
pub type LevelCount = rounding.LevelCount   // At least 1.

pub type PieceId = manifests.PieceId
pub type Entry = manifests.Entry
pub type Manifest = manifests.Manifest

// Packed pieces, by their ids.
pub type Pieces = Map<PieceId, List<u8>>

// Versions of a recording should be encoded with the same settings, or they may share no pieces.
pub data Settings {
  channels: ChannelCount,

  // The most that any sample may change. With 0, nothing is lost.
  max_error: Size,

  // A quiet piece is rounded more finely than max_error needs, so that there are at least this many
  // steps from its lowest sample to its highest.
  min_levels: LevelCount = 32,

  // Pieces average about twice the minimum. Shorter ones make edits cheaper, and the whole larger.
  min_frames: FrameCount = 4096,
  max_frames: FrameCount = 32_768,
} where 2 * min_frames <= max_frames

fn Settings.lengths(self) -> Lengths {
  Lengths { min_frames: @min_frames, max_frames: @max_frames }
}

// A version's manifest, and some or all of its pieces. `encode` gives them all, even those that
// were supplied. `splice` leaves out those that it kept, and `finish` those that take_pieces handed
// over.
pub data Encoded { manifest: Manifest, pieces: Pieces = Map() }

// How many samples the manifest's entries add up to.
spec fn Encoded.covered(self) -> Int { @manifest.channels * @manifest.exact_frames() }

// Each entry is marked as supplied exactly when its id was.
spec fn Encoded.is_marked_by(self, supplied: Set<PieceId>) -> Bool {
  every entry in @manifest.entries { entry.is_supplied == supplied.has(entry.id) }
}

// It has the settings' channels, a piece for each entry, and the right marks.
spec fn Encoded.is_well_formed(self, settings: Settings, supplied: Set<PieceId>) -> Bool {
  @manifest.channels == settings.channels
    and @is_marked_by(supplied)
    and every entry in @manifest.entries { @pieces.has(entry.id) }
}

// Each piece is stored under the SHA-256 of its own bytes.
spec fn are_under_their_hashes(pieces: Pieces) -> Bool {
  every id, bytes in pieces { id == id_of(bytes) }
}
