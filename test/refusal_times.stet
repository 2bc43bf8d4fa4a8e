// Times how soon the optimized package refuses a damaged piece that's listed many times.

import stablesound { Entry, Manifest, PieceId, Pieces, Sample, Settings }

data Broken { rule: Text }

fn check(holds: Bool, rule: Text) {
  if not holds { fail Broken { rule } }
}

// An hour of 48 kHz stereo.
const max_samples = 345_600_000

// A piece, and the entry that it's listed and stored by.
data Stored { entry: Entry, bytes: List<u8> }

fn under_its_hash(take bytes: List<u8>, frames: Int) -> Stored {
  Stored { entry: Entry { id: PieceId.of_bytes(bytes), frames, is_supplied: false }, bytes }
}

fn packed(samples: [Sample], channels: Int) -> Stored {
  pieces = stablesound.encode(samples, Settings { channels, max_error: 0 }).pieces
  under_its_hash(pieces.values()[0], samples.size / channels)
}

fn Stored.padded_to(self, size: Size) -> Stored {
  under_its_hash(@bytes + List.filled(size - @bytes.size, u8(0)), @entry.frames)
}

fn store_of(pieces: [Stored]) -> Pieces { Map.of(pieces, piece => (piece.entry.id, piece.bytes)) }

// Checks that `decode` names this piece as damaged, and returns how long that took.
fn time_to_refuse(manifest: Manifest, store: Pieces, damaged: PieceId) -> Duration {
  start = Clock.monotonic()
  _ = stablesound.decode(manifest, store, max_samples) catch :damaged_piece(id) {
    check(id == damaged, "the first damaged piece is named")
    return Clock.monotonic() - start
  }

  fail Broken { rule: "a damaged piece is refused" }
}

// One frame of zeros is padded to the most bytes that a header allows, and listed up to the limit.
fn check_padded_piece(channels: Int, intact_count: Size) {
  intact = packed(List.filled(channels, Sample(0)), channels)
  padded = intact.padded_to(405 * channels)
  entries = List.filled_by(max_samples / channels, index => {
    if index < intact_count { intact.entry } else { padded.entry }
  })

  time = time_to_refuse(Manifest { channels, entries }, store_of([intact, padded]), padded.entry.id)
  name = "a padded piece of {channels} channels, after {intact_count} intact entries"
  Console.print("{name}: refused in {time}")
  check(time < 2s, "{name}, is refused quickly")
}

fn main() {
  check_padded_piece(65_535, intact_count: 0)
  check_padded_piece(65_535, intact_count: 100)
  check_padded_piece(1000, intact_count: 0)
}
