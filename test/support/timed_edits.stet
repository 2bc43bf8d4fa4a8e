// Makes and times edits of many ranges, for test/edit_times.stet and slow/day_of_cuts.stet.

import stablesound { Encoded, Manifest, NumberedPart, Part, PieceId, Pieces, Settings }

// The version is a position in a list of them.
pub data Range { version: Size, from: Int, to: Int }

pub fn parts_of(ranges: [Range]) -> List<NumberedPart> {
  ranges.map(range => NumberedPart.range(range.version, range.from, range.to))
}

pub data Outcome { needed: Set<PieceId>, edited: Encoded, to_ask: Duration, to_edit: Duration }

// Asks which pieces are needed, and makes the edit, with the first version's ids supplied.
pub fn edit_of(
  versions: [Manifest],
  ranges: [Range],
  settings: Settings,
  stored: Pieces,
) -> Outcome {
  parts = parts_of(ranges)
  supplied = versions[0].ids()
  start = Clock.monotonic()
  needed = stablesound.needed_ids_numbered(versions, parts, settings)
  asked = Clock.monotonic()
  edited = stablesound.splice_numbered(versions, parts, settings, stored, supplied)
  Outcome { needed, edited, to_ask: asked - start, to_edit: Clock.monotonic() - asked }
}

pub fn Outcome.report(self, name: Str) {
  Console.print("{name}: asked in {@to_ask}, and edited in {@to_edit}")
}

// How many pieces are needed, listed and packed, and the start of the saved manifest's hash.
pub fn Outcome.summary(self) -> (Int, Int, Int, Text) {
  hash = "{PieceId.of_bytes(@edited.manifest.to_bytes())}"
  (@needed.size, @edited.manifest.entries.size, @edited.pieces.size, hash[..8])
}

// ## A day of the benchmark's hour

pub const stereo = Settings { channels: 2, max_error: 8 }

pub fn repeated(version: Manifest, times: Size) -> Manifest {
  parts = List.filled_by(times, _ => Part.range(version, 0, version.frame_count()))
  stablesound.splice(parts, stereo, Map()).manifest
}

// Drops half a second in every three, and takes each range from the next version in turn.
pub fn without_pauses(count: Size, version_count: Size) -> List<Range> {
  List.filled_by(count, i => {
    Range { version: i % version_count, from: i * 144_000, to: i * 144_000 + 120_000 }
  })
}
