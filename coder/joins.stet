// Chooses which pieces an edit keeps, and which frames it has to pack again. It needs no piece's
// bytes.

import ./boundaries { Lengths }
import ./manifest { Entry, PieceId }
import ./piece { FrameCount }

// A piece that an edit takes frames from. If it isn't stored, it's from the edit's new samples.
pub data Origin { id: PieceId, frames: FrameCount, is_stored: Bool }

// The frames that one part takes from one piece.
pub data Span { origin: Origin, from: Size, to: Size } where from < to <= origin.frames

pub fn Span.frames(self) -> FrameCount { @to - @from }

pub spec fn frames_in(spans: [Span]) -> Int { spans.sum(span => Int(span.frames())) }

// The spans of the `count` frames that follow the first `skip`.
pub spec fn spans_after(entries: [Entry], skip: Int, count: Int, is_stored: Bool) -> [Span] {
  opaque
  if entries.size == 0 or skip < 0 or count <= 0 { return [] }
  Entry { id, frames, .. } = entries[0]
  if skip >= frames {
    return spans_after(entries[1..], skip - frames, count, is_stored)
  }

  to = min(skip + count, frames)
  [Span { origin: Origin { id, frames, is_stored }, from: skip, to }]
    + spans_after(entries[1..], 0, skip + count - to, is_stored)
}

// So a search for a range's spans may begin at any entry that doesn't start after it.
pub proof fn whole_entries_are_skipped(
  entries: [Entry],
  first: Int,
  skip: Int,
  count: Int,
  is_stored: Bool,
) {
  require 0 <= first <= entries.size

  spec skipped = entries[..first].sum(entry => Int(entry.frames))

  require skipped <= skip
  decreases first

  claim spans_after(entries, skip, count, is_stored)
    == spans_after(entries[first..], skip - skipped, count, is_stored)

  if first > 0 {
    whole_entries_are_skipped(entries, first - 1, skip, count, is_stored)
  }
}

// Returns a span for each piece that has some of these entries' frames in from..to.
pub fn spans_of(entries: [Entry], from: Int, to: Int, is_stored: Bool) -> List<Span> {
  require 0 <= from <= to
  proved require to <= entries.sum(entry => Int(entry.frames))
  claim result == spans_after(entries, from, to - from, is_stored)
  claim frames_in(result) == to - from
  claim every span in result {
    span.origin.is_stored == is_stored and entries.any(entry => entry.id == span.origin.id)
  }

  var spans = List<Span>(), skip = from, left = to - from
  for index, Entry { id, frames, .. } in entries {
    invariant spans + spans_after(entries[index..], skip, left, is_stored)
      == spans_after(entries, from, to - from, is_stored)
    invariant skip >= 0 and left >= 0 and frames_in(spans) + left == to - from
    invariant left == 0 or to - left - skip == entries[..index].sum(entry => Int(entry.frames))

    if left == 0 { break }

    if skip >= frames {
      skip -= frames
    } else {
      taken = min(frames - skip, left)
      spans.push(Span { origin: Origin { id, frames, is_stored }, from: skip, to: skip + taken })
      skip = 0
      left -= taken
    }
  }

  spans
}

// What an edit's result is made of: whole pieces that keep their ids, and the frames between them.
pub type Stretch = kept(Origin) | join(List<Span>)

pub spec fn Stretch.spans(self) -> [Span] {
  match self {
    :kept(origin) => [Span { origin, from: 0, to: origin.frames }]
    :join(spans) => spans
  }
}

pub spec fn spans_in(stretches: [Stretch]) -> [Span] {
  stretches.flat_map(stretch => stretch.spans())
}

// It's long enough to be a piece, and if it's kept as one, it isn't too long.
pub spec fn Stretch.fits(self, lengths: Lengths, total_frames: Int) -> Bool {
  frames_in(@spans()) >= min(lengths.min_frames, total_frames)
    and (self is not :kept(_) or frames_in(@spans()) <= lengths.max_frames)
}

// Divides an edit's spans into kept pieces and joins.
pub fn divide(spans: [Span], lengths: Lengths) -> List<Stretch> {
  claim spans_in(result) == spans
  claim every stretch in result { stretch.fits(lengths, frames_in(spans)) }

  // A manifest from outside can list more frames than an Int holds.
  var after = i128(0)
  for span in spans { after += span.frames() }

  var stretches = List<Stretch>(), join = List<Span>(), join_frames = i128(0)
  for at, span in spans {
    invariant spans_in(stretches) + join == spans[..at]
    invariant join_frames == frames_in(join) and after == frames_in(spans) - frames_in(spans[..at])
    invariant every stretch in stretches { stretch.fits(lengths, frames_in(spans)) }
    invariant join_frames + after == 0
      or join_frames + after >= min(lengths.min_frames, frames_in(spans))

    after -= span.frames()

    // A short join takes in the piece after it. If all that follows a piece is short, that's a
    // join with no piece after it, which takes in this one.
    if can_keep(span, lengths, is_whole_result: spans.size == 1)
        and not is_short(join_frames, lengths)
        and not is_short(after, lengths) {
      if not join.is_empty() { stretches.push(:join(replace(edit join, []))) }
      stretches.push(:kept(span.origin))
      join_frames = 0
    } else {
      join.push(span)
      join_frames += span.frames()
    }
  }

  if not join.is_empty() { stretches.push(:join(join)) }
  stretches
}

fn can_keep(span: Span, lengths: Lengths, is_whole_result: Bool) -> Bool {
  span.frames() == span.origin.frames
    and span.frames() <= lengths.max_frames
    and (span.frames() >= lengths.min_frames or is_whole_result)
}

// Whether there are some frames, but too few for a piece.
fn is_short(frames: i128, lengths: Lengths) -> Bool { 0 < frames < lengths.min_frames }

pub spec fn is_joined(stretches: [Stretch], origin: Origin) -> Bool {
  any stretch in stretches {
    stretch is :join(spans) and any span in spans { span.origin == origin }
  }
}

// Returns each piece that has a frame in a join, in order of first use.
pub fn joined_origins(stretches: [Stretch]) -> Set<Origin> {
  claim every origin: Origin { result.has(origin) == is_joined(stretches, origin) }

  var origins = Set<Origin>()
  for stretch in stretches {
    if stretch is :join(spans) {
      for span in spans { origins.add(span.origin) }
    }
  }

  origins
}

// Returns how many frames the joins have in all, or the largest Int if that's less.
pub fn joined_frames(stretches: [Stretch]) -> Int {
  var count = 0
  for stretch in stretches {
    if stretch is :join(spans) {
      for span in spans { count = count.saturating_add(span.frames()) }
    }
  }

  count
}
