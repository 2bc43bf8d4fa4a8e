type Short = Int where 1 <= it <= 9

const lengths = Lengths { min_frames: 3, max_frames: 7 }

fn origin_of(frames: FrameCount) -> Origin {
  Origin { id: PieceId.of_bytes([u8(frames)]), frames, is_stored: true }
}

test "a range's spans have just its frames" (sizes: List<Short>, one: u8, other: u8) {
  entries = sizes.map(frames => Entry { id: origin_of(frames).id, frames, is_supplied: false })
  frames = sizes.flat_map(size => List.filled_by(size, at => (origin_of(size), at)))
  ends = [Int(one) % (frames.size + 1), Int(other) % (frames.size + 1)].sorted()
  spans = spans_of(entries, ends[0], ends[1], is_stored: true)
  expect spans.flat_map(span => List.filled_by(span.frames(), at => (span.origin, span.from + at)))
    == frames[ends[0]..ends[1]]
  expect every at in 1..spans.size {
    spans[at].from == 0 and spans[at - 1].to == spans[at - 1].origin.frames
  }
}

// The rules as docs/editing.md gives them, one after another.
fn divide_plainly(spans: [Span]) -> List<Stretch> {
  total = spans.sum(span => Int(span.frames()))
  var stretches = spans.map(span => {
    size = span.origin.frames
    is_kept = span.from == 0 and span.to == size and size <= 7 and (size >= 3 or size == total)
    if is_kept { Stretch.kept(span.origin) } else { Stretch.join([span]) }
  })

  loop {
    stretches = with_joins_merged(stretches)
    short = stretches.find_where(stretch => {
      stretch is :join(joined) and joined.sum(span => Int(span.frames())) < 3
    })

    at = short else return stretches
    if stretches.size == 1 { return stretches }

    beside = if at + 1 < stretches.size { at + 1 } else { at - 1 }
    :kept(origin) = stretches[beside] else panic("joins don't touch")
    stretches[beside] = :join([Span { origin, from: 0, to: origin.frames }])
  }
}

fn with_joins_merged(stretches: [Stretch]) -> List<Stretch> {
  var merged = List<Stretch>()
  for stretch in stretches {
    if stretch is :join(later) and merged.last() is some(:join(earlier)) {
      merged[merged.size - 1] = :join(earlier + later)
    } else {
      merged.push(stretch)
    }
  }

  merged
}

// Pieces that are short, at each limit and long, and parts of pieces.
const kinds: List<(Int, Int)> = [(2, 2), (3, 3), (7, 7), (8, 8), (5, 1), (5, 3)]

fn span_of_kind(kind: Int) -> Span {
  (frames, taken) = kinds[kind]
  Span { origin: origin_of(frames), from: frames - taken, to: frames }
}

test "every edit of up to five spans is divided by the rules" {
  for size in 0..=5 {
    for choice in 0..6.pow(size) {
      spans = List.filled_by(size, at => span_of_kind(choice / 6.pow(at) % 6))
      expect divide(spans, lengths) == divide_plainly(spans)
    }
  }
}

test "a longer edit is divided by the rules" (choices: List<u8>) {
  spans = choices.map(choice => span_of_kind(choice % 6))
  expect divide(spans, lengths) == divide_plainly(spans)
}
