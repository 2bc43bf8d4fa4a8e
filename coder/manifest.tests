fn entry(name: Str, frames: FrameCount, is_supplied: Bool) -> Entry {
  Entry { id: PieceId.of_bytes(name), frames, is_supplied }
}

fn sample() -> Manifest {
  Manifest {
    channels: 2,
    entries: [entry("a", 300, true), entry("b", 5, false), entry("b", 5, false)],
  }
}

test "an id is shown as its SHA-256" {
  expect "{PieceId.of_bytes("abc")}"
    == "ba7816bf8f01cfea414140de5dae2223b00361a396177a9cb410ff61f20015ad"
}

test "a piece that recurs is counted each time, but uploaded once" {
  expect sample().frame_count() == 310 and sample().sample_count() == 620
  expect sample().ids().size == 2
  expect sample().new_ids().keys() == [PieceId.of_bytes("b")]
}

test "a saved manifest reads back, unless it's cut short" {
  saved = sample().to_bytes()
  expect Manifest.from_bytes(saved) == sample()
  for size in 0..saved.size { expect Manifest.from_bytes(saved[..size]) is none }
}

test "a manifest that an earlier release saved still reads" {
  (a, b) = (PieceId.of_bytes("a"), PieceId.of_bytes("b"))
  saved = "829d93abed02a3033e49d85db791192c018114b95820{a}01058114b95820{b}00058114b95820{b}00"
  expect Manifest.from_bytes(codec.from_hex(saved) else panic("it's hex")) == sample()
}

// About 350 MB of manifest, which a stranger could send.
test "counting the samples of an absurdly long manifest doesn't overflow" {
  longest = entry("a", piece.max_frames, false)
  manifest = Manifest { channels: piece.max_channels, entries: List.filled(8_400_000, longest) }
  expect manifest.sample_count() == Int.max_value()
}
