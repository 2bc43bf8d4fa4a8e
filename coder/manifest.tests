fn entry(name: Str, frames: FrameCount, is_supplied: Bool) -> Entry {
  Entry { id: PieceId.of_bytes(name), frames, is_supplied }
}

fn sample() -> Manifest {
  Manifest {
    channels: 2,
    entries: [entry("a", 300, true), entry("b", 5, false), entry("b", 5, false)],
  }
}

test "an id is shown as its SHA-256" {
  expect "{PieceId.of_bytes("abc")}"
    == "ba7816bf8f01cfea414140de5dae2223b00361a396177a9cb410ff61f20015ad"
}

test "a piece that recurs is counted each time, but uploaded once" {
  expect sample().frame_count() == 310 and sample().sample_count() == 620
  expect sample().ids().size == 2
  expect sample().new_ids().keys() == [PieceId.of_bytes("b")]
}

test "a saved manifest reads back, unless it's cut short" {
  saved = sample().to_bytes()
  expect Manifest.from_bytes(saved) == sample()
  for size in 0..saved.size { expect Manifest.from_bytes(saved[..size]) is none }
}

// A position counts round and round the bytes, so any number is one, and -1 is at the end.
type Accident = change(Int, u8) | lose(Int, Int) | add(Int, List<u8>) | exchange(Int, Int, Int, Int)

fn after(saved: [u8], accident: Accident) -> List<u8> {
  match accident {
    :change(at, byte) => {
      var changed = copy saved
      if not saved.is_empty() { changed[at.floor_mod(saved.size)] = byte }
      changed
    }
    :lose(one, other) => {
      at = places_in(saved, [one, other])
      saved[..at[0]] + saved[at[1]..]
    }
    :add(place, added) => {
      at = places_in(saved, [place])
      saved[..at[0]] + added + saved[at[0]..]
    }
    :exchange(a, b, c, d) => {
      at = places_in(saved, [a, b, c, d])
      (early, between, late) = (saved[at[0]..at[1]], saved[at[1]..at[2]], saved[at[2]..at[3]])
      saved[..at[0]] + late + between + early + saved[at[3]..]
    }
  }
}

fn places_in(saved: [u8], positions: [Int]) -> List<Int> {
  positions.map(position => position.floor_mod(saved.size + 1)).sorted()
}

test "after any accidents, a manifest reads back only if its bytes are as they were" (
  manifest: Manifest,
  accidents: List<Accident>,
) {
  saved = manifest.to_bytes()
  var damaged = copy saved
  for accident in accidents {
    damaged = after(damaged, accident)
    expect Manifest.from_bytes(damaged) == if damaged == saved { some(manifest) } else { none }
  }
}

// These two try every place, so they'd find a way to pass for a manifest of an earlier release.
test "a manifest is refused with any one byte changed or added" {
  saved = each(sample(), Manifest { channels: 1 }).to_bytes()
  for at in 0..=saved.size {
    for byte in 0..256 {
      for damaged in [after(saved, :change(at, u8(byte))), after(saved, :add(at, [u8(byte)]))] {
        expect damaged == saved or Manifest.from_bytes(damaged) is none
      }
    }
  }
}

test "a manifest is refused with any stretch lost, or with only that stretch left" {
  saved = each(sample(), Manifest { channels: 1 }).to_bytes()
  for to in 0..=saved.size {
    for from in 0..to {
      expect Manifest.from_bytes(saved[..from] + saved[to..]) is none
      expect to - from == saved.size or Manifest.from_bytes(saved[from..to]) is none
    }
  }
}

test "a manifest that an earlier release saved still reads" {
  (a, b) = (PieceId.of_bytes("a"), PieceId.of_bytes("b"))
  saved = "829d93abed02a3033e49d85db791192c018114b95820{a}01058114b95820{b}00058114b95820{b}00"
  expect Manifest.from_bytes(codec.from_hex(saved) else panic("it's hex")) == sample()
}

test "any manifest in the unchecked form still reads" (manifest: Manifest) {
  expect Manifest.from_bytes(bytes.encode(manifest)) == manifest
}

// If this test fails, the manifests that users have saved may no longer read.
test "a manifest is saved as it has been since it got a checksum" {
  (a, b) = (PieceId.of_bytes("a"), PieceId.of_bytes("b"))
  checksum = "74212bba911c8c6fbccf3e4ab5604ff7d7b28e7993cf7801179696a880419802"
  listing = "82df3047aaa3033e49d85db791192c018114b95820{a}01058114b95820{b}00058114b95820{b}0002"
  expect codec.hex(sample().to_bytes()) == "ff53534d{checksum}{listing}"
}

// About 350 MB of manifest, which a stranger could send.
test "counting the samples of an absurdly long manifest doesn't overflow" {
  longest = entry("a", piece.max_frames, false)
  manifest = Manifest { channels: piece.max_channels, entries: List.filled(8_400_000, longest) }
  expect manifest.sample_count() == Int.max_value()
}
