import ./coder/sounds { rising_ramp, silence }

const ramp_settings = Settings { channels: 1, max_error: 8 }
const ramp_in_stereo = Settings { ..ramp_settings, channels: 2 }

fn version_a() -> Encoded { encode(rising_ramp(480_000), ramp_settings) }

fn version_b() -> Encoded { encode(rising_ramp(480_000), ramp_in_stereo) }

fn refusal(parts: [Part], settings: Settings) -> BadPart {
  _ = needed_ids(parts, settings) catch failure { return failure }
  panic("the edit is refused")
}

test "the first bad part is refused by its index, even if it's empty" {
  (a, b) = (version_a().manifest, version_b().manifest)
  cases: List<(Part, PartFault)> = [
    (:range(a, 0, 480_001), :out_of_bounds(480_000)),
    (:range(a, 5, 4), :backwards),
    (:range(b, 0, 0), :other_channels(2)),
    (:range(a, 480_001, 480_001), :out_of_bounds(480_000)),
    (:range(a, -1, 10), :out_of_bounds(480_000)),
    (:range(a, Int.min_value(), Int.max_value()), :out_of_bounds(480_000)),
    (:range(a, Int.max_value(), Int.min_value()), :backwards),
  ]
  for (part, fault) in cases {
    expect refusal([:range(a, 0, 10), part], ramp_settings) == BadPart { index: 1, fault }

    // Empty and merged parts still count toward the index.
    later: List<Part> = [
      :range(a, 0, 10),
      :range(a, 7, 7),
      :range(a, 10, 20),
      part,
      :range(a, 1, 0),
    ]
    expect refusal(later, ramp_settings) == BadPart { index: 3, fault }
  }

  expect refusal([:new_samples(silence(3))], ramp_in_stereo)
    == BadPart { index: 0, fault: :partial_frame(PartialFrame { extra_samples: 1 }) }
}

test "a refusal says what's wrong" {
  faults: List<PartFault> = [
    :backwards,
    :out_of_bounds(9),
    :other_channels(2),
    :partial_frame(PartialFrame { extra_samples: 1 }),
  ]
  expect faults.map(fault => "{BadPart { index: 1, fault }}") == [
    "part 1 is refused: the range ends before it starts",
    "part 1 is refused: the range isn't within its version's 9 frames",
    "part 1 is refused: its version has 2 channels, unlike the settings",
    "part 1 is refused: the last frame has only 1 sample",
  ]
}

test "a range merges with one that it continues, across empty parts and whatever its marks" {
  a = version_a().manifest
  marked = encode(rising_ramp(480_000), ramp_settings, a.ids()).manifest
  parts: List<Part> = [:range(a, 5, 10), :range(a, 7, 7), :new_samples([]), :range(marked, 10, 20)]
  expect tidied(parts, 1) is [:range(_, 5, 20)]

  shorter = Manifest { ..a, entries: a.entries[..54] }
  expect tidied([:range(a, 5, 10), :range(shorter, 10, 20)], 1).size == 2
  expect tidied([:range(a, 5, 10), :range(a, 11, 20), :range(a, 19, 30)], 1).size == 3
}

fn ids_at(version: Manifest, indexes: [Int]) -> Set<PieceId> {
  Set.of(indexes.map(index => version.entries[index].id))
}

test "what an edit needs is known from the manifest alone" {
  a = version_a().manifest
  expect needed_ids([:range(a, 0, 100_000), :range(a, 103_210, 480_000)], ramp_settings)
    == ids_at(a, [9, 10])
  expect needed_ids([:range(a, 0, 13_155), :new_samples(silence(100))], ramp_settings)
    == ids_at(a, [1])
  expect needed_ids([:range(a, 0, 480_000), :new_samples(silence(5000))], ramp_settings).is_empty()
}
