import ./coder/sounds { rising_ramp, silence }

const ramp_settings = Settings { channels: 1, max_error: 8 }
const ramp_in_stereo = Settings { ..ramp_settings, channels: 2 }

fn version_a() -> Encoded { encode(rising_ramp(480_000), ramp_settings) }

fn version_b() -> Encoded { encode(rising_ramp(480_000), ramp_in_stereo) }

// No piece is given, since a bad part is refused before any is looked for.
fn refusal(parts: [Part], settings: Settings) -> BadPart {
  _ = needed_ids(parts, settings) catch failure {
    expect splice(parts, settings, Map()) fails BadPart { index, fault }
      and BadPart { index, fault } == failure
    return failure
  }

  panic("the edit is refused")
}

test "the first bad part is refused by its index, even if it's empty" {
  (a, b) = (version_a().manifest, version_b().manifest)
  cases: List<(Part, PartFault)> = [
    (:range(a, 0, 480_001), :out_of_bounds(480_000)),
    (:range(a, 5, 4), :backwards),
    (:range(b, 0, 0), :other_channels(2)),
    (:range(a, 480_001, 480_001), :out_of_bounds(480_000)),
    (:range(a, -1, 10), :out_of_bounds(480_000)),
    (:range(a, Int.min_value(), Int.max_value()), :out_of_bounds(480_000)),
    (:range(a, Int.max_value(), Int.min_value()), :backwards),
  ]
  for (part, fault) in cases {
    expect refusal([:range(a, 0, 10), part], ramp_settings) == BadPart { index: 1, fault }

    // Empty and merged parts still count toward the index.
    later: List<Part> = [
      :range(a, 0, 10),
      :range(a, 7, 7),
      :range(a, 10, 20),
      part,
      :range(a, 1, 0),
    ]
    expect refusal(later, ramp_settings) == BadPart { index: 3, fault }
  }

  expect refusal([:new_samples(silence(3))], ramp_in_stereo)
    == BadPart { index: 0, fault: :partial_frame(PartialFrame { extra_samples: 1 }) }
}

test "a refusal says what's wrong" {
  faults: List<PartFault> = [
    :backwards,
    :out_of_bounds(9),
    :other_channels(2),
    :partial_frame(PartialFrame { extra_samples: 1 }),
  ]
  expect faults.map(fault => "{BadPart { index: 1, fault }}") == [
    "part 1 is refused: the range ends before it starts",
    "part 1 is refused: the range isn't within its version's 9 frames",
    "part 1 is refused: its version has 2 channels, unlike the settings",
    "part 1 is refused: the last frame has only 1 sample",
  ]
}

test "a range merges with one that it continues, across empty parts and whatever its marks" {
  a = version_a().manifest
  marked = encode(rising_ramp(480_000), ramp_settings, a.ids()).manifest
  parts: List<Part> = [:range(a, 5, 10), :range(a, 7, 7), :new_samples([]), :range(marked, 10, 20)]
  expect tidied(parts, 1) is [:range(_, 5, 20)]

  shorter = Manifest { ..a, entries: a.entries[..54] }
  expect tidied([:range(a, 5, 10), :range(shorter, 10, 20)], 1).size == 2
  expect tidied([:range(a, 5, 10), :range(a, 11, 20), :range(a, 19, 30)], 1).size == 3
}

fn ids_at(version: Manifest, indexes: [Int]) -> Set<PieceId> {
  Set.of(indexes.map(index => version.entries[index].id))
}

test "what an edit needs is known from the manifest alone" {
  a = version_a().manifest
  expect needed_ids([:range(a, 0, 100_000), :range(a, 103_210, 480_000)], ramp_settings)
    == ids_at(a, [9, 10])
  expect needed_ids([:range(a, 0, 13_155), :new_samples(silence(100))], ramp_settings)
    == ids_at(a, [1])
  expect needed_ids([:range(a, 0, 480_000), :new_samples(silence(5000))], ramp_settings).is_empty()
}

fn only(pieces: Pieces, ids: Set<PieceId>) -> Pieces { Map.of(ids.keys(), id => (id, pieces[id])) }

fn together(pieces: Pieces, more: Pieces) -> Pieces {
  var all = copy pieces
  for id, bytes in more { all[id] = bytes }
  all
}

fn negated(samples: [Sample]) -> List<Sample> { samples.map(sample => Sample(-sample)) }

fn ids_in_order(entries: [Entry]) -> List<PieceId> { entries.map(entry => entry.id) }

// The index and the length of each entry that isn't marked as supplied.
fn new_entries(version: Manifest) -> List<(Int, Int)> {
  var found = List<(Int, Int)>()
  for index, entry in version.entries {
    if not entry.is_supplied { found.push((index, entry.frames)) }
  }

  found
}

// What a part decodes to by itself.
fn played(part: Part, settings: Settings, store: Pieces) -> List<Sample> {
  match part {
    :range(version, from, to) =>
      decode(version, store)[settings.channels * from..settings.channels * to]
    :new_samples(samples) => {
      Encoded { manifest, pieces } = encode(samples, settings)
      decode(manifest, pieces)
    }
  }
}

// Makes an edit with only the pieces that it needs, and checks that it plays its parts.
fn checked_splice(
  parts: [Part],
  settings: Settings,
  store: Pieces,
  supplied: Set<PieceId>,
) -> Encoded {
  edited = splice(parts, settings, only(store, needed_ids(parts, settings)), supplied)
  expect decode(edited.manifest, together(store, edited.pieces))
    == parts.flat_map(part => played(part, settings, store))
  expect edited.manifest.entries.all(entry => entry.is_supplied == supplied.has(entry.id))
  edited
}

// Edits version A with its ids supplied, and checks which of its pieces that needs.
fn splice_a(a: Encoded, parts: [Part], needs: [Int]) -> Encoded {
  expect needed_ids(parts, ramp_settings) == ids_at(a.manifest, needs)
  edited = checked_splice(parts, ramp_settings, a.pieces, a.manifest.ids())
  expect Set.of(edited.pieces.keys()) == edited.manifest.new_ids()
  edited
}

test "a cough is cut with two stored pieces, and one comes back" {
  a = version_a()
  parts: List<Part> = [:range(a.manifest, 0, 100_000), :range(a.manifest, 103_210, 480_000)]
  Encoded { manifest, pieces } = splice_a(a, parts, needs: [9, 10])
  expect manifest.entries.size == 54 and manifest.frame_count() == 476_790
  expect new_entries(manifest) == [(9, 19_158)]
  expect pieces.values().map(bytes => bytes.size) == [25_781]
  expect Manifest.from_bytes(manifest.to_bytes()) == manifest

  unsupplied = checked_splice(parts, ramp_settings, a.pieces, Set())
  expect new_entries(unsupplied.manifest).size == 54 and unsupplied.pieces == pieces
}

test "a short join takes in the piece beside it" {
  a = version_a()
  trimmed = splice_a(a, [:range(a.manifest, 1000, 475_000)], needs: [0, 1, 54]).manifest
  expect trimmed.entries.size == 54 and new_entries(trimmed) == [(0, 12_155), (53, 9806)]

  parts: List<Part> = [:range(a.manifest, 4000, 13_200), :range(a.manifest, 21_115, 480_000)]
  touching = splice_a(a, parts, needs: [0, 1, 2]).manifest
  expect touching.entries.size == 53 and new_entries(touching) == [(0, 9200)]

  tiny = splice_a(a, [:range(a.manifest, 4500, 4600)], needs: [0, 1]).manifest
  expect tiny.entries.size == 1 and new_entries(tiny) == [(0, 100)]
}

test "an edit of whole pieces needs none, and returns none" {
  a = version_a()
  ids = ids_in_order(a.manifest.entries)
  rejoined: List<Part> = [
    :range(a.manifest, 0, 100_000),
    :range(a.manifest, 7, 7),
    :new_samples([]),
    :range(a.manifest, 100_000, 480_000),
  ]
  expect ids_in_order(splice_a(a, rejoined, needs: []).manifest.entries) == ids

  rotated: List<Part> = [:range(a.manifest, 13_155, 480_000), :range(a.manifest, 0, 13_155)]
  expect ids_in_order(splice_a(a, rotated, needs: []).manifest.entries) == ids[2..] + ids[..2]
  expect splice_a(a, [], needs: []) == Encoded { manifest: Manifest { channels: 1 } }
}

test "a few new samples go into a join" {
  (a, zeros) = (version_a(), silence(100))
  parts: List<Part> = [
    :range(a.manifest, 0, 13_155),
    :new_samples(zeros),
    :range(a.manifest, 13_155, 480_000),
  ]
  edited = splice_a(a, parts, needs: [2]).manifest
  expect edited.entries.size == 55 and new_entries(edited) == [(2, 8060)]
}

test "a retake keeps the pieces that it has by itself" {
  (a, retake) = (version_a(), negated(rising_ramp(260_000)[200_000..]))
  parts: List<Part> = [
    :range(a.manifest, 0, 100_000),
    :new_samples(retake),
    :range(a.manifest, 150_000, 480_000),
  ]
  Encoded { manifest, pieces } = splice_a(a, parts, needs: [9, 16, 17])
  expect manifest.entries.size == 56
  expect new_entries(manifest).map(found => found.0) == [9, 10, 11, 12, 13, 14, 15, 16, 17, 18]
  expect pieces.values().sum(bytes => bytes.size) == 98_133
  expect manifest.entries[9].frames == 15_450 and manifest.entries[18].frames == 10_288
  expect manifest.entries[10..18] == encode(retake, ramp_settings).manifest.entries
}

test "a short version is only kept if it's the whole result" {
  (b, c) = (version_b(), encode(negated(rising_ramp(2000)), ramp_in_stereo))
  expect b.manifest.entries.size == 24 and new_entries(c.manifest) == [(0, 1000)]

  all_of_c = Part.range(c.manifest, 0, 1000)
  parts: List<Part> = [all_of_c, :range(b.manifest, 0, 240_000), all_of_c]
  expect needed_ids(parts, ramp_in_stereo) == c.manifest.ids().union(ids_at(b.manifest, [0, 23]))
  framed = checked_splice(parts, ramp_in_stereo, together(b.pieces, c.pieces), b.manifest.ids())
  expect framed.manifest.entries.size == 24
  expect new_entries(framed.manifest) == [(0, 8433), (23, 9721)]

  expect needed_ids([all_of_c], ramp_in_stereo).is_empty()
  expect splice([all_of_c], ramp_in_stereo, Map(), b.manifest.ids())
    == Encoded { manifest: c.manifest }
}

test "the error doesn't grow over twenty edits" {
  a = version_a()
  var version = a.manifest, store = a.pieces, samples = rising_ramp(480_000)
  for _ in 0..20 {
    parts: List<Part> = [
      :range(version, 1, 100_000),
      :range(version, 101_000, version.frame_count()),
    ]
    edited = checked_splice(parts, ramp_settings, store, a.manifest.ids())
    store = together(store, edited.pieces)
    version = edited.manifest
    samples = samples[1..100_000] + samples[101_000..]
  }

  expect version.frame_count() == 459_980 and version.entries.size == 52
  expect version.entries.count(entry => a.pieces.has(entry.id)) == 49
  decoded = decode(version, store)
  expect every at, sample in samples { (decoded[at] - sample).abs() <= 8 }
}
