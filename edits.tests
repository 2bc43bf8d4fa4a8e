import ./coder/sounds { hum, noise, rising_ramp, silence }
import ./helpers {
  add_pieces, all_supplied, ramp_settings, version_a, with_last_bit_changed, without,
}

const ramp_in_stereo = Settings { ..ramp_settings, channels: 2 }

fn version_b() -> Encoded { encode(rising_ramp(480_000), ramp_in_stereo) }

// No piece is given, since a bad part is refused before any is looked for.
fn refusal(parts: [Part], settings: Settings) -> BadPart {
  _ = needed_ids(parts, settings) catch failure {
    expect splice(parts, settings, Map()) fails BadPart { index, fault }
      and BadPart { index, fault } == failure
    return failure
  }

  panic("the edit is refused")
}

test "the first bad part is refused by its index, even if it's empty" {
  (a, b) = (version_a().manifest, version_b().manifest)
  cases: List<(Part, PartFault)> = [
    (:range(a, 0, 480_001), :out_of_bounds(480_000)),
    (:range(a, 5, 4), :backwards),
    (:range(b, 0, 0), :other_channels(2)),
    (:range(a, 480_001, 480_001), :out_of_bounds(480_000)),
    (:range(a, -1, 10), :out_of_bounds(480_000)),
    (:range(a, Int.min_value(), Int.max_value()), :out_of_bounds(480_000)),
    (:range(a, Int.max_value(), Int.min_value()), :backwards),
  ]
  for (part, fault) in cases {
    expect refusal([:range(a, 0, 10), part], ramp_settings) == BadPart { index: 1, fault }

    // Empty and merged parts still count toward the index.
    later: List<Part> = [
      :range(a, 0, 10),
      :range(a, 7, 7),
      :range(a, 10, 20),
      part,
      :range(a, 1, 0),
    ]
    expect refusal(later, ramp_settings) == BadPart { index: 3, fault }
  }

  expect refusal([:new_samples(silence(3))], ramp_in_stereo)
    == BadPart { index: 0, fault: :partial_frame(PartialFrame { extra_samples: 1 }) }
}

test "a refusal says what's wrong" {
  faults: List<PartFault> = [
    :backwards,
    :out_of_bounds(9),
    :other_channels(2),
    :partial_frame(PartialFrame { extra_samples: 1 }),
  ]
  expect faults.map(fault => "{BadPart { index: 1, fault }}") == [
    "part 1 is refused: the range ends before it starts",
    "part 1 is refused: the range isn't within its version's 9 frames",
    "part 1 is refused: its version has 2 channels, unlike the settings",
    "part 1 is refused: the last frame has only 1 sample",
  ]
}

test "a range merges with one that it continues, across empty parts and whatever its marks" {
  a = version_a().manifest
  marked = encode(rising_ramp(480_000), ramp_settings, a.ids()).manifest
  parts: List<Part> = [:range(a, 5, 10), :range(a, 7, 7), :new_samples([]), :range(marked, 10, 20)]
  expect tidied(:by_manifest(parts), 1) is [:range(_, 5, 20)]

  shorter = Manifest { ..a, entries: a.entries[..54] }
  expect tidied(:by_manifest([:range(a, 5, 10), :range(shorter, 10, 20)]), 1).size == 2
  expect tidied(:by_manifest([:range(a, 5, 10), :range(a, 11, 20), :range(a, 19, 30)]), 1).size == 3
}

fn ids_at(version: Manifest, indexes: [Int]) -> Set<PieceId> {
  Set.of(indexes.map(index => version.entries[index].id))
}

test "what an edit needs is known from the manifest alone" {
  a = version_a().manifest
  expect needed_ids([:range(a, 0, 100_000), :range(a, 103_210, 480_000)], ramp_settings)
    == ids_at(a, [9, 10])
  expect needed_ids([:range(a, 0, 13_155), :new_samples(silence(100))], ramp_settings)
    == ids_at(a, [1])
  expect needed_ids([:range(a, 0, 480_000), :new_samples(silence(5000))], ramp_settings).is_empty()
}

fn only(pieces: Pieces, ids: Set<PieceId>) -> Pieces { Map.of(ids.keys(), id => (id, pieces[id])) }

fn together(pieces: Pieces, more: Pieces) -> Pieces {
  var all = copy pieces
  add_pieces(edit all, more)
  all
}

fn negated(samples: [Sample]) -> List<Sample> { samples.map(sample => Sample(-sample)) }

fn ids_in_order(entries: [Entry]) -> List<PieceId> { entries.map(entry => entry.id) }

// The index and the length of each entry that isn't marked as supplied.
fn new_entries(version: Manifest) -> List<(Int, Int)> {
  var found = List<(Int, Int)>()
  for index, entry in version.entries {
    if not entry.is_supplied { found.push((index, entry.frames)) }
  }

  found
}

// What a part decodes to by itself.
fn played(part: Part, settings: Settings, store: Pieces) -> List<Sample> {
  match part {
    :range(version, from, to) =>
      decode(version, store)[settings.channels * from..settings.channels * to]
    :new_samples(samples) => {
      Encoded { manifest, pieces } = encode(samples, settings)
      decode(manifest, pieces)
    }
  }
}

// Makes an edit with only the pieces that it needs, and checks that it plays its parts.
fn checked_splice(
  parts: [Part],
  settings: Settings,
  store: Pieces,
  supplied: Set<PieceId>,
) -> Encoded {
  edited = splice(parts, settings, only(store, needed_ids(parts, settings)), supplied)
  expect decode(edited.manifest, together(store, edited.pieces))
    == parts.flat_map(part => played(part, settings, store))
  expect edited.manifest.entries.all(entry => entry.is_supplied == supplied.has(entry.id))
  edited
}

// Edits version A with its ids supplied, and checks which of its pieces that needs.
fn splice_a(a: Encoded, parts: [Part], needs: [Int]) -> Encoded {
  expect needed_ids(parts, ramp_settings) == ids_at(a.manifest, needs)
  edited = checked_splice(parts, ramp_settings, a.pieces, a.manifest.ids())
  expect Set.of(edited.pieces.keys()) == edited.manifest.new_ids()
  edited
}

test "a cough is cut with two stored pieces, and one comes back" {
  a = version_a()
  parts = cough_cut_from(a.manifest)
  Encoded { manifest, pieces } = splice_a(a, parts, needs: [9, 10])
  expect manifest.entries.size == 54 and manifest.frame_count() == 476_790
  expect new_entries(manifest) == [(9, 19_158)]
  expect pieces.values().map(bytes => bytes.size) == [25_781]
  expect Manifest.from_bytes(manifest.to_bytes()) == manifest

  unsupplied = checked_splice(parts, ramp_settings, a.pieces, Set())
  expect new_entries(unsupplied.manifest).size == 54 and unsupplied.pieces == pieces
}

test "an edit's own lengths decide which pieces it keeps, however far they are from a cut" {
  a = version_a()
  parts = cough_cut_from(a.manifest)
  (min_frames, needed, packed, size) = each((8192, 36, 12, 355_195), (4096, 2, 1, 25_781))
  settings = Settings { ..ramp_settings, min_frames, max_frames: 65_536 }
  expect needed_ids(parts, settings).size == needed
  pieces = checked_splice(parts, settings, a.pieces, a.manifest.ids()).pieces
  expect pieces.size == packed and pieces.values().sum(bytes => bytes.size) == size
}

test "a short join takes in the piece beside it" {
  a = version_a()
  trimmed = splice_a(a, [:range(a.manifest, 1000, 475_000)], needs: [0, 1, 54]).manifest
  expect trimmed.entries.size == 54 and new_entries(trimmed) == [(0, 12_155), (53, 9806)]

  parts: List<Part> = [:range(a.manifest, 4000, 13_200), :range(a.manifest, 21_115, 480_000)]
  touching = splice_a(a, parts, needs: [0, 1, 2]).manifest
  expect touching.entries.size == 53 and new_entries(touching) == [(0, 9200)]

  tiny = splice_a(a, [:range(a.manifest, 4500, 4600)], needs: [0, 1]).manifest
  expect tiny.entries.size == 1 and new_entries(tiny) == [(0, 100)]
}

test "an edit of whole pieces needs none, and returns none" {
  a = version_a()
  ids = ids_in_order(a.manifest.entries)
  rejoined: List<Part> = [
    :range(a.manifest, 0, 100_000),
    :range(a.manifest, 7, 7),
    :new_samples([]),
    :range(a.manifest, 100_000, 480_000),
  ]
  expect ids_in_order(splice_a(a, rejoined, needs: []).manifest.entries) == ids

  rotated: List<Part> = [:range(a.manifest, 13_155, 480_000), :range(a.manifest, 0, 13_155)]
  expect ids_in_order(splice_a(a, rotated, needs: []).manifest.entries) == ids[2..] + ids[..2]
  expect splice_a(a, [], needs: []) == Encoded { manifest: Manifest { channels: 1 } }
}

test "a few new samples go into a join" {
  (a, zeros) = (version_a(), silence(100))
  parts: List<Part> = [
    :range(a.manifest, 0, 13_155),
    :new_samples(zeros),
    :range(a.manifest, 13_155, 480_000),
  ]
  edited = splice_a(a, parts, needs: [2]).manifest
  expect edited.entries.size == 55 and new_entries(edited) == [(2, 8060)]
}

test "a retake keeps the pieces that it has by itself" {
  (a, retake) = (version_a(), negated(rising_ramp(260_000)[200_000..]))
  parts: List<Part> = [
    :range(a.manifest, 0, 100_000),
    :new_samples(retake),
    :range(a.manifest, 150_000, 480_000),
  ]
  Encoded { manifest, pieces } = splice_a(a, parts, needs: [9, 16, 17])
  expect manifest.entries.size == 56
  expect new_entries(manifest).map(found => found.0) == [9, 10, 11, 12, 13, 14, 15, 16, 17, 18]
  expect pieces.values().sum(bytes => bytes.size) == 98_133
  expect manifest.entries[9].frames == 15_450 and manifest.entries[18].frames == 10_288
  expect manifest.entries[10..18] == encode(retake, ramp_settings).manifest.entries
}

test "a short version is only kept if it's the whole result" {
  (b, c) = (version_b(), encode(negated(rising_ramp(2000)), ramp_in_stereo))
  expect b.manifest.entries.size == 24 and new_entries(c.manifest) == [(0, 1000)]

  all_of_c = Part.range(c.manifest, 0, 1000)
  parts: List<Part> = [all_of_c, :range(b.manifest, 0, 240_000), all_of_c]
  expect needed_ids(parts, ramp_in_stereo) == c.manifest.ids().union(ids_at(b.manifest, [0, 23]))
  framed = checked_splice(parts, ramp_in_stereo, together(b.pieces, c.pieces), b.manifest.ids())
  expect framed.manifest.entries.size == 24
  expect new_entries(framed.manifest) == [(0, 8433), (23, 9721)]

  expect needed_ids([all_of_c], ramp_in_stereo).is_empty()
  expect splice([all_of_c], ramp_in_stereo, Map(), b.manifest.ids())
    == Encoded { manifest: c.manifest }
}

test "the error doesn't grow over twenty edits" {
  a = version_a()
  var version = a.manifest, store = copy a.pieces, samples = rising_ramp(480_000)
  for _ in 0..20 {
    parts: List<Part> = [
      :range(version, 1, 100_000),
      :range(version, 101_000, version.frame_count()),
    ]
    edited = checked_splice(parts, ramp_settings, store, a.manifest.ids())
    add_pieces(edit store, edited.pieces)
    version = edited.manifest
    samples = samples[1..100_000] + samples[101_000..]
  }

  expect version.frame_count() == 459_980 and version.entries.size == 52
  expect version.entries.count(entry => a.pieces.has(entry.id)) == 49
  decoded = decode(version, store)
  expect every at, sample in samples { (decoded[at] - sample).abs() <= 8 }
}

fn cough_cut_from(a: Manifest) -> List<Part> {
  [:range(a, 0, 100_000), :range(a, 103_210, 480_000)]
}

test "a needed piece that's missing or damaged is named, and the others are ignored" {
  Encoded { manifest, pieces } = version_a()
  (parts, ids) = (cough_cut_from(manifest), ids_in_order(manifest.entries))
  without_ten = without(pieces, ids[10])
  expect splice(parts, ramp_settings, without_ten) fails :missing_piece(id) and id == ids[10]
  expect splice(parts, ramp_settings, with_last_bit_changed(pieces, ids[9])) fails :damaged_piece(
    named
  ) and named == ids[9]
  expect splice(parts, ramp_settings, with_last_bit_changed(pieces, ids[30]))
    == splice(parts, ramp_settings, pieces)
}

// Short pieces, so that a small recording has many.
const small = Settings { channels: 1, max_error: 6, min_frames: 20, max_frames: 60 }

test "a change to any byte of a needed piece is noticed, though one frame is taken" {
  Encoded { manifest, pieces } = encode(hum(1, 100), small)
  first = manifest.entries[0].id
  for at in 0..pieces[first].size {
    var damaged = copy pieces
    damaged[first][at] ^= 1
    expect splice([:range(manifest, 0, 1)], small, damaged) fails :damaged_piece(id) and id == first
  }
}

test "an entry that disagrees with its piece is refused, even after one that agrees" {
  Encoded { manifest, pieces } = encode(hum(1, 10), small)
  entry = manifest.entries[0]
  forged = Manifest { ..manifest, entries: [entry, Entry { ..entry, frames: each(9, 11) }] }
  expect splice([:range(forged, 0, 19)], small, pieces) fails :damaged_piece(id) and id == entry.id
}

test "new samples and a stored piece with the same id don't stand in for each other" {
  samples = hum(1, 10)
  Encoded { manifest, pieces } = encode(samples, small)
  (fresh, old_range) = (Part.new_samples(samples), Part.range(manifest, 0, 10))
  damaged = with_last_bit_changed(pieces, manifest.entries[0].id)
  expect splice([fresh, old_range], small, Map()) fails :missing_piece(_)
  expect splice([fresh, old_range], small, damaged) fails :damaged_piece(_)
  expect splice([fresh, fresh], small, damaged) == splice([old_range, old_range], small, pieces)
}

test "max_samples limits the pieces that an edit unpacks" {
  Encoded { manifest, pieces } = version_a()
  parts = cough_cut_from(manifest)
  expect splice(parts, ramp_settings, pieces, max_samples: 1000) fails :too_long(1000)
  expect splice(parts, ramp_settings, pieces, max_samples: 100_000)
    == splice(parts, ramp_settings, pieces)

  // B's first piece has 7,433 frames, and counts once.
  b = version_b()
  two_frames: List<Part> = [:range(b.manifest, 0, 1), :range(b.manifest, 5, 6)]
  expect splice(two_frames, ramp_in_stereo, b.pieces, max_samples: 14_866).pieces.size == 1
  expect splice(two_frames, ramp_in_stereo, b.pieces, max_samples: 14_865) fails :too_long(14_865)
  expect splice([:range(manifest, 0, 480_000)], ramp_settings, Map(), max_samples: 0).manifest
    == manifest
}

test "max_samples limits the joins that a manifest makes by repeating one piece" {
  two_channels = Settings { ..small, channels: 2 }
  Encoded { manifest, pieces } = encode(silence(20), two_channels)
  repeated = Manifest { ..manifest, entries: List.filled(50, manifest.entries[0]) }
  parts: List<Part> = [:range(repeated, 0, 500)]
  expect splice(parts, two_channels, pieces, max_samples: 1000).manifest.sample_count() == 1000
  expect splice(parts, two_channels, pieces, max_samples: 999) fails :too_long(999)
}

test "joins that no list could hold are refused, even with no limit" {
  entry = Entry { id: PieceId.of_bytes([]), frames: piece.max_frames, is_supplied: false }
  huge = Manifest { channels: piece.max_channels, entries: List.filled(257, entry) }
  settings = Settings { ..small, channels: piece.max_channels }
  expect splice([:range(huge, 0, huge.frame_count())], settings, Map()) fails :too_long(limit)
    and limit == Size.max_items()
}

// Where a drawn range starts or ends. The last two seldom come up by chance.
type Place = frame(u16) | start_of_entry(u8) | where_the_last_ended

type DrawnPart = taken(u8, Place, Place) | retake(u8)

fn frame_at(place: Place, version: Manifest, last_end: Int) -> Int {
  match place {
    :frame(number) => Int(number) % (version.frame_count() + 1)
    :start_of_entry(number) =>
      version.entries[..Int(number) % (version.entries.size + 1)].sum(entry => Int(entry.frames))
    :where_the_last_ended => min(last_end, version.frame_count())
  }
}

fn parts_for(drawn: [DrawnPart], versions: [Manifest], retake: [Sample]) -> List<Part> {
  var parts = List<Part>(), last_end = 0
  for choice in drawn {
    match choice {
      :taken(number, one, other) => {
        index = Int(number) % versions.size
        ends = [one, other].map(place => frame_at(place, versions[index], last_end)).sorted()
        parts.push(:range(versions[index], ends[0], ends[1]))
        last_end = ends[1]
      }
      :retake(frames) => parts.push(:new_samples(retake[..versions[0].channels * frames]))
    }
  }

  parts
}

test "any edits of edits play their parts, and keep the rules of an encoded version" (
  seed: u64,
  is_stereo: Bool,
  edits: [List<DrawnPart>; 3],
) {
  settings = Settings { ..small, channels: if is_stereo { 2 } else { 1 } }

  // Other settings give pieces that are too short or too long to keep.
  originals = [
    encode(hum(seed, 300) + silence(200), settings),
    encode(noise(seed, 100, 8_000_000), Settings { ..settings, min_frames: 8, max_error: 9000 }),
    encode(hum(seed, 300), Settings { ..settings, min_frames: 45, max_frames: 90 }),
  ]
  var versions = originals.map(original => original.manifest), store = Pieces()
  for original in originals { add_pieces(edit store, original.pieces) }

  retake = hum(seed +% 1, 510)
  for drawn in edits {
    parts = parts_for(drawn.first_items(6), versions, retake)
    Encoded { manifest, pieces } = checked_splice(parts, settings, store, versions[0].ids())
    expect manifest.entries.all(entry => min(20, manifest.frame_count()) <= entry.frames <= 60)
    expect pieces.all((id, bytes) => manifest.ids().has(id) and id == PieceId.of_bytes(bytes))

    needed = needed_ids(parts, settings)
    for id in needed {
      others = only(store, needed.difference(Set.of([id])))
      expect splice(parts, settings, others) fails :missing_piece(named) and named == id
    }

    add_pieces(edit store, pieces)
    versions.push(manifest)
  }
}

test "a join is cut and packed as encoding it alone would, with no error" {
  Encoded { manifest, pieces } =
    encode(hum(1, 2000), Settings { ..small, min_frames: 100, max_frames: 400 })
  settings = Settings { ..small, min_levels: 1 }
  expect splice([:range(manifest, 3, 1990)], settings, pieces)
    == encode(decode(manifest, pieces)[3..1990], Settings { ..settings, max_error: 0 })
}

// ## Ranges that name their versions by number

test "a cough is cut by number as it is by manifest" {
  Encoded { manifest, pieces } = version_a()
  versions = [version_b().manifest, manifest]
  parts: List<NumberedPart> = [:range(1, 0, 100_000), :range(1, 103_210, 480_000)]
  expect needed_ids_numbered(versions, parts, ramp_settings) == ids_at(manifest, [9, 10])
  expect splice_numbered(versions, parts, ramp_settings, pieces, manifest.ids())
    == splice(cough_cut_from(manifest), ramp_settings, pieces, manifest.ids())
  expect splice_numbered(versions, parts, ramp_settings, pieces, max_samples: 9) fails :too_long(9)
  expect splice_numbered(versions, parts, ramp_settings, Map()) fails :missing_piece(id)
    and id == manifest.entries[9].id
}

test "ranges merge across two numbers only if those are the same version" {
  a = version_a().manifest
  var other_end = copy a
  other_end.entries[54].frames += 1
  versions = [a, other_end, all_supplied(a)]
  expect needed_ids_numbered(
    versions,
    [:range(0, 0, 100_000), :range(2, 100_000, 480_000)],
    ramp_settings,
  ).is_empty()
  expect needed_ids_numbered(
    versions,
    [:range(0, 0, 100_000), :range(1, 100_000, 480_001)],
    ramp_settings,
  ) == ids_at(a, [9])
}

test "a number that no version has is refused before any other fault" {
  versions = [version_a().manifest]
  unknown = NumberedPart.range(each(1, -1, Int.max_value(), Int.min_value()), 0, 0)
  parts: List<NumberedPart> = [:range(0, 5, 4), unknown, unknown]
  expect needed_ids_numbered(versions, parts, ramp_settings) fails UnknownVersion { index: 1 }
  expect splice_numbered(versions, parts, ramp_settings, Map()) fails UnknownVersion { index: 1 }
  expect "{UnknownVersion { index: 1 }}" == "part 1 is refused: no version has its number"
}

test "a bad numbered part is refused with its index and its fault" {
  versions = [version_a().manifest, version_b().manifest, Manifest { channels: 1 }]
  cases: List<(NumberedPart, PartFault)> = [
    (:range(0, 5, 4), :backwards),
    (:range(0, -1, 10), :out_of_bounds(480_000)),
    (:range(0, 0, 480_001), :out_of_bounds(480_000)),
    (:range(2, 0, 1), :out_of_bounds(0)),
    (:range(1, 0, 0), :other_channels(2)),
  ]
  for (part, expected) in cases {
    parts: List<NumberedPart> = [:range(0, 0, 10), :range(2, 0, 0), :range(0, 10, 20), part]
    expect splice_numbered(versions, parts, ramp_settings, Map()) fails BadPart { index: 3, fault }
      and fault == expected
  }

  expect needed_ids_numbered([], [:new_samples(silence(3))], ramp_in_stereo) fails BadPart {
    index: 0,
    fault: :partial_frame(_),
  }
}

test "any edit by number gives what it does by manifest" (seed: u64, drawn: List<DrawnPart>) {
  (one, other) =
    (encode(hum(seed, 300) + silence(200), small), encode(noise(seed, 100, 9000), small))
  versions = [one.manifest, other.manifest, copy one.manifest, Manifest { channels: 1 }]
  (store, retake) = (together(one.pieces, other.pieces), hum(seed +% 1, 255))
  choices = drawn.first_items(8)
  parts = parts_for(choices, versions, retake)
  numbered = List.filled_by(parts.size, at => match (choices[at], parts[at]) {
    (:taken(number, _, _), :range(_, from, to)) =>
      NumberedPart.range(Int(number) % versions.size, from, to)
    (:retake(frames), _) => NumberedPart.new_samples(retake[..frames])
    else => panic("a part is of the kind that was drawn")
  })

  expect needed_ids_numbered(versions, numbered, small) == needed_ids(parts, small)
  expect splice_numbered(versions, numbered, small, store, one.manifest.ids())
    == splice(parts, small, store, one.manifest.ids())
}

// ## What holds of both forms of part

type Form = by_manifest | by_number

fn parts_from(versions: [Manifest], parts: [NumberedPart]) -> List<Part> {
  parts.map(part => match part {
    :range(number, from, to) => Part.range(versions[number], from, to)
    :new_samples(samples) => Part.new_samples(samples)
  })
}

fn Form.needed_ids(self, versions: [Manifest], parts: [NumberedPart]) -> Set<PieceId> {
  match self {
    :by_manifest => needed_ids(parts_from(versions, parts), ramp_settings)
    :by_number => needed_ids_numbered(versions, parts, ramp_settings)
  }
}

fn Form.splice(
  self,
  versions: [Manifest],
  parts: [NumberedPart],
  stored: Pieces,
  supplied: Set<PieceId> = Set(),
  max_samples: Size = system.default_decode_limit,
) -> Encoded {
  match self {
    :by_manifest =>
      splice(parts_from(versions, parts), ramp_settings, stored, supplied, max_samples)
    :by_number => splice_numbered(versions, parts, ramp_settings, stored, supplied, max_samples)
  }
}

fn cough_cut() -> List<NumberedPart> { [:range(0, 0, 100_000), :range(0, 103_210, 480_000)] }

test "of a damaged piece and a missing one, the first that the edit uses is named" {
  (form, a) = (each(Form.all), version_a())
  (damaged, missing) = (a.manifest.entries[9].id, a.manifest.entries[10].id)
  store = without(with_last_bit_changed(a.pieces, damaged), missing)
  expect form.splice([a.manifest], cough_cut(), store) fails :damaged_piece(id) and id == damaged
  expect form.splice([a.manifest], cough_cut().reversed(), store) fails :missing_piece(named)
    and named == missing
}

test "an edit that's too long is refused before any piece is looked for" {
  (form, a) = (each(Form.all), version_a().manifest)
  expect form.splice([a], cough_cut(), Map(), max_samples: 22_367) fails :too_long(22_367)
  expect form.splice([a], cough_cut(), Map(), max_samples: 22_368) fails :missing_piece(id)
    and id == a.entries[9].id
}

test "a piece that an edit packs comes back even if it was supplied" {
  (form, a) = (each(Form.all), version_a())
  packed = form.splice([a.manifest], cough_cut(), a.pieces).pieces
  supplied = a.manifest.ids().union(Set.of(packed.keys()))
  Encoded { manifest, pieces } = form.splice([a.manifest], cough_cut(), a.pieces, supplied)
  expect manifest.entries.size == 54 and manifest.entries.all(entry => entry.is_supplied)
  expect pieces == packed and pieces.values().map(bytes => bytes.size) == [25_781]
}

test "each part of new samples is encoded by itself" {
  (form, a, ramp) = (each(Form.all), version_a(), rising_ramp(480_000))
  halves: List<NumberedPart> = [:new_samples(ramp[..100_000]), :new_samples(ramp[100_000..])]
  expect form.needed_ids([a.manifest], halves).is_empty()

  Encoded { manifest, pieces } = form.splice([a.manifest], halves, Map(), a.manifest.ids())
  expect pieces.size == 55 and pieces.values().sum(bytes => bytes.size) == 470_701
  expect new_entries(manifest) == [(9, 15_450), (10, 6918)]
  expect form.splice([], [:new_samples(ramp)], Map(), max_samples: 0) == a
}
