import codec
import random

import ./coder/sounds { rising_ramp, silence }
import ./helpers { add_pieces, all_supplied, ramp_settings, version_a }

// Checks that a difference gives the later manifest back, and returns its size.
fn sent_size(earlier: Manifest, later: Manifest) -> Size {
  sent = difference(earlier, later)
  expect apply_difference(earlier, sent) == later
  expect sent.size <= later.to_bytes().size + 200
  sent.size
}

fn new_count(version: Manifest) -> Size { version.entries.count(entry => not entry.is_supplied) }

// Splices these ranges of a version's frames, with its ids supplied.
fn edit_of(version: Encoded, ranges: [(Int, Int)]) -> Encoded {
  parts = ranges.map(((from, to)) => Part.range(version.manifest, from, to))
  splice(parts, ramp_settings, version.pieces, version.manifest.ids())
}

test "a cough that's cut from the original takes two entries and two runs" {
  (a, ramp) = (version_a().manifest, rising_ramp(480_000))
  expect a.entries.size == 55 and a.to_bytes().size == 2306

  cut = encode(ramp[..100_000] + ramp[103_210..], ramp_settings, a.ids()).manifest
  expect cut.entries.size == 55 and new_count(cut) == 2
  expect sent_size(a, cut) <= 340
}

test "an edit's difference follows its cuts" {
  a = version_a()
  once = edit_of(a, [(0, 100_000), (103_210, 480_000)]).manifest
  expect once.entries.size == 54 and new_count(once) == 1
  expect sent_size(a.manifest, once) <= 290

  ranges = [(0, 100_000), (103_210, 250_000), (251_000, 400_000), (401_000, 480_000)]
  thrice = edit_of(a, ranges).manifest
  expect thrice.entries.size == 53 and new_count(thrice) == 3
  expect sent_size(a.manifest, thrice) <= 430
}

test "runs may be moved or repeated" {
  a = version_a()
  expect sent_size(a.manifest, edit_of(a, [(0, 480_000)]).manifest) <= 220
  expect sent_size(a.manifest, edit_of(a, [(13_155, 480_000), (0, 13_155)]).manifest) <= 240

  twice = edit_of(a, [(0, 480_000), (0, 480_000)]).manifest
  expect twice.entries.size == 110 and sent_size(a.manifest, twice) <= 240
}

test "a server follows twenty edits by their differences" {
  var version = version_a()
  var on_server = Manifest.from_bytes(version.manifest.to_bytes()) else panic("it reads back")
  for _ in 0..20 {
    edited = edit_of(version, [(1, 100_000), (101_000, version.manifest.frame_count())])
    sent = difference(version.manifest, edited.manifest)
    expect sent.size <= 390
    on_server = apply_difference(on_server, sent)

    version.manifest = edited.manifest
    add_pieces(edit version.pieces, edited.pieces)
  }

  expect on_server == version.manifest and on_server.entries.size == 52
}

test "trimmed silence takes one entry and one run" {
  earlier = encode(silence(2_880_000), ramp_settings).manifest
  later = encode(silence(2_879_223), ramp_settings, earlier.ids()).manifest
  expect earlier.entries.size == 101 and later.entries.size == 101 and new_count(later) == 1
  expect sent_size(earlier, later) <= 270
}

test "manifests may have nothing in common" {
  (a, empty) = (version_a().manifest, encode([], ramp_settings).manifest)
  stereo = encode(rising_ramp(480_000), Settings { ..ramp_settings, channels: 2 }, a.ids()).manifest
  expect stereo.entries.size == 24 and stereo.to_bytes().size == 1035
  expect sent_size(a, stereo) <= 1235
  expect sent_size(empty, a) <= 2506
  expect sent_size(a, empty) <= 200 and sent_size(empty, empty) <= 200
}

test "new marks and channels cost nothing, and a new length costs an entry" {
  a = version_a().manifest
  marked = all_supplied(a)
  var longer = copy marked
  longer.entries[54].frames += 1
  in_stereo = Manifest { ..marked, channels: 2 }
  expect [marked, longer, in_stereo].map(later => sent_size(a, later)) == [86, 127, 86]

  other = Manifest { ..a, channels: 2 }
  expect apply_difference(other, difference(a, in_stereo), max_entries: 0) fails :wrong_earlier
}

test "any two manifests have a difference" (earlier: Manifest, later: Manifest) {
  _ = sent_size(earlier, later)
}

test "bytes that aren't a difference are refused" {
  a = version_a().manifest
  expect apply_difference(a, []) fails :damaged
  expect apply_difference(a, "hello") fails :damaged
}

// An entry for each letter. Capitals are marked as supplied.
fn spelled(letters: [u8], frames: FrameCount = 1) -> Manifest {
  entries = letters.map(letter => Entry {
    id: PieceId.of_bytes([letter.lower_ascii()]),
    frames,
    is_supplied: letter is 'A'..='Z',
  })

  Manifest { channels: 2, entries }
}

test "a difference is refused with any byte changed or added, or any stretch lost" {
  earlier = spelled("abc")
  sent = difference(earlier, spelled("BCxA"))
  for at in 0..sent.size {
    for byte in 0..256 {
      added = sent[..at + 1] + [u8(byte)] + sent[at + 1..]
      expect apply_difference(earlier, added) fails :damaged
      if byte != sent[at] {
        expect apply_difference(earlier, sent[..at] + [u8(byte)] + sent[at + 1..]) fails :damaged
      }
    }

    for to in at + 1..=sent.size {
      expect apply_difference(earlier, sent[..at] + sent[to..]) fails :damaged
    }
  }
}

test "a difference and a manifest never pass for each other, even with the other's mark" {
  (earlier, later) = (spelled("abc"), spelled(each("", "BCxA")))
  (sent, whole) = (difference(earlier, later), later.to_bytes())
  for not_a_difference in [whole, sent[..4] + whole[4..], bytes.encode(later)] {
    expect apply_difference(earlier, not_a_difference) fails :damaged
  }

  expect Manifest.from_bytes(whole[..4] + sent[4..]) is none
  for from in 0..sent.size { expect Manifest.from_bytes(sent[from..]) is none }
}

test "a difference only applies to the version that it was made from, whatever its marks" {
  later = spelled(each("ABx", "x"))
  sent = difference(spelled("abc"), later)
  expect apply_difference(spelled("AbC"), sent) == later

  in_mono = Manifest { ..spelled("abc"), channels: 1 }
  others = ["", "ab", "bac", "abd", "abcd"].map(letters => spelled(letters))
  for other in others + [spelled("abc", frames: 2), in_mono, later] {
    expect apply_difference(other, sent) fails :wrong_earlier
  }
}

// What a stranger could send, with the right hashes.
fn forged(earlier: Manifest, made_up: [Step]) -> List<u8> {
  change = Difference { earlier_hash: version_hash(earlier), later_channels: 2, steps: made_up }
  checksum.wrap(difference_mark, bytes.encode(change))
}

test "a run that isn't within the earlier manifest is refused" {
  earlier = spelled("abc")
  expect apply_difference(earlier, forged(earlier, [:run(1, 2, true)])) == spelled("BC")
  for (from, count) in [(1, 3), (3, 1), (4, 0), (0, 1 << 56), (1 << 56, 1 << 56)] {
    sent = forged(earlier, [:run(0, 3, true), :run(from, count, true)])
    expect apply_difference(earlier, sent, max_entries: 1) fails :damaged
  }
}

test "stray bytes are refused, even with their checksum" (body: List<u8>) {
  expect apply_difference(spelled("abc"), checksum.wrap(difference_mark, body)) fails :damaged
}

test "max_entries limits the result, before any memory is set aside" {
  (earlier, later) = (spelled("abc"), spelled("ABCxABC"))
  sent = difference(earlier, later)
  expect apply_difference(earlier, sent, max_entries: 7) == later
  expect apply_difference(earlier, sent, max_entries: 6) fails :too_many_entries(6)

  // These 2.5 billion entries would take over 100 GB.
  long = spelled(List.filled(50_000, 'a'))
  flood = forged(long, List.filled(50_000, Step.run(0, 50_000, true)))
  expect apply_difference(long, flood, max_entries: 1_000_000) fails :too_many_entries(1_000_000)
}

test "a refusal says what's wrong" {
  failures: List<DifferenceError> = [:damaged, :wrong_earlier, :too_many_entries(6)]
  expect failures.map(failure => "{failure}") == [
    "the difference is damaged, or isn't a difference",
    "the difference was made from another earlier manifest",
    "the manifest has more entries than max_entries, which is 6",
  ]
}

fn saved_size(step: Step) -> Int {
  forged(spelled(""), [step, step]).size - forged(spelled(""), [step]).size
}

// There's at most a step for each entry, so with these sizes no length can break the limits.
test "a step takes no more bytes than an entry does in a whole manifest" {
  frames = FrameCount(each(1, 23, 24, 255, 256, 65_535, 65_536, (1 << 24) - 1, 1 << 24))
  entry_size = spelled("ab", frames).to_bytes().size - spelled("a", frames).to_bytes().size
  expect saved_size(:entry([0xff; 32], frames, true)) == entry_size <= 50

  most = Size.max_items()
  expect saved_size(:run(most, most, true)) <= 20 < entry_size

  // The number of steps can take 8 more bytes than this.
  expect difference(spelled(""), Manifest { channels: 65_535 }).size + 8 <= 200
}

fn numbered(number: Int, frames: FrameCount, is_supplied: Bool) -> Entry {
  Entry { id: PieceId.of_bytes("{number}"), frames, is_supplied }
}

test "the limits hold when every run is of one entry, or there are none" {
  (count, frames) = (3000, FrameCount(each(1, 1 << 24)))
  earlier = Manifest {
    channels: 1,
    entries: List.filled_by(count, n => numbered(n, frames, false)),
  }

  var numbers = List.filled_by(2 * count, n => n), rng = random.new(1)
  rng.shuffle(edit numbers)
  mixed = Manifest { channels: 1, entries: numbers.map(n => numbered(n, frames, n < count)) }
  expect sent_size(earlier, mixed) <= 200 + 50 * count + 20 * count

  // With marks that keep changing, only the limit of the whole manifest's size applies.
  flickering = List.filled_by(count, n => numbered(n, frames, n % 2 == 0))
  _ = sent_size(earlier, Manifest { channels: 1, entries: flickering })
  _ = sent_size(spelled(""), mixed)
}

test "the size doesn't follow the length when no ids were supplied" {
  entries = List.filled_by(3000, n => numbered(n, 8000, false))
  cut = Manifest { channels: 1, entries: entries[..100] + entries[101..] }
  expect sent_size(Manifest { channels: 1, entries }, cut) <= 240
}

// If this test fails, the differences that users have stored may no longer apply.
test "a difference is saved as it always has been" {
  hash = "60fcaf62cea90996dd62e3d81348c31741bd435b19c994ebc5cdd319e1841640"
  earlier_hash = "fa10d9e7d69281f05aa95a9a5ec8e4ef6f0a052e5abbbe1f91ab3c33543ba0e9"
  listed = "63c30764010201c3501d5820{PieceId.of_bytes("x")}0100c30764000101"
  expect codec.hex(difference(spelled("abc"), spelled("BCxA")))
    == "ff535344{hash}835d81019d53b45820{earlier_hash}{listed}02"
}
