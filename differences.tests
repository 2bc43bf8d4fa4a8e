import ./coder/sounds { rising_ramp, silence }

const ramp_settings = Settings { channels: 1, max_error: 8 }

fn version_a() -> Encoded { encode(rising_ramp(480_000), ramp_settings) }

// Checks that a difference gives the later manifest back, and returns its size.
fn sent_size(earlier: Manifest, later: Manifest) -> Size {
  sent = difference(earlier, later)
  expect apply_difference(earlier, sent) == later
  expect sent.size <= later.to_bytes().size + 200
  sent.size
}

fn new_count(version: Manifest) -> Size { version.entries.count(entry => not entry.is_supplied) }

// Splices these ranges of a version's frames, with its ids supplied.
fn edit_of(version: Encoded, ranges: [(Int, Int)]) -> Encoded {
  parts = ranges.map(((from, to)) => Part.range(version.manifest, from, to))
  splice(parts, ramp_settings, version.pieces, version.manifest.ids())
}

test "a cough that's cut from the original takes two entries and two runs" {
  (a, ramp) = (version_a().manifest, rising_ramp(480_000))
  expect a.entries.size == 55 and a.to_bytes().size == 2306

  cut = encode(ramp[..100_000] + ramp[103_210..], ramp_settings, a.ids()).manifest
  expect cut.entries.size == 55 and new_count(cut) == 2
  expect sent_size(a, cut) <= 340
}

test "an edit's difference follows its cuts" {
  a = version_a()
  once = edit_of(a, [(0, 100_000), (103_210, 480_000)]).manifest
  expect once.entries.size == 54 and new_count(once) == 1
  expect sent_size(a.manifest, once) <= 290

  ranges = [(0, 100_000), (103_210, 250_000), (251_000, 400_000), (401_000, 480_000)]
  thrice = edit_of(a, ranges).manifest
  expect thrice.entries.size == 53 and new_count(thrice) == 3
  expect sent_size(a.manifest, thrice) <= 430
}

test "runs may be moved or repeated" {
  a = version_a()
  expect sent_size(a.manifest, edit_of(a, [(0, 480_000)]).manifest) <= 220
  expect sent_size(a.manifest, edit_of(a, [(13_155, 480_000), (0, 13_155)]).manifest) <= 240

  twice = edit_of(a, [(0, 480_000), (0, 480_000)]).manifest
  expect twice.entries.size == 110 and sent_size(a.manifest, twice) <= 240
}

test "a server follows twenty edits by their differences" {
  var version = version_a()
  var on_server = Manifest.from_bytes(version.manifest.to_bytes()) else panic("it reads back")
  for _ in 0..20 {
    edited = edit_of(version, [(1, 100_000), (101_000, version.manifest.frame_count())])
    sent = difference(version.manifest, edited.manifest)
    expect sent.size <= 390
    on_server = apply_difference(on_server, sent)

    version.manifest = edited.manifest
    for id, packed in edited.pieces { version.pieces[id] = packed }
  }

  expect on_server == version.manifest and on_server.entries.size == 52
}

test "trimmed silence takes one entry and one run" {
  earlier = encode(silence(2_880_000), ramp_settings).manifest
  later = encode(silence(2_879_223), ramp_settings, earlier.ids()).manifest
  expect earlier.entries.size == 101 and later.entries.size == 101 and new_count(later) == 1
  expect sent_size(earlier, later) <= 270
}

test "manifests may have nothing in common" {
  (a, empty) = (version_a().manifest, encode([], ramp_settings).manifest)
  stereo = encode(rising_ramp(480_000), Settings { ..ramp_settings, channels: 2 }, a.ids()).manifest
  expect stereo.entries.size == 24 and stereo.to_bytes().size == 1035
  expect sent_size(a, stereo) <= 1235
  expect sent_size(empty, a) <= 2506
  expect sent_size(a, empty) <= 200 and sent_size(empty, empty) <= 200
}

test "any two manifests have a difference" (earlier: Manifest, later: Manifest) {
  _ = sent_size(earlier, later)
}

test "bytes that aren't a difference are refused" {
  a = version_a().manifest
  expect apply_difference(a, []) fails :damaged
  expect apply_difference(a, "hello") fails :damaged
}
