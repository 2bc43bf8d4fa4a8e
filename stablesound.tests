import codec

import ./coder/sounds { hum, interleaved, noise, rising_ramp, roll, silence, tone }
import ./helpers { add_pieces, ramp_settings, version_a, with_last_bit_changed, without }

type Few = Int where 1 <= it <= 4

// Short pieces, so that a small recording has many.
const mono = Settings { channels: 1, max_error: 6, min_frames: 50, max_frames: 400 }
const stereo = Settings { ..mono, channels: 2 }

fn medley(seed: u64) -> List<Sample> {
  hum(seed, 1800)
    + silence(1200)
    + noise(seed, 600, 2)
    + tone(1200, 9)
    + noise(seed, 600, 8_000_000)
}

// Checks what the spec promises of one version.
fn check_promises(samples: [Sample], settings: Settings) {
  Encoded { manifest, pieces } = encode(samples, settings)
  decoded = decode(manifest, pieces)
  expect decoded.size == samples.size
  expect every at in 0..samples.size { (decoded[at] - samples[at]).abs() <= settings.max_error }

  channels = settings.channels
  var start = 0
  for index, entry in manifest.entries {
    end = start + entry.frames * channels
    expect decoded[start..start + channels] == samples[start..start + channels]
    expect decoded[end - channels..end] == samples[end - channels..end]
    expect settings.min_frames <= entry.frames <= settings.max_frames or end - start == samples.size
    expect decode_piece(manifest, index, pieces[entry.id]) == decoded[start..end]
    start = end
  }

  expect start == samples.size
}

test "any recording comes back within the limit" (
  samples: List<Sample>,
  channels: Few,
  max_error: Size,
  least: Few,
) {
  settings = Settings { channels, max_error, min_frames: least, max_frames: 3 * least }
  check_promises(samples[..samples.size.round_down(channels)], settings)
}

test "each kind of sound comes back within the limit" (seed: u64, channels: Few, max_error: u8) {
  check_promises(medley(seed), Settings { ..mono, channels, max_error })
}

test "the default lengths" {
  check_promises(hum(1, 60_000) + silence(80_000), Settings { channels: 2, max_error: 8 })
}

// The samples swing by 64, so the step is 64 / min_levels, however loose the limit is.
test "min_levels decides how finely a quiet piece is rounded" {
  ramp = List.filled_by(65, i => Sample(i))
  (min_levels, step) = each((1, 64), (4, 16), (32, 2), (64, 1))
  settings = Settings { channels: 1, max_error: 1000, min_levels }
  var encoder = Encoder(settings)
  encoder.push(ramp)
  for encoded in [encode(ramp, settings), encoder.finish()] {
    expect decode(encoded.manifest, encoded.pieces)
      == ramp.map(sample => Sample((sample + step / 2) / step * step))
  }
}

fn round_trip(samples: [Sample], settings: Settings) -> List<Sample> {
  Encoded { manifest, pieces } = encode(samples, settings)
  decode(manifest, pieces)
}

test "a quiet channel beside a loud one is only kept by a finer step" {
  wave: List<Sample> = [0, 6, 8, 6, 0, -6, -8, -6]
  quiet = wave.repeat(6000)
  expect round_trip(quiet, Settings { channels: 1, max_error: 8 }) == quiet

  both = interleaved([rising_ramp(48_000), quiet])
  settings = Settings { channels: 2, max_error: 8 }
  expect round_trip(both, settings).chunks(2).list().count(frame => frame[1] != 0) == 8
  expect round_trip(both, Settings { ..settings, max_error: 0 }) == both
  expect round_trip(both, Settings { ..settings, min_levels: 20_000 }) == both
}

test "an empty recording has no pieces" {
  expect encode([], stereo) == Encoded { manifest: Manifest { channels: 2 } }
  expect decode(Manifest { channels: 2 }, Map()) == []
}

test "half a frame is refused" {
  expect encode([1, 2, 3], stereo) fails PartialFrame { extra_samples: 1 }
  expect "{PartialFrame { extra_samples: 1 }}" == "the last frame has only 1 sample"
}

test "the size of a batch makes no difference" (seed: u64, wanted: u16) {
  samples = medley(seed)
  expect encode_in_batches(samples, stereo, Set(), stereo.batch_size(wanted % 3000))
    == encode(samples, stereo)
}

test "a piece packs to the same bytes in a recording as it does alone" (seed: u64) {
  samples = medley(seed)
  encoded = encode(samples, stereo)
  var start = 0
  for entry in encoded.manifest.entries {
    // A minimum of the piece's own length keeps it whole.
    whole = Settings { ..stereo, min_frames: entry.frames, max_frames: 2 * entry.frames }
    alone = encode(samples[start..start + 2 * entry.frames], whole)
    expect alone.pieces.values() == [encoded.pieces[entry.id]]
    start += 2 * entry.frames
  }
}

test "a passage that's played twice is stored once" {
  verse = hum(1, 5000)
  once = encode(verse, mono)
  twice = encode(verse + noise(1, 37, 900) + verse, mono)
  expect twice.pieces.size <= once.pieces.size + 4
  expect twice.manifest.new_ids().keys() == twice.pieces.keys()
}

test "after a cut, only the pieces beside it are new, and they're all that a server needs" {
  original = interleaved([hum(1, 6000), hum(2, 6000)])
  first = encode(original, stereo)
  expect first.manifest.entries.all(entry => not entry.is_supplied)

  (from, to) = each((0, 1), (0, 777), (3000, 3001), (2000, 4321), (5900, 6000))
  edited = original[..2 * from] + original[2 * to..]
  second = encode(edited, stereo, first.manifest.ids())
  expect second.manifest.entries.all(entry => entry.is_supplied == first.pieces.has(entry.id))
  expect 1 <= second.manifest.new_ids().size <= 4

  var server = first.pieces
  for id in second.manifest.new_ids() { server[id] = second.pieces[id] }
  expect decode(second.manifest, server) == decode(second.manifest, second.pieces)
}

test "a cut near the start of a drum roll leaves the rest of it alone" {
  settings = Settings { channels: 1, max_error: 8 }
  original = roll(1, 1_200_000, hit_size: 1000, gap: 3500, slack: 4)
  first = encode(original, settings).manifest
  second = encode(original[..100_000] + original[103_210..], settings, first.ids()).manifest
  expect second.entries[10..].count(entry => not entry.is_supplied) == 0
}

test "a new version can draw on several earlier ones" {
  (opening, ending) = (hum(1, 4000), hum(2, 4000))
  supplied = encode(opening, mono).manifest.ids().union(encode(ending, mono).manifest.ids())
  expect 1 <= encode(ending + opening, mono, supplied).manifest.new_ids().size <= 4
}

test "pieces that were packed to a looser limit aren't reused" {
  loose = encode(hum(1, 2000), mono)
  exact = encode(hum(1, 2000), Settings { ..mono, max_error: 0 }, loose.manifest.ids())
  expect exact.manifest.entries.all(entry => not entry.is_supplied)
}

test "a missing piece is named" {
  Encoded { manifest, pieces } = encode(hum(1, 1000), mono)
  id = manifest.entries[2].id
  expect decode(manifest, without(pieces, id)) fails :missing_piece(named) and named == id
}

test "a missing piece is named before an earlier one that's damaged" {
  Encoded { manifest, pieces } = version_a()
  (damaged, missing) = (manifest.entries[9].id, manifest.entries[10].id)
  store = without(with_last_bit_changed(pieces, damaged), missing)
  expect decode(manifest, store) fails :missing_piece(id) and id == missing
}

fn refusal_of(decoding: fn() -> List<Sample> fails DecodeError) -> Text {
  _ = decoding() catch failure { return "{failure}" }
  panic("it's refused")
}

test "a recording that's too long is refused before any piece is looked for" {
  a = version_a().manifest
  first = "{a.entries[0].id}"
  expect first.starts_with("2a7309ee") and first.size == 64
  expect refusal_of(() => decode(a, Map(), 479_999))
    == "the recording has more samples than max_samples, which is 479999"
  expect refusal_of(() => decode(a, Map(), 480_000)) == "piece {first} is missing"
}

test "one entry decodes from its own bytes, and not from another's" {
  Encoded { manifest, pieces } = version_a()
  (own, other) = (manifest.entries[3].id, manifest.entries[4].id)
  expect "{own}".starts_with("93bdd267")
  expect decode_piece(manifest, 3, pieces[own]).size == 4910
  expect refusal_of(() => decode_piece(manifest, 3, pieces[other]))
    == "piece {own} is damaged, or isn't what the manifest describes"
}

test "a change to any byte of a piece is noticed" {
  Encoded { manifest, pieces } = encode(hum(1, 300), mono)
  id = manifest.entries[1].id
  for at in 0..pieces[id].size {
    var damaged = copy pieces
    damaged[id][at] ^= 1
    expect decode(manifest, damaged) fails :damaged_piece(named) and named == id
    expect decode_piece(manifest, 1, damaged[id]) fails :damaged_piece(_)
  }
}

test "a manifest that disagrees with its pieces is refused" {
  Encoded { manifest, pieces } = encode(hum(1, 1000), mono)
  expect decode(Manifest { ..manifest, channels: 2 }, pieces) fails :damaged_piece(_)

  var longer = manifest
  longer.entries[0].frames = piece.max_frames
  expect decode(longer, pieces) fails :damaged_piece(_)
}

test "a saved manifest with two entries exchanged is refused" {
  manifest = version_a().manifest
  saved = manifest.to_bytes()
  expect manifest.entries.size == 55 and saved.size <= 2334
  expect Manifest.from_bytes(saved) == manifest

  // Each entry takes 41 bytes, of which 8 come before its id.
  first = (saved.find_bytes(manifest.entries[0].id.hash) else panic("the id is saved")) - 8
  (second, third) = (first + 41, first + 82)
  expect saved[second..third].contains(manifest.entries[1].id.hash)
  exchanged = saved[..first] + saved[second..third] + saved[first..second] + saved[third..]
  expect Manifest.from_bytes(exchanged) is none

  for at in 0..saved.size {
    expect Manifest.from_bytes(saved[..at] + saved[at + 1..]) is none
    expect Manifest.from_bytes(saved[..at]) is none
  }

  expect Manifest.from_bytes(saved + [0]) is none
}

test "no changed bit in a saved manifest can mark a needed piece as supplied" {
  (original, supplied) = (rising_ramp(480_000), version_a().manifest.ids())
  manifest = encode(original[..100_000] + original[103_210..], ramp_settings, supplied).manifest
  expect manifest.entries.size == 55
  expect every index, entry in manifest.entries {
    entry.is_supplied == (index != 9 and index != 10)
  }

  check_each_bit_is_guarded(manifest)
}

fn check_each_bit_is_guarded(manifest: Manifest) {
  var saved = manifest.to_bytes()
  expect Manifest.from_bytes(saved) == manifest
  for at in 0..saved.size {
    for bit in 0..8 {
      saved[at] ^= 1 << bit
      expect Manifest.from_bytes(saved) is none
      saved[at] ^= 1 << bit
    }
  }
}

fn from_hex(text: Str) -> List<u8> { codec.from_hex(text) else panic("it's hex") }

test "what an earlier release stored still plays, and saving its manifest again checks it" {
  saved = from_hex(
    "829d93abed01a1033e49d85db791038114b95820ec0cfd49e94ad94180de5b44bf2d755ddcae3141a7b3a1584ed73f11d634821900"
  )
  packed = from_hex("01010301050e0a0e000c0000000000000000040080ffffff7f")
  entry = Entry { id: PieceId.of_bytes(packed), frames: 3, is_supplied: false }
  manifest = Manifest.from_bytes(saved) else panic("it still reads")
  expect manifest == Manifest { channels: 1, entries: [entry] }
  expect decode(manifest, Map.of_pairs([(entry.id, packed)])) == [5, -3, 7]
  check_each_bit_is_guarded(manifest)
}

test "a malformed piece is refused even if its id is right" {
  bytes: List<u8> = piece.pack([1, 4, 9], 1, 1, 1) + [0]
  entry = Entry { id: PieceId.of_bytes(bytes), frames: 3, is_supplied: false }
  expect decode_piece(Manifest { channels: 1, entries: [entry] }, 0, bytes) fails :damaged_piece(_)
}

// It has more bytes than one sample could need, so its header is enough to refuse it.
test "a padded piece that's listed many times is refused at once" {
  bytes: List<u8> = piece.pack([5], 1, 0, 1) + List.filled(4_000_000, u8(0))
  entry = Entry { id: PieceId.of_bytes(bytes), frames: 1, is_supplied: false }
  manifest = Manifest { channels: 1, entries: List.filled(100_000, entry) }
  pieces = Map.of_pairs([(entry.id, bytes)])
  expect decode(manifest, pieces, 100_000) fails :damaged_piece(named) and named == entry.id
}

test "max_samples limits what's decoded" {
  Encoded { manifest, pieces } = encode(silence(1000), stereo)
  expect decode(manifest, pieces, 1000).size == 1000
  expect decode(manifest, pieces, 999) fails :too_long(999)
}

// Its batches are as small as they can be, so that a short recording has several.
fn small_encoder(settings: Settings, supplied: Set<PieceId>) -> Encoder {
  var encoder = Encoder(settings, supplied)
  encoder.batch_size = settings.batch_size(0)
  encoder
}

test "an Encoder agrees with encode, however the samples arrive" (
  seed: u64,
  channels: Few,
  sizes: List<u16>,
) {
  settings = Settings { ..mono, channels }
  samples = medley(seed)
  supplied = encode(samples[..2400], settings).manifest.ids()
  var encoder = small_encoder(settings, supplied), rest = samples[..]
  for size in sizes {
    chunk = rest.first_items(size)
    encoder.push(chunk)
    rest = rest[chunk.size..]
  }

  encoder.push(rest)
  expect encoder.finish() == encode(samples, settings, supplied)
}

test "pieces can be taken along the way, and little is kept" {
  samples = medley(1)
  var encoder = small_encoder(stereo, Set()), stored = Pieces()
  for chunk in samples.chunks(333) {
    encoder.push(chunk)
    add_pieces(edit stored, encoder.take_pieces())
    expect encoder.waiting.size <= 2000 and encoder.encoded.pieces.is_empty()
  }

  expect not stored.is_empty()
  Encoded { manifest, pieces } = encoder.finish()
  add_pieces(edit stored, pieces)
  expect Encoded { manifest, pieces: stored } == encode(samples, stereo)
}

test "an Encoder that's given nothing finishes with an empty recording" {
  settings = Settings { channels: 2, max_error: 8 }
  var encoder = Encoder(settings)
  encoder.push([])
  expect encoder.take_pieces().is_empty()

  empty = encoder.finish()
  expect empty == encode([], settings) and empty.manifest.to_bytes().size == 43
}

test "an Encoder refuses to end in half a frame" {
  var encoder = small_encoder(stereo, Set())
  encoder.push(hum(1, 4999))
  expect encoder.finish() fails CutOff { extra_samples: 1, whole_frames: _ }
}

// Returns the failure of an Encoder that's partway through a frame.
fn cut_off(take encoder: Encoder) -> CutOff {
  _ = encoder.finish() catch failure { return failure }
  panic("half a frame is refused")
}

test "an Encoder keeps every whole frame, wherever its input stops" (
  seed: u64,
  channels: Few,
  steps: List<(u16, Bool)>,
) {
  settings = Settings { ..mono, channels }
  samples = medley(seed)
  supplied = encode(samples[..2400], settings).manifest.ids()
  var encoder = small_encoder(settings, supplied), stored = Pieces(), pushed = 0
  for (size, takes_pieces) in steps {
    chunk = samples[pushed..].first_items(size % 3000)
    encoder.push(chunk)
    pushed += chunk.size
    if takes_pieces { add_pieces(edit stored, encoder.take_pieces()) }
  }

  CutOff { extra_samples, whole_frames } = if pushed % channels == 0 {
    CutOff { extra_samples: 0, whole_frames: encoder.finish() }
  } else {
    cut_off(encoder)
  }

  add_pieces(edit stored, whole_frames.pieces)
  expect extra_samples == pushed % channels
  expect Encoded { ..whole_frames, pieces: stored }
    == encode(samples[..pushed - extra_samples], settings, supplied)
}

test "a stream that stops in half a frame keeps its whole frames" {
  (samples, settings) = (rising_ramp(6_000_001), Settings { channels: 2, max_error: 8 })
  var encoder = Encoder(settings), stored = Pieces()
  for chunk in samples.chunks(4800) {
    encoder.push(chunk)
    add_pieces(edit stored, encoder.take_pieces())
  }

  failure = cut_off(encoder)
  expect failure.extra_samples == 1 and "{failure}" == "the last frame has only 1 sample"

  Encoded { manifest, pieces } = failure.whole_frames
  expect manifest.entries.size == 347
  add_pieces(edit stored, pieces)
  expect Encoded { manifest, pieces: stored } == encode(samples[..6_000_000], settings)
  expect decode(manifest, stored).size == 6_000_000
}

test "a stray sample just after a full batch loses no piece, and no mark" {
  (samples, settings) = (rising_ramp(2_097_153), Settings { channels: 2, max_error: 8 })
  whole = encode(samples[..2_097_152], settings)
  var encoder = Encoder(settings, whole.manifest.ids())
  encoder.push(samples)

  CutOff { extra_samples, whole_frames } = cut_off(encoder)
  expect extra_samples == 1 and whole_frames.manifest.entries.size == 122
  expect whole_frames.manifest.entries
    == whole.manifest.entries.map(entry => Entry { ..entry, is_supplied: true })
  expect whole_frames.pieces == whole.pieces
}

test "a stream that stops in its first frame keeps an empty recording" {
  var encoder = Encoder(Settings { channels: 6, max_error: 8 })
  encoder.push(rising_ramp(5))
  CutOff { extra_samples, whole_frames } = cut_off(encoder)
  expect extra_samples == 5 and whole_frames == Encoded { manifest: Manifest { channels: 6 } }
  expect decode(whole_frames.manifest, whole_frames.pieces) == []
}

// Servers keep pieces under their ids. If this test fails, every user would upload everything
// again.
test "the cuts and the packed bytes are the same as in earlier releases" {
  (left, right) = (hum(1, 40_000), hum(2, 40_000))
  blend = List.filled_by(left.size, at => Sample(left[at] + right[at] / 8))
  manifest = encode(interleaved([left, blend]), Settings { channels: 2, max_error: 8 }).manifest
  expect manifest.entries.map(entry => "{entry.frames} {"{entry.id}"[..12]}")
    == ["15569 c57a355f08e7", "10069 3027349367b3", "14362 6469beb06989"]
}

// Sums up every cut and every packed byte, in a form that doesn't depend on how a manifest is
// saved.
fn digest(samples: [Sample], settings: Settings) -> Text {
  entries = encode(samples, settings).manifest.entries
  listing = entries.map(entry => "{entry.frames} {entry.id}").join("\n")
  "{entries.size} {"{PieceId.of_bytes(listing)}"[..12]}"
}

fn scaled(samples: [Sample], times: Int, over: Int = 1) -> List<Sample> {
  samples.map(sample => Sample(Int(sample) * times / over))
}

test "the default settings are the same as in earlier releases" {
  expect Settings { channels: 1, max_error: 8 }
    == Settings { channels: 1, max_error: 8, min_levels: 32, min_frames: 4096, max_frames: 32_768 }
}

test "quiet and repeating sounds pack as in earlier releases" {
  defaults = Settings { channels: 1, max_error: 8 }
  expect [
    digest(noise(1, 20_000, 100), defaults),
    digest(silence(70_000), defaults),
    digest(tone(70_000, 109), defaults),
    digest(hum(1, 100), defaults),
  ] == ["2 55c0bcd2d95c", "3 3187375ed566", "3 d7a85aab4498", "1 0d848b724669"]
}

test "a roll with no anchors keeps its cuts from release to release" {
  drums = roll(1, 400_000, hit_size: 1000, gap: 3500, slack: 4)
  expect digest(drums, Settings { channels: 1, max_error: 8 }) == "18 69032bc1e687"
}

// The predictor's precision falls as the sound gets louder.
test "every loudness packs as in earlier releases" {
  crescendo = List
    .filled_by(19, bits => bits)
    .flat_map(bits => { scaled(hum(u64(bits), 600), 1 << bits, over: 256) })

  long_pieces = Settings { ..mono, min_frames: 300, max_frames: 900 }
  expect [
    digest(crescendo, Settings { ..mono, max_error: 0 }),
    digest(crescendo, Settings { ..long_pieces, max_error: 0 }),
    digest(crescendo, Settings { ..long_pieces, max_error: 1000 }),
    digest(noise(1, 2000, rounding.max_sample), Settings { ..mono, max_error: 0 }),
  ] == ["106 efd8e9ec09fb", "21 08b9ed7f22bb", "21 47b7ebb5d41a", "22 3645ec8948cb"]
}

// Subtracting a silent channel saves nothing and costs nothing, so that's a tie.
test "alike, unlike and silent channels pack as in earlier releases" {
  (voice, other, nothing) = (hum(1, 1500), hum(2, 1500), silence(1500))
  expect [
    digest(interleaved([voice, voice]), stereo),
    digest(interleaved([voice, scaled(voice, -1)]), stereo),
    digest(interleaved([voice, scaled(voice, 1, over: 2)]), stereo),
    digest(interleaved([nothing, voice]), stereo),
    digest(interleaved([voice, other, other, nothing, voice]), Settings { ..mono, channels: 5 }),
  ]
    == [
      "12 8c132f1312b0", "17 00774dd08106", "13 4dfe2cb4d6a3", "14 7aa651ef0130", "15 075d160323b5",
    ]
}

test "mixed sounds and the shortest pieces pack as in earlier releases" {
  expect [
    digest(medley(1), mono),
    digest(medley(1), Settings { ..mono, channels: 3, min_levels: 1 }),
    digest(medley(1), Settings { ..stereo, min_frames: 1, max_frames: 2 }),
    digest(medley(1), Settings { ..mono, min_frames: 3, max_frames: 11 }),
  ] == ["39 e6dc235eb259", "14 c101a3309d02", "2700 7d69281cdb28", "1024 e69cfc9b19ae"]
}

test "of several damaged pieces, the first is named" {
  var encoded = encode(hum(1, 2000), mono)
  ids = encoded.manifest.entries.map(entry => entry.id)
  for index in [7, 3, 5] { encoded.pieces[ids[index]].push(0) }
  expect decode(encoded.manifest, encoded.pieces) fails :damaged_piece(named) and named == ids[3]
}

// What may have happened to an entry, or to the piece that it lists.
type Harm = intact | bit_changed | padded | missing | other_length

test "however pieces recur, decoding gives each entry's samples, or the first failure" (
  listed: List<Few>,
  harms: [Harm; 4],
) {
  var store = Pieces(), stock = List<Entry>()
  for index, harm in harms {
    var bytes = piece.pack(hum(u64(index), 10 + index), 1, 0, 1)
    if harm is :padded { bytes.push(0) }
    id = PieceId.of_bytes(bytes)
    if harm is :bit_changed { bytes[bytes.size - 1] ^= 1 }
    if harm is not :missing { store[id] = bytes }
    stock.push(Entry { id, frames: 10 + index, is_supplied: false })
  }

  // A piece of another length is listed rightly the first time.
  choices = listed.map(number => number - 1)
  is_misdescribed = List.filled_by(
    choices.size,
    at => harms[choices[at]] is :other_length and choices[..at].has(choices[at]),
  )
  entries = List.filled_by(choices.size, at => {
    Entry { ..stock[choices[at]], frames: stock[choices[at]].frames + Int(is_misdescribed[at]) }
  })

  // Every header is checked before any piece is unpacked.
  manifest = Manifest { channels: 1, entries }
  indexes = List.filled_by(choices.size, at => at)
  first_bad = indexes.find_where(at => is_misdescribed[at] or harms[choices[at]] is :missing)
    else choices.find_where(choice => harms[choice] is :bit_changed | :padded)
  match first_bad {
    none =>
      expect decode(manifest, store) == choices.flat_map(choice => hum(u64(choice), 10 + choice))
    some(at) if harms[choices[at]] is :missing =>
      expect decode(manifest, store) fails :missing_piece(id) and id == entries[at].id
    some(at) => expect decode(manifest, store) fails :damaged_piece(id) and id == entries[at].id
  }
}

test "a recording that no list could hold is refused, even with no limit" {
  entry = Entry { id: PieceId.of_bytes([]), frames: piece.max_frames, is_supplied: false }
  manifest = Manifest { channels: piece.max_channels, entries: List.filled(257, entry) }
  expect decode(manifest, Map()) fails :too_long(limit) and limit == Size.max_items()
}
