// What users have stored: their saved manifests, and the cuts and bytes of earlier releases.

import codec

import ./coder/sounds { hum, interleaved, noise, rising_ramp, roll, silence, tone }
import ./helpers { medley, mono, ramp_settings, stereo, version_a }

// ## Saved manifests

test "a saved manifest with two entries exchanged is refused" {
  manifest = version_a().manifest
  saved = manifest.to_bytes()
  expect manifest.entries.size == 55 and saved.size <= 2334
  expect Manifest.from_bytes(saved) == manifest

  // Each entry takes 41 bytes, of which 8 come before its id.
  first = (saved.find_bytes(manifest.entries[0].id.hash) else panic("the id is saved")) - 8
  (second, third) = (first + 41, first + 82)
  expect saved[second..third].contains(manifest.entries[1].id.hash)
  exchanged = saved[..first] + saved[second..third] + saved[first..second] + saved[third..]
  expect Manifest.from_bytes(exchanged) is none

  for at in 0..saved.size {
    expect Manifest.from_bytes(saved[..at] + saved[at + 1..]) is none
    expect Manifest.from_bytes(saved[..at]) is none
  }

  expect Manifest.from_bytes(saved + [0]) is none
}

test "no changed bit in a saved manifest can mark a needed piece as supplied" {
  (original, supplied) = (rising_ramp(480_000), version_a().manifest.ids())
  manifest = encode(original[..100_000] + original[103_210..], ramp_settings, supplied).manifest
  expect manifest.entries.size == 55
  expect every index, entry in manifest.entries {
    entry.is_supplied == (index != 9 and index != 10)
  }

  check_each_bit_is_guarded(manifest)
}

fn check_each_bit_is_guarded(manifest: Manifest) {
  var saved = manifest.to_bytes()
  expect Manifest.from_bytes(saved) == manifest
  for at in 0..saved.size {
    for bit in 0..8 {
      saved[at] ^= 1 << bit
      expect Manifest.from_bytes(saved) is none
      saved[at] ^= 1 << bit
    }
  }
}

fn from_hex(text: Str) -> List<u8> { codec.from_hex(text) else panic("it's hex") }

test "what an earlier release stored still plays, and saving its manifest again checks it" {
  saved = from_hex(
    "829d93abed01a1033e49d85db791038114b95820ec0cfd49e94ad94180de5b44bf2d755ddcae3141a7b3a1584ed73f11d634821900"
  )
  packed = from_hex("01010301050e0a0e000c0000000000000000040080ffffff7f")
  entry = Entry { id: PieceId.of_bytes(packed), frames: 3, is_supplied: false }
  manifest = Manifest.from_bytes(saved) else panic("it still reads")
  expect manifest == Manifest { channels: 1, entries: [entry] }
  expect decode(manifest, Map.of_pairs([(entry.id, packed)])) == [5, -3, 7]
  check_each_bit_is_guarded(manifest)
}

// ## The same bytes in every release

// Servers keep pieces under their ids. If this test fails, every user would upload everything
// again.
test "the cuts and the packed bytes are the same as in earlier releases" {
  (left, right) = (hum(1, 40_000), hum(2, 40_000))
  blend = List.filled_by(left.size, at => Sample(left[at] + right[at] / 8))
  manifest = encode(interleaved([left, blend]), Settings { channels: 2, max_error: 8 }).manifest
  expect manifest.entries.map(entry => "{entry.frames} {"{entry.id}"[..12]}")
    == ["15569 c57a355f08e7", "10069 3027349367b3", "14362 6469beb06989"]
}

// Sums up every cut and every packed byte, in a form that doesn't depend on how a manifest is
// saved.
fn digest(samples: [Sample], settings: Settings) -> Text {
  entries = encode(samples, settings).manifest.entries
  listing = entries.map(entry => "{entry.frames} {entry.id}").join("\n")
  "{entries.size} {"{PieceId.of_bytes(listing)}"[..12]}"
}

fn scaled(samples: [Sample], times: Int, over: Int = 1) -> List<Sample> {
  samples.map(sample => Sample(Int(sample) * times / over))
}

test "the default settings are the same as in earlier releases" {
  expect Settings { channels: 1, max_error: 8 }
    == Settings { channels: 1, max_error: 8, min_levels: 32, min_frames: 4096, max_frames: 32_768 }
}

test "quiet and repeating sounds pack as in earlier releases" {
  defaults = Settings { channels: 1, max_error: 8 }
  expect [
    digest(noise(1, 20_000, 100), defaults),
    digest(silence(70_000), defaults),
    digest(tone(70_000, 109), defaults),
    digest(hum(1, 100), defaults),
  ] == ["2 55c0bcd2d95c", "3 3187375ed566", "3 d7a85aab4498", "1 0d848b724669"]
}

test "a roll with no anchors keeps its cuts from release to release" {
  drums = roll(1, 400_000, hit_size: 1000, gap: 3500, slack: 4)
  expect digest(drums, Settings { channels: 1, max_error: 8 }) == "18 69032bc1e687"
}

// The predictor's precision falls as the sound gets louder.
test "every loudness packs as in earlier releases" {
  crescendo = List
    .filled_by(19, bits => bits)
    .flat_map(bits => { scaled(hum(u64(bits), 600), 1 << bits, over: 256) })

  long_pieces = Settings { ..mono, min_frames: 300, max_frames: 900 }
  expect [
    digest(crescendo, Settings { ..mono, max_error: 0 }),
    digest(crescendo, Settings { ..long_pieces, max_error: 0 }),
    digest(crescendo, Settings { ..long_pieces, max_error: 1000 }),
    digest(noise(1, 2000, rounding.max_sample), Settings { ..mono, max_error: 0 }),
  ] == ["106 efd8e9ec09fb", "21 08b9ed7f22bb", "21 47b7ebb5d41a", "22 3645ec8948cb"]
}

// Subtracting a silent channel saves nothing and costs nothing, so that's a tie.
test "alike, unlike and silent channels pack as in earlier releases" {
  (voice, other, nothing) = (hum(1, 1500), hum(2, 1500), silence(1500))
  expect [
    digest(interleaved([voice, voice]), stereo),
    digest(interleaved([voice, scaled(voice, -1)]), stereo),
    digest(interleaved([voice, scaled(voice, 1, over: 2)]), stereo),
    digest(interleaved([nothing, voice]), stereo),
    digest(interleaved([voice, other, other, nothing, voice]), Settings { ..mono, channels: 5 }),
  ]
    == [
      "12 8c132f1312b0", "17 00774dd08106", "13 4dfe2cb4d6a3", "14 7aa651ef0130", "15 075d160323b5",
    ]
}

test "mixed sounds and the shortest pieces pack as in earlier releases" {
  expect [
    digest(medley(1), mono),
    digest(medley(1), Settings { ..mono, channels: 3, min_levels: 1 }),
    digest(medley(1), Settings { ..stereo, min_frames: 1, max_frames: 2 }),
    digest(medley(1), Settings { ..mono, min_frames: 3, max_frames: 11 }),
  ] == ["39 e6dc235eb259", "14 c101a3309d02", "2700 7d69281cdb28", "1024 e69cfc9b19ae"]
}
