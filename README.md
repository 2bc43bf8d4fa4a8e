# stablesound
A lossy sound coder whose pieces survive editing. The samples choose where they're cut, so when you trim or splice a recording, the pieces far from the edit pack to the same bytes as before, and don't have to be uploaded again.

Add the package with `stet add path/to/this/folder audio/stablesound`.

```stet
import audio/stablesound { Sample, Settings }

fn main() {
  settings = Settings { channels: 1, max_error: 8 }
  recording = List.filled_by(480_000, i => Sample(i * i / 1000 % 20_000))
  first = stablesound.encode(recording, settings)

  // Cut out a cough, and say which pieces the server already has.
  edited = recording[..100_000] + recording[103_210..]
  second = stablesound.encode(edited, settings, first.manifest.ids())
  for id in second.manifest.new_ids() {
    Console.print("upload {id}, {second.pieces[id].size} bytes")
  }

  played = stablesound.decode(second.manifest, second.pieces)
  Console.print("{played.size} samples in {second.manifest.entries.size} pieces")
}
```

demo/main.stet is a longer example, with a pretend server. Build it with `stet build demo/main.stet -o tmp/demo`, and run `tmp/demo`.

## Calls
A `Sample` is a whole number of up to 24 bits. Channels are interleaved, and a *frame* is one sample of each. The package doesn't read sound files or keep the sample rate.

| Call | What it does |
|-|-|
| `encode(samples, settings, supplied)` | Returns the packed `pieces`, by id, and a `manifest` that lists them in order. An entry's `is_supplied` says whether its id is in `supplied`, which is optional. It fails with `PartialFrame` if the last frame is incomplete. |
| `Encoder(settings, supplied)` | Does the same for a recording that's too long to hold. Call `push(samples)` and `take_pieces()` as it arrives, and then `finish()`. The pieces that you take include supplied ones, and one that recurs may come again, so skip those that you've sent. If the last frame is incomplete, `finish` fails with a `CutOff`, which still has the recording (see below). |
| `decode(manifest, pieces, max_samples)` | Returns the samples, or names a piece that's missing or damaged. Set the optional limit if you don't trust the manifest. Each different piece is read once, however often it's listed, so refusing one takes little more than decoding that much silence and reading each piece once. |
| `decode_piece(manifest, index, bytes)` | Decodes one piece by itself, to seek or to stream. |
| `splice(parts, settings, stored, supplied, max_samples)` | Edits packed versions without their originals (see below). |
| `needed_ids(parts, settings)` | The stored pieces that `splice` needs for those parts. |
| `splice_numbered(versions, parts, …)`, `needed_ids_numbered(versions, parts, settings)` | The same two calls, for many ranges of long versions (see below). |
| `manifest.ids()`, `manifest.new_ids()` | All of a version's pieces, and those that have to be uploaded. An id is the SHA-256 of a piece's bytes. |
| `manifest.to_bytes()`, `Manifest.from_bytes(b)` | Save a manifest and read it back, or get none if it was damaged. It takes about 41 bytes for each piece, and 36 for its check. |
| `difference(earlier, later)` | Returns just what changed between two manifests, as bytes to send or store (see below). |
| `apply_difference(earlier, bytes, max_entries)` | Returns the later manifest, or says why the bytes are refused. |

| Setting | Default | Meaning |
|-|-|-|
| `channels` | | From 1 to 65,535. |
| `max_error` | | The most that any sample may change. With 0, nothing is lost. |
| `min_levels` | 32 | A quiet piece is rounded more finely, so that it keeps this many steps between its extremes. Those are the extremes of all its channels together (see below). |
| `min_frames`, `max_frames` | 4096, 32,768 | A piece's length, which averages twice the minimum. The maximum is at least twice the minimum, and at most 2^24. |

Keep the same settings for every version, and edit the original and not a decoded copy. An edit then usually changes one to three pieces. If you don't have the original, use `splice`. Changing the volume changes every sample, and so every piece.

If you change the lengths, keep `max_frames` at about eight times `min_frames`, as the defaults do. With less than six times, one edit can change every later piece of a drum roll, and with less than three, of a steady tone.

**A quiet channel beside a loud one can come back silent.** A piece's channels share one rounding step, so `min_levels` looks at them together, and a loud channel leaves a quiet one with only `max_error` to protect it. With a `max_error` of 8, a tone that peaks at 8 comes back exact in mono, but almost all as 0 beside a loud channel. To keep a quiet channel, encode it as a recording of its own, or set `max_error` well below its peaks. A lower limit takes more bytes for the loud channels too, and with 0 every channel is exact.

## Editing without the original
`splice` cuts the same cough out of the packed version, with just the two pieces beside it.

```stet
import audio/stablesound { Manifest, Part, Pieces, Settings }

fn cut_cough(version: Manifest, edit server: Pieces) -> Manifest {
  settings = Settings { channels: 1, max_error: 8 }
  parts: List<Part> = [:range(version, 0, 100_000), :range(version, 103_210, version.frame_count())]

  var downloaded = Pieces()
  for id in stablesound.needed_ids(parts, settings) {
    if server.get(id) is some(bytes) { downloaded[id] = bytes }
  }

  edited = stablesound.splice(parts, settings, downloaded, version.ids())
  for id, bytes in edited.pieces { server[id] = bytes }
  edited.manifest
}
```

A part is `:range(version, from, to)`, in frames and leaving out `to`, or `:new_samples(samples)`, which count as a whole version, encoded by themselves with your settings. Ranges may overlap, repeat and come in any order. Empty parts are ignored, and a range that starts where the one before it ended, in the same version, counts as one range with it. The result is cut like this:

1. A piece is *kept*, with its id, if it lies wholly within one part, isn't over the maximum, and either reaches the minimum or is the whole result.
2. The other frames form *joins*, between the kept pieces and at the ends.
3. From first to last, a join that's shorter than the minimum takes in the kept piece after it, or the one before if none follows. Joins that then touch become one.
4. A join's frames are decoded, and then cut and packed as `encode` would, with a `max_error` of 0.

You get an ordinary manifest, marked by the optional `supplied` alone. The `pieces` are only those that were packed for this edit, so you need the kept ones too to play it. If you leave a kept piece out of `supplied`, it's in `new_ids` but not in `pieces`.

**Edit with the version's own lengths.** A manifest doesn't record its settings, so store them beside it. The edit's lengths win, and a piece outside them is packed again, however far it is from a cut. One cut in the benchmark's hour uploads 8 KB, but with both lengths doubled it uploads 172 MB, which is more than the whole recording. A `min_frames` that's no higher than the version's, with a `max_frames` that's no lower, keeps its pieces. If you've lost those, go by the least and the greatest `frames` in its `entries`.

To see the cost before you download anything, call `needed_ids`, which reads only the manifests. Every piece that it names has frames that will be packed again. A cut usually needs one to three, but the one with doubled lengths needs 13,923 of the hour's 21,082.

**What joins cost.** A join is never rounded again, so the error doesn't grow, but its pieces are larger. In the first example's recording, this edit downloads 18,906 bytes and uploads 25,781, which is 1.6 times as much for each frame. Joins in the benchmark's music take 2.2 times the bytes that their frames did. A looser `max_error` makes that ratio greater, and a frame only pays it once, however often it's edited. A join's ends and extremes are those of the decoded sound, and not the original's.

| Failure | When |
|-|-|
| `BadPart { index, fault }` | The first part that's `:backwards` or `:out_of_bounds`, has `:other_channels` than your settings, or ends in a `:partial_frame`, even if it's empty. `needed_ids` fails in the same way. |
| `:missing_piece(id)`, `:damaged_piece(id)` | A needed piece isn't in `stored`, or is damaged. No other piece is looked at. |
| `:too_long(limit)` | The pieces to unpack, each counted once, have more than `max_samples` samples, or the joins do. Set that optional limit if you don't trust a manifest. |

In the benchmark's hour, one cut takes 3 ms, a thousand take 0.3 s, and 100,000, which make all of it a join, take 6 s. An edit holds its needed pieces' samples in memory, and one join's besides.

## Many cuts in a long recording
`splice` and `needed_ids` can't tell that two ranges have the same manifest without reading it, so they read a range's whole version for every range. Their time grows with the ranges *times* the entries, at a few seconds for each billion. That's little for a thousand cuts in an hour, but 28,800 cuts in a day take over 20 s in each call.

For such an edit, list the versions once, and have each range give its version's position in that list.

```stet
import audio/stablesound { Manifest, NumberedPart, Pieces, Settings }

// Keeps just these ranges of frames.
fn cut_pauses(day: Manifest, speech: [(Int, Int)], edit server: Pieces) -> Manifest {
  settings = Settings { channels: 2, max_error: 8 }
  versions = [day]
  parts = speech.map(((from, to)) => NumberedPart.range(0, from, to))

  var downloaded = Pieces()
  for id in stablesound.needed_ids_numbered(versions, parts, settings) {
    if server.get(id) is some(bytes) { downloaded[id] = bytes }
  }

  edited = stablesound.splice_numbered(versions, parts, settings, downloaded, day.ids())
  for id, bytes in edited.pieces { server[id] = bytes }
  edited.manifest
}
```

A `NumberedPart` is `:range(number, from, to)` or `:new_samples(samples)`. The rules, results and failures are those of `splice` and `needed_ids`, except that a number that isn't in the list is refused before any other fault, with `UnknownVersion { index }`.

Each call reads each version once, and finds a range by a binary search. So its time follows the parts *plus* the entries, plus the frames that it unpacks and packs and the entries that it returns. That holds in any order, and however often the ranges change versions. The day's 28,800 cuts take under 0.1 s to ask about, and 3 s to make.

## Sending only what changed in a manifest
The server has the manifest from before the cough was cut, so it only needs the *difference*. For the edit above that's 133 bytes, where the whole manifest is 2,265. After one cut in the benchmark's hour, it's 169 bytes in place of 864,373.

```stet
import audio/stablesound { Manifest }

// `edited` is what cut_cough returned for `version`. Upload its new pieces, and then these bytes.
fn to_send(version: Manifest, edited: Manifest) -> List<u8> {
  stablesound.difference(version, edited)
}

// On the server, which already has `version`.
fn receive(version: Manifest, sent: [u8]) -> Manifest {
  stablesound.apply_difference(version, sent, max_entries: 1_000_000)
}
```

Any two manifests have a difference, and neither call needs pieces or settings. Each takes under 10 ms for the hour. For a million entries, making one takes up to 2 s, and applying it 0.1 s.

**Its size.** A *run* is a stretch of entries whose pieces come one after another in the earlier version too, even if it was moved or repeated. If you supplied the earlier version's ids, a difference is at most 200 bytes, plus 50 for each entry whose piece that version lacks, plus 20 for each of the fewest runs that cover the rest. Where that version repeats a piece, as silence does, this is only an aim, though every test meets it. With other ids supplied, a run also ends wherever the marks change. A difference is never more than 200 bytes larger than the later manifest, saved whole.

**A new piece is paid for each time that it's listed,** at about 41 bytes, though it's only uploaded once. So a few new pieces that recur can make a difference nearly as large as the whole manifest. That happens if you add a long silence or loop that the earlier version lacks. It also happens if you cut the original of a sound that repeats exactly and has no anchors, such as a synthesized pulse or square wave at some pitches, and its later cuts never get back in step. One cut in ten minutes of a pulse wave makes 4 new pieces, of 2 KB in all, but they fill 988 of the 1,004 entries, so the difference is 40 KB. `splice` keeps the later pieces, and its difference for that cut is 175 bytes.

| Failure | When |
|-|-|
| `:damaged` | The bytes aren't a difference, or were changed on the way. They begin with `ff 53 53 44` and a SHA-256, which catches accidents but not forgery. |
| `:wrong_earlier` | The difference was made from a manifest with other pieces or channels. Supplied marks don't count. Send a difference from the one that the server has, or the whole manifest. |
| `:too_many_entries(limit)` | The result would have more than `max_entries` entries. A few bytes can repeat the whole earlier manifest, so set that optional limit if you don't trust the sender. |

## A recording that stops mid-frame
A `CutOff` says how many `extra_samples` were left over. Its `whole_frames` is what `finish` would have returned without them: the manifest, and the pieces that you haven't taken.

```stet
encoded = encoder.finish() catch CutOff { extra_samples, whole_frames } {
  Log.line("left out the last {extra_samples} samples")
  whole_frames
}
```

## Which manifests are checked
- **Checked:** those that `to_bytes` saves, which begin with the bytes `ff 53 53 4d` and a SHA-256. `from_bytes` returns none if bytes were changed, lost, added or moved. That catches accidents, but not someone who forges a whole manifest. Releases from before the check can't read these.
- **Not checked:** those that an earlier release saved, which begin with `82`. They still read, but if one is damaged, it may play the wrong sound or mark a needed piece as supplied. Read one and save it again to give it the check, which can't find damage that was already there.
- **Not checked either:** a `Manifest` that you save by `bytes.encode`, or as a field of your own type. Save the result of `to_bytes` instead.

## How it works
A cut is made at each *anchor*, which is a frame whose rolling fingerprint beats all the others within `min_frames` of it (coder/boundaries.stet). If there's none within `max_frames`, the best fingerprint in reach is used. Each piece is then rounded to its own step, and each of its channels is packed with its own linear predictor and a Rice code. The first and last frames are stored exactly. coder/piece.stet describes the format.

bench/main.stet times an hour of made-up 48 kHz 16-bit stereo, with a `max_error` of 8. On four Xeon cores it encodes in 1.4 s and decodes in 1.1 s, and 691 MB packs to 142 MB. After a quarter of a second is cut out, 15 KB of pieces have to be sent, with a difference of 169 bytes or a whole manifest of 864 KB.

## What's proved
These hold for every recording and all settings. promises.stet states most of them, of `encode`, `decode` and `splice` themselves, while numbered.stet and differences.stet have those on numbered parts and on a difference.

- **The round trip.** `decode` accepts what `encode` wrote, and returns exactly as many samples. Each is within `max_error`, each piece's first and last frames are exact, and no sample is beyond its piece's extremes. The same is true of one piece from `decode_piece`.
- **Damage.** Whatever has happened to the pieces, decoding with the manifest that `encode` wrote either fails or keeps all the round trip's promises. A piece that's called missing really is.
- **Before an edit to the original,** every piece that starts at least `max_frames + 2 * min_frames` frames earlier stays the same.
- **After an edit to the original,** every piece stays the same from the first anchor that's at least `min_frames` past it. How soon such an anchor comes depends on the sound, and is only tested. It may never come in a sound that recurs within `min_frames`, such as silence, a steady tone or a sampled drum roll.
- **Identical pieces** have the same id wherever they occur, and `encode` stores each piece under the SHA-256 of its own bytes.
- **Lengths.** Each piece is within the minimum and maximum, unless the whole recording is shorter than the minimum.
- **The manifest.** An entry is marked as supplied exactly when its id was, and `new_ids` has exactly the version's other pieces. A saved manifest reads back the same.
- **A damaged manifest** that `to_bytes` saved is refused if the damage is all after its first 36 bytes, or only changes bytes of its checksum. Other damage is only tested.
- **An `Encoder`** gives the manifest that `encode` would, however the samples arrive. Every piece that it lists is handed over by `take_pieces` or `finish`, under its own hash. Both ways of encoding fail only for an incomplete frame. `finish` then gives the count of extra samples, and all of that still holds of the whole frames in its `CutOff`.
- **A splice that succeeds** decodes to exactly what its parts decode to, in order, however many splices they've been through. That assumes that this package packed their versions. New samples are first rounded, as `encode` would round them. The result has as many frames as its parts, its lengths and marks keep the rules above, and each of its pieces either comes back under its own hash or is in one of the parts' versions.
- **A splice never packs damage.** It only succeeds if each piece that `needed_ids` names is there, with the right hash. One that it calls missing is needed and missing. It doesn't check the pieces that it keeps.
- **Bad parts.** `splice` and `needed_ids` fail with `BadPart` exactly when there's a bad part, and give the first one's index.
- **Numbered parts.** `splice_numbered` and `needed_ids_numbered` give exactly the result or the failure that `splice` and `needed_ids` give for the same ranges, so the last three points hold of them too. They fail with `UnknownVersion` exactly when a number isn't in the list, and give the first such part's index.
- **A difference** and its earlier manifest give exactly the later one, marks included, for any two manifests, if you set no `max_entries`. With any other earlier manifest, or any limit, it's either refused or still gives the later one.
- **A damaged difference** is refused if the damage is all after its first 36 bytes, or only changes some of those 36. Other damage is only tested.
- **Nothing panics,** for any samples, pieces, parts, manifest or difference. Encoding, decoding, splicing, reading a manifest, and making or applying a difference always end, though nothing is proved of how soon.
- **Limits.** `decode` returns no more than `max_samples`, and `apply_difference` no more than `max_entries`. A piece is only unpacked if it has at most 256 samples for each of its bytes, and at most 5 bytes for each sample plus 400 for each channel.

Where the proofs stop:
- The points on edits to the original and on identical pieces compare recordings that were encoded with the same settings. They don't cover `splice`. It's only tested that a splice keeps the distant pieces, and the same samples can have another id in a join.
- The points on the round trip, damage, splices and another earlier manifest assume that you never meet two different strings of bytes with the same SHA-256.
- A manifest that's forged, or unchecked and damaged, can't cause a panic, but if it still lists real pieces, they're played, and if it wrongly marks one as supplied, `new_ids` leaves that out. A forged difference can give any manifest.
- Running out of memory isn't covered, so set `max_samples` for a manifest that you don't trust, and `max_entries` for a difference.
- A caller's own mistakes are checked at run time, and panic: an `index` that's past the manifest's end, or a setting or a sample that's out of its range.
- The proofs rely on the claims of Stet's own libraries, such as SHA-256 and the saved form of a manifest.

## What's only tested
- The cuts and the packed bytes stay the same from release to release. Tests pin the default settings, and the results for loud, quiet, repeating and many-channel sounds, with test/large.stet doing so for optimized code. The proofs would allow another fingerprint, predictor or step, or another choice among equal fingerprints.
- An edit usually changes only one to three pieces. Noise has an anchor about every two minimums. With the default lengths, silence and tones give the same pieces again, and a roll's cuts get back in step. A roll or a smooth ramp can take dozens of pieces to do so. All the test sounds are made up, and none is a real recording.
- Which pieces a splice keeps, and so which it needs and returns. The division into joins is compared with a plain model of the rules. It's also only tested that a splice succeeds with just the needed pieces, that a join is cut as `encode` would, that `max_samples` limits it, and that a `BadPart` has the right `fault`.
- How long an edit takes. test/edit_times.stet times numbered parts on a day of sound, and checks how that time grows for ranges in six orders, from five kinds of versions. slow/day_of_cuts.stet makes the day's 28,800 cuts, and has to be built and run by hand.
- The pieces are small, and `min_levels` keeps a piece's detail if all its channels are quiet.
- A checked manifest is refused after damage anywhere, including its first bytes, and doesn't pass for an unchecked one. Unchecked manifests still read.
- All the limits on a difference's size, and its speed. Its runs are compared with a plain search for the fewest. It's proved to have at most one run or new entry for each of the later manifest's entries, and tests show that neither is saved in more bytes than an entry of a whole manifest.
- A difference's bytes stay the same from release to release, it never passes for a manifest or a manifest for it, and a refusal gives the right reason. The earlier manifest's marks don't matter, and `max_entries` refuses nothing that's within it.
- A `damaged_piece` failure names the right piece, and comes quickly. test/refusal_times.stet times five kinds of damage, padding among them, in pieces that are listed up to an hour's limit.
