# stablesound
stablesound is a Stet package that compresses sound, for programs that sync long recordings. It's lossy, within an error limit that you choose.

With most coders, cutting out one cough shifts every later block, so the whole recording has to be uploaded again. Here the samples choose where they're cut into *pieces*, so the pieces far from an edit pack to the same bytes as before. A *manifest* lists a version's pieces in order, and marks those that an earlier version already supplied.

## Encode, edit and upload what changed
Start a program, and add the package to it:

```sh
stet new cough tool empty
cd cough
stet add path/to/this/folder audio/stablesound
```

Put this in src/main.stet, and run it with `stet run src/main.stet`:

```stet
import audio/stablesound { Sample, Settings }

fn main() {
  settings = Settings { channels: 1, max_error: 8 }
  recording = List.filled_by(480_000, i => Sample(i * i / 1000 % 20_000))
  first = stablesound.encode(recording, settings)
  Console.print("the original has {first.manifest.entries.size} pieces")

  // Cut out a cough, and say which pieces the server already has.
  edited = recording[..100_000] + recording[103_210..]
  second = stablesound.encode(edited, settings, first.manifest.ids())
  for id in second.manifest.new_ids() {
    Console.print("upload a piece of {second.pieces[id].size} bytes")
  }

  played = stablesound.decode(second.manifest, second.pieces)
  Console.print("played {played.size} of {edited.size} samples")
}
```

It prints:

```text
the original has 55 pieces
upload a piece of 12099 bytes
upload a piece of 4072 bytes
played 476790 of 476790 samples
```

An edit usually changes one to three pieces, however long the recording is. For a longer example with a pretend server, run `stet run demo/main.stet` in this folder.

## Calls and settings
A `Sample` is a whole number of up to 24 bits. Channels are interleaved, and a *frame* is one sample of each. A piece's id is the SHA-256 of its bytes.

| Call | What it does |
|-|-|
| `encode(samples, settings, supplied)` | It returns the `pieces`, by id, and the `manifest`. An entry is marked as supplied if its id is in the optional `supplied`. |
| `Encoder(settings, supplied)` | It does the same for a recording that's too long to hold. Call `push(samples)` and `take_pieces()` as it arrives, and then `finish()`. |
| `decode(manifest, pieces, max_samples)` | It returns the samples, or names a piece that's missing or damaged. |
| `decode_piece(manifest, index, bytes)` | It decodes one piece by itself, to seek or to stream. |
| `manifest.ids()`, `manifest.new_ids()` | They return all of a version's pieces, and those that have to be uploaded. |
| `splice`, `needed_ids` and their `_numbered` forms | They edit packed versions without their originals. See [docs/editing.md](docs/editing.md). |
| `manifest.to_bytes()`, `Manifest.from_bytes`, `difference`, `apply_difference` | They save a manifest, or just what changed in it, and read it back. See [docs/manifests.md](docs/manifests.md). |

| Setting | Default | Meaning |
|-|-|-|
| `channels` | | There may be from 1 to 65,535. |
| `max_error` | | This is the most that any sample may change. With 0, nothing is lost. |
| `min_levels` | 32 | A quiet piece is rounded more finely, so that it keeps this many steps between its extremes. |
| `min_frames`, `max_frames` | 4096, 32,768 | These bound a piece's length, which averages twice the minimum. The maximum is at least twice the minimum, and at most 2^24. |

## Limits
When you encode:
- The package doesn't read sound files or keep the sample rate.
- Keep the same settings for every version, and edit the original and not a decoded copy. Changing the volume changes every sample, and so every piece.
- Keep `max_frames` at about eight times `min_frames`. With less than six times, one edit can change every later piece of a drum roll, and with less than three, of a steady tone. Even with the defaults, a roll or a smooth ramp can take dozens of pieces to get back in step.
- **A quiet channel beside a loud one can come back silent,** since a piece's channels share one rounding step, and `min_levels` looks at them together. With a `max_error` of 8, a tone that peaks at 8 is exact in mono, but almost all 0 beside a loud channel. Encode such a channel by itself, or set `max_error` well below its peaks, which takes more bytes for the loud channels too.
- If the last frame is incomplete, `encode` fails with `PartialFrame`, and `finish` with a `CutOff`. A `CutOff` counts the `extra_samples`, and its `whole_frames` is what `finish` would have returned without them.
- The pieces that you take from an `Encoder` include supplied ones, and one that recurs may come again, so skip those that you've sent.

When you [splice](docs/editing.md):
- **Use the version's own lengths,** and store them, since a manifest doesn't. With other lengths, one cut can upload more than the whole recording.
- The result has only the pieces that were packed again. They lose nothing more, but take about twice the bytes, and more with a loose `max_error`. The kept pieces aren't checked.
- An edit holds the samples of the pieces that it needs in memory. Its time grows with the ranges times the entries, so use `splice_numbered` for many cuts in a long recording.

When you [save or send a manifest](docs/manifests.md):
- Only `to_bytes` gives a manifest a check against damage, and releases from before the check can't read what it saves. One that they saved still reads, unchecked, as does one that you save by `bytes.encode` or in a type of your own.
- A difference pays for a new piece each time that it's listed, so a new silence or loop can make it nearly as large as the whole manifest.

When you don't trust the sender:
- Set `max_samples` and `max_entries`, which have no limit by default. Refusing a manifest then takes little more than decoding that much silence and reading each different piece once.
- The checks catch accidents, and not forgery. A manifest that's forged, or unchecked and damaged, can play the wrong pieces or hide a needed one from `new_ids`. A forged difference can give any manifest.

## What's proved
These hold for every recording and all settings. `stet prove --thorough` checks them.

- **The round trip.** `decode` accepts what `encode` wrote, and returns exactly as many samples. Each is within `max_error`, each piece's first and last frames are exact, and no sample is beyond its piece's extremes, so nothing clips. The same is true of `decode_piece`.
- **Damaged pieces.** Whatever has happened to the pieces, decoding with the manifest that `encode` wrote either fails or keeps all those promises. A piece that's called missing really is.
- **Distant pieces.** After an edit to the original, every piece stays the same that starts at least `max_frames + 2 * min_frames` frames before it. So does every piece from the first *anchor* that's at least `min_frames` past it. An anchor is a frame whose rolling fingerprint beats all the others within `min_frames`. A sound that recurs within that length, such as silence, a steady tone or a drum roll, may have none.
- **Pieces.** Identical pieces have the same id wherever they occur, and `encode` stores each under its own hash. Each is within the minimum and maximum lengths, unless the whole recording is shorter than the minimum.
- **Marks.** An entry is marked as supplied exactly when its id was, and `new_ids` has exactly the version's other pieces.
- **An `Encoder`** gives the manifest that `encode` would, however the samples arrive, and hands over every piece that it lists, under its own hash. Both fail only for an incomplete frame. A `CutOff` then has the right count of extra samples, and all of this holds of its whole frames.
- **A splice that succeeds** decodes to exactly what its parts decode to, in order, however many splices they've been through, if this package packed them. New samples are first rounded, as `encode` would round them. The result has its parts' number of frames, and keeps the rules on lengths and marks. Each of its pieces either comes back under its own hash or is in one of the parts' versions.
- **A splice never packs damage.** It only succeeds if each piece that `needed_ids` names is there, with the right hash, and one that it calls missing is needed and missing. Both calls fail with `BadPart` exactly when there's a bad part, and give the first one's index and fault.
- **Numbered parts** give exactly the result or the failure that the same ranges give as plain parts. They fail with `UnknownVersion` exactly when a number isn't in the list, and give the first such part's index.
- **A saved manifest** reads back the same. It's refused if it has damage that's all after its first 36 bytes, or that only changes bytes of its checksum.
- **A difference** and its earlier manifest give exactly the later one, for any two, if you set no `max_entries`. With another earlier manifest or a limit, it's either refused or still gives the later one. It's refused if it has damage that's all after its first 36 bytes, or that only changes some of those 36.
- **Sizes.** `decode` returns no more than `max_samples`, and `apply_difference` no more than `max_entries`. A piece is only unpacked if it has at most 256 samples for each of its bytes, and at most 5 bytes for each sample plus 400 for each channel.
- **Nothing panics,** for any samples, pieces, parts, manifest or difference. Encoding, decoding, splicing, reading a manifest, and making or applying a difference always end.

The proofs stop here:
- Those of distant and identical pieces compare recordings that were encoded with the same settings. They don't cover `splice`, where the same samples can get another id.
- They assume that you never meet two strings of bytes with the same SHA-256, and they rely on the claims of Stet's own libraries.
- They don't cover running out of memory. A caller's own mistakes still panic: an `index` past the manifest's end, or a setting or a sample that's out of its range.

## What's only tested
`stet test --thorough --scripts` runs the tests. All their sounds are made up, and none is a real recording.

- Tests pin the default settings, the cuts, the packed bytes and a difference's bytes, so that they stay the same from release to release.
- They show that an edit usually changes one to three pieces, and that noise has an anchor about every two minimums. With the default lengths, silence and tones give the same pieces again, and a roll's cuts get back in step.
- They show that pieces are small, and that `min_levels` keeps a piece's detail if all its channels are quiet.
- They check which pieces a splice keeps, needs and returns, against a plain model of the rules. They also show that it keeps the distant pieces, succeeds with just the needed ones, cuts the rest as `encode` would, and obeys `max_samples`.
- They show that damage anywhere in a saved manifest or a difference is refused, that neither passes for the other or for an unchecked manifest, and that unchecked manifests still read.
- They check every limit on a difference's size, and that a refusal gives the right reason or names the right damaged piece. They also show that the earlier manifest's marks don't matter, and that `max_entries` refuses nothing that's within it.
- Nothing is proved of speed. The scripts in test/ time edits, differences and refusals. slow/day_of_cuts.stet makes 28,800 cuts in a day of sound, and has to be built and run by hand.

## How it works
A cut is made at each anchor, or at the best fingerprint in reach if there's none within `max_frames` (coder/boundaries.stet). Each piece is then rounded to its own step, and each of its channels is packed with its own linear predictor and a Rice code (coder/piece.stet). The top of stablesound.stet says where the rest is.

bench/main.stet times an hour of made-up 48 kHz 16-bit stereo, with a `max_error` of 8. On four Xeon cores it encodes in 1.4 s and decodes in 1.1 s, and 691 MB packs to 142 MB. After a quarter of a second is cut out, 15 KB of pieces have to be sent, with a difference of 169 bytes or a whole manifest of 864 KB.
