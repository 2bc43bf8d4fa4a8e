# stablesound
A lossy sound coder whose pieces survive editing. The samples choose where they're cut, so when you trim or splice a recording, the pieces far from the edit pack to the same bytes as before, and don't have to be uploaded again.

Add the package with `stet add path/to/this/folder audio/stablesound`.

```stet
import audio/stablesound { Sample, Settings }

fn main() {
  settings = Settings { channels: 1, max_error: 8 }
  recording = List.filled_by(480_000, i => Sample(i * i / 1000 % 20_000))
  first = stablesound.encode(recording, settings)

  // Cut out a cough, and say which pieces the server already has.
  edited = recording[..100_000] + recording[103_210..]
  second = stablesound.encode(edited, settings, first.manifest.ids())
  for id in second.manifest.new_ids() {
    Console.print("upload {id}, {second.pieces[id].size} bytes")
  }

  played = stablesound.decode(second.manifest, second.pieces)
  Console.print("{played.size} samples in {second.manifest.entries.size} pieces")
}
```

demo/main.stet is a longer example, with a pretend server. Build it with `stet build demo/main.stet -o tmp/demo`, and run `tmp/demo`.

## Calls
A `Sample` is a whole number of up to 24 bits. Channels are interleaved, and a *frame* is one sample of each. The package doesn't read sound files or keep the sample rate.

| Call | What it does |
|-|-|
| `encode(samples, settings, supplied)` | Returns the packed `pieces`, by id, and a `manifest` that lists them in order. An entry's `is_supplied` says whether its id is in `supplied`, which is optional. It fails if the last frame is incomplete. |
| `Encoder(settings, supplied)` | Does the same for a recording that's too long to hold. Call `push(samples)` and `take_pieces()` as it arrives, and then `finish()`. |
| `decode(manifest, pieces, max_samples)` | Returns the samples, or names a piece that's missing or damaged. Set the optional limit if you don't trust the manifest. |
| `decode_piece(manifest, index, bytes)` | Decodes one piece by itself, to seek or to stream. |
| `manifest.ids()`, `manifest.new_ids()` | All of a version's pieces, and those that have to be uploaded. An id is the SHA-256 of a piece's bytes. |
| `manifest.to_bytes()`, `Manifest.from_bytes(b)` | Save a manifest and read it back. It takes about 41 bytes for each piece. |

| Setting | Default | Meaning |
|-|-|-|
| `channels` | | From 1 to 65,535. |
| `max_error` | | The most that any sample may change. With 0, nothing is lost. |
| `min_levels` | 32 | A quiet piece is rounded more finely, so that it keeps this many steps between its extremes. |
| `min_frames`, `max_frames` | 4096, 32,768 | A piece's length, which averages twice the minimum. The maximum is at least twice the minimum, and at most 2^24. |

Keep the same settings for every version, and edit the original and not a decoded copy. An edit then usually changes one to three pieces. Changing the volume changes every sample, and so every piece.

## How it works
A cut is made at each *anchor*, which is a frame whose rolling fingerprint beats all the others within `min_frames` of it (coder/boundaries.stet). Each piece is then rounded to its own step, and each of its channels is packed with its own linear predictor and a Rice code. The first and last frames are stored exactly. coder/piece.stet describes the format.

bench/main.stet times an hour of made-up 48 kHz 16-bit stereo, with a `max_error` of 8. On four Xeon cores it encodes in 1.4 s and decodes in 1.1 s, and 691 MB packs to 142 MB. After a quarter of a second is cut out, 15 KB of pieces and a manifest of 864 KB have to be sent.

## What's proved
- Rounding a sample to the step that's chosen for its piece moves it by at most `max_error`.
- The lengths that the cutter returns are within the minimum and maximum, unless it was given less than the minimum, and they add up to the whole recording.
- Given the fingerprints from a piece's start, the length that's chosen never runs past an anchor, or ends too near one for that to start a piece too. Computing the fingerprints, and passing the right ones, is only tested.
- `encode` fails only for an incomplete frame. Its manifest adds up to exactly the samples that it was given, every entry has a piece under its id, and an entry is marked as supplied exactly when its id was.
- `new_ids` has exactly the pieces that aren't marked as supplied, and a saved manifest reads back the same.
- When `decode` succeeds, it returns exactly as many samples as the manifest adds up to, and no more than `max_samples`.
- No bytes can make the reader of a piece panic, and no piece that it opens stands for more than 256 samples for each byte. That it accepts what the packer wrote is only tested.

## What's only tested
- Packing gives back the rounded samples, with exact ends. So the error limit from `encode` to `decode` is tested, against a plain version, and only its rounding is proved.
- Distant pieces survive trims and splices, of noise, tones, silence and sparse clicks. All the test sounds are made up, and none is a real recording.
- A piece packs to the same bytes wherever it occurs. The packer is given only the piece's samples and the settings, and one test pins its bytes.
- An `Encoder` gives the same result as `encode`.
- Missing and damaged pieces are refused. Each piece is checked against its id on every decode.

Outside the reader of a piece, some indexes and sums are checked at run time.
