# Reviews

## 2027-01-08, of 28d7867
I found one bug, which is about speed. I saw no wrong answer, lost data or panic.

### Bug: many cuts in a very long recording take minutes
- **Input.** Encode the benchmark's hour, `music.plucked(3600)`, in stereo with a `max_error` of 8. Splice it end to end into one version of 24 or 48 hours. Then drop half a second in every three, as removing pauses would: part i is `:range(version, i * 144_000, i * 144_000 + 120_000)`. Call `needed_ids` and then `splice`, as README.md does.
- **The right answer.** It takes seconds. The spec is for long recordings, and the same cuts take seconds if the version is edited an hour at a time. At 6 hours, I checked that both ways play the same sound.
- **What it did.** Twice the recording takes about four times as long, or more. `needed_ids` takes nearly half of that, though it reads no piece. These times are from `stet build`, on four cores.

| Hours | Parts | `needed_ids` | `splice` | Both, an hour at a time |
|-|-|-|-|-|
| 1 | 1,200 | 0.03 s | 0.6 s | 0.5 s |
| 6 | 7,200 | 2.6 s | 3.7 s | 3.1 s |
| 12 | 14,400 | 10 s | 12 s | 4.9 s |
| 24 | 28,800 | 38 s | 41 s | 12 s |
| 48 | 57,600 | 221 s | 230 s | 24 s |

A splice of 10,000 touching ranges that cover a 24-hour version, and so change nothing, took 26 s.

### Gaps for the owner to decide
README.md or NOTES.md names each of these, and I tried each. "The cough" is README.md's edit.
1. **A forged difference can play the wrong sound.** I made every one-byte change to the body of the cough's difference, and mended its checksum. Of those, 77 played other sound with no error, and one hid the new piece from `new_ids`. A server has to know its sender by other means.
2. **`max_entries` has no limit by default.** A difference of 8,081 bytes turned an hour-sized manifest into 21 million entries. This is an open question in NOTES.md.
3. **A splice succeeds with a damaged piece that it keeps,** even if that piece is in `stored`. So a splice that succeeds doesn't show that the result plays.
4. **A splice's `new_ids` can name pieces that it doesn't return.** With `supplied` left out, the cough has 54 new ids and 1 piece. The upload loop in README.md's first example doesn't suit that result.
5. **One flipped bit in an unchecked manifest** hid the cough's new piece from `new_ids`.
6. **A steady hum with clicks can be slow to get back in step,** as a roll can. I took five minutes of 50 Hz, with a different click every 9,600 frames, and cut out 9,600 frames. At 2 of 300 loudnesses, over ten pieces changed. The worst was 37 of 603.

### What else I tried, and found right
- README.md's first example runs in a new project after `stet add`, and the splice and difference examples compile there. The cough's 133 and 2,265 bytes are right.
- 32,000 random edits of edits, with several versions, new samples, extreme samples, repeats and changing lengths. Each was given only its needed pieces, and sent as a difference. Each played the known answer, and met the ticket's size limits, by a plain search for the fewest runs.
- 24 trims or cuts in each of 26 five-minute sounds, such as tones, hum, sweeps, dither, timecode, and loops of 4,095 to 4,097 frames. None took more than 5 new pieces, or 335 bytes of difference. All were made up.
- All 33,915 one-byte changes to the cough's difference are refused. So are forged differences and manifests that declare huge lists or nest ten million deep, in under 0.1 s.
- Lengths from 1 to 2^24 frames, 65,535 channels, and an `Encoder` that's given one sample at a time.

## 2027-01-09, of 67fd98f
I looked where the review above didn't, and found one more bug, which is also about speed and needs a hostile sender. I saw no wrong answer, lost data or panic. The bug above is still open, and shorter recordings can meet it too: 480,000 one-frame ranges of the benchmark's hour, which play ten seconds backwards, took 12 s.

### Bug: a padded piece with many channels keeps `decode` busy for minutes, despite `max_samples`
- **Input.** Encode one frame of zeros in 65,535 channels. Add zero bytes to its piece until it has 26,541,675, which is 405 for each channel, and store it under its new hash. Make a manifest of 65,535 channels that lists it, with 1 frame, `max_samples / 65_535` times. Call `decode` with that `max_samples`.
- **The right answer.** It's `:damaged_piece`, in a second or so. README.md says that "a padded piece is refused quickly", and to set `max_samples` for a manifest that you don't trust. There's only one piece to check, and the first entry already shows that it's damaged.
- **What it did.** It gave that failure, but only after these times, from `stet build` on four cores. In the first row, I measured 79 s of processor time.

| `max_samples` | Saved manifest | Refusing it | Decoding as much stereo silence |
|-|-|-|-|
| 345,600,000, an hour of 48 kHz stereo | 206 KB | 20 s | 0.6 s |
| 2,073,600,000, six hours | 1.2 MB | 140 s | 4.2 s |

Without the padding, the first row decodes in 0.5 s. With 1,000 channels, a piece of 405 KB and a manifest of 13 MB, it's refused in 23 s.

### Gaps for the owner to decide
Each of these is within the rules as README.md and NOTES.md give them, and I tried each.
1. **A splice with other lengths than its version's packs much of it again, with no warning.** README.md says to keep the same settings, but a manifest doesn't record them. Cutting frames 100,000 to 103,210 from the benchmark's hour uploads 8 KB. With both lengths halved it uploads 14 MB, and with both doubled 172 MB, which is more than the whole recording's 142 MB.
2. **`min_levels` doesn't protect a quiet channel beside a loud one,** since they share a step. With a `max_error` of 8, a tone that peaks at 8 comes back exact in mono. Beside a channel of the benchmark's music, 99.7% of its samples come back as 0. README.md doesn't mention this, though NOTES.md has the shared step.
3. **One cut in a pulse or square wave can make a difference as large as the whole manifest.** Take an hour of mono, in which sample i is 9,000 if `i * 7 % 28_666 < 2800`, and otherwise -9,000. Cut out frames 480,000 to 528,000, and encode it again. Only 4 pieces are new, but they recur in 6,011 of the 6,027 entries, so the difference is 246,538 bytes and the whole manifest 247,159. Ten minutes of square wave did the same at 2 of a piano's 88 pitches.
4. **Joins can be five times the size.** I dropped one frame in every 9,600 from a minute of the benchmark's music. The new pieces came to 1.9 times the whole version's bytes with a `max_error` of 8, and 5.2 times with 128.

### What else I tried, and found right
- 400 random sounds and settings gave the same manifests from plain, `--dev` and `--debug` builds, on one core, and under valgrind's processor. I couldn't try another architecture.
- Four sounds packed to the same pieces at 7e5bbb2, 675460a, bca5e34 and now. What the first of those saved still decodes.
- Over 2^31 samples came back within the limit, both as stereo and as one piece of 260 channels. An `Encoder` took 24 hours of stereo in 54 MB of memory.
- Encoding and decoding stayed quick from 1 to 4,096 channels, and with a maximum of 2^24 and a minimum as low as 2. Full-scale noise met each `max_error` that I tried from 0 to 2^48.
- Three cuts in each of 5,200 two-minute sounds, such as counters, staircases, Morse, fades and tones that slip. Only smooth ramps took more than 8 new pieces, and the worst took 66, which is README.md's "dozens". All were made up.
- 64 tasks that encode, splice and decode together get the right answers, and so does a canceled task. One that's stopped partway leaves later calls right.
- Splices of 200,000 packets of new samples, of 20,000 versions, and of one range 100,000 times each take about 4 s or less.
- `from_bytes` refuses a piece, two manifests end to end, and other records that have a `channels` field. A million ids that differ in only a few bytes slow nothing down.
- A program that adds the package, and streams, splices and sends a difference, passes `stet release`.
