# Reviews

## 2027-01-08, of 28d7867
I found one bug, which is about speed. I saw no wrong answer, lost data or panic.

### Bug: many cuts in a very long recording take minutes
- **Input.** Encode the benchmark's hour, `music.plucked(3600)`, in stereo with a `max_error` of 8. Splice it end to end into one version of 24 or 48 hours. Then drop half a second in every three, as removing pauses would: part i is `:range(version, i * 144_000, i * 144_000 + 120_000)`. Call `needed_ids` and then `splice`, as README.md does.
- **The right answer.** It takes seconds. The spec is for long recordings, and the same cuts take seconds if the version is edited an hour at a time. At 6 hours, I checked that both ways play the same sound.
- **What it did.** Twice the recording takes about four times as long, or more. `needed_ids` takes nearly half of that, though it reads no piece. These times are from `stet build`, on four cores.

| Hours | Parts | `needed_ids` | `splice` | Both, an hour at a time |
|-|-|-|-|-|
| 1 | 1,200 | 0.03 s | 0.6 s | 0.5 s |
| 6 | 7,200 | 2.6 s | 3.7 s | 3.1 s |
| 12 | 14,400 | 10 s | 12 s | 4.9 s |
| 24 | 28,800 | 38 s | 41 s | 12 s |
| 48 | 57,600 | 221 s | 230 s | 24 s |

A splice of 10,000 touching ranges that cover a 24-hour version, and so change nothing, took 26 s.

### Gaps for the owner to decide
README.md or NOTES.md names each of these, and I tried each. "The cough" is README.md's edit.
1. **A forged difference can play the wrong sound.** I made every one-byte change to the body of the cough's difference, and mended its checksum. Of those, 77 played other sound with no error, and one hid the new piece from `new_ids`. A server has to know its sender by other means.
2. **`max_entries` has no limit by default.** A difference of 8,081 bytes turned an hour-sized manifest into 21 million entries. This is an open question in NOTES.md.
3. **A splice succeeds with a damaged piece that it keeps,** even if that piece is in `stored`. So a splice that succeeds doesn't show that the result plays.
4. **A splice's `new_ids` can name pieces that it doesn't return.** With `supplied` left out, the cough has 54 new ids and 1 piece. The upload loop in README.md's first example doesn't suit that result.
5. **One flipped bit in an unchecked manifest** hid the cough's new piece from `new_ids`.
6. **A steady hum with clicks can be slow to get back in step,** as a roll can. I took five minutes of 50 Hz, with a different click every 9,600 frames, and cut out 9,600 frames. At 2 of 300 loudnesses, over ten pieces changed. The worst was 37 of 603.

### What else I tried, and found right
- README.md's first example runs in a new project after `stet add`, and the splice and difference examples compile there. The cough's 133 and 2,265 bytes are right.
- 32,000 random edits of edits, with several versions, new samples, extreme samples, repeats and changing lengths. Each was given only its needed pieces, and sent as a difference. Each played the known answer, and met the ticket's size limits, by a plain search for the fewest runs.
- 24 trims or cuts in each of 26 five-minute sounds, such as tones, hum, sweeps, dither, timecode, and loops of 4,095 to 4,097 frames. None took more than 5 new pieces, or 335 bytes of difference. All were made up.
- All 33,915 one-byte changes to the cough's difference are refused. So are forged differences and manifests that declare huge lists or nest ten million deep, in under 0.1 s.
- Lengths from 1 to 2^24 frames, 65,535 channels, and an `Encoder` that's given one sample at a time.
