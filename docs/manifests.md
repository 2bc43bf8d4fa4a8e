# Saving and sending manifests
`manifest.to_bytes()` saves a manifest, in about 41 bytes for each piece and 36 for its check. `Manifest.from_bytes(saved)` reads it back, or returns none if it was damaged. The times on this page are from four cores, and "the benchmark's hour" is the stereo music of bench/main.stet.

## Which manifests are checked
- **Checked:** those that `to_bytes` saves, which begin with the bytes `ff 53 53 4d` and a SHA-256. `from_bytes` returns none if bytes were changed, lost, added or moved. That catches accidents, but not someone who forges a whole manifest. Releases from before the check can't read these.
- **Not checked:** those that an earlier release saved, which begin with `82`. They still read, but if one is damaged, it may play the wrong sound or mark a needed piece as supplied. Read one and save it again to give it the check, which can't find damage that was already there.
- **Not checked either:** a `Manifest` that you save by `bytes.encode`, or as a field of your own type. Save the result of `to_bytes` instead.

## Sending only what changed in a manifest
A server that has the manifest from before an edit only needs the *difference*. For the cough that's cut in [editing.md](editing.md), that's 133 bytes, where the whole manifest is 2,265. After one cut in the benchmark's hour, it's 169 bytes in place of 864,373.

```stet
import audio/stablesound { Manifest }

// `edited` is what cut_cough returned for `version`. Upload its new pieces, and then these bytes.
fn to_send(version: Manifest, edited: Manifest) -> List<u8> {
  stablesound.difference(version, edited)
}

// On the server, which already has `version`.
fn receive(version: Manifest, sent: [u8]) -> Manifest {
  stablesound.apply_difference(version, sent, max_entries: 1_000_000)
}
```

Any two manifests have a difference, and neither call needs pieces or settings. Each takes under 10 ms for the hour. For a million entries, making one takes up to 2 s, and applying it 0.1 s.

## A difference's size
A *run* is a stretch of entries whose pieces come one after another in the earlier version too, even if it was moved or repeated. If you supplied the earlier version's ids, a difference is at most 200 bytes, plus 50 for each entry whose piece that version lacks, plus 20 for each of the fewest runs that cover the rest. Where that version repeats a piece, as silence does, this is only an aim, though every test meets it. With other ids supplied, a run also ends wherever the marks change. A difference is never more than 200 bytes larger than the later manifest, saved whole.

**A new piece is paid for each time that it's listed,** at about 41 bytes, though it's only uploaded once. So a few new pieces that recur can make a difference nearly as large as the whole manifest. That happens if you add a long silence or loop that the earlier version lacks. It also happens if you cut the original of a sound that repeats exactly and has no anchors, such as a synthesized pulse or square wave at some pitches, and its later cuts never get back in step. One cut in ten minutes of a pulse wave makes 4 new pieces, of 2 KB in all, but they fill 988 of the 1,004 entries, so the difference is 40 KB. `splice` keeps the later pieces, and its difference for that cut is 175 bytes.

## Why a difference is refused
| Failure | When |
|-|-|
| `:damaged` | The bytes aren't a difference, or were changed on the way. They begin with `ff 53 53 44` and a SHA-256, which catches accidents but not forgery. |
| `:wrong_earlier` | The difference was made from a manifest with other pieces or channels. Supplied marks don't count. Send a difference from the one that the server has, or the whole manifest. |
| `:too_many_entries(limit)` | The result would have more than `max_entries` entries. A few bytes can repeat the whole earlier manifest, so set that optional limit if you don't trust the sender. |
