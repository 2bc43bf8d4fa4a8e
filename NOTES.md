# Notes

## Open questions about the spec
None is open.

The owner has settled these:
- A sample is a whole number of up to 24 bits, in interleaved channels. A *frame* is one sample of each channel, and pieces are cut between frames.
- The error limit is the most that any one sample may move.
- What's given to `encode` after an edit is the edited original. A decoded copy is a different recording. Without the original, `splice` edits the packed version.
- A maximum as low as twice the minimum stays allowed, since noisy sound keeps its distant pieces even then. README.md warns of the sounds that don't.
- The cuts in rolls are accepted as they are. From here on, cuts and packed bytes don't change (rule 8).
- A saved manifest has a checksum of at most 64 bytes, against accidents and not forgery (rule 9). Those that were saved without one still read, unchecked.
- `Encoder.finish` fails on an incomplete frame, says how many samples were left over, and hands over all the whole frames with that failure (rule 10). `encode` just refuses one, since its caller has the samples.
- Two ranges are in the same version when their manifests list the same pieces in the same order, whatever their supplied marks.
- An edit's limit applies both to the pieces that it unpacks, each counted whole and once, and to its joins.
- A difference is refused with any other earlier manifest than the one that it was made from, even if it takes nothing from that manifest. Supplied marks don't count.
- The limit on a difference's result, `max_entries`, is optional, with none by default.

## Rules that must always hold
1. When I trim or splice a recording, the pieces far from my edit stay the same. One limit is sound with no anchors, such as a steady tone or a drum roll, where an edit can change the pieces up to the next anchor. The other is a splice with other lengths than its version's: the edit's lengths win, so a piece outside them is packed again, however far it is from a cut.
2. The same piece always packs to the same bytes, wherever it is in a recording.
3. No sample comes back further off than my error limit, and the first and last of each piece come back exact.
4. I get back exactly as many samples as I put in.
5. No piece is shorter than my minimum or longer than my maximum, unless the whole recording is shorter than the minimum.
6. The manifest calls a piece supplied exactly when an earlier version had it, so I never skip an upload that's needed.
7. A missing or damaged piece is reported. It's never played as sound, and never crashes my program.
8. Every piece keeps its cuts, bytes and id from release to release, and whatever I've already stored still plays.
9. A manifest that I save reads back exactly as I saved it, or is refused if it was damaged by accident. A damaged one never passes for an unchecked one, and equal manifests save to equal bytes.
10. An `Encoder` never loses a whole frame that I pushed, wherever my input stops. Nothing is padded, or dropped in silence.
11. Every frame that I take from a version decodes to exactly what it did there, in my order, however many edits it goes through.
12. An edited version keeps the rules of an encoded one on length, sample count and supplied marks (4, 5 and 6).
13. Damage in a stored piece is never packed into a new one.
14. The earlier manifest and a difference give me exactly the new manifest, for any two, and the same two always give the same bytes. Bytes that aren't a difference are refused, and never crash my program.
15. A difference is never more than 200 bytes larger than the new manifest, saved whole.
16. If I supplied the earlier version's ids, a difference is at most 200 bytes, plus 50 for each entry whose piece that version lacks, plus 20 for each of the fewest runs that cover the rest. Where the earlier version repeats a piece, that's an aim and not a limit.
17. Encoding, editing and saving a whole manifest give the same bytes from release to release.
18. An edit's time follows its parts, its versions' entries and the frames that it packs, added together and not multiplied. That's with numbered parts, since a range that has its own manifest has to read it.
19. Listing a damaged piece again never makes me pay for its bytes again.

## Other rules
- An empty recording has no pieces, and decodes to no samples.
- A decoded sample is never beyond the lowest and highest of its piece, so a 16-bit recording still fits in 16 bits, and nothing clips.
- A piece that recurs has an entry each time, but is stored once, and is in `new_ids` once. Recurring doesn't mark it as supplied.
- A sound that repeats exactly, with a period under the minimum length, has no anchors. An edit inside it may move all its later cuts, but they give the same pieces again if the maximum is at least three times the minimum.
- A drum roll or click track whose identical hits are less than the minimum apart may have no anchors either. It's cut at its most uneven hits, so with the default lengths its cuts are usually back in step a few pieces after an edit.
- A piece is damaged if it has more than 5 bytes for each sample and 400 for each channel, since no packed piece is that long.
- Of several bad pieces, `decode` names the first that's missing or has a wrong header or size, and otherwise the first that's damaged.
- `decode` refuses a manifest of more than 2^48 samples as too long, whatever `max_samples` is, since no list could hold them.
- A manifest's `frame_count` and `sample_count` stop at the largest Int, if it lists more than that.
- A range that starts before frame 0 is refused, as one that runs past the end is.
- Every part of an edit is checked before any piece is looked at. A range with several faults is refused for the first of these: it's backwards, it's out of bounds, its version has other channels.
- An edit doesn't look at the pieces that it keeps, so one that's missing or damaged is only reported when the result is decoded.
- A stored piece with a frame in a join is needed even if the edit's new samples pack to the same piece.
- An edit returns the pieces that it packed even if their ids were supplied.
- A difference that was damaged by accident is refused, as a saved manifest is. Neither passes for the other.
- A difference with several faults is refused for the first of these: it's damaged, it's from another manifest, a run isn't within that manifest, the result is too long.
- An entry with an earlier piece's id but another length counts as a new piece in a difference.
