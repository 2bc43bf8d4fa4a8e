# Notes

## Open questions about the spec
None is open.

## Rules that must always hold
1. When I trim or splice a recording, the pieces far from my edit stay the same. One limit is sound with no anchors, such as a steady tone or a drum roll, where an edit can change the pieces up to the next anchor. The other is a splice with other lengths than its version's: the edit's lengths win, so a piece outside them is packed again, however far it is from a cut.
2. The same piece always packs to the same bytes, wherever it is in a recording.
3. No sample comes back further off than my error limit, and the first and last of each piece come back exact.
4. A version, whether it was encoded or edited, gives back exactly as many samples as I put in. No piece of it is shorter than my minimum or longer than my maximum, unless the whole is shorter than the minimum. Its manifest calls a piece supplied exactly when an earlier version had it, so I never skip an upload that's needed.
5. A missing or damaged piece is reported. It's never played as sound or packed into a new piece, and never crashes my program. Listing a damaged piece again never makes me pay for its bytes again.
6. Encoding, editing and saving a whole manifest give the same cuts, bytes and ids from release to release, and whatever I've already stored still plays.
7. A manifest that I save reads back exactly as I saved it, or is refused if it was damaged by accident. A damaged one never passes for an unchecked one, and equal manifests save to equal bytes. The check takes at most 64 bytes.
8. An `Encoder` never loses a whole frame that I pushed, wherever my input stops. Nothing is padded, or dropped in silence.
9. Every frame that I take from a version decodes to exactly what it did there, in my order, however many edits it goes through.
10. An edit's time follows its parts, its versions' entries and the frames that it packs, added together and not multiplied. That's with numbered parts, since a range that has its own manifest has to read it.
11. The earlier manifest and a difference give me exactly the new manifest, for any two, and the same two always give the same bytes. Bytes that aren't a difference are refused, and never crash my program.
12. A difference is never more than 200 bytes larger than the new manifest, saved whole. If I supplied the earlier version's ids, it's also at most 200 bytes, plus 50 for each entry whose piece that version lacks, plus 20 for each of the fewest runs that cover the rest. Where the earlier version repeats a piece, that second size is an aim and not a limit.

## Other rules
Encoding:
- An empty recording has no pieces, and decodes to no samples.
- A piece that recurs has an entry each time, but is stored once, and is in `new_ids` once. Recurring doesn't mark it as supplied.
- A sound that repeats exactly, with a period under the minimum length, has no anchors. An edit inside it may move all its later cuts, but they give the same pieces again if the maximum is at least three times the minimum.
- A drum roll or click track whose identical hits are less than the minimum apart may have no anchors either. It's cut at its most uneven hits, so with the default lengths its cuts are usually back in step a few pieces after an edit.

Decoding:
- Of several bad pieces, `decode` names the first that's missing or has a wrong header or size, and otherwise the first that's damaged.
- `decode` refuses a manifest of more than 2^48 samples as too long, whatever `max_samples` is, since no list could hold them.
- A manifest's `frame_count` and `sample_count` stop at the largest Int, if it lists more than that.

Editing:
- Two ranges are in the same version when their manifests list the same pieces in the same order, whatever their supplied marks.
- A range that starts before frame 0 is refused, as one that runs past the end is. A range with several faults is refused for the first of these: it's backwards, it's out of bounds, its version has other channels.
- An edit checks all its parts, then its limit, and then the pieces that it needs, in the order that it uses them. Toward the limit, a needed piece counts whole, however few frames are taken from it.
- A stored piece with a frame in a join is needed even if the edit's new samples pack to the same piece.
- An edit returns the pieces that it packed even if their ids were supplied.

Differences:
- A difference is refused with any other earlier manifest than its own, even if it takes nothing from that manifest.
- A difference with several faults is refused for the first of these: it's damaged, it's from another manifest, a run isn't within that manifest, the result is too long.
- An entry with an earlier piece's id but another length counts as a new piece.
