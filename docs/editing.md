# Editing without the original
[README.md](../README.md) cuts a cough out of a recording's samples, and encodes them again. `splice` cuts the same cough out of the packed version, with just the two pieces beside it. The times on this page are from four cores, and "the benchmark's hour" is the stereo music of bench/main.stet.

```stet
import audio/stablesound { Manifest, Part, Pieces, Settings }

fn cut_cough(version: Manifest, edit server: Pieces) -> Manifest {
  settings = Settings { channels: 1, max_error: 8 }
  parts: List<Part> = [:range(version, 0, 100_000), :range(version, 103_210, version.frame_count())]

  var downloaded = Pieces()
  for id in stablesound.needed_ids(parts, settings) {
    if server.get(id) is some(bytes) { downloaded[id] = bytes }
  }

  edited = stablesound.splice(parts, settings, downloaded, version.ids())
  for id, bytes in edited.pieces { server[id] = bytes }
  edited.manifest
}
```

## Parts, and how the result is cut
A part is `:range(version, from, to)`, in frames and leaving out `to`, or `:new_samples(samples)`, which count as a whole version, encoded by themselves with your settings. Ranges may overlap, repeat and come in any order. Empty parts are ignored, and a range that starts where the one before it ended, in the same version, counts as one range with it. The result is cut like this:

1. A piece is *kept*, with its id, if it lies wholly within one part, isn't over the maximum, and either reaches the minimum or is the whole result.
2. The other frames form *joins*, between the kept pieces and at the ends.
3. From first to last, a join that's shorter than the minimum takes in the kept piece after it, or the one before if none follows. Joins that then touch become one.
4. A join's frames are decoded, and then cut and packed as `encode` would, with a `max_error` of 0.

You get an ordinary manifest, marked by the optional `supplied` alone. The `pieces` are only those that were packed for this edit, so you need the kept ones too to play it. If you leave a kept piece out of `supplied`, it's in `new_ids` but not in `pieces`.

## Edit with the version's own lengths
A manifest doesn't record its settings, so store them beside it. The edit's lengths win, and a piece outside them is packed again, however far it is from a cut. One cut in the benchmark's hour uploads 8 KB, but with both lengths doubled it uploads 172 MB, which is more than the whole recording. A `min_frames` that's no higher than the version's, with a `max_frames` that's no lower, keeps its pieces. If you've lost those, go by the least and the greatest `frames` in its `entries`.

To see the cost before you download anything, call `needed_ids`, which reads only the manifests. Every piece that it names has frames that will be packed again. A cut usually needs one to three, but the one with doubled lengths needs 13,923 of the hour's 21,082.

## What joins cost
A join is never rounded again, so the error doesn't grow, but its pieces are larger. In README.md's recording, this edit downloads 18,906 bytes and uploads 25,781, which is 1.6 times as much for each frame. Joins in the benchmark's music take 2.2 times the bytes that their frames did. A looser `max_error` makes that ratio greater, and a frame only pays it once, however often it's edited. A join's ends and extremes are those of the decoded sound, and not the original's.

In the benchmark's hour, one cut takes 3 ms, a thousand take 0.3 s, and 100,000, which make all of it a join, take 6 s. An edit holds its needed pieces' samples in memory, and one join's besides.

## Failures
| Failure | When |
|-|-|
| `BadPart { index, fault }` | The first part that's `:backwards` or `:out_of_bounds`, has `:other_channels` than your settings, or ends in a `:partial_frame`, even if it's empty. `needed_ids` fails in the same way. |
| `:missing_piece(id)`, `:damaged_piece(id)` | A needed piece isn't in `stored`, or is damaged. No other piece is looked at. |
| `:too_long(limit)` | The pieces to unpack, each counted once, have more than `max_samples` samples, or the joins do. Set that optional limit if you don't trust a manifest. |

## Many cuts in a long recording
`splice` and `needed_ids` can't tell that two ranges have the same manifest without reading it, so they read a range's whole version for every range. Their time grows with the ranges *times* the entries, at a few seconds for each billion. That's little for a thousand cuts in an hour, but 28,800 cuts in a day take over 20 s in each call.

For such an edit, list the versions once, and have each range give its version's position in that list.

```stet
import audio/stablesound { Manifest, NumberedPart, Pieces, Settings }

// Keeps just these ranges of frames.
fn cut_pauses(day: Manifest, speech: [(Int, Int)], edit server: Pieces) -> Manifest {
  settings = Settings { channels: 2, max_error: 8 }
  versions = [day]
  parts = speech.map(((from, to)) => NumberedPart.range(0, from, to))

  var downloaded = Pieces()
  for id in stablesound.needed_ids_numbered(versions, parts, settings) {
    if server.get(id) is some(bytes) { downloaded[id] = bytes }
  }

  edited = stablesound.splice_numbered(versions, parts, settings, downloaded, day.ids())
  for id, bytes in edited.pieces { server[id] = bytes }
  edited.manifest
}
```

A `NumberedPart` is `:range(number, from, to)` or `:new_samples(samples)`. The rules, results and failures are those of `splice` and `needed_ids`, except that a number that isn't in the list is refused before any other fault, with `UnknownVersion { index }`.

Each call reads each version once, and finds a range by a binary search. So its time follows the parts *plus* the entries, plus the frames that it unpacks and packs and the entries that it returns. That holds in any order, and however often the ranges change versions. The day's 28,800 cuts take under 0.1 s to ask about, and 3 s to make.
