import ./manifest { PieceId }

type Short = Int where 1 <= it <= 3

fn version_of(sizes: [Short], is_supplied: Bool) -> Manifest {
  entries = sizes.map(frames => Entry { id: PieceId.of_bytes([u8(frames)]), frames, is_supplied })
  Manifest { channels: 1, entries }
}

test "every range has the spans that reading its version from the start gives" (
  sizes: List<Short>,
) {
  versions = [version_of(sizes.first_items(8), is_supplied: false)]
  catalog = Catalog(versions)
  expect catalog.frame_count(0) == versions[0].frame_count()
  for to in 0..=catalog.frame_count(0) {
    for from in 0..=to {
      expect catalog.spans_of(0, from, to)
        == joins.spans_of(versions[0].entries, from, to, is_stored: true)
    }
  }
}

test "versions are the same if they list the same pieces in the same order, whatever their marks" {
  versions = [
    version_of([1, 2], is_supplied: false),
    version_of([2, 1], is_supplied: false),
    version_of([1, 2, 1], is_supplied: false),
    version_of([1, 2], is_supplied: true),
  ]
  catalog = Catalog(versions)
  expect [0, 1, 2, 3].map(other => catalog.are_same(0, other)) == [true, false, false, true]
}
