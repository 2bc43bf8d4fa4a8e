import ./manifest { PieceId }

type Short = Int where 1 <= it <= 3

fn version_of(sizes: [Short], is_supplied: Bool) -> Manifest {
  entries = sizes.map(frames => Entry { id: PieceId.of_bytes([u8(frames)]), frames, is_supplied })
  Manifest { channels: 1, entries }
}

test "every range has the spans that reading its version from the start gives" (
  sizes: List<Short>,
) {
  versions = [version_of(sizes.first_items(8), is_supplied: false)]
  catalog = Catalog(versions)
  version = if each(true, false) { catalog.version(0) } else { Version.unread(versions[0]) }
  expect version.frame_count() == versions[0].frame_count()
  for to in 0..=version.frame_count() {
    for from in 0..=to {
      expect version.spans_of(from, to)
        == joins.spans_of(versions[0].entries, from, to, is_stored: true)
    }
  }
}

test "versions are the same if they list the same pieces in the same order, whatever their marks" {
  versions = [
    version_of([1, 2], is_supplied: false),
    version_of([2, 1], is_supplied: false),
    version_of([1, 2, 1], is_supplied: false),
    version_of([1, 2], is_supplied: true),
  ]
  catalog = Catalog(versions)
  cataloged = List.filled_by(4, number => catalog.version(number))
  unread = versions.map(version => Version.unread(version))
  for known in [cataloged, unread] {
    expect known.map(other => known[0].is_same_as(other)) == [true, false, false, true]
  }
}
