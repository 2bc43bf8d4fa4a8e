// Reads each of an edit's versions once, so that no range has to read its whole version again.

import ./joins { Span }
import ./manifest { Entry, Manifest, PieceKey, is_same_version, key_of }

pub type Catalog { pub readonly versions: [Manifest], starts: List<List<Int>>, kinds: List<Int> }
  claim @starts.size == @kinds.size == @versions.size
  claim every number, version in @versions { are_starts(@starts[number], version.entries) }
  claim are_kinds(@kinds, @versions)

pub fn Catalog.new(versions: [Manifest]) -> Catalog {
  claim result.versions == versions

  starts = versions.map(version => starts_of(version.entries))
  Catalog { versions, starts, kinds: kinds_of(versions) }
}

// The frame at which each entry starts, and then where the last one ends. They stop at the largest
// Int, as Manifest.frame_count does.
spec fn are_starts(starts: [Int], entries: [Entry]) -> Bool {
  starts.size == entries.size + 1 and every index, start in starts {
    start == min(entries[..index].sum(entry => Int(entry.frames)), Int.max_value())
  }
}

fn starts_of(entries: [Entry]) -> List<Int> {
  claim are_starts(result, entries)

  var starts: List<Int> = [0], end = 0
  for index, entry in entries {
    invariant are_starts(starts, entries[..index]) and end == starts[index]

    end = end.saturating_add(entry.frames)
    starts.push(end)
  }

  starts
}

// A number for each version, which two of them share just if they're the same version.
spec fn are_kinds(kinds: [Int], versions: [Manifest]) -> Bool {
  kinds.size == versions.size and every one in 0..versions.size {
    every other in 0..versions.size {
      (kinds[one] == kinds[other]) == is_same_version(versions[one], versions[other])
    }
  }
}

fn kinds_of(versions: [Manifest]) -> List<Int> {
  claim are_kinds(result, versions)

  var firsts = Map<List<PieceKey>, Int>(), kinds = List<Int>()
  for number, version in versions {
    invariant kinds.size == number
    invariant every done in 0..number { firsts.get(keys_in(versions[done])) == kinds[done] }
    invariant every keys, first in firsts {
      0 <= first < number and keys == keys_in(versions[first])
    }

    kinds.push(firsts.get_or_insert(keys_in(version), number))
  }

  prove every one in 0..versions.size {
    every other in 0..versions.size {
      (kinds[one] == kinds[other]) == is_same_version(versions[one], versions[other])
    }
  } by {
    same_versions_have_the_same_keys(versions[one], versions[other])
  }

  kinds
}

fn keys_in(version: Manifest) -> List<PieceKey> {
  claim result.size == version.entries.size
  claim every index, entry in version.entries { result[index] == key_of(entry) }

  version.entries.map(key_of)
}

proof fn same_versions_have_the_same_keys(one: Manifest, other: Manifest) {
  claim is_same_version(one, other) == (keys_in(one) == keys_in(other))
}

pub fn Catalog.frame_count(self, number: Size) -> Int {
  require number < @versions.size
  claim result == @versions[number].frame_count()

  @starts[number][@versions[number].entries.size]
}

pub fn Catalog.are_same(self, one: Size, other: Size) -> Bool {
  require one < @versions.size, other < @versions.size
  claim result == is_same_version(@versions[one], @versions[other])

  @kinds[one] == @kinds[other]
}

// Returns a span for each piece that has some of a version's frames in from..to.
pub fn Catalog.spans_of(self, number: Size, from: Int, to: Int) -> List<Span> {
  require number < @versions.size, 0 <= from <= to
  proved require to <= @versions[number].exact_frames()
  claim result == joins.spans_after(@versions[number].entries, from, to - from, true)

  starts = @starts[number]
  first = starts[1..].partition_point(end => end < from)
  skipped = starts[first]
  proof joins.whole_entries_are_skipped(@versions[number].entries, first, from, to - from, true)
  joins.spans_of(@versions[number].entries[first..], from - skipped, to - skipped, is_stored: true)
}
