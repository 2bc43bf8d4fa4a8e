// Answers what an edit asks about its ranges' versions. A Catalog reads each version once, so that
// no range has to read its whole version again.

import ./joins { Span }
import ./manifest { Entry, Manifest, PieceKey, is_same_version, key_of }

// The version that a range is from. It has a summary if it came from a Catalog. Without one it
// gives the same answers, but reads the manifest for each.
pub type Version { pub readonly manifest: read Manifest, summary: read Summary? }
  claim if @summary is some(summary) { are_starts(summary.starts, @manifest.entries) }

// are_starts and are_kinds say what these are.
type Summary { starts: List<Int>, kind: Int }

pub fn Version.unread(manifest: Manifest) -> Version {
  claim result.manifest == manifest and result.summary is none

  Version { manifest, summary: none }
}

pub inline fn Version.frame_count(self) -> Int {
  claim result == @manifest.frame_count()

  summary = @summary else return @manifest.frame_count()
  summary.starts[@manifest.entries.size]
}

// Kinds are only given out within one Catalog, so those of two Catalogs can't be compared.
pub spec fn Version.is_comparable_to(self, other: Version) -> Bool {
  if @summary is some(mine) and other.summary is some(theirs) {
    (mine.kind == theirs.kind) == is_same_version(@manifest, other.manifest)
  }
}

pub inline fn Version.is_same_as(self, other: Version) -> Bool {
  proved require @is_comparable_to(other)
  claim result == is_same_version(@manifest, other.manifest)

  if @summary is some(mine) and other.summary is some(theirs) { return mine.kind == theirs.kind }

  @manifest.entries.size == other.manifest.entries.size
    and every index, entry in @manifest.entries {
      key_of(entry) == key_of(other.manifest.entries[index])
    }
}

// Returns a span for each piece that has some of the frames in from..to.
pub fn Version.spans_of(self, from: Int, to: Int) -> List<Span> {
  require 0 <= from <= to
  proved require to <= @manifest.exact_frames()
  claim result == joins.spans_after(@manifest.entries, from, to - from, true)
  claim joins.frames_in(result) == to - from
  claim every span in result {
    span.origin.is_stored and @manifest.entries.any(entry => entry.id == span.origin.id)
  }

  summary = @summary else return joins.spans_of(@manifest.entries, from, to, is_stored: true)
  first = summary.starts[1..].partition_point(end => end < from)
  skipped = summary.starts[first]
  proof joins.whole_entries_are_skipped(@manifest.entries, first, from, to - from, true)
  joins.spans_of(@manifest.entries[first..], from - skipped, to - skipped, is_stored: true)
}

// ## Reading each version once

pub type Catalog { pub readonly versions: [Manifest], summaries: List<Summary> }
  claim @summaries.size == @versions.size
  claim every number, version in @versions {
    are_starts(@summaries[number].starts, version.entries)
  }
  claim are_kinds(@summaries.map(summary => summary.kind), @versions)

pub fn Catalog.new(versions: [Manifest]) -> Catalog {
  claim result.versions == versions

  kinds = kinds_of(versions)
  summaries = List.filled_by(versions.size, number => {
    Summary { starts: starts_of(versions[number].entries), kind: kinds[number] }
  })

  Catalog { versions, summaries }
}

pub fn Catalog.version(self, number: Size) -> Version {
  require number < @versions.size
  claim result.manifest == @versions[number] and @has(result)

  Version { manifest: @versions[number], summary: @summaries[number] }
}

pub spec fn Catalog.has(self, version: Version) -> Bool {
  any number in 0..@versions.size {
    version.manifest == @versions[number]
      and version.summary is some(summary)
      and summary.kind == @summaries[number].kind
  }
}

// The frame at which each entry starts, and then where the last one ends. They stop at the largest
// Int, as Manifest.frame_count does.
spec fn are_starts(starts: [Int], entries: [Entry]) -> Bool {
  starts.size == entries.size + 1 and every index, start in starts {
    start == min(entries[..index].sum(entry => Int(entry.frames)), Int.max_value())
  }
}

fn starts_of(entries: [Entry]) -> List<Int> {
  claim are_starts(result, entries)

  var starts: List<Int> = [0], end = 0
  for index, entry in entries {
    invariant are_starts(starts, entries[..index]) and end == starts[index]

    end = end.saturating_add(entry.frames)
    starts.push(end)
  }

  starts
}

// A number for each version, which two of them share just if they're the same version.
spec fn are_kinds(kinds: [Int], versions: [Manifest]) -> Bool {
  kinds.size == versions.size and every one in 0..versions.size {
    every other in 0..versions.size {
      (kinds[one] == kinds[other]) == is_same_version(versions[one], versions[other])
    }
  }
}

fn kinds_of(versions: [Manifest]) -> List<Int> {
  claim are_kinds(result, versions)

  var firsts = Map<List<PieceKey>, Int>(), kinds = List<Int>()
  for number, version in versions {
    invariant kinds.size == number
    invariant every done in 0..number { firsts.get(keys_in(versions[done])) == kinds[done] }
    invariant every keys, first in firsts {
      0 <= first < number and keys == keys_in(versions[first])
    }

    kinds.push(firsts.get_or_insert(keys_in(version), number))
  }

  prove every one in 0..versions.size {
    every other in 0..versions.size {
      (kinds[one] == kinds[other]) == is_same_version(versions[one], versions[other])
    }
  } by {
    same_versions_have_the_same_keys(versions[one], versions[other])
  }

  kinds
}

fn keys_in(version: Manifest) -> List<PieceKey> {
  claim result.size == version.entries.size
  claim every index, entry in version.entries { result[index] == key_of(entry) }

  version.entries.map(key_of)
}

proof fn same_versions_have_the_same_keys(one: Manifest, other: Manifest) {
  claim is_same_version(one, other) == (keys_in(one) == keys_in(other))
}
