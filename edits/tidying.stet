// Checks an edit's parts, and leaves as few of them as will do.

part of stablesound

// An edit's parts, in whichever form the caller gave them.
type GivenParts = by_manifest([Part]) | by_number([NumberedPart], Catalog)

// One part of either form. The rest of an edit only sees these, so each rule is written once.
type AnyPart = range(Version, Int, Int) | new_samples([Sample])

fn GivenParts.size(self) -> Size {
  match self {
    :by_manifest(parts) => parts.size
    :by_number(parts, _) => parts.size
  }
}

// This and `fault` are inline, since an edit may have millions of parts.
inline fn GivenParts.part(self, index: Size) -> AnyPart {
  proved require @has_its_versions() and index < @size()
  claim result.as_part() == @as_parts()[index]

  match self {
    :by_manifest(parts) => match parts[index] {
      :range(version, from, to) => :range(Version.unread(version), from, to)
      :new_samples(samples) => :new_samples(samples)
    }
    :by_number(parts, catalog) => match parts[index] {
      :range(number, from, to) => :range(catalog.version(number), from, to)
      :new_samples(samples) => :new_samples(samples)
    }
  }
}

inline fn AnyPart.fault(self, channels: ChannelCount) -> PartFault? {
  claim (result is none) == @as_part().is_allowed(channels)
  claim if result is some(fault) { @as_part().has_fault(fault, channels) }

  match self {
    :range(version, from, to) => {
      if from > to { return :backwards }

      frames = version.frame_count()
      if from < 0 or to > frames { return :out_of_bounds(frames) }
      if version.manifest.channels != channels { return :other_channels(version.manifest.channels) }
    }
    :new_samples(samples) => {
      extra_samples = samples.size % channels
      if extra_samples > 0 { return :partial_frame(PartialFrame { extra_samples }) }
    }
  }

  none
}

fn AnyPart.is_empty(self) -> Bool {
  match self {
    :range(_, from, to) => from == to
    :new_samples(samples) => samples.is_empty()
  }
}

// Refuses a bad part, leaves out the empty ones, and merges each range with one that it continues.
fn tidied(parts: GivenParts, channels: ChannelCount) -> List<AnyPart> {
  proved require parts.has_its_versions()

  spec given = parts.as_parts()
  claim succeeds == are_allowed(given, channels)
  claim if fails BadPart { index, fault } { is_first_bad(given, index, fault, channels) }

  claim if succeeds {
    as_parts(result) == merged(given) and are_allowed(merged(given), channels)
  }

  claim if succeeds {
    frames_of(merged(given), channels) == frames_of(given, channels)
  }

  claim if succeeds {
    every id: PieceId {
      if is_listed(merged(given), id) { is_listed(given, id) }
    }
  }

  var tidy = List<AnyPart>()
  for index in 0..parts.size() {
    invariant as_parts(tidy) == merged(given[..index])
    invariant frames_of(as_parts(tidy), channels) == frames_of(given[..index], channels)
    invariant if parts is :by_number(_, catalog) and tidy.last() is some(:range(earlier, _, _)) {
      catalog.has(earlier)
    }

    part = parts.part(index)
    if part.fault(channels) is some(fault) { fail BadPart { index, fault } }
    if part.is_empty() { continue }

    if part is :range(version, from, to)
        and tidy.last() is some(:range(earlier, start, end))
        and end == from
        and earlier.is_same_as(version) {
      tidy[tidy.size - 1] = :range(version, start, to)
    } else {
      tidy.push(part)
    }
  }

  tidy
}

// ## The same rules, as the claims see them
//
// These check the code above, so it mustn't call them.

spec fn GivenParts.has_its_versions(self) -> Bool {
  if self is :by_number(parts, catalog) { are_among(parts, catalog.versions) }
}

spec fn GivenParts.as_parts(self) -> [Part] {
  require @has_its_versions()
  claim result.size == @size()

  match self {
    :by_manifest(parts) => parts
    :by_number(parts, catalog) => resolved(parts, catalog.versions)
  }
}

spec fn AnyPart.as_part(self) -> Part {
  match self {
    :range(version, from, to) => :range(version.manifest, from, to)
    :new_samples(samples) => :new_samples(samples)
  }
}

spec fn as_parts(parts: [AnyPart]) -> [Part] { parts.map(part => part.as_part()) }

spec fn Part.is_empty(self) -> Bool {
  match self {
    :range(_, from, to) => from == to
    :new_samples(samples) => samples.is_empty()
  }
}

// What `tidied` returns.
spec fn merged(parts: [Part]) -> [Part] {
  opaque

  claim every part in result { part is :range(_, _, _) or parts.has(part) }

  part = parts.last() else return []
  before = merged(parts[..parts.size - 1])
  if part.is_empty() { return before }

  if part is :range(version, from, to)
      and before.last() is some(:range(earlier, start, end))
      and end == from
      and is_same_version(earlier, version) {
    return before[..before.size - 1] + [Part.range(version, start, to)]
  }

  before + [part]
}
