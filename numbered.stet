// Edits whose ranges name their versions by number.
//
// A Part only borrows its manifest, and nothing short of reading two manifests shows that they're
// the same one. So `splice` reads a version for each of its ranges, and these calls read it once.

part of stablesound

// A Part whose range begins with its version's position in a list of versions.
pub type NumberedPart = range(Int, Int, Int) | new_samples([Sample])

// The first part whose number isn't a position in the list of versions.
pub data UnknownVersion { index: Size }

UnknownVersion is Shown {
  fn text(self) -> Text { "part {@index} is refused: no version has its number" }
}

fn NumberedPart.is_among(self, versions: [Manifest]) -> Bool {
  self is not :range(number, _, _) or 0 <= number < versions.size
}

spec fn are_among(parts: [NumberedPart], versions: [Manifest]) -> Bool {
  every part in parts { part.is_among(versions) }
}

fn NumberedPart.resolved(self, versions: [Manifest]) -> Part {
  require @is_among(versions)

  match self {
    :range(number, from, to) => :range(versions[number], from, to)
    :new_samples(samples) => :new_samples(samples)
  }
}

fn resolved(parts: [NumberedPart], versions: [Manifest]) -> List<Part> {
  proved require are_among(parts, versions)
  claim result.size == parts.size
  claim every index, part in parts { result[index] == part.resolved(versions) }

  parts.map(part => part.resolved(versions))
}

// Returns what needed_ids would for the same parts.
pub fn needed_ids_numbered(
  versions: [Manifest],
  parts: [NumberedPart],
  settings: Settings,
) -> Set<PieceId> fails UnknownVersion | BadPart {
  claim same as needed_ids_resolved
  claim never panics
  claim terminates

  check_numbers(parts, versions)
  plan_numbered(versions, parts, settings).needed_ids()
}

// Makes the edit that `splice` would make of the same parts, in a time that follows the parts plus
// the versions' entries, and not their product.
pub fn splice_numbered(
  versions: [Manifest],
  parts: [NumberedPart],
  settings: Settings,
  stored: Pieces,
  supplied: Set<PieceId> = Set(),
  max_samples: Size = system.default_decode_limit,
) -> Encoded fails UnknownVersion | BadPart | DecodeError {
  claim same as splice_resolved
  claim never panics
  claim terminates

  check_numbers(parts, versions)
  plan = plan_numbered(versions, parts, settings)
  unpacked = plan.unpack(stored, settings.channels, min(max_samples, Size.max_items()))
  plan.assemble(unpacked, settings, supplied)
}

fn check_numbers(parts: [NumberedPart], versions: [Manifest]) {
  claim succeeds == are_among(parts, versions)
  claim if fails UnknownVersion { index } {
    index < parts.size
      and are_among(parts[..index], versions)
      and not parts[index].is_among(versions)
  }

  if parts.find_where(part => not part.is_among(versions)) is some(index) {
    fail UnknownVersion { index }
  }
}

fn plan_numbered(versions: [Manifest], parts: [NumberedPart], settings: Settings) -> Plan {
  proved require are_among(parts, versions)
  claim if succeeds { result.is_whole() and result.fits(settings) }
  claim if succeeds {
    plan_edit(resolved(parts, versions), settings) returns plan and identical(result, plan)
  }

  claim if fails BadPart { index, fault } {
    plan_edit(resolved(parts, versions), settings) fails BadPart { index: i, fault: f }
      and i == index
      and f == fault
  }

  catalog = Catalog(versions)
  tidy = tidied_numbered(parts, catalog, settings.channels)
  stored_spans = tidy.map(part => match part {
    :range(number, from, to) => catalog.spans_of(number, from, to)
    :new_samples(_) => []
  })

  prove stored_spans == stored_spans_of(resolved(tidy, versions))
  plan_tidy(resolved(tidy, versions), stored_spans, settings)
}

// As `tidied`, but it asks the catalog instead of reading the versions.
fn tidied_numbered(
  parts: [NumberedPart],
  catalog: Catalog,
  channels: ChannelCount,
) -> List<NumberedPart> {
  spec plain = resolved(parts, catalog.versions)

  proved require are_among(parts, catalog.versions)
  claim succeeds == are_allowed(plain, channels)
  claim if fails BadPart { index, fault } {
    is_first_bad(plain, index, channels) and plain[index].fault(channels) == fault
  }

  claim if succeeds {
    are_among(result, catalog.versions)
      and resolved(result, catalog.versions) == merged(plain)
      and are_allowed(merged(plain), channels)
  }

  var tidy = List<NumberedPart>()
  for index, part in parts {
    if part.fault(catalog, channels) is some(fault) { fail BadPart { index, fault } }
    if part.resolved(catalog.versions).is_empty() { continue }

    if part is :range(number, from, to)
        and tidy.last() is some(:range(earlier, start, end))
        and end == from
        and catalog.are_same(earlier, number) {
      tidy[tidy.size - 1] = :range(number, start, to)
    } else {
      tidy.push(part)
    }
  }

  tidy
}

fn NumberedPart.fault(self, catalog: Catalog, channels: ChannelCount) -> PartFault? {
  proved require @is_among(catalog.versions)
  claim result == @resolved(catalog.versions).fault(channels)

  match self {
    :range(number, from, to) =>
      range_fault(catalog.versions[number], catalog.frame_count(number), from, to, channels)
    :new_samples(samples) => Part.new_samples(samples).fault(channels)
  }
}

// ## What the calls are proved to equal

fn needed_ids_resolved(
  versions: [Manifest],
  parts: [NumberedPart],
  settings: Settings,
) -> Set<PieceId> {
  check_numbers(parts, versions)
  needed_ids(resolved(parts, versions), settings)
}

fn splice_resolved(
  versions: [Manifest],
  parts: [NumberedPart],
  settings: Settings,
  stored: Pieces,
  supplied: Set<PieceId>,
  max_samples: Size,
) -> Encoded {
  check_numbers(parts, versions)
  splice(resolved(parts, versions), settings, stored, supplied, max_samples)
}
