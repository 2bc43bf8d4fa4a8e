// Edits whose ranges name their versions by number.
//
// A Part only borrows its manifest, and nothing short of reading two manifests shows that they're
// the same one. So `splice` reads a version for each of its ranges, and these calls read it once.

part of stablesound

// A Part whose range begins with its version's position in a list of versions.
pub type NumberedPart = range(Int, Int, Int) | new_samples([Sample])

// The first part whose number isn't a position in the list of versions.
pub data UnknownVersion { index: Size }

UnknownVersion is Shown {
  fn text(self) -> Text { "part {@index} is refused: no version has its number" }
}

fn NumberedPart.is_among(self, versions: [Manifest]) -> Bool {
  self is not :range(number, _, _) or 0 <= number < versions.size
}

spec fn are_among(parts: [NumberedPart], versions: [Manifest]) -> Bool {
  every part in parts { part.is_among(versions) }
}

// Returns what needed_ids would for the same parts.
pub fn needed_ids_numbered(
  versions: [Manifest],
  parts: [NumberedPart],
  settings: Settings,
) -> Set<PieceId> fails UnknownVersion | BadPart {
  claim same as needed_ids_resolved
  claim never panics
  claim terminates

  check_numbers(parts, versions)
  Plan(:by_number(parts, Catalog(versions)), settings).needed_ids()
}

// Makes the edit that `splice` would make of the same parts, in a time that follows the parts plus
// the versions' entries, and not their product.
pub fn splice_numbered(
  versions: [Manifest],
  parts: [NumberedPart],
  settings: Settings,
  stored: Pieces,
  supplied: Set<PieceId> = Set(),
  max_samples: Size = system.default_decode_limit,
) -> Encoded fails UnknownVersion | BadPart | DecodeError {
  claim same as splice_resolved
  claim never panics
  claim terminates

  check_numbers(parts, versions)
  plan = Plan(:by_number(parts, Catalog(versions)), settings)
  plan.carry_out(settings, stored, supplied, max_samples)
}

fn check_numbers(parts: [NumberedPart], versions: [Manifest]) {
  claim succeeds == are_among(parts, versions)
  claim if fails UnknownVersion { index } {
    index < parts.size
      and are_among(parts[..index], versions)
      and not parts[index].is_among(versions)
  }

  if parts.find_where(part => not part.is_among(versions)) is some(index) {
    fail UnknownVersion { index }
  }
}

// ## What the calls are proved to equal
//
// These check the code above, so it mustn't call them.

fn NumberedPart.resolved(self, versions: [Manifest]) -> Part {
  require @is_among(versions)

  match self {
    :range(number, from, to) => :range(versions[number], from, to)
    :new_samples(samples) => :new_samples(samples)
  }
}

fn resolved(parts: [NumberedPart], versions: [Manifest]) -> List<Part> {
  proved require are_among(parts, versions)
  claim result.size == parts.size
  claim every index, part in parts { result[index] == part.resolved(versions) }

  parts.map(part => part.resolved(versions))
}

fn needed_ids_resolved(
  versions: [Manifest],
  parts: [NumberedPart],
  settings: Settings,
) -> Set<PieceId> {
  check_numbers(parts, versions)
  needed_ids(resolved(parts, versions), settings)
}

fn splice_resolved(
  versions: [Manifest],
  parts: [NumberedPart],
  settings: Settings,
  stored: Pieces,
  supplied: Set<PieceId>,
  max_samples: Size,
) -> Encoded {
  check_numbers(parts, versions)
  splice(resolved(parts, versions), settings, stored, supplied, max_samples)
}
