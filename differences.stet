// Saves only what changed between two manifests, for someone who has the earlier one.

part of stablesound

// A difference is saved as this mark, the SHA-256 of a Difference's bytes, and then those bytes.
const difference_mark: [u8] = [0xff, 'S', 'S', 'D']

// Its fields aren't named as a manifest's are, so that no damage makes one read as the other.
data Difference is Bytes { earlier_hash: [u8; 32], later_channels: ChannelCount, steps: List<Step> }

// Supplied marks are left out, since they say nothing about the sound, and no step reads them.
fn unmarked(version: Manifest) -> Manifest {
  Manifest {
    ..version,
    entries: version.entries.map(entry => Entry { ..entry, is_supplied: false }),
  }
}

fn version_hash(version: Manifest) -> [u8; 32] { sha256.sha256(unmarked(version).to_bytes()) }

// Returns bytes from which apply_difference and the earlier manifest give the later one. Their
// size follows the edits, if the later one was made with the earlier one's ids supplied.
pub fn difference(earlier: Manifest, later: Manifest) -> List<u8> {
  claim apply_difference(earlier, result) == later
  claim never panics
  claim terminates

  body = bytes.encode(Difference {
    earlier_hash: version_hash(earlier),
    later_channels: later.channels,
    steps: steps.between(earlier.entries, later.entries),
  })

  checksum.wrap(difference_mark, body)
}

pub type DifferenceError = damaged | wrong_earlier | too_many_entries(Size)

DifferenceError is Shown {
  fn text(self) -> Text {
    match self {
      :damaged => "the difference is damaged, or isn't a difference"
      :wrong_earlier => "the difference was made from another earlier manifest"
      :too_many_entries(limit) => "the manifest has more entries than max_entries, which is {limit}"
    }
  }
}

// Returns the later manifest. A short difference can repeat the whole earlier manifest many times,
// so set max_entries if you don't trust it.
pub fn apply_difference(
  earlier: Manifest,
  saved: [u8],
  max_entries: Size = system.default_decode_limit,
) -> Manifest fails DifferenceError {
  claim if succeeds { result.entries.size <= max_entries }
  claim never panics
  claim terminates

  body = checksum.unwrap(difference_mark, saved) else fail DifferenceError.damaged
  change = bytes.try_decode<Difference>(body) else fail DifferenceError.damaged
  if change.earlier_hash != version_hash(earlier) { fail DifferenceError.wrong_earlier }
  if not change.steps.all(step => step.is_within(earlier.entries)) { fail DifferenceError.damaged }

  limit = min(max_entries, Size.max_items())
  if steps.entry_count(change.steps) > limit { fail DifferenceError.too_many_entries(limit) }

  Manifest { channels: change.later_channels, entries: steps.follow(change.steps, earlier.entries) }
}

// Whichever manifest a difference is applied to, it never gives a wrong one, unless two versions
// are saved as different bytes with the same SHA-256.
pub proof fn no_wrong_manifest(earlier: Manifest, later: Manifest, other: Manifest, limit: Size) {
  spec (expected, given) = (unmarked(earlier).to_bytes(), unmarked(other).to_bytes())

  claim if apply_difference(other, difference(earlier, later), limit) returns received {
    received == later or given != expected and id_of(given) == id_of(expected)
  }

  if given == expected {
    steps.marks_are_ignored(steps.between(earlier.entries, later.entries), earlier, other)
  }
}

// Whatever happens to the bytes that follow the checksum, or to the checksum alone, the difference
// is refused, unless the damage leaves other bytes with the same SHA-256.
pub proof fn damaged_difference_is_refused(earlier: Manifest, later: Manifest, damaged: [u8]) {
  spec sent = difference(earlier, later)
  spec body_start = difference_mark.size + checksum.size

  claim if damaged != sent and damaged.starts_with(sent[..body_start]) {
    apply_difference(earlier, damaged) fails :damaged
      or id_of(damaged[body_start..]) == id_of(sent[body_start..])
  }

  claim if damaged != sent
      and damaged.size == sent.size
      and damaged[body_start..] == sent[body_start..] {
    apply_difference(earlier, damaged) fails :damaged
  }
}
